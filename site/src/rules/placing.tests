import ./helpers { doubts, read, spoken, station_list }

const clip = Clip { length: 18, name: "Reeve" }

// The caret is at the ^.
fn added(typed: Str) -> Text? {
  (before, after) = typed.cut('^')
  text = before + (after else panic("each case has a caret"))
  add_clip(read(text), station_list(), before.size, clip)?.copy_text.replace(clip.written(), "CLIP")
}

test "a clip goes after the sentence at the caret, and the marks stay with their own words" {
  typed = each(
    "^In 1984[year]. [opt 1] Rain.",
    "In 1984[ye^ar]. [opt 1] Rain.",
    "In 1984[year].^ [opt 1] Rain.",
  )
  expect added(typed) == "In 1984[year]. \nCLIP\n[opt 1] Rain."
  expect added(each("One. ^[opt 1] Two.", "One. [op^t 1] Two.", "One. [opt 1] Two.^"))
    == "One. [opt 1] Two.\nCLIP"
  expect added("^At 6 p.m.[ends-here][opt 1] Fog.") == "At 6 p.m.[ends-here] \nCLIP\n[opt 1] Fog."
  expect added("Fog on^ the\ncoast 149[round]\nRain.")
    == "Fog on the\ncoast 149[round]\nCLIP\nRain."
}

test "with no sentence at the caret, it goes after whatever is there or above" {
  expect added("^") == "CLIP\n" and added("^\n[opt 1] One.") == "CLIP\n\n[opt 1] One."
  expect added("One.\n^\nTwo.") == "One.\nCLIP\n\nTwo."
  expect added("One.\n# Sp^ort\nTwo.") == "One.\n# Sport\nCLIP\nTwo."
  expect added("^# Sport\nOne.") == "# Sport\nCLIP\nOne."
  expect added("^One [clip 5s]. Two.") == "One [clip 5s]. \nCLIP\nTwo."
  expect added("[clip^ 5s]\nOne.") == "[clip 5s]\nCLIP\nOne."
}

expect added("Rain. ^.Fog.") == "Rain. . \nCLIP\nFog."

test "a line that a clip interrupts still gives hints, and two lines that it parts still don't" {
  expect spoken("Norwich won. \n[clip 5s]\n[clip 6s]\nIt was 3-0.").ends_with("three-nil.")
  expect spoken("It was 3-0. \n[clip 5s]\nNorwich won.").starts_with("It was three-nil.")
  expect spoken("Norwich won.\n[clip 5s]\nIt was 3-0.").ends_with("three to zero.")
  expect spoken("Norwich won. \nIt was 3-0.").ends_with("three to zero.")
  expect spoken("Rain. \n[clip 5s We won]\nIt was 3-0.").ends_with("three to zero.")
}

test "a stray clip gives no hints, so a new clip can leave it on a line of its own" {
  expect added("^[clip 5s] THE WHO") == "[clip 5s] \nCLIP\nTHE WHO"
  expect added("^It was 3-0. [clip 5s We won]") == "It was 3-0. \nCLIP\n[clip 5s We won]"
}

test "a clip is refused where a new line would change the words" {
  expect added(each("^It fell. -5 was the low.", "^It sold. # 1 is next.")) is none
}

const scraps: List<Text> = [
  "Norwich won", "It was 3-0", "It was 1-3", "The ratio", "It's 1:25", "THE WHO", "In 1984",
  "5.26m[million]", "£2,487,300[round]", "Dr. Li", "At 6 p.m.[goes-on] Monday",
  "the U.S.[ends-here] Cley", "“Été?”", "£5 [million]", " ", " and ", ". ", ". ", ". ", ".", ". \n",
  "\n", "\n\n", "\n# Top\n", ". [opt 2] ", ". [opt] ", ". [with 2] ", "\n[clip 5s]\n",
  " \n[opt 2] [clip 5s Li]\n", " [clip 5s] ",
]

type Scrap = Int where 0 <= it < scraps.size
type Scraps = List<Scrap> where it.size <= 20
type Carets = List<u8> where 1 <= it.size <= 3

fn words_and_doubts(text: Str) -> (List<Text>, List<Text>) {
  (read(text).sentences.filter(it => not it.is_clip()).map(it => it.spoken()), doubts(text))
}

// Puts something in by hand after a place in the text, to see whether that changes anything.
// There's always a space before it.
fn would_change(text: Str, at: Size, inserted: Str) -> Bool {
  parting = read(text).marked.in_copy(Span { start: at, end: at }).start
  rest = text[parting..].trim_start_chars(ascii_set(" "))
  gap = " ".repeat(max(text.size - rest.size - parting, 1))
  words_and_doubts("{text[..parting]}{gap}{inserted}{rest}") != words_and_doubts(text)
}

// A clip that parts a line may leave a stray one by itself. That makes it a proper one, which hints
// then reach across. Between two sentences that touch, it also adds a space, which by itself may
// put a hint past its reach of 120 bytes.
fn may_be_refused(text: Str, caret: Size) -> Bool {
  before = read(text)
  (words, at) = (before.marked.text, place_for(before, caret))
  rest = words[at..].trim_start_chars(ascii_set(" "))
  if rest.is_empty() or rest.starts_with("\n") { return false }
  is_beside_stray = before.phrases().any(it => {
    it.meaning is :stray_clip and (it.span.end == at or it.span.start == words.size - rest.size)
  })

  space_moves_hint = words.size >= 120 and would_change(text, at, "")
  (is_beside_stray or space_moves_hint) and would_change(text, at, "\n{clip.written()}\n")
}

test "beside a stray clip, a new one is refused only if the words or their doubts would change" {
  (typed, changes) = each(
    ("THE WHO. \n^[clip 5s] Norwich won", true),
    ("It was 3-0. \n^[clip 5s] Norwich won", true),
    ("^Norwich won. [clip 5s] \nIt was 3-0.", true),
    ("Rain. \n^[clip 5s] Norwich won", false),
    ("It was 3-0.\n^[clip 5s] Norwich won. \nRain.", false),
    ("Norwich won. ^[clip 5s] \n[clip 5s]\nIt was 3-0.", false),
  )
  expect may_be_refused(typed.replace("^", ""), typed.cut('^').0.size) == changes
  expect (added(typed) is none) == changes
}

test "between two sentences that touch, it's refused only if its space puts a hint out of reach" {
  (filler, changes) = each((102, false), (103, true))
  text = "We won.Then {"o".repeat(filler)} was 3-0."
  expect spoken(text).ends_with("three-nil.")
  expect may_be_refused(text, 0) == changes and (added("^{text}") is none) == changes
}

test "in any copy, a clip can be added at any caret, and changes no word, doubt or cut mark" (
  picks: Scraps,
  carets: Carets,
) {
  set_time_limit(120s)
  var text = picks.map(at => scraps[at]).join("")
  for number, pick in carets {
    (before, new_clip) = (read(text), Clip { length: 18, name: "New {number}", out_words: "a | b" })
    caret = text.first_bytes(Int(pick) % (text.size + 1)).size
    placed = add_clip(before, station_list(), caret, new_clip) else {
      if may_be_refused(text, caret) { continue }
      panic("refused at {caret}: {text}")
    }

    text = placed.copy_text
    expect text[placed.span.start..placed.span.end] == new_clip.written()

    var after = read(text).sentences
    at = after.find_where(it => it.clip() == new_clip) else panic("the clip is missing")
    expect not after.remove(at).cut.is_marked() and after.size == before.sentences.size
    for position, was in before.sentences {
      now = after[position]
      expect now.cut.rank == was.cut.rank
      expect now.cut.needs.map(it => if it > at { it - 1 } else { it }) == was.cut.needs
      if was.is_clip() { continue }
      expect now.spoken() == was.spoken()
      expect now.phrases.map(it => (it.asked, it.has_doubt()))
        == was.phrases.map(it => (it.asked, it.has_doubt()))

      in_copy = before.marked.in_copy(was.span)
      if in_copy.start <= caret < in_copy.end { expect at == position + 1 }
    }
  }
}
