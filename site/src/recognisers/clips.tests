import ../rules/helpers { read, spoken, to_check }
import ../rules/problems

fn clips_in(text: Str) -> List<Clip> { read(text).sentences.filter_map(it => it.clip()) }
fn words_in(text: Str) -> List<Size> { read(text).candidates().map(it => it.words) }

test "a clip has a length, and may have a name and out words" {
  opening = each("[clip ", "[CLIP: ", "[Clip:", " [ clip : ") + each("0:18", "18s", "00:18")
  expect clips_in("{opening} Jo Reeve | long overdue] ")
    == [Clip { length: 18, name: "Jo Reeve", out_words: "long overdue" }]
  expect clips_in("{opening} Reeve]") == [Clip { length: 18, name: "Reeve" }]
  expect clips_in("{opening}|a | b]") == [Clip { length: 18, out_words: "a | b" }]
  expect clips_in("{opening}]") == [Clip { length: 18 }]
}

test "every length reads back in both forms" {
  for seconds in 1..=3600 {
    expect read_length("{seconds}s") == seconds
    expect read_length("{seconds / 60}:{(seconds % 60).zero_pad(2)}") == seconds
  }
}

test "a clip with no valid length has one flag" {
  length = each(
    "",
    "0:75",
    "0:00",
    "0s",
    "60:01",
    "3601s",
    "18",
    "0:5",
    "0:18.5",
    "1:02:03",
    "-18s",
    "18 s",
    "99999999999999999999s",
    "999999999999999999:00",
  )
  clip = "[clip {length} Reeve]"
  expect clips_in("Rain is due.\n{clip}") == [Clip { length: none, name: "{length} Reeve".trim() }]
  expect to_check("Rain is due.\n{clip}") == [clip]
}

test "nothing in a clip is spoken, counted, doubted, pronounced or offered for the list" {
  text = each("", "[opt 1] ") + "[clip 0:10 Okafor at Cley, 1984. Pt 2 | by 5m [million]]"
  expect clips_in(text)
    == [Clip { length: 10, name: "Okafor at Cley, 1984. Pt 2", out_words: "by 5m [million]" }]
  expect spoken(text) == "" and words_in(text) == [0] and to_check(text).is_empty()
  expect read(text).phrases().all(it => it.guide() is none)
  expect problems.unlisted_names(read(text)).is_empty()
}

test "a clip ends the sentence before it with no doubt, and none goes on past it" {
  mark = each("", "[with 1] ")
  text = "[opt 1] He told the\n{mark}[clip 0:10]\npolice so."
  expect spoken(text) == "He told the |  | police so."

  // The only flag is the one on the cue of an unmarked clip.
  found = problems.find(read(text))
  expect found.size == (if mark.is_empty() { 1 } else { 0 })
    and found.all(it => it.cued is not none)
}

test "an answer can't join a clip to words, or part it" {
  text = "He said[goes-on]\n[clip 0:10 Dr.[ends-here] Li][goes-on]\nand left."
  expect spoken(text) == "He said |  | and left."
  expect clips_in(text) == [Clip { length: 10, name: "Dr. Li" }]
  expect to_check(text) == ["[goes-on]", "[ends-here]", "[goes-on]"]
}

test "a clip that shares its line or isn't closed is left as written, uncounted and flagged" {
  (text, script, strays) = each(
    ("Rain is due. [clip 0:18 Li]", "Rain is due. | [clip 0:18 Li]", "[clip 0:18 Li]"),
    ("[clip 0:18 Li] Rain is due.", "[clip 0:18 Li] | Rain is due.", "[clip 0:18 Li]"),
    ("Rain [clip 0:18 Li] is due.", "Rain [clip 0:18 Li] is due.", "[clip 0:18 Li]"),
    ("[clip 0:18 Li].\nRain is due.", "[clip 0:18 Li]. | Rain is due.", "[clip 0:18 Li]"),
    (
      "[clip 0:18 Li | 5m \nRain is due.",
      "[clip 0:18 Li | 5m | Rain is due.",
      "[clip 0:18 Li | 5m",
    ),
    ("[clip 0:18 [Li]\nRain is due.", "[clip 0:18 [Li] | Rain is due.", "[clip 0:18 [Li]"),
    ("# Top [clip 0:18]\nRain is due.", "[clip 0:18] | Rain is due.", "[clip 0:18]"),
    (
      "[clip 5s] [clip 6s]\nRain is due.",
      "[clip 5s] | [clip 6s] | Rain is due.",
      "[clip 5s][clip 6s]",
    ),
    (
      "[clip 5s [clip 6s]\nRain is due.",
      "[clip 5s | [clip 6s] | Rain is due.",
      "[clip 5s[clip 6s]",
    ),
  )
  expect spoken(text) == script and to_check(text).join("") == strays
  expect clips_in(text).is_empty() and words_in(text).sum() == 3
}

test "an optional clip that isn't closed can't hide the next sentence" {
  expect to_check("[opt 1] [clip 0:18 Li. Rain is due.").size == 2
  expect spoken("[opt 1] [clip 0:18 Li.[ends-here] Rain is due.") == "[clip 0:18 Li. | Rain is due."
}

test "other words in brackets are ordinary copy" {
  text =
    "He took the " + each("[clipboard]", "[clips]", "[clip-on]", "[clip’s end]", "[a clip]") + "."
  expect spoken(text) == text and to_check(text).is_empty()
}

test "any parts that are accepted read back from the copy" (
  length: Length,
  name: Text,
  out_words: Text,
) {
  clip = from_parts(length, name, out_words) else return
  expect clips_in(clip.written()) == [clip]
}

const scraps: List<Text> = [
  "[clip 5s Li]", "\n[clip 5s Li]\n", "\n[clip 5s Li]\n", "[clip 5s", "]", "[", "Rain", "fell", "é",
  "£5", "Dr.", "St", "John", "1,23", " ", ".", "\n", "\u{2028}", "# ", "-", "[opt 1] ", "[with 1] ",
  "[goes-on]", "[ends-here]", " [million]",
]

type Scrap = Int where 0 <= it < scraps.size

test "in any copy, each clip is timed by itself or else flagged, and none is lost" (
  picks: List<Scrap>,
) {
  text = picks.map(at => scraps[at]).join("")
  drawn = read(text)
  flagged = problems.find(drawn).count(it => it.advice.starts_with("This clip isn't timed"))
  timed = drawn.sentences.filter(it => it.cut.clip_seconds > 0)
  expect timed.size + flagged == text.count("[clip")
  expect timed.all(it => it.phrases.size == 1 and it.cut.clip_seconds == 5 and it.cut.words == 0)
  expect timed.size >= text.lines().count(line => line == "[clip 5s Li]")
}
