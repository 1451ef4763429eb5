// Follows sentences all the way from the copy to the script that's handed out, to see that none is
// lost unless it was marked. The copy is built from known sentences, so the page isn't asked where
// they end.
import ./helpers { doubts, open_stops, read, spoken }
import ./marking
import ./problems
import ./script
import ./timing { Pace, Slot }

fn handed_out(text: Str, slot: Slot, pace: Pace) -> Text {
  script.fit(read(text), slot, pace).as_text()
}

const endings: List<Text> = [
  "rained.",
  "rained!",
  "rained?",
  "rained...",
  "rained…",
  "said \"no.\"",
  "asked “why?”",
  "went (at last.)",
  "met the Rev.",
  "was made Sgt.",
  "saw his Dr.",
  "left the Mrs.",
  "met Amartya Sen.",
  "is on Mill Dr.",
  "is on 42nd St.",
  "is in the U.S.",
  "chose Plan B.",
  "left at 6 p.m.",
  "paid £5 approx.",
  "left in Jan.",
  "left on 8 Jan.",
  "said No.",
  "met Smith & Co.",
  "saw pens etc.",
  "paid £3.5m.",
  "left in 1984[year].",
  "is in Cley.",
  "saw example.com.",
]

const unstopped_endings: List<Text> = ["rained", "said \"no\"", "paid £5", "is in Cley", "met Mr"]

const beginnings: List<Text> = [
  "Police", "The", "BBC", "I", "eBay", "iPhone", "adidas", "van Dijk", "al-Qaeda", "école", "Été",
  "20", "2027", "£5", "“Police”", "(Police)", "Cley", "St John", "km",
]

// No stop can tell these from one figure or one set of initials, as README.md says.
fn runs_into(ending: Str, beginning: Str) -> Bool {
  (ending.ends_with("[year].") and beginning[0].is_digit())
    or (["U.S.", "B.", "p.m."].any(it => ending.ends_with(it)) and beginning == "I")
}

fn expect_kept(mark: Str, first: Str, gap: Str, beginning: Str) {
  lead = "[opt 1] Rain is due. {mark} He {first}"
  text = "{lead}{gap}{beginning} witnesses spoke. This last sentence fills the whole slot."
  kept = handed_out(text, 5, 80)
  expect kept.contains("witnesses") and kept.contains("This last sentence")
  is_flagged = problems.find(read(text)).any(it => it.span.start < lead.size <= it.span.end)
  expect kept.contains("He ") == is_flagged
}

test "an unmarked sentence is read, and the marked one before it goes unless its stop is flagged" {
  set_time_limit(120s)
  mark = each("[opt 2]", "[with 1]")
  for ending in endings {
    for beginning in beginnings {
      for gap in [" ", "\u{a0}", "\u{2028}", ""] {
        if gap.is_empty() and runs_into(ending, beginning) { continue }
        expect_kept(mark, ending, gap, beginning)
      }
    }
  }
}

test "so is one after any title, whatever comes before that" {
  for title in "Mr Mrs Ms Dr St Prof Rev Cllr Sgt Insp Capt Gov Fr Sen Gen Col".words() {
    for before in [
      "said thanks,", "prefers", "is now", "went from Miss to", "saw the", "is Mr and",
    ] {
      for beginning in beginnings { expect_kept("[opt 2]", "{before} {title}.", " ", beginning) }
    }
  }
}

test "so is one after a line that has no stop" {
  for ending in unstopped_endings {
    for beginning in beginnings {
      for gap in ["\n", " \r\n ", "\n\n", "\u{b}", "\u{2028}"] {
        expect_kept("[opt 2]", ending, gap, beginning)
      }
    }
  }
}

test "a stop and a new line always part two sentences, with no flag unless the stop is a title's" {
  for ending in endings {
    is_title = ["Rev.", "Sgt.", "Dr.", "Mrs.", "Sen.", "St."].any(it => ending.ends_with(it))
    for beginning in beginnings {
      text = "[opt 1] He {ending}\n{beginning} witnesses spoke."
      expect read(text).candidates().map(it => it.rank) == [some(1), none]
      expect problems.find(read(text)).size == if is_title and beginning != "The" { 1 } else { 0 }
    }
  }
}

test "an optional sentence goes whole, and leaves no tail to be read" {
  sentence =
    each("The U.S.[goes-on]-led force left.", "“Why?”, she asked.", "It hit Yahoo!; shares fell.")
  expect handed_out("[opt 1] {sentence} This last sentence fills the whole slot.", 6, 80)
    == "This last sentence fills the whole slot.\n\n[Runs 0:06]\n"
}

test "a stop before a hyphen ends no sentence, but is flagged, so the cut waits" {
  expect handed_out(
    "[opt 1] The U.S.-led force left. This last sentence fills the whole slot.",
    6,
    80,
  ) == "The U-S.-led force left.\nThis last sentence fills the whole slot.\n\n[Runs 0:10]\n"
}

const middles: List<Text> = [
  "6 p.m. ", "the U.S. ", "John F. ", "Maj. ", "the Rt. ", "Gen. ", "Dr. ", "St. ", "King Jr. ",
  "Smith Ltd. ", "Smith Bros. ", "Mill Rd. ", "Mon. ", "Sept. ", "No. ", "pens etc. ", "Amazon.",
  "“No way. ", "\"No way! ", "the\n", "Leeds, \n ",
]

test "an optional sentence with a stop or a line break in it goes whole, or is flagged and stays whole" {
  for mark in ["[opt 2]", "[with 1]"] {
    for middle in middles {
      // "The" and "I" are taken to begin a sentence, as README.md says.
      for next in beginnings.filter(it => it is not "The" | "I") {
        lead = "[opt 1] Rain is due. {mark} He named {middle}"
        text = "{lead}{next} witnesses. This last sentence fills the whole slot."
        place = lead.trim_end().size
        is_flagged = problems.find(read(text)).any(it => it.span.start < place <= it.span.end)
        kept = handed_out(text, 5, 80)
        expect kept.contains("He named") == is_flagged and kept.contains("witnesses") == is_flagged
      }
    }
  }
}

// The copy once its first flagged stop has had Goes on.
fn gone_on(text: Str) -> Text {
  marking.answer_stop(read(text), open_stops(read(text)).first() else return text, :goes_on)
}

const openings: List<Text> = ["Fans of Wham", "20 fans of it", "£5m of it", "eBay's fans", "“Fans”"]
const inner_stops: List<Text> = [".", "!", "?”", ".)", "...", " . . .", ". . . .", " . . . ?", "…"]

const signs: List<Text> = [
  "–",
  "—",
  "-",
  "(",
  "“",
  "‘",
  ">>",
  "*",
  ",",
  "/",
  "&",
  "...",
  ". . .",
  ".",
  "(!)",
  "▶\u{fe0f}",
]

type Sign = Int where 0 <= it < signs.size
type Signs = List<(Sign, Bool)> where it.size <= 3

test "whatever signs come between a stop and a small letter, a cut takes both halves or neither" (
  between: Signs,
) {
  middle = between.map(((at, is_spaced)) => signs[at] + if is_spaced { " " } else { "" }).join("")
  for opening in openings {
    for stop in inner_stops {
      var text =
        "[opt 1] {opening}{stop} {middle}split up.\nThis last sentence fills the whole slot."
      while not open_stops(read(text)).is_empty() {
        kept = handed_out(text, 5, 80)
        expect kept.contains("split") and kept.starts_with(spoken(opening).first_chars(4))
        text = gone_on(text)
      }

      expect handed_out(text, 5, 80).starts_with("This last sentence")
    }
  }
}

test "a spaced ellipsis is cut and flagged just as one with no spaces is" {
  set_time_limit(120s)
  spaced = each(". . .", ".\u{a0}.\u{a0}.", ".  .\u{2009}.")
  for before in ["not", "not ", "“not ", "in the U.S", "5", "approx", "Mr"] {
    for after in [" ", "", "” ", ", ", "? ", " – ", "\n"] {
      for next in ["guilty", "the", "Police", "The", "20"] {
        text =
          "[opt 1] He was {before}{spaced}{after}{next} witnesses.\nThis line fills the whole slot."
        closed = text.replace(spaced, "...")

        // The times are left out, since "not...guilty" is timed as one word.
        expect handed_out(text, 5, 80).replace(spaced, "...").cut('[').0
          == handed_out(closed, 5, 80).cut('[').0
        expect open_stops(read(text)).size == open_stops(read(closed)).size
        expect spoken(gone_on(text)).count("|") == spoken(gone_on(closed)).count("|")
      }
    }
  }
}

test "a spaced ellipsis that shares a line with words makes no line of stops" {
  for before in ["", "“", "Rain.\n", "Rain ", "Rain. ", "Why? ", "“No.” ", "It rose by 5"] {
    for after in [" Fog.", " and fog.", "Fog.", " ? Fog.", " . Fog.", "” Fog.", "\nFog.", ""] {
      if before is "" | "“" | "Rain.\n" and after is "\nFog." | "" { continue }
      expect read("{before}. . .{after}").sentences.all(it => it.cut.words > 0)
    }
  }
}

const titles = "Mr Mrs Ms Dr St Prof Rev Cllr Sgt Insp Capt Gov Fr Mt Sen Gen Col Maj Cpl Rt Hon"

test "a title's stop is flagged at a line break as it is within a line, and Goes on reads the same" {
  set_time_limit(120s)
  line_break = each("\n", " \n ", "\u{2028}")
  for title in titles.words() {
    for before in ["He met", "He met Norwich"] {
      for next in beginnings + ["A. Smith"] {
        (within, wrapped) = (
          "[opt 1] {before} {title}. {next} today.",
          "[opt 1] {before} {title}.{line_break}{next} today.",
        )
        expect open_stops(read(wrapped)).first() == open_stops(read(within)).first()
        expect spoken(gone_on(wrapped)).words().list() == spoken(gone_on(within)).words().list()
        expect doubts(gone_on(wrapped)) == doubts(gone_on(within))
      }
    }

    expect open_stops(read("[opt 1] {title}.{line_break}Smith spoke.")).size == 1
    expect open_stops(read("[opt 1] He met the {title}.\n{line_break}Smith spoke.")).is_empty()
  }
}

test "a sentence isn't cut while a stop in it, or its end, is in doubt" {
  expect handed_out("Rain is due. [opt 1] It's untrue that Maj. Smith lied.", 5, 80)
    == "Rain is due.\nIt's untrue that Maj.\nSmith lied.\n\n[Runs 0:07]\n"
  expect handed_out("Rain is due. [opt 1] They flew to the U.S. Prices rose.", 5, 80)
    == "Rain is due.\nThey flew to the U-S Prices rose.\n\n[Runs 0:09]\n"
}

type Number = Int where 1 <= it <= 3
type Length = Int where 0 <= it <= 9
type Optional = no | bare | numbered(Number)
type Gap = space | line | story | heading

data Drawn {
  optional: Optional,
  goes_with: List<Number>,
  length: Length,
  has_title: Bool,
  gap: Gap,
}

type Story = List<Drawn> where it.size <= 8
type ShortSlot = Int where 5 <= it <= 25

const first_words: List<Text> = ["Ants", "Bees", "Cats", "Dogs", "Eels", "Fish", "Geese", "Hens"]

// "21" and "Mr. Li" are each spoken as two words, so this has `length` and three. The title's stop
// is one that's flagged.
fn words_of(at: Int, sentence: Drawn, figure: Str, title: Str) -> Text {
  "{first_words[at]} {if sentence.has_title { title } else { figure }}{" go".repeat(sentence.length)}."
}

fn copy_of(story: Story) -> Text {
  var text = ""
  for at, sentence in story {
    match sentence.optional {
      :no => {}
      :bare => text.add("[opt] ")
      :numbered(number) => text.add("[opt {number}] ")
    }

    for number in sentence.goes_with { text.add("[with {number}] ") }
    text.add(words_of(at, sentence, "21", "Mr. Li"))
    text.add(match sentence.gap {
      :space => " "
      :line => "\n"
      :story => "\n\n"
      :heading => "\n# Next\n"
    })
  }

  text
}

// This and `model_kept` are written from the table of marks in README.md.
fn model_needs(story: Story, at: Int, number: Number) -> Int? {
  for other in reverse 0..at {
    if story[other].optional == :numbered(number) { return other }
  }

  for other in at + 1..story.size {
    if story[other].optional == :numbered(number) { return other }
  }

  none
}

fn model_kept(story: Story, slot: Int, pace: Int) -> List<Int> {
  var kept = List.filled_by(story.size, at => at)
  for turn in [Optional.numbered(1), :numbered(2), :numbered(3), :bare] {
    for at in reverse 0..story.size {
      if kept.sum(it => story[it].length + 3) * 60 <= slot * pace { return kept }
      if story[at].optional != turn { continue }
      var left = kept.filter(it => it != at)
      for _ in story {
        before = copy left
        left.retain(it => story[it].goes_with.all(number => {
          before.has(model_needs(story, it, number) else it)
        }))
      }

      // A cut waits if it would take a sentence that has a flagged stop.
      if kept.all(it => left.has(it) or not story[it].has_title) { kept = left }
    }
  }

  kept
}

test "the script has just the sentences that a plain model keeps, and their time" (
  story: Story,
  slot: ShortSlot,
  pace: Pace,
) {
  kept = model_kept(story, slot, pace)
  seconds = (kept.sum(at => story[at].length + 3) * 60 + pace - 1) / pace
  lines = handed_out(copy_of(story), slot, pace).lines().map(line => Text(line))
  expect lines.filter(line => line is not "" | "[Next]")
    == kept.map(at => words_of(at, story[at], "twenty-one", "Mister Li"))
      + ["[Runs {seconds / 60}:{(seconds % 60).zero_pad(2)}]"]
}

type Scrap = Int where 0 <= it < scraps.size

const scraps: List<Text> = [
  "Rain", "fell", "é", "20", "1984", "£", "m", "Dr", "Jan", "Cley", " ", " ", "\n", "\n", ".", "”",
  "#", "# ", "-", ",",
]

test "nothing is left out of the sentences but spaces and headings" (picks: List<Scrap>) {
  text = picks.map(at => scraps[at]).join("")
  lines = text.lines().filter(line => {
    after = line.trim_start().trim_start_chars(ascii_set("#"))
    not (line.trim_start().starts_with("#") and after.starts_with(" "))
  })

  written = read(text).phrases().map(phrase => phrase.written).join("")
  expect written.words().list().join("") == lines.join(" ").words().list().join("")
}

test "the script is the same whichever kind of line break the copy has" (picks: List<Scrap>) {
  text = picks.map(at => scraps[at]).join("")
  for line_break in ["\u{b}", "\u{c}", "\u{85}", "\u{2028}", "\u{2029}"] {
    expect handed_out(text.replace("\n", line_break), 5, 80) == handed_out(text, 5, 80)
  }
}
