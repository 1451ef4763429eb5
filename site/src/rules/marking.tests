import ../recognisers/readings { Reading }
import ./helpers { open_stops, read }
import ./problems

test "a reading replaces the one before it, and leaves a request for rounding" {
  before = read("5.26m[metres][round] left")
  expect choose(before, before.phrases()[0], :million) == "5.26m[round][million] left"
  expect set_rounding(before, before.phrases()[0], false) == "5.26m[metres] left"
}

test "a dependent sentence follows its own when the numbers change" {
  before = read("[opt 5] One. [with 5] Two. [opt 9] Three.")
  expect reorder(before, [2, 0]) == "[opt 2] One. [with 2] Two. [opt 1] Three."
  expect set_optional(before, 0, false) == "One. Two. [opt 1] Three."
}

test "a mark that named nothing doesn't latch on to a new optional sentence" {
  expect set_optional(read("One. [with 1] Two."), 0, true) == "[opt 1] One. Two."
}

test "a stray mark at the start of a sentence doesn't join it to the one before" {
  before = read("It rose by 2. [opt 4] [round]149 came.")
  expect reorder(before, [1]) == "It rose by 2. [opt 1] 149 came."
  expect set_optional(before, 1, false) == "It rose by 2. 149 came."
}

type Position = Int where 0 <= it < 5
type Step = optional(Position, Bool) | depend(Position, Position, Bool) | reverse

test "the marks in the copy always say what was decided" (steps: List<Step>) {
  words = "# Top\nIn 1984 it rained. “Why?” she asked.Dr. Li left.\n\n  2 came.  Été ended"
  var text: Text = words, order = List<Int>(), needs = List<(Int, Int)>()
  for step in steps {
    match step {
      :optional(at, is_on) => {
        text = set_optional(read(text), at, is_on)
        order.retain(other => other != at)
        if is_on { order.push(at) } else { needs.retain(pair => pair.1 != at) }
      }
      :depend(at, needed, is_on) => {
        text = set_dependency(read(text), at, needed, is_on)
        needs.retain(pair => pair != (at, needed))
        if is_on and at != needed and order.has(needed) { needs.push((at, needed)) }
      }
      :reverse => {
        order.reverse()
        text = reorder(read(text), order)
      }
    }

    now = read(text)
    expect now.marked.text == words and cut_order(now.candidates()) == order
    for at, candidate in now.candidates() {
      expect candidate.needs == needs.filter(pair => pair.0 == at).map(pair => pair.1)
    }
  }
}

// Copy is drawn from these. Some of the marks land where they do nothing, as typed ones may.
const scraps: List<Text> = [
  "It rained", "In 1984", "5.26m", "£2,487,300", "12 300", "won 1-3", "at 7.30", "3/4/27", "149%",
  "the WHO", "Dr. Li", "Bury St Edmunds", "No. 10", "M&S", "Cley", "Été", "1,23", "“Why?”",
  "[the minister]", " ", " ", " and ", ". ", ". ", ". ", ".", "\n", "\n\n", "\n# Top\n", "[round]",
  "[year]", "[number]", " [million]", "[opt] ", ". [opt 2] ", ". [opt 2] ", ". [with 2] ",
]

type Scrap = Int where 0 <= it < scraps.size
type Scraps = List<Scrap> where 4 <= it.size <= 24

// Each number is taken round the sentences, phrases or readings that there are.
type Decision =
  | optional(u8, Bool)
  | depend(u8, u8, Bool)
  | move(u8, u8)
  | pick(u8, u8)
  | round(u8, Bool)

// What's been decided, kept beside the copy and not in it.
data Decided {
  order: List<Int>,
  needs: List<List<Int>>,
  asked: List<Sense?>,
  wants_rounding: List<Bool>,
}

fn spelled(now: Bulletin) -> List<Phrase> { now.phrases().filter(it => it.meaning is :spelled(_)) }

fn readings_of(phrase: Phrase) -> List<Reading> {
  :spelled(readings) = phrase.meaning else panic("only spelled phrases are decided on")
  readings.all
}

// Makes the decision in both places, and returns the new copy. It's none if there's nothing to do.
fn decide(edit decided: Decided, now: Bulletin, decision: Decision) -> Text? {
  (count, phrases) = (now.sentences.size, spelled(now))
  match decision {
    :optional(sentence, is_on) => {
      if count == 0 { return none }
      at = Int(sentence) % count
      decided.order.retain(other => other != at)
      if is_on { decided.order.push(at) }
      for edit needs in decided.needs { needs.retain(other => is_on or other != at) }
      set_optional(now, at, is_on)
    }
    :depend(sentence, place, is_on) => {
      if decided.order.is_empty() { return none }
      (at, needed) = (Int(sentence) % count, decided.order[Int(place) % decided.order.size])
      if at == needed { return none }
      decided.needs[at].retain(other => other != needed)
      if is_on { decided.needs[at].push(needed) }
      set_dependency(now, at, needed, is_on)
    }
    :move(from, to) => {
      size = decided.order.size
      if size == 0 { return none }
      moved = decided.order.remove(Int(from) % size)
      decided.order.insert(Int(to) % size, moved)
      reorder(now, decided.order)
    }
    :pick(phrase, reading) => {
      if phrases.is_empty() { return none }
      at = Int(phrase) % phrases.size
      all = readings_of(phrases[at])
      sense = all[Int(reading) % all.size].sense
      decided.asked[at] = sense
      choose(now, phrases[at], sense)
    }
    :round(phrase, is_on) => {
      if phrases.is_empty() { return none }
      at = Int(phrase) % phrases.size
      decided.wants_rounding[at] = is_on
      set_rounding(now, phrases[at], is_on)
    }
  }
}

test "in any copy, a decision changes what was decided and nothing else" (
  picks: Scraps,
  decisions: List<Decision>,
) {
  set_time_limit(120s)
  first = read(picks.map(at => scraps[at]).join(""))
  var now = copy first
  var decided = Decided {
    order: cut_order(first.candidates()),
    needs: first.candidates().map(it => it.needs),
    asked: spelled(first).map(it => it.asked),
    wants_rounding: spelled(first)
      .map(it => first.marked.marks.has(Mark { at: it.span.end, kind: :round })),
  }

  for decision in decisions {
    now = read(decide(edit decided, now, decision) else continue)
    expect now.marked.text == first.marked.text
    expect cut_order(now.candidates()) == decided.order
    expect now.candidates().map(it => it.needs) == decided.needs
    for at, phrase in spelled(now) {
      all = readings_of(spelled(first)[at])
      reading = all.first_where(it => it.sense == decided.asked[at]) else all[0]
      words = if decided.wants_rounding[at] {
        reading.rounded else reading.words
      } else {
        reading.words
      }

      expect phrase.asked == decided.asked[at]
      expect phrase.spoken.lower_ascii() == words.lower_ascii()
    }
  }
}

test "an answer stays when the sentence that it split off is marked" {
  expect set_optional(read("[opt 1] It fell.[ends-here]BBC staff left."), 1, true)
    == "[opt 1] It fell.[ends-here][opt 2] BBC staff left."
}

// Each has a place that's flagged in an optional sentence, and most have a decision beside it.
const doubtful_scraps: List<Text> = [
  "the U.S. Prices",
  "Mr. Smith",
  "Maj. Li",
  "Mill Dr.[place] Police",
  "Mill Dr.[title] Li",
  "Gen.[full] Li",
  "No.[written] 10",
  "Ltd[written]. Police",
  "Jan. 1250[number]",
  "fell.BBC[written]",
  "Dr.[place]Li",
  "6 p.m. Monday",
  "5.26m[million][round]\nvans",
  "£149[round]\nPolice",
  "“No. Never”",
  "“Why?”. Then",
  "U.S.-led",
  "1984[year]",
  "Cley",
  "call 85258[digits]",
  "call Mr. Li on 116 123[digits]",
  "call Maj. Li on 52345[round]",
  "12 1984[number]",
  "now. [opt 2] It",
  "now. [with 1] It",
  "now. It",
  "now.\n\n[opt 1] It",
]

type DoubtfulScrap = Int where 0 <= it < doubtful_scraps.size
type DoubtfulScraps = List<DoubtfulScrap> where 1 <= it.size <= 8

// Each cut mark's sentence is known by where it starts, since an answer renumbers them.
fn cut_decisions(now: Bulletin) -> List<(Size, Int?, List<Size>)> {
  now.sentences.filter(it => it.cut.is_marked()).map(it => {
    (it.span.start, it.cut.rank, it.cut.needs.map(needed => now.sentences[needed].span.start))
  })
}

fn reading_decisions(now: Bulletin) -> List<(Size, Sense?, Bool)> {
  now.phrases()
    .filter(it => it.asked is not none or it.is_rounded)
    .map(it => (it.span.end, it.asked, it.is_rounded))
}

test "in any copy, an answer settles its flag, and loses no word and no other decision" (
  picks: DoubtfulScraps,
  answers: List<(u8, Answer)>,
) {
  first = read("[opt 1] It met {picks.map(at => doubtful_scraps[at]).join(" and ")} today.")
  var now = copy first
  for (pick, answer) in answers {
    stops = open_stops(now)
    if stops.is_empty() { break }
    at = stops[Int(pick) % stops.size]
    now = read(answer_stop(now, at, answer))
    expect not open_stops(now).has(at)
    expect now.sentences.any(it => it.span.end == at) == (answer is :ends_here)
    expect problems.find(now).all(it => it.answer_at is not none)

    expect now.marked.text == first.marked.text
    written = now.phrases().map(it => it.written).join("")
    expect written.words().list().join("") == first.marked.text.words().list().join("")
    expect cut_decisions(now) == cut_decisions(first)
    expect reading_decisions(now) == reading_decisions(first)

    // Marking every sentence afresh keeps the answers.
    again = read(reorder(now, cut_order(now.candidates())))
    expect again.sentences.map(it => it.span) == now.sentences.map(it => it.span)
    expect reading_decisions(again) == reading_decisions(first)
  }
}

test "an editor's word is still one when the cut mark before it has gone" {
  before = read("It rained. [opt 1] [year][year]")
  expect before.marked.text == "It rained. [year]"
  expect read(set_optional(before, 1, false)).marked.text == before.marked.text
}

test "a stray cut mark beside an editor's word makes no word of a mark, and no mark of a word" {
  before =
    read(each("£5 [million][opt 2][title]", "1984 [year][opt 2]X", "£5 [million][opt 2] more"))
  expect read(set_optional(before, 0, true)).marked.text == before.marked.text
}
