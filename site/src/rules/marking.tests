import ../recognisers/readings { Reading }
import ./helpers { read }
import ./problems

test "a reading replaces the one before it, and leaves a request for rounding" {
  before = read("5.26m[metres][round] left")
  expect choose(before, before.phrases()[0], :million) == "5.26m[round][million] left"
  expect set_rounding(before, before.phrases()[0], false) == "5.26m[metres] left"
}

test "a dependent sentence follows its own when the numbers change" {
  before = read("[opt 5] One. [with 5] Two. [opt 9] Three.")
  expect reorder(before, [2, 0]) == "[opt 2] One. [with 2] Two. [opt 1] Three."
  expect set_optional(before, 0, false) == "One. Two. [opt 1] Three."
}

test "a mark that named nothing doesn't latch on to a new optional sentence" {
  expect set_optional(read("One. [with 1] Two."), 0, true) == "[opt 1] One. Two."
}

test "a stray mark at the start of a sentence doesn't join it to the one before" {
  before = read("It rose by 2. [opt 4] [round]149 came.")
  expect reorder(before, [1]) == "It rose by 2. [opt 1] 149 came."
  expect set_optional(before, 1, false) == "It rose by 2. 149 came."
}

type Position = Int where 0 <= it < 5
type Step = optional(Position, Bool) | depend(Position, Position, Bool) | reverse

test "the marks in the copy always say what was decided" (steps: List<Step>) {
  words = "# Top\nIn 1984 it rained. “Why?” she asked.Dr. Li left.\n\n  2 came.  Été ended"
  var text: Text = words, order = List<Int>(), needs = List<(Int, Int)>()
  for step in steps {
    match step {
      :optional(at, is_on) => {
        text = set_optional(read(text), at, is_on)
        order.retain(other => other != at)
        if is_on { order.push(at) } else { needs.retain(pair => pair.1 != at) }
      }
      :depend(at, needed, is_on) => {
        text = set_dependency(read(text), at, needed, is_on)
        needs.retain(pair => pair != (at, needed))
        if is_on and at != needed and order.has(needed) { needs.push((at, needed)) }
      }
      :reverse => {
        order.reverse()
        text = reorder(read(text), order)
      }
    }

    now = read(text)
    expect now.marked.text == words and cut_order(now.candidates()) == order
    for at, candidate in now.candidates() {
      expect candidate.needs == needs.filter(pair => pair.0 == at).map(pair => pair.1)
    }
  }
}

// Copy is drawn from these. Some of the marks land where they do nothing, as typed ones may.
const scraps: List<Text> = [
  "It rained", "In 1984", "5.26m", "£2,487,300", "12 300", "won 1-3", "at 7.30", "3/4/27", "149%",
  "the WHO", "Dr. Li", "Bury St Edmunds", "No. 10", "M&S", "Cley", "Été", "1,23", "“Why?”",
  "[the minister]", " ", " ", " and ", ". ", ". ", ". ", ".", "\n", "\n\n", "\n# Top\n", "[round]",
  "[year]", "[number]", " [million]", "[opt] ", ". [opt 2] ", ". [opt 2] ", ". [with 2] ",
]

type Scrap = Int where 0 <= it < 37
type Scraps = List<Scrap> where 4 <= it.size <= 24

// Each number is taken round the sentences, phrases or readings that there are.
type Decision =
  | optional(u8, Bool)
  | depend(u8, u8, Bool)
  | move(u8, u8)
  | pick(u8, u8)
  | round(u8, Bool)

// What's been decided, kept beside the copy and not in it.
data Decided {
  order: List<Int>,
  needs: List<List<Int>>,
  asked: List<Sense?>,
  wants_rounding: List<Bool>,
}

fn spelled(now: Bulletin) -> List<Phrase> { now.phrases().filter(it => it.meaning is :spelled(_)) }

fn readings_of(phrase: Phrase) -> List<Reading> {
  :spelled(readings) = phrase.meaning else panic("only spelled phrases are decided on")
  readings.all
}

// Makes the decision in both places, and returns the new copy. It's none if there's nothing to do.
fn decide(edit decided: Decided, now: Bulletin, decision: Decision) -> Text? {
  (count, phrases) = (now.sentences.size, spelled(now))
  match decision {
    :optional(sentence, is_on) => {
      if count == 0 { return none }
      at = Int(sentence) % count
      decided.order.retain(other => other != at)
      if is_on { decided.order.push(at) }
      for edit needs in decided.needs { needs.retain(other => is_on or other != at) }
      set_optional(now, at, is_on)
    }
    :depend(sentence, place, is_on) => {
      if decided.order.is_empty() { return none }
      (at, needed) = (Int(sentence) % count, decided.order[Int(place) % decided.order.size])
      if at == needed { return none }
      decided.needs[at].retain(other => other != needed)
      if is_on { decided.needs[at].push(needed) }
      set_dependency(now, at, needed, is_on)
    }
    :move(from, to) => {
      size = decided.order.size
      if size == 0 { return none }
      moved = decided.order.remove(Int(from) % size)
      decided.order.insert(Int(to) % size, moved)
      reorder(now, decided.order)
    }
    :pick(phrase, reading) => {
      if phrases.is_empty() { return none }
      at = Int(phrase) % phrases.size
      all = readings_of(phrases[at])
      sense = all[Int(reading) % all.size].sense
      decided.asked[at] = sense
      choose(now, phrases[at], sense)
    }
    :round(phrase, is_on) => {
      if phrases.is_empty() { return none }
      at = Int(phrase) % phrases.size
      decided.wants_rounding[at] = is_on
      set_rounding(now, phrases[at], is_on)
    }
  }
}

test "in any copy, a decision changes what was decided and nothing else" (
  picks: Scraps,
  decisions: List<Decision>,
) {
  set_time_limit(120s)
  first = read(picks.map(at => scraps[at]).join(""))
  var now = copy first
  var decided = Decided {
    order: cut_order(first.candidates()),
    needs: first.candidates().map(it => it.needs),
    asked: spelled(first).map(it => it.asked),
    wants_rounding: spelled(first)
      .map(it => first.marked.marks.has(Mark { at: it.span.end, kind: :round })),
  }

  for decision in decisions {
    now = read(decide(edit decided, now, decision) else continue)
    expect now.marked.text == first.marked.text
    expect cut_order(now.candidates()) == decided.order
    expect now.candidates().map(it => it.needs) == decided.needs
    for at, phrase in spelled(now) {
      all = readings_of(spelled(first)[at])
      reading = all.first_where(it => it.sense == decided.asked[at]) else all[0]
      words = if decided.wants_rounding[at] {
        reading.rounded else reading.words
      } else {
        reading.words
      }

      expect phrase.asked == decided.asked[at]
      expect phrase.spoken.lower_ascii() == words.lower_ascii()
    }
  }
}

test "an answer stays when the sentence that it split off is marked" {
  expect set_optional(read("[opt 1] It fell.[ends-here]BBC staff left."), 1, true)
    == "[opt 1] It fell.[ends-here][opt 2] BBC staff left."
}

// Each has a place that's flagged in an optional sentence, and most have a decision beside it.
const doubtful_scraps: List<Text> = [
  "the U.S. Prices",
  "Mr. Smith",
  "Maj. Li",
  "Mill Dr.[place] Police",
  "Mill Dr.[title] Li",
  "Gen.[full] Li",
  "No.[written] 10",
  "Ltd[written]. Police",
  "Jan. 1250[number]",
  "fell.BBC[written]",
  "Dr.[place]Li",
  "6 p.m. Monday",
  "5.26m[million][round]\nvans",
  "£149[round]\nPolice",
  "“No. Never”",
  "“Why?”. Then",
  "U.S.-led",
  "1984[year]",
  "Cley",
  "call 85258[digits]",
  "call Mr. Li on 116 123[digits]",
  "call Maj. Li on 52345[round]",
  "12 1984[number]",
  "now. [opt 2] It",
  "now. [with 1] It",
  "now. It",
  "now.\n\n[opt 1] It",
]

type DoubtfulScrap = Int where 0 <= it < 27
type DoubtfulScraps = List<DoubtfulScrap> where 1 <= it.size <= 8

fn open_stops(now: Bulletin) -> List<Size> { problems.find(now).filter_map(it => it.answer_at) }

// Each cut mark's sentence is known by where it starts, since an answer renumbers them.
fn cut_decisions(now: Bulletin) -> List<(Size, Int?, List<Size>)> {
  now.sentences.filter(it => it.cut.is_marked()).map(it => {
    (it.span.start, it.cut.rank, it.cut.needs.map(needed => now.sentences[needed].span.start))
  })
}

fn reading_decisions(now: Bulletin) -> List<(Size, Sense?, Bool)> {
  now.phrases()
    .filter(it => it.asked is not none or it.is_rounded)
    .map(it => (it.span.end, it.asked, it.is_rounded))
}

test "in any copy, an answer settles its flag, and loses no word and no other decision" (
  picks: DoubtfulScraps,
  answers: List<(u8, Answer)>,
) {
  first = read("[opt 1] It met {picks.map(at => doubtful_scraps[at]).join(" and ")} today.")
  var now = copy first
  for (pick, answer) in answers {
    stops = open_stops(now)
    if stops.is_empty() { break }
    at = stops[Int(pick) % stops.size]
    now = read(answer_stop(now, at, answer))
    expect not open_stops(now).has(at)
    expect now.sentences.any(it => it.span.end == at) == (answer is :ends_here)
    expect problems.find(now).all(it => it.answer_at is not none)

    expect now.marked.text == first.marked.text
    written = now.phrases().map(it => it.written).join("")
    expect written.words().list().join("") == first.marked.text.words().list().join("")
    expect cut_decisions(now) == cut_decisions(first)
    expect reading_decisions(now) == reading_decisions(first)

    // Marking every sentence afresh keeps the answers.
    again = read(reorder(now, cut_order(now.candidates())))
    expect again.sentences.map(it => it.span) == now.sentences.map(it => it.span)
    expect reading_decisions(again) == reading_decisions(first)
  }
}

test "an editor's word is still one when the cut mark before it has gone" {
  before = read("It rained. [opt 1] [year][year]")
  expect before.marked.text == "It rained. [year]"
  expect read(set_optional(before, 1, false)).marked.text == before.marked.text
}

test "a stray cut mark beside an editor's word makes no word of a mark, and no mark of a word" {
  before =
    read(each("£5 [million][opt 2][title]", "1984 [year][opt 2]X", "£5 [million][opt 2] more"))
  expect read(set_optional(before, 0, true)).marked.text == before.marked.text
}

type Number = Int where 1 <= it <= 3
type Numbers = List<Number> where it.size <= 2

// One that has an `answer` comes after a "U.S.", so it's a sentence only once that ends there.
data Part { rank: Number?, goes_with: Numbers, answer: Answer? }
type Parts = List<Part> where 2 <= it.size <= 7

fn copy_of(parts: Parts) -> Text {
  var text = "Rain"
  for part in parts {
    text.add(if part.answer is none { ".\n" } else { " the U.S. " })
    if part.rank is some(rank) { text.add("[opt {rank}] ") }
    for number in part.goes_with { text.add("[with {number}] ") }
    text.add("Storms hit")
  }

  text
}

fn answered(text: Str, parts: Parts) -> Bulletin {
  var now = read(text), at = 0
  for part in parts {
    at += 1 + (now.marked.text[at + 1..].find_bytes("Storms") else panic("each part has one"))
    now = read(answer_stop(now, at - 1, part.answer else continue))
  }

  now
}

// Here and below, a sentence is known by where it starts.
fn dependencies(now: Bulletin) -> List<(Size, Size)> {
  now.sentences
    .flat_map(it => it.cut.needs.map(needed => (it.span.start, now.sentences[needed].span.start)))
    .sorted()
}

fn turns(now: Bulletin) -> List<Size> {
  cut_order(now.candidates()).map(at => now.sentences[at].span.start)
}

// Each way to move one cut or add one, as that sentence's position and the new copy.
fn changes(now: Bulletin) -> List<(Int, Text)> {
  order = cut_order(now.candidates())
  var all = List<(Int, Text)>()
  for at in 0..now.sentences.size {
    if not order.has(at) {
      all.push((at, set_optional(now, at, true)))
      continue
    }

    for place in 0..order.size {
      var moved = order.filter(it => it != at)
      moved.insert(place, at)
      if moved != order { all.push((at, reorder(now, moved, moved: at))) }
    }
  }

  all
}

// A [with] passes over its own sentence's [opt]. So if they have the same number, and a hidden
// [opt] has it too, three sentences may have to share it that the new order parts. README.md says
// so.
fn can_be_renumbered(parts: Parts) -> Bool {
  not parts.any(part => {
    part.rank is some(rank)
      and part.goes_with.has(rank)
      and parts.count(it => it.rank == rank) > 2
      and parts.any(it => it.rank == rank and it.answer is not none)
  })
}

// A hidden [opt] may move with the sentence whose number it shares, if a [with] could name either.
fn may_move_with(now: Bulletin, parts: Parts, at: Int) -> List<Size> {
  rank = marks.Rank.of(now.sentences[at].cut.rank else return []) else return []
  if not parts.any(part => part.goes_with.any(it => it == rank)) { return [] }
  now.marked.marks
    .filter(mark => mark.kind == :optional(rank) and not turns(now).has(mark.at))
    .map(mark => mark.at)
}

test "moving or adding a cut changes no dependency and no other turn, whatever she answers later" (
  parts: Parts,
) {
  set_time_limit(120s)
  (now, later) = (read(copy_of(parts)), answered(copy_of(parts), parts))
  for (at, text) in changes(now) {
    start = now.sentences[at].span.start
    expect dependencies(read(text)) == dependencies(now)
    expect turns(read(text)).filter(it => it != start) == turns(now).filter(it => it != start)
    if not can_be_renumbered(parts) { continue }
    expect dependencies(answered(text, parts)) == dependencies(later)

    moved = [start] + may_move_with(now, parts, at)
    expect turns(answered(text, parts)).filter(it => not moved.has(it))
      == turns(later).filter(it => not moved.has(it))
  }
}

test "a moved cut goes above or below a hidden one, and one that's only passed doesn't" {
  before = read("[opt 1] One. [opt 3] To the U.S. [opt 2] Two. [opt 4] Four.")
  expect reorder(before, [1, 0, 2], moved: 1)
    == "[opt 2] One. [opt 1] To the U.S. [opt 3] Two. [opt 4] Four."
  expect reorder(before, [1, 0, 2], moved: 0)
    == "[opt 3] One. [opt 2] To the U.S. [opt 1] Two. [opt 4] Four."

  hidden_last = read("[opt 1] One. [opt 2] To the U.S. [opt] Two. Four.")
  expect reorder(hidden_last, [1, 0], moved: 0)
    == "[opt 3] One. [opt 1] To the U.S. [opt 2] Two. Four."
  expect set_optional(hidden_last, 2, true)
    == "[opt 1] One. [opt 2] To the U.S. [opt 3] Two. [opt 4] Four."
}

test "two that a [with] may name keep one number, until it no longer names both" {
  before = read("[opt 1] One. [opt 2] To the U.S. [opt 1] Two. [with 1] Three.")
  expect reorder(before, [1, 0], moved: 0)
    == "[opt 2] One. [opt 1] To the U.S. [opt 2] Two. [with 2] Three."
  expect set_optional(before, 0, false) == "One. [opt 2] To the U.S. [opt 1] Two. [with 1] Three."
}

test "a hidden [with] goes when its sentence is no longer optional, and takes no space along" {
  before = read("[opt 1] To the U.S. [with 1] [round]“Two.” [opt 2] Three.")
  expect set_optional(before, 0, false) == "To the U.S. “Two.” [opt 1] Three."
}

test "a cut mark before a space, where no sentence can start, is left as it is" {
  text = each("[opt] [round] It rained.", "To the U.S.[opt 4] [ends-here] Prices rose.")
  expect reorder(read(text), []) == text
}
