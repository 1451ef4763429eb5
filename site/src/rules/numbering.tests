// Changes the cuts in copy that has marks hidden behind flagged stops.
import ./helpers { read }
import ./marking { answer_stop, reorder, set_optional }
import ./marks { Answer }

type Number = Int where 1 <= it <= 3
type Named = List<Number> where it.size <= 2

// One that has an `answer` comes after a "U.S.", so it's a sentence only once that ends there.
data Part { rank: Number?, goes_with: Named, answer: Answer? }
type Parts = List<Part> where 2 <= it.size <= 7

fn copy_of(parts: Parts) -> Text {
  var text = "Rain"
  for part in parts {
    text.add(if part.answer is none { ".\n" } else { " the U.S. " })
    if part.rank is some(rank) { text.add("[opt {rank}] ") }
    for number in part.goes_with { text.add("[with {number}] ") }
    text.add("Storms hit")
  }

  text
}

fn answered(text: Str, parts: Parts) -> Bulletin {
  var now = read(text), at = 0
  for part in parts {
    at += 1 + (now.marked.text[at + 1..].find_bytes("Storms") else panic("each part has one"))
    now = read(answer_stop(now, at - 1, part.answer else continue))
  }

  now
}

// Here and below, a sentence is known by where it starts.
fn dependencies(now: Bulletin) -> List<(Size, Size)> {
  now.sentences
    .flat_map(it => it.cut.needs.map(needed => (it.span.start, now.sentences[needed].span.start)))
    .sorted()
}

fn turns(now: Bulletin) -> List<Size> {
  cut_order(now.candidates()).map(at => now.sentences[at].span.start)
}

// Each way to move one cut or add one, as that sentence's position and the new copy.
fn changes(now: Bulletin) -> List<(Int, Text)> {
  order = cut_order(now.candidates())
  var all = List<(Int, Text)>()
  for at in 0..now.sentences.size {
    if not order.has(at) {
      all.push((at, set_optional(now, at, true)))
      continue
    }

    for place in 0..order.size {
      var moved = order.filter(it => it != at)
      moved.insert(place, at)
      if moved != order { all.push((at, reorder(now, moved, moved: at))) }
    }
  }

  all
}

// A [with] passes over its own sentence's [opt]. So if they have the same number, and a hidden
// [opt] has it too, three sentences may have to share it that the new order parts. README.md says
// so.
fn can_be_renumbered(parts: Parts) -> Bool {
  not parts.any(part => {
    part.rank is some(rank)
      and part.goes_with.has(rank)
      and parts.count(it => it.rank == rank) > 2
      and parts.any(it => it.rank == rank and it.answer is not none)
  })
}

// A hidden [opt] may move with the sentence whose number it shares, if a [with] could name either.
fn may_move_with(now: Bulletin, parts: Parts, at: Int) -> List<Size> {
  rank = marks.Rank.of(now.sentences[at].cut.rank else return []) else return []
  if not parts.any(part => part.goes_with.any(it => it == rank)) { return [] }
  now.marked.marks
    .filter(mark => mark.kind == :optional(rank) and not turns(now).has(mark.at))
    .map(mark => mark.at)
}

test "moving or adding a cut changes no dependency and no other turn, whatever she answers later" (
  parts: Parts,
) {
  set_time_limit(120s)
  (now, later) = (read(copy_of(parts)), answered(copy_of(parts), parts))
  for (at, text) in changes(now) {
    start = now.sentences[at].span.start
    expect dependencies(read(text)) == dependencies(now)
    expect turns(read(text)).filter(it => it != start) == turns(now).filter(it => it != start)
    if not can_be_renumbered(parts) { continue }
    expect dependencies(answered(text, parts)) == dependencies(later)

    moved = [start] + may_move_with(now, parts, at)
    expect turns(answered(text, parts)).filter(it => not moved.has(it))
      == turns(later).filter(it => not moved.has(it))
  }
}

test "a moved cut goes above or below a hidden one, and one that's only passed doesn't" {
  before = read("[opt 1] One. [opt 3] To the U.S. [opt 2] Two. [opt 4] Four.")
  expect reorder(before, [1, 0, 2], moved: 1)
    == "[opt 2] One. [opt 1] To the U.S. [opt 3] Two. [opt 4] Four."
  expect reorder(before, [1, 0, 2], moved: 0)
    == "[opt 3] One. [opt 2] To the U.S. [opt 1] Two. [opt 4] Four."

  hidden_last = read("[opt 1] One. [opt 2] To the U.S. [opt] Two. Four.")
  expect reorder(hidden_last, [1, 0], moved: 0)
    == "[opt 3] One. [opt 1] To the U.S. [opt 2] Two. Four."
  expect set_optional(hidden_last, 2, true)
    == "[opt 1] One. [opt 2] To the U.S. [opt 3] Two. [opt 4] Four."
}

test "two that a [with] may name keep one number, until it no longer names both" {
  before = read("[opt 1] One. [opt 2] To the U.S. [opt 1] Two. [with 1] Three.")
  expect reorder(before, [1, 0], moved: 0)
    == "[opt 2] One. [opt 1] To the U.S. [opt 2] Two. [with 2] Three."
  expect set_optional(before, 0, false) == "One. [opt 2] To the U.S. [opt 1] Two. [with 1] Three."
}

test "a hidden [with] goes when its sentence is no longer optional, and takes no space along" {
  before = read("[opt 1] To the U.S. [with 1] [round]“Two.” [opt 2] Three.")
  expect set_optional(before, 0, false) == "To the U.S. “Two.” [opt 1] Three."
}

test "a cut mark before a space, where no sentence can start, is left as it is" {
  text = each("[opt] [round] It rained.", "To the U.S.[opt 4] [ends-here] Prices rose.")
  expect reorder(read(text), []) == text
}

test "past the last number, an [opt] is bare and a [with] that names it is dropped" {
  before = read("[opt 1] Last. [with 1] Too. " + "[opt 2] Rain. ".repeat(999))
  text = reorder(before, List.filled_by(999, at => at + 2) + [0], moved: 0)
  expect text.starts_with("[opt] Last. Too. [opt 1] Rain.") and text.ends_with("[opt 999] Rain. ")
}
