import ./helpers { read }

test "a reading replaces the one before it, and leaves a request for rounding" {
  before = read("5.26m[metres][round] left")
  expect choose(before, before.phrases()[0], :million) == "5.26m[round][million] left"
  expect set_rounding(before, before.phrases()[0], false) == "5.26m[metres] left"
}

test "a dependent sentence follows its own when the numbers change" {
  before = read("[opt 5] One. [with 5] Two. [opt 9] Three.")
  expect reorder(before, [2, 0]) == "[opt 2] One. [with 2] Two. [opt 1] Three."
  expect set_optional(before, 0, false) == "One. Two. [opt 1] Three."
}

test "a mark that named nothing doesn't latch on to a new optional sentence" {
  expect set_optional(read("One. [with 1] Two."), 0, true) == "[opt 1] One. Two."
}

type Position = Int where 0 <= it < 5
type Step = optional(Position, Bool) | depend(Position, Position, Bool) | reverse

test "the marks in the copy always say what was decided" (steps: List<Step>) {
  words = "# Top\nIn 1984 it rained. “Why?” she asked.Dr. Li left.\n\n  2 came.  Été ended"
  var text: Text = words, order = List<Int>(), needs = List<(Int, Int)>()
  for step in steps {
    match step {
      :optional(at, is_on) => {
        text = set_optional(read(text), at, is_on)
        order.retain(other => other != at)
        if is_on { order.push(at) } else { needs.retain(pair => pair.1 != at) }
      }
      :depend(at, needed, is_on) => {
        text = set_dependency(read(text), at, needed, is_on)
        needs.retain(pair => pair != (at, needed))
        if is_on and at != needed and order.has(needed) { needs.push((at, needed)) }
      }
      :reverse => {
        order.reverse()
        text = reorder(read(text), order)
      }
    }

    now = read(text)
    expect now.marked.text == words and cut_order(now.candidates()) == order
    for at, candidate in now.candidates() {
      expect candidate.needs == needs.filter(pair => pair.0 == at).map(pair => pair.1)
    }
  }
}
