const sample = "[opt 2] [with 1] In 1984[year] it cost £12 [round]."

test "marks are lifted out of the text" {
  marked = read(sample)
  expect marked.text == "In 1984 it cost £12."
  expect marked.marks == [
    Mark { at: 0, kind: :optional(2) },
    Mark { at: 0, kind: :depends(1) },
    Mark { at: 7, kind: :sense(:year) },
    Mark { at: 20, kind: :round },
  ]
  expect write(marked.text, marked.marks) == sample.replace(" [round]", "[round]")
}

test "a span of the text is found in the copy" {
  marked = read(sample)
  year = marked.in_copy(Span { start: 3, end: 7 })
  price = marked.in_copy(Span { start: 16, end: 20 })
  expect sample[year.start..year.end] == "1984" and sample[price.start..price.end] == "£12"
}

test "other brackets are ordinary copy" {
  text = each("[the minister] said", "[opt 0] a", "[with] a", "[opt 1", "[option] a", "[opt\n1]")
  expect read(text).text == text
}

test "every mark reads back" (kind: Kind) {
  expect read(write("a", [Mark { at: 1, kind }])).marks == [Mark { at: 1, kind }]
}

test "a mark on the wrong side of a space doesn't join two words" (kind: Kind) {
  (before, after) = each(("12", "300"), ("cost", "£149"), ("café", "été"))
  mark = kind.written()
  marked = read(before + each("{mark} ", " {mark}") + after)
  expect marked.text == "{before} {after}"

  again = read(write(marked.text, marked.marks))
  expect (again.text, again.marks) == (marked.text, marked.marks)
}
