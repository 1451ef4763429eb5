import ../rules/helpers { said, spoken, to_check }

expect said("£5-10m") == "five to ten million pounds"
expect said("£500–£1m") == "five hundred pounds to one million pounds"

test "a price isn't parted from its scale" {
  expect said("£5 to 10 million") == "five million pounds to ten million"
  expect to_check("between £5 and £10m") == ["five pounds / five million pounds"]
  expect to_check("₹5 crore, £5+ million or £5 M") == ["₹5", "£5", "£5"]
  expect said("£2 1/2 million").starts_with("£2 ")
}

test "a small price beside a large figure or a letter stays small" {
  expect said("£5 to 10 million people") == "five pounds to ten million people"
  expect said("a £5 M&S card") == "a five pound M and S card"
  expect to_check("£5,000 to £2m, for a £5m B road or a £5 M6 toll").is_empty()
}

test "a range of prices offers the scale of its second to its first" {
  expect spoken("Repairs will cost £5-£10m.")
    == "Repairs will cost five million pounds to ten million pounds."
  expect to_check("Repairs will cost £5-£10m.")
    == ["five million pounds to ten million pounds / five pounds to ten million pounds"]
  expect spoken("It is between £2–£3bn.")
    == "It is between two billion pounds and three billion pounds."
  expect spoken("Pay is £25-£30k.")
    == "Pay is twenty-five thousand pounds to thirty thousand pounds."
  expect to_check(each("It is between £2–£3bn.", "Pay is £25-£30k.")).size == 1
}

test "a decimal shares the scale too, and a hedge leaves the plain price first" {
  expect spoken("It costs £1.5-£2bn.")
    == "It costs one point five billion pounds to two billion pounds."
  expect to_check("It costs £1.5-£2bn.").size == 1
  expect to_check("It costs £5 to under £10m.") == ["five pounds / five million pounds"]
}

test "the shared scale comes second if the first figure is no smaller" {
  expect spoken("Fines are £500-£1m.") == "Fines are five hundred pounds to one million pounds."
  expect to_check("Fines are £500-£1m.") == [
    "five hundred pounds to one million pounds / five hundred million pounds to one million pounds",
  ]
  expect said("£1.5-£1.50m").starts_with("one point five pounds to")
}

test "any other range of prices has no doubt" {
  (text, words) = each(
    ("£500,000-£1m", "five hundred thousand pounds to one million pounds"),
    ("£5m-£10m", "five million pounds to ten million pounds"),
    ("£5-10m", "five to ten million pounds"),
    ("£5-£10", "five pounds to ten pounds"),
  )
  expect said(text) == words and to_check(text).is_empty()
}

test "with a sign on each price, the joint decides whether a smaller first one starts in millions" {
  first = "five million pounds"
  expect said("£5" + each("-", "—", " -- ", " -\n", " &\n") + "£10m").starts_with(first)
  expect to_check("£5" + each(" - ", " & ", " to ", " to\n", "—about ") + "£10m")
    == ["five pounds / {first}"]
}

test "a hedge that stops a figure being rounded needn't be one that a range looks past" {
  expect to_check("£5 to at least £10m").is_empty()
  expect to_check("£5 to as much as £10m").size == 1
  expect said("as much as 149[round]") == "as much as nearly one hundred and fifty"
}
