import ../rules/helpers { said, spoken, to_check }

expect said("£3.5m, $2 billion, €1 and US$40k")
  == "three point five million pounds, two billion dollars, one euro and forty thousand U-S dollars"

expect said("£2.50, £1.05, £0.01, £7.00")
  == "two pounds fifty, one pound and five pence, one penny, seven pounds"

expect said("£2.50m") == "two point five zero million pounds"
expect said("£1m") == "one million pounds"
expect said("£5 T-shirts") == "five pounds T-shirts"
expect said(each("a £3m scheme", "a £3-million scheme")) == "a three million pound scheme"
expect said("the £3m was spent") == "the three million pounds was spent"
expect said("£2\nmillion") == "two million pounds"
expect said("£5x") == "£5x"

expect said("£1 000 000m, 1 000.5") == "one million million pounds, one thousand point five"
expect said("£-4m and -£4m") == "minus four million pounds and minus four million pounds"
expect said("£3 thousand million") == "£3 thousand million"
expect said("+3% or 2½%") == "plus three per cent or two and a half per cent"

test "only 1p is a penny" {
  expect spoken("A 5p rise follows a 1p cut.") == "A five pence rise follows a one penny cut."
  expect to_check("A 5p rise follows a 1p cut.").is_empty()
}

test "a price before notes or coins is singular" {
  expect spoken("He had 20 £5 notes.") == "He had twenty, five pound notes."
}

test "a grand is a thousand" {
  expect spoken("It cost £5 grand.") == "It cost five thousand pounds."
  expect to_check("It cost £5 grand.").is_empty()
}

expect to_check("a £500 grand prize") == ["five hundred pound grand / five hundred thousand pound"]
expect to_check("a £5 grand fine") == ["five thousand pound / five pound grand"]

test "a grand that can't be a scale is only a word" {
  text = "a £5,000 grand prize, a £1m grand total or a £5 Grand National bet"
  expect said(text)
    == "a five thousand pound grand prize, a one million pound grand total or a five pound Grand National bet"
  expect to_check(text).is_empty()
}

test "a currency that's written twice is said once" {
  expect spoken("They won £3 million pounds.") == "They won three million pounds."
}

expect said("a £3 million pound scheme") == "a three million pound scheme"

expect said("$5m US dollars, or $2.50 US dollars")
  == "five million U-S dollars, or two U-S dollars fifty"

expect said("£0.567[round] pounds") == "nearly zero point five seven pounds"
expect said("a €5bn euro-zone fund") == "a five billion euro euro-zone fund"
expect said("£5 dollars") == "five pounds dollars"
