import ../rules/helpers { doubts, said, spoken, to_check }

expect said("£3.5m, $2 billion, €1 and US$40k")
  == "three point five million pounds, two billion dollars, one euro and forty thousand U-S dollars"

expect said("£2.50, £1.05, £0.01, £7.00")
  == "two pounds fifty, one pound and five pence, one penny, seven pounds"

expect said("£2.50m") == "two point five zero million pounds"
expect said("£1m") == "one million pounds"
expect said("£5 T-shirts") == "five pounds T-shirts"
expect said(each("a £3m scheme", "a £3-million scheme")) == "a three million pound scheme"
expect said("the £3m was spent") == "the three million pounds was spent"
expect said("£2\nmillion") == "two million pounds"
expect said("£5x") == "£5x"

expect said("4.5%, .5 % and 50p")
  == "four point five per cent, zero point five per cent and fifty pence"

expect said("-3C (−1°F)") == "minus three degrees Celsius (minus one degree Fahrenheit)"
expect said("“-5” or 2/-3") == "“minus five” or two/minus three"
expect said("Covid-19") == "Covid-nineteen"
expect said("1 km at 70 km/h") == "one kilometre at seventy kilometres an hour"
expect said("1984km") == "one thousand nine hundred and eighty-four kilometres"

expect doubts("5m people") == ["five million / five metres"]
expect doubts("5m high") == ["five metres / five million"]
expect doubts("a 10k run") == ["ten K / ten thousand"]
expect doubts("12 300") == ["twelve thousand three hundred / twelve, three hundred"]
expect said("£1 000 000") == "one million pounds"

expect said("£5-10m") == "five to ten million pounds"
expect said("£500–£1m") == "five hundred pounds to one million pounds"
expect said("between 10-15%") == "between ten and fifteen per cent"
expect said("1.5-2") == "one point five to two"

test "a figure is rounded only when that's asked for" {
  expect said("£2,487,300")
    == "two million four hundred and eighty-seven thousand three hundred pounds"
  expect said("£2,487,300[round]") == "nearly two point five million pounds"
  expect said("12,040[round] homes") == "just over twelve thousand homes"
  expect said("5.26m[million][round]") == "nearly five point three million"
}

test "a figure that's hedged or negative is left exact" {
  expect said("more than 149[round]") == "more than one hundred and forty-nine"
  expect spoken("At least 149[round] came.") == "At least one hundred and forty-nine came."
  expect to_check("At least 149[round] came.") == ["[round]"]
  expect said("-149[round]") == "minus one hundred and forty-nine"
}

expect said("£1 000 000m, 1 000.5") == "one million million pounds, one thousand point five"
expect said("£-4m and -£4m") == "minus four million pounds and minus four million pounds"
expect said("£3 thousand million") == "£3 thousand million"
expect said("+3% or 2½%") == "plus three per cent or two and a half per cent"

test "a weight in stone isn't a placing" {
  expect said("at 18st 1lb") == "at eighteen stone one pound"
  expect said("lost 3st") == "lost three stone"

  text = "He was 21st 3lbs on his 21st birthday. He lost 11st. She is 9st 1lb."
  expect spoken(text)
    == "He was twenty-one stone three pounds on his twenty-first birthday. | "
      + "He lost eleven stone. | She is nine stone one pound."
  expect to_check(text).is_empty()
}

test "\"in\" is inches when it touches its figure" {
  expect said("6ft 2in") == "six feet two inches"

  text = "He is 6ft 1in tall. Up to 4ins of snow fell on 1 in 4 roads."
  expect spoken(text)
    == "He is six feet one inch tall. | Up to four inches of snow fell on one in four roads."
  expect to_check(text).is_empty()
}

expect said(each("21st 3 pounds", "21 st 3 lb")) == "twenty-one stone three pounds"
expect said("21st, 3lb") == "twenty-first, three pounds"
expect said("21st 3 times") == "twenty-first three times"
expect said("21st 3½lb") == "twenty-one stone three and a half pounds"
expect said("LOST 3ST AT 10 ST JOHN'S") == "LOST three stone AT ten ST JOHN'S"
expect said("6ft 2 1/2in") == "six feet two and a half inches"
expect said("2-3st or 2-4in") == "two to three stone or two to four inches"
expect said("a 12in pan, 2-in-1") == "a twelve inch pan, two-in-one"
expect said("5ft 10in-6ft 2in") == "five feet ten inches to six feet two inches"

test "only 1p is a penny" {
  expect spoken("A 5p rise follows a 1p cut.") == "A five pence rise follows a one penny cut."
  expect to_check("A 5p rise follows a 1p cut.").is_empty()
}

test "a price isn't parted from its scale" {
  expect said("£5 to 10 million") == "five million pounds to ten million"
  expect to_check("between £5 and £10m") == ["five pounds / five million pounds"]
  expect to_check("₹5 crore, £5+ million or £5 M") == ["₹5", "£5", "£5"]
  expect said("£2 1/2 million").starts_with("£2 ")
}

test "a small price beside a large figure or a letter stays small" {
  expect said("£5 to 10 million people") == "five pounds to ten million people"
  expect said("a £5 M&S card") == "a five pound M and S card"
  expect to_check("£5,000 to £2m, for a £5m B road or a £5 M6 toll").is_empty()
}

test "a dash isn't taken for a minus sign where it may be something else" {
  expect to_check("Some 5 -10 people left.") == ["–  / minus "]
  expect spoken("-12 people died.") == "– twelve people died."
  expect to_check("The toll –12 dead – rose.") == ["minus  / – "]
}

test "a minus sign isn't lost" {
  expect said("-5--2C") == "minus five to minus two degrees Celsius"
  expect said("\u{2011}5C") == "minus five degrees Celsius"
}

test "shorthand between two figures is spelled out" {
  expect said("6ft2 and 11st4") == "six feet two and eleven stone four"
  expect said("May 3rd-5th") == "May third to fifth"
}

test "a unit that may be another is in doubt" {
  expect to_check("They seized 5tn.") == ["five trillion / five tonnes"]
  expect to_check("He drank 2pt.") == ["two points / two pints"]
  expect to_check("The 5g network.") == ["five gram / five G"]
  expect to_check("$5tn and 500g").is_empty()
}

expect said("a 149tn[in-tonnes][round] load") == "a nearly one hundred and fifty tonne load"
expect said("2,487,300pt[in-pints][round]") == "nearly two point five million pints"

test "a price before notes or coins is singular" {
  expect spoken("He had 20 £5 notes.") == "He had twenty, five pound notes."
}

test "a grand is a thousand" {
  expect spoken("It cost £5 grand.") == "It cost five thousand pounds."
  expect to_check("It cost £5 grand.").is_empty()
}

expect to_check("a £500 grand prize") == ["five hundred pound grand / five hundred thousand pound"]
expect to_check("a £5 grand fine") == ["five thousand pound / five pound grand"]

test "a grand that can't be a scale is only a word" {
  text = "a £5,000 grand prize, a £1m grand total or a £5 Grand National bet"
  expect said(text)
    == "a five thousand pound grand prize, a one million pound grand total or a five pound Grand National bet"
  expect to_check(text).is_empty()
}

test "a currency that's written twice is said once" {
  expect spoken("They won £3 million pounds.") == "They won three million pounds."
}

expect said("a £3 million pound scheme") == "a three million pound scheme"

expect said("$5m US dollars, or $2.50 US dollars")
  == "five million U-S dollars, or two U-S dollars fifty"

expect said("£0.567[round] pounds") == "nearly zero point five seven pounds"
expect said("a €5bn euro-zone fund") == "a five billion euro euro-zone fund"
expect said("£5 dollars") == "five pounds dollars"
