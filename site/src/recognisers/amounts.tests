import ../rules/helpers { doubts, said, spoken, to_check }

expect said("4.5%, .5 % and 50p")
  == "four point five per cent, zero point five per cent and fifty pence"

expect said("-3C (−1°F)") == "minus three degrees Celsius (minus one degree Fahrenheit)"
expect said("“-5” or 2/-3") == "“minus five” or two/minus three"
expect said("Covid-19") == "Covid-nineteen"
expect said("1 km at 70 km/h") == "one kilometre at seventy kilometres an hour"
expect said("1984km") == "one thousand nine hundred and eighty-four kilometres"

expect doubts("5m people") == ["five million / five metres"]
expect doubts("5m high") == ["five metres / five million"]
expect doubts("a 10k run") == ["ten K / ten thousand"]
expect doubts("12 300") == ["twelve thousand three hundred / twelve, three hundred"]
expect said("£1 000 000") == "one million pounds"

expect said("between 10-15%") == "between ten and fifteen per cent"
expect said("1.5-2") == "one point five to two"

test "a unit that may be another is in doubt" {
  expect to_check("They seized 5tn.") == ["five trillion / five tonnes"]
  expect to_check("He drank 2pt.") == ["two points / two pints"]
  expect to_check("The 5g network.") == ["five gram / five G"]
  expect to_check("$5tn and 500g").is_empty()
}

test "a weight in stone isn't a placing" {
  expect said("at 18st 1lb") == "at eighteen stone one pound"
  expect said("lost 3st") == "lost three stone"

  text = "He was 21st 3lbs on his 21st birthday. He lost 11st. She is 9st 1lb."
  expect spoken(text)
    == "He was twenty-one stone three pounds on his twenty-first birthday. | "
      + "He lost eleven stone. | She is nine stone one pound."
  expect to_check(text).is_empty()
}

test "\"in\" is inches when it touches its figure" {
  expect said("6ft 2in") == "six feet two inches"

  text = "He is 6ft 1in tall. Up to 4ins of snow fell on 1 in 4 roads."
  expect spoken(text)
    == "He is six feet one inch tall. | Up to four inches of snow fell on one in four roads."
  expect to_check(text).is_empty()
}

expect said(each("21st 3 pounds", "21 st 3 lb")) == "twenty-one stone three pounds"
expect said("21st, 3lb") == "twenty-first, three pounds"
expect said("21st 3 times") == "twenty-first three times"
expect said("21st 3½lb") == "twenty-one stone three and a half pounds"
expect said("LOST 3ST AT 10 ST JOHN'S") == "LOST three stone AT ten ST JOHN'S"
expect said("6ft 2 1/2in") == "six feet two and a half inches"
expect said("2-3st or 2-4in") == "two to three stone or two to four inches"
expect said("a 12in pan, 2-in-1") == "a twelve inch pan, two-in-one"
expect said("5ft 10in-6ft 2in") == "five feet ten inches to six feet two inches"

test "shorthand between two figures is spelled out" {
  expect said("6ft2 and 11st4") == "six feet two and eleven stone four"
  expect said("May 3rd-5th") == "May third to fifth"
}

test "a figure is rounded only when that's asked for" {
  expect said("£2,487,300")
    == "two million four hundred and eighty-seven thousand three hundred pounds"
  expect said("£2,487,300[round]") == "nearly two point five million pounds"
  expect said("12,040[round] homes") == "just over twelve thousand homes"
  expect said("5.26m[million][round]") == "nearly five point three million"
}

test "a figure that's hedged or negative is left exact" {
  expect said("more than 149[round]") == "more than one hundred and forty-nine"
  expect spoken("At least 149[round] came.") == "At least one hundred and forty-nine came."
  expect to_check("At least 149[round] came.") == ["[round]"]
  expect said("-149[round]") == "minus one hundred and forty-nine"
}

expect said("a 149tn[in-tonnes][round] load") == "a nearly one hundred and fifty tonne load"
expect said("2,487,300pt[in-pints][round]") == "nearly two point five million pints"

test "a minus sign isn't lost" {
  expect said("-5--2C") == "minus five to minus two degrees Celsius"
  expect said("\u{2011}5C") == "minus five degrees Celsius"
}

test "a dash isn't taken for a minus sign where it may be something else" {
  expect to_check("Some 5 -10 people left.") == ["–  / minus "]
  expect spoken("-12 people died.") == "– twelve people died."
  expect to_check("The toll –12 dead – rose.") == ["minus  / – "]
}
