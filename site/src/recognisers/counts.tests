import ../rules/helpers { doubts, said, spoken, to_check }

expect doubts("in 1984") == ["nineteen eighty-four / one thousand nine hundred and eighty-four"]
expect doubts("some 1250 homes") == ["one thousand two hundred and fifty / twelve fifty"]
expect said("in 2019 prices rose") == "in twenty nineteen prices rose"
expect said("1984[number]") == "one thousand nine hundred and eighty-four"
expect said("1250[year] homes") == "twelve fifty homes"

// These have only one reading.
expect doubts(each("1,984", "in 2005", "2500", "1984.5")).is_empty()

expect said("1st, 2nd, 3rd, 12th, 20th, 45th, 100th")
  == "first, second, third, twelfth, twentieth, forty-fifth, one hundredth"

expect said("the 1990s, '60s and 1900s") == "the nineteen nineties, sixties and nineteen hundreds"
expect said("on 0800 555 111.") == "on oh eight oh oh, five five five, one one one."
expect said("+44 20 7946") == "plus four four, two oh, seven nine four six"
expect said("1000000000000000") == "one" + " oh".repeat(15)
expect doubts("call 999") == ["nine nine nine / nine hundred and ninety-nine"]
expect doubts("111 seats") == ["one hundred and eleven / one one one"]
expect said("100s or 1,000s") == "hundreds or thousands"
expect doubts("in 30s, in her 30s") == ["thirties / thirty seconds"]
expect doubts("Leeds 0") == ["nil / zero"]

test "an age group is a plural, and isn't in doubt" {
  text = "Over-65s, over-50s and under-6s go free. The U21s won."
  expect spoken(text)
    == "Over-sixty-fives, over-fifties and under-sixes go free. | The U twenty-ones won."
  expect to_check(text).is_empty()
  expect spoken("Over-65s and under-5s") == "Over-sixty-fives and under-fives"
}

test "another small number with an s may be a plural or seconds" {
  expect spoken("It is free for under 18s.") == "It is free for under eighteens."
  expect to_check("It is free for under 18s.") == ["eighteens / eighteen seconds"]
  expect to_check("won by 12s") == ["twelves / twelve seconds"]
}

expect to_check(each("over-50's", "OVER-65S", "in her 80s", "the 1990s", "the 00s")).is_empty()
expect said("OVER-65S") == "OVER-sixty-fives"
expect said("in her 80s") == "in her eighties"

// The page used to write this mark for an age group, and saved copy may still have it.
expect said("over-50s[year]") == "over-fifties" and to_check("over-50s[year]").is_empty()

test "a phone number doesn't take in the figure after it" {
  helplines = "Ring 0345 988 1188 24 hours a day. Call 0800 555 111 24 hours a day."
  expect spoken(helplines)
    == "Ring oh three four five, nine eight eight, one one eight eight, twenty-four hours a day. | "
      + "Call oh eight oh oh, five five five, one one one, twenty-four hours a day."

  others = "Call 0800 83 85 87 today. Call +44 20 7946 0000 30 minutes before."
  expect spoken(others)
    == "Call oh eight oh oh, eight three, eight five, eight seven today. | "
      + "Call plus four four, two oh, seven nine four six, oh oh oh oh, thirty minutes before."

  expect to_check("{helplines} {others}").is_empty()
}

test "a short number needs a comma to end it" {
  expect said("0800 1111 24 hours") == "oh eight oh oh, one one one one, two four hours"
  expect said("0800 1111, 24 hours") == "oh eight oh oh, one one one one, twenty-four hours"
}

test "a number that starts with 00 or another country's code may be any length" {
  expect said("0033 12 34 56 78 90")
    == "oh oh three three, one two, three four, five six, seven eight, nine oh"
  expect said("+49 301 2345 6789")
    == "plus four nine, three oh one, two three four five, six seven eight nine"
}

expect said("+44 20") == "plus forty-four, twenty"

expect said("0345-988-1188-24 hours")
  == "oh three four five, nine eight eight, one one eight eight, twenty-four hours"

expect said("0345 988 1188 10-11pm").ends_with("eight, ten to eleven P-M")
expect said("0800 555 111 8-11pm").ends_with("one, eight to eleven P-M")

test "a phone number with brackets is read digit by digit" {
  expect said("(01632) 960123") == "oh one six three two, nine six oh one two three"
  expect said("+44 (0)20 7946 0000")
    == "plus four four, oh two oh, seven nine four six, oh oh oh oh"
}

expect said("(007) or (0800 1111)") == "(oh oh seven) or (oh eight oh oh, one one one one)"
expect said("0800 1111 (24)") == "oh eight oh oh, one one one one (twenty-four)"

expect said("(05) 10 times") == "(oh five) ten times"
