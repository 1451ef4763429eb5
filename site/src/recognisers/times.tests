import ../rules/helpers { doubts, said, spoken, to_check }

expect said("7pm, 7.05 a.m. or 11:30PM") == "seven P-M, seven oh five A-M or eleven thirty P-M"
expect said("at 6 p.m. Then") == "at six P-M. | Then"

expect said("at 19:45, 07:00, 00:00 or 00:10")
  == "at seven forty-five P-M, seven A-M, midnight or twelve ten A-M"

expect said("at 7:30 or at 12:00") == "at seven thirty or at twelve o'clock"
expect said("5 amps") == "five amps"
expect doubts("at 14:30").is_empty()
expect doubts("in 3:01") == ["three oh one / three minutes one second"]
expect doubts("won by 0:45") == ["twelve forty-five A-M / zero minutes forty-five seconds"]
expect doubts("at 7.30") == ["seven thirty / seven point three zero"]
expect doubts("up 7.30") == ["seven point three zero / seven thirty"]
expect doubts("at 7.30%").is_empty()
expect said("2:01:39") == "two hours, one minute and thirty-nine seconds"

test "the less a figure looks like a time, the fewer words introduce it as one" {
  expect spoken("It is shut until 7.30.") == "It is shut until seven thirty."
  expect to_check("It is shut until 7.30.") == ["seven thirty / seven point three zero"]
  expect to_check("It is open from 7.30.") == ["seven point three zero / seven thirty"]
  expect spoken("It is open from 7:30.") == "It is open from seven thirty."
  expect to_check("It is open from 7:30.").is_empty()
  expect to_check("It is shut until 2130 hrs.")
    == ["two thousand one hundred and thirty hours / nine thirty P-M"]
}

test "a race time is a length of time, with every place spoken" {
  text = "She won in 1:56.72. He took pole in 1:07.090. The record is 2:03:59.5."
  expect spoken(text)
    == "She won in one minute fifty-six point seven two seconds. | "
      + "He took pole in one minute seven point zero nine zero seconds. | "
      + "The record is two hours, three minutes and fifty-nine point five seconds."
  expect to_check(text).is_empty()
}

expect said(each("1:56.72 seconds", "1:56.72 secs", "1:56.72s"))
  == "one minute fifty-six point seven two seconds"

expect said("1:56.72 second time round")
  == "one minute fifty-six point seven two seconds second time round"

test "hours, minutes and seconds may be a time of day" {
  expect to_check("It happened at 14:30:15.")
    == ["fourteen hours, thirty minutes and fifteen seconds / two thirty P-M and fifteen seconds"]
  expect to_check("2:03:59").is_empty()
}
