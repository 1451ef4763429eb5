import ../rules/helpers { doubts, said, spoken, to_check }

expect said("7pm, 7.05 a.m. or 11:30PM") == "seven P-M, seven oh five A-M or eleven thirty P-M"
expect said("at 6 p.m. Then") == "at six P-M. | Then"

expect said("at 19:45, 07:00, 00:00 or 00:10")
  == "at seven forty-five P-M, seven A-M, midnight or twelve ten A-M"

expect said("at 7:30 or at 12:00") == "at seven thirty or at twelve o'clock"
expect said("5 amps") == "five amps"
expect doubts("at 14:30").is_empty()
expect doubts("in 3:01") == ["three oh one / three minutes one second"]
expect doubts("won by 0:45") == ["twelve forty-five A-M / zero minutes forty-five seconds"]
expect doubts("at 7.30") == ["seven thirty / seven point three zero"]
expect doubts("up 7.30") == ["seven point three zero / seven thirty"]
expect doubts("at 7.30%").is_empty()
expect said("2:01:39") == "two hours, one minute and thirty-nine seconds"

test "the less a figure looks like a time, the fewer words introduce it as one" {
  expect spoken("It is shut until 7.30.") == "It is shut until seven thirty."
  expect to_check("It is shut until 7.30.") == ["seven thirty / seven point three zero"]
  expect to_check("It is open from 7.30.") == ["seven point three zero / seven thirty"]
  expect spoken("It is open from 7:30.") == "It is open from seven thirty."
  expect to_check("It is open from 7:30.").is_empty()
  expect to_check("It is shut until 2130 hrs.")
    == ["two thousand one hundred and thirty hours / nine thirty P-M"]
}

test "a race time is a length of time, with every place spoken" {
  text = "She won in 1:56.72. He took pole in 1:07.090. The record is 2:03:59.5."
  expect spoken(text)
    == "She won in one minute fifty-six point seven two seconds. | "
      + "He took pole in one minute seven point zero nine zero seconds. | "
      + "The record is two hours, three minutes and fifty-nine point five seconds."
  expect to_check(text).is_empty()
}

expect said(each("1:56.72 seconds", "1:56.72 secs", "1:56.72s"))
  == "one minute fifty-six point seven two seconds"

expect said("1:56.72 second time round")
  == "one minute fifty-six point seven two seconds second time round"

test "hours, minutes and seconds may be a time of day" {
  expect to_check("It happened at 14:30:15.")
    == ["fourteen hours, thirty minutes and fifteen seconds / two thirty P-M and fifteen seconds"]
  expect to_check("2:03:59").is_empty()
}

test "a range of times is read as times, with or without a space before pm" {
  expect spoken("It is open from 7.30-9.30 pm.")
    == "It is open from seven thirty to nine thirty P-M."
  expect spoken("It is open 9.30-11.30.") == "It is open nine thirty to eleven thirty."
  expect to_check("It is open 9.30-11.30.")
    == ["nine thirty to eleven thirty / nine point three zero to eleven point three zero"]
  expect spoken("Rates are 3.25-3.50%.")
    == "Rates are three point two five to three point five zero per cent."
  expect to_check("Rates are 3.25-3.50%.").is_empty()
}

test "a time before hrs is offered, and comes first after \"at\"" {
  expect spoken(each("It began at 2130 hrs.", "It began at 21.30 hrs.", "It began at 21:30 hrs."))
    == "It began at nine thirty P-M."
  expect to_check("It began at 2130 hrs.")
    == ["nine thirty P-M / two thousand one hundred and thirty hours"]
  expect to_check("It began at 21.30 hrs.")
    == ["nine thirty P-M / twenty-one point three zero hours"]
  expect to_check("It began at 21:30 hrs.").is_empty()
  expect spoken("He did 1500 hrs of work.") == "He did one thousand five hundred hours of work."
  expect to_check("He did 1500 hrs of work.") == ["one thousand five hundred hours / three P-M"]
}

test "a time with a colon only loses its hrs, but a length of time keeps its hours" {
  expect to_check("It ended 21:30 hrs.") == to_check("It ended 21:30.")
  expect said("at 9:30 hours, cut to 2:30 hours") == "at nine thirty, cut to two thirty hours"
}

expect said("£5-10 pm") == "five to ten pounds pm"
