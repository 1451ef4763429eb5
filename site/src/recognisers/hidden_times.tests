import ../rules/helpers { said, spoken, to_check }

test "a range of times is read as times, with or without a space before pm" {
  expect spoken("It is open from 7.30-9.30 pm.")
    == "It is open from seven thirty to nine thirty P-M."
  expect spoken("It is open 9.30-11.30.") == "It is open nine thirty to eleven thirty."
  expect to_check("It is open 9.30-11.30.")
    == ["nine thirty to eleven thirty / nine point three zero to eleven point three zero"]
  expect spoken("Rates are 3.25-3.50%.")
    == "Rates are three point two five to three point five zero per cent."
  expect to_check("Rates are 3.25-3.50%.").is_empty()
}

test "a time before hrs is offered, and comes first after \"at\"" {
  expect spoken(each("It began at 2130 hrs.", "It began at 21.30 hrs.", "It began at 21:30 hrs."))
    == "It began at nine thirty P-M."
  expect to_check("It began at 2130 hrs.")
    == ["nine thirty P-M / two thousand one hundred and thirty hours"]
  expect to_check("It began at 21.30 hrs.")
    == ["nine thirty P-M / twenty-one point three zero hours"]
  expect to_check("It began at 21:30 hrs.").is_empty()
  expect spoken("He did 1500 hrs of work.") == "He did one thousand five hundred hours of work."
  expect to_check("He did 1500 hrs of work.") == ["one thousand five hundred hours / three P-M"]
}

test "a time with a colon only loses its hrs, but a length of time keeps its hours" {
  expect to_check("It ended 21:30 hrs.") == to_check("It ended 21:30.")
  expect said("at 9:30 hours, cut to 2:30 hours") == "at nine thirty, cut to two thirty hours"
}

expect said("£5-10 pm") == "five to ten pounds pm"
