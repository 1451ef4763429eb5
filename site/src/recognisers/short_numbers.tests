import ../rules/helpers { doubts, said, spoken, to_check }

test "a short phone number is read digit by digit, and is in doubt" {
  text = "Call Samaritans on 116 123. Text us on 85258."
  expect spoken(text)
    == "Call Samaritans on one one six, one two three. | Text us on eight five two five eight."
  expect to_check(text).size == 2
  expect spoken("They call for 50,000 homes.") == "They call for fifty thousand homes."
  expect to_check("They call for 50,000 homes.").is_empty()
}

expect doubts("Call 116 123") == [
  "one one six, one two three / one hundred and sixteen thousand one hundred and twenty-three / one hundred and sixteen, one hundred and twenty-three",
]

expect said("Call 116-123") == "Call one one six, one two three"
expect said("Call 116 123 24 hours") == "Call one one six, one two three, twenty-four hours"
expect said("Call 999 24 hours") == "Call nine nine nine, twenty-four hours"
expect said("Text 85258 5p") == "Text eight five two five eight, five pence"
