import ../rules/helpers { said }
import ../rules/problems

test "a reading that she chose for the figure alone still counts" {
  (text, words) = each(
    ("at 1500[number] hours", "at one thousand five hundred hours"),
    ("2345[round] hours", "just over two thousand three hundred hours"),
    ("2345 hrs[round]", "just over two thousand three hundred hours"),
    ("3.25[number] to 3.50[number]", "three point two five to three point five zero"),
  )
  expect said(text) == words and problems.find(helpers.read(text)).is_empty()
}

test "a decision about a short number holds, whatever else is in its sentence" {
  expect said("call for 52345[round] homes") == "call for just over fifty-two thousand homes"
  expect said("call 52345[round][digits]") == "call five two three four five"
  expect said("on 85258[digits]") == "on eight five two five eight"
}

test "a mark that suits the count as well leaves the sentence to decide" {
  expect said("call 116 123[apart]") == "call " + said("116 123[apart]")
  expect helpers.offered("call 116 123[apart]").size == helpers.offered("116 123[apart]").size + 1
}

test "a mark that suits nothing refuses a phone number, but not a time" {
  expect said("call 85258[year]") == "call " + said("85258")
  expect said("at 2130 hrs[year]") == "at nine thirty P-M"
}
