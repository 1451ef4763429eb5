import ../rules/helpers { doubts, said }

expect said("won 2-1, 3–0 and 20-1, drew 2-2 and 0-0")
  == "won two-one, three-nil and twenty, one, drew two all and nil-nil"

expect doubts("won 2-1").is_empty()
expect doubts("lost 1-3") == ["one-three / one to three"]
expect doubts("wait 10-15 days") == ["ten to fifteen / ten-fifteen"]
expect doubts("voted 52-48") == ["fifty-two to forty-eight / fifty-two, forty-eight"]

expect doubts("were 245-6")
  == ["two hundred and forty-five for six / two hundred and forty-five, six"]

expect said("between 1,000-2,000") == "between one thousand and two thousand"
expect said("4-4-2") == "four, four, two"

expect said("2026/27") == "twenty twenty-six to twenty-seven"
expect said("1914–1918") == "nineteen fourteen to nineteen eighteen"
expect said("1500-2000 homes") == "one thousand five hundred to two thousand homes"
expect said("9am-5pm, 9-5pm") == "nine A-M to five P-M, nine to five P-M"

expect doubts("3/4") == ["three quarters / three out of four / the third of April"]
expect said("on 3/4") == "on the third of April"

expect said("2½, 2 1/2, ¾ and 1/8")
  == "two and a half, two and a half, three quarters and an eighth"

expect said("3:1") == "three to one"
expect said("1:2.5 or 1:60.5") == "one to two point five or one to sixty point five"

test "a ratio that looks like a time is offered as a ratio" {
  expect doubts("a 50:50 split") == ["fifty to fifty / fifty minutes fifty seconds"]
  expect doubts("It cut the ratio to 1:25")
    == ["one to twenty-five / one twenty-five / one minute twenty-five seconds"]
}

test "a run of scores isn't only read digit by digit" {
  expect doubts("rounds of 68-70-71")
    == ["sixty-eight, seventy, seventy-one / six eight, seven oh, seven one"]
}

test "the dash after a fraction isn't a minus sign" {
  expect said("2½-3 hours") == "two and a half to three hours"
}
