import ../rules/helpers { doubts, said }

expect said(each("8 Jan 2027", "08 Jan. 2027", "8th of January, 2027", "2027-01-08", "8/1/2027"))
  == "the eighth of January, twenty twenty-seven"

expect said("the 21st Sept. It rained") == "the twenty-first of September. | It rained"
expect said("3-5 May") == "the third to the fifth of May"
expect said("March 20, 1999") == "March the twentieth, nineteen ninety-nine"
expect said("Oct 2019") == "October twenty nineteen"
expect doubts(each("8 Jan 2027", "March 20th", "Oct 2019", "25/12/26", "5.5.2020")).is_empty()

expect doubts("3/4/27") == ["the third of April, twenty-seven / the fourth of March, twenty-seven"]
expect said("12/25/2026") == "the twenty-fifth of December, twenty twenty-six"
expect doubts("In March 20 left") == ["March, twenty / March the twentieth"]
expect doubts("On March 20 he left") == ["March the twentieth / March, twenty"]

test "a figure beside a month isn't always part of a date" {
  expect said("8 Jan. 20 came on Feb. 2nd")
    == "the eighth of January. | Twenty came on February the second"
  expect said("20 may go") == "twenty may go"
  expect said("Jan said") == "Jan said"
  expect said("May 5 million left") == "May five million left"
  expect said("by May 18st 1lb") == "by May eighteen stone one pound"
  expect said("on May 1st, 7lb") == "on May the first, seven pounds"
  expect said("3 May, 1500 people") == "the third of May, one thousand five hundred people"
}

test "a figure beside a month is in doubt if it may or may not be part of the date" {
  expect doubts("On 3 May 1250 police came")
    == ["twelve fifty / one thousand two hundred and fifty"]
  expect doubts("In March 1950 homes flooded")
    == ["March nineteen fifty / March, one thousand nine hundred and fifty"]
  expect doubts("SOME 20 MAY GO") == ["the twentieth of May / twenty MAY"]
  expect doubts("On May 1st 7lb of it") == ["one stone / the first"]
}
