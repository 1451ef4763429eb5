import ../rules/helpers { doubts, said }

expect is_title(each("Mr", "Dr", "St", "Sen", "Maj", "MAJ"))
expect not is_title(each("Co", "maj", "MR", "Ltd", "Jan", "Smith", ""))
expect kind_of(each("Jan", "SAT", "eg")) == :other and kind_of(each("sat", "Hldgs")) is none

test "Co is a county before a name, and a company anywhere else" {
  expect doubts("in Co. Down") == ["County / Co"]
  expect said("Smith & Co. said") == "Smith and Company said"
}
