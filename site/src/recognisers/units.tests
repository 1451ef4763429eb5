import ../rules/helpers { said }

test "a loose name rules out a range of times, but only a sure one rules out a phone number" {
  (name, is_sure) = each(("miles", true), ("mile", false), ("Days", false))
  expect said("3.25-3.50 {name}").starts_with("three point")
  expect said("call 85258 {name}").contains("thousand") == is_sure
}
