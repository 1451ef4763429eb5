// Reads ordinals and plurals back from the script.
import ./draws { Small, Whole, dense }
import ./english { parse, parse_measures, parse_ordinal, parse_plural, without }
import ./helpers { ordinal_of, said, to_check }

test "every ordinal up to 2,200 keeps its value, and isn't in doubt" {
  for value in 1..=2200 {
    text = "the {ordinal_of(value)} time"
    expect parse_ordinal(without(said(text).trim_prefix("the "), " time")) == value
    expect to_check(text).is_empty()
  }
}

test "so does any ordinal, with commas or in capitals" (number: Whole, groups: [Small; 5]) {
  for value in [number, dense(groups)] {
    ending = ordinal_of(value).last_bytes(2)
    expect parse_ordinal(said("{value.with_commas()}{ending}")) == value
    expect parse_ordinal(said("{value}{ending.upper_ascii()}")) == value
  }
}

test "a range of ordinals keeps both of its ends" (first: Small, last: Small) {
  (from, to) = said(ordinal_of(first) + each("-", "–") + ordinal_of(last)).cut_text(" to ")
  expect to is not none
  expect (parse_ordinal(from), parse_ordinal(to else "")) == (first, last)
}

test "an ordinal doesn't run into the figure before it" {
  for count in [20, 90, 100, 120, 3000] {
    for place in 1..=100 {
      (first, second) = without(said("{count} {ordinal_of(place)}-class"), "-class").cut_text(", ")
      expect second is not none
      expect (parse(first), parse_ordinal(second else "")) == (count, place)
    }
  }
}

test "every age group is the plural of its figure, and isn't in doubt" {
  for (written, words) in [("over-", "over-"), ("Under-", "Under-"), ("U", "U ")] {
    for age in 0..=120 {
      text = "{written}{age}s"
      expect to_check(text).is_empty()
      heard = said(text).trim_prefix(words)
      expect (if heard == "hundreds" { 100 } else { parse_plural(heard) }) == age
    }
  }
}

test "every other number below 100 with an s offers its plural and then its seconds" {
  for (written, words) in [("under ", ""), ("by ", ""), ("Hanover-", ""), ("F", "F ")] {
    for value in 0..100 {
      offered = to_check("{written}{value}s")
      expect offered.size == 1
      (plural, seconds) = offered[0].cut_text(" / ")
      expect parse_plural(plural.trim_prefix(words)) == value
      expect parse_measures((seconds else "").trim_prefix(words))
        == [value.with_noun("second", "seconds")]
    }
  }
}

test "a plural doesn't run into the figure before it" {
  for value in 1..20 {
    (count, plural) = said("20 {value}s").cut(',')
    expect (parse(count), parse_plural(plural else "")) == (20, value)
  }
}
