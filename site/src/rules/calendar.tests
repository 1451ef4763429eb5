// Draws dates and clock times, and reads each back from the script.
import ./english { parse, parse_ordinal, parse_pair, parse_year }
import ./helpers { offered, ordinal_of, said, to_check }

type Day = Int where 1 <= it <= 31
type Month = Int where 1 <= it <= 12
type Year = Int where 1000 <= it <= 2099

const months: List<Text> = [
  "January", "February", "March", "April", "May", "June", "July", "August", "September", "October",
  "November", "December",
]

const month_lengths: List<Int> = [31, 29, 31, 30, 31, 30, 31, 31, 30, 31, 30, 31]

data Date { day: Int, month: Int, year: Int? = none }

fn is_a_date(day: Int, month: Int) -> Bool { month <= 12 and day <= month_lengths[month - 1] }

fn parse_month(word: Str) -> Int { 1 + (months.find(word) else panic("{word} isn't a month")) }

// Reads "the eighth of May" or "May the eighth", with any year after a comma.
fn parse_date(words: Str) -> Date {
  (start, end) = words.cut_text(", ")
  year = end.map(it => if it.words().list().size == 1 or it.starts_with("oh ") {
    parse_pair(it)
  } else {
    parse_year(it)
  })

  if start.strip_prefix("the ") is some(rest) {
    (day, month) = rest.cut_text(" of ")
    return Date { day: parse_ordinal(day), month: parse_month(month else ""), year }
  }

  (month, day) = start.cut_text(" the ")
  Date { day: parse_ordinal(day else ""), month: parse_month(month), year }
}

fn date_in(text: Str) -> Date { parse_date(said("on {text}").trim_prefix("on ")) }

fn month_forms(month: Month) -> List<Text> {
  name = months[month - 1]
  if month == 5 { return [name] }
  if month == 9 { [name, "Sep", "Sept", "Sept."] } else { [name, name[..3], "{name[..3]}."] }
}

test "every day of the year keeps its day and its month" {
  for month in 1..=12 {
    name = months[month - 1]
    for day in 1..=month_lengths[month - 1] {
      for text in ["{day} {name}", "{ordinal_of(day)} of {name}", "{name} {ordinal_of(day)}"] {
        expect date_in(text) == Date { day, month } and to_check(text).is_empty()
      }

      expect date_in("{name} {day}") == Date { day, month }
    }
  }
}

test "a date keeps its day, its month and its year, however it's written" (
  day: Day,
  month: Month,
  year: Year,
) {
  if not is_a_date(day, month) { return }
  var texts: List<Text> = ["{year}-{month.zero_pad(2)}-{day.zero_pad(2)}"]
  for name in month_forms(month) {
    for figure in ["{day}", day.zero_pad(2), ordinal_of(day)] {
      texts += ["{figure} {name} {year}", "{name} {figure}, {year}", "{name} {figure} {year}"]
    }

    texts.push("the {ordinal_of(day)} of {name} {year}")
  }

  for text in texts {
    expect date_in(text) == Date { day, month, year } and to_check(text).is_empty()
  }
}

test "a month keeps its year" (month: Month, year: Year) {
  for form in month_forms(month) {
    (name, words) = said("{form} {year}").cut(' ')
    expect (parse_month(name), parse_year(words else "")) == (month, year)
  }
}

test "a run of days keeps both of its ends" (first: Day, last: Day, month: Month) {
  for text in ["{first}-{last}", "{ordinal_of(first)}–{ordinal_of(last)}"] {
    (start, end) = said("{text} {months[month - 1]}").cut_text(" to ")
    expect parse_ordinal(start.trim_prefix("the ")) == first
    expect parse_date(end else "") == Date { day: last, month }
  }
}

// The British order comes first, and it's in doubt only if the American one is another date.
fn expect_each_order(text: Str, first: Int, second: Int, year: Int) {
  var dates = List<Date>()
  if is_a_date(first, second) { dates.push(Date { day: first, month: second, year }) }
  if is_a_date(second, first) { dates.push_unique(Date { day: second, month: first, year }) }
  if dates.is_empty() {
    expect not months.any(name => said(text).contains("{name},"))
    return
  }

  expect offered(text).map(words => parse_date(words)) == dates
  expect date_in(text) == dates[0] and to_check(text).size == dates.size - 1
  if dates.size == 2 { expect date_in("{text}[month-first]") == dates[1] }
}

test "every date in figures offers just the days that it could be" {
  for first in 1..=31 {
    for second in 1..=31 {
      expect_each_order("{first}/{second}/2027", first, second, 2027)
    }
  }
}

test "and keeps its year, whatever parts its figures" (day: Day, month: Month, year: Year) {
  for sign in ["/", ".", "-"] {
    for start in ["{day}{sign}{month}", "{day.zero_pad(2)}{sign}{month.zero_pad(2)}"] {
      expect_each_order("{start}{sign}{year}", day, month, year)
      if sign != "-" {
        expect_each_order("{start}{sign}{(year % 100).zero_pad(2)}", day, month, year % 100)
      }
    }
  }
}

test "a day and a month alone offer that date" (day: Day, month: Month) {
  // These are sayings first.
  if not is_a_date(day, month) or (day, month) is (24, 7) | (9, 11) | (7, 7) { return }
  expect date_in("{day}/{month}") == Date { day, month }
  expect not to_check("on {day}/{month}").is_empty()
}

test "a figure after a date isn't heard as part of its year" (year: Year, next: Day) {
  (date, figure) = said("8 May {year} {next} times").cut_last(',')
  expect parse_date(date) == Date { day: 8, month: 5, year }
  expect parse((figure else "").trim_suffix(" times")) == next
}

test "a figure after a date can be a count, if a word follows that it may count" (
  count: Year,
  month: Month,
) {
  name = months[month - 1]
  for date in [Text(name), "3 {name}", "3 {name},", "{name} 3rd", "{name} 3rd,"] {
    for things in ["homes", "police", "new jobs", "more", "were hurt", "of them", "Leeds fans"] {
      (text, counted) = ("{date} {count} {things}", "{said("{count}[number]")} {things}")
      expect said("{date} {count}[number] {things}").ends_with(counted)
      expect said(text).ends_with(counted) or not to_check(text).is_empty()
    }
  }
}

test "so can a figure before a month that may be a verb" (first: Day, last: Day) {
  for verb in ["MAY GO", "MARCH THROUGH TOWN", "MARCH ON TOWN", "may go", "march on"] {
    for (figure, words) in [
      ("{first}", said("{first}")),
      ("{first}-{last}", "{said("{first}")} to {said("{last}")}"),
    ] {
      expect said("{figure} {verb}") == "{words} {verb}"
        or to_check("{figure} {verb}").any(it => it.contains(" / {words} MA"))
    }
  }
}

test "a day that's read as a weight is in doubt, and offers its date" (day: Day, month: Month) {
  name = months[month - 1]
  expect date_in("{day}st[date] {name}") == Date { day, month }
  expect said("{name} {day}st[date] 7lb").contains(said(ordinal_of(day)))
  for text in ["{day}st {name}", "{name} {day}st 7lb"] {
    expect said(text).contains("stone") == not to_check(text).is_empty()
  }
}
