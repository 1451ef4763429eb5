// Recognises dates, in words or in figures.
import ../numbers/spelling { Figure, Whole }
import ./abbreviations { openers }
import ./counts { eat_ordinal_ending }
import ./cursor { Cursor, is_hyphen }
import ./figures { eat_number, eat_year, is_at_figure_end, say_ordinal, say_whole, say_year }
import ./readings { Readings, Sense, choice, either, sure }
import ./units

pub table Month | title: Str  | most_days: Int {
  january       | "January"   | 31
  february      | "February"  | 29
  march         | "March"     | 31
  april         | "April"     | 30
  may           | "May"       | 31
  june          | "June"      | 30
  july          | "July"      | 31
  august        | "August"    | 31
  september     | "September" | 30
  october       | "October"   | 31
  november      | "November"  | 30
  december      | "December"  | 31
}

// "8 Jan 2027", "8th of January" or "3-5 May".
pub fn day_then_month(edit cursor: Cursor) -> Readings? {
  article = article_for(cursor)
  var days: List<Whole> = [try eat_day(edit cursor)]
  if cursor.eat_dash() { days.push(try eat_day(edit cursor)) }
  is_bare = cursor.follows(c => c.is_digit())
  word = cursor.word_after()
  cursor.eat_gap()
  cursor.eat("of ")
  month = try eat_month(edit cursor, has_day: true)

  // In capitals, "20 MAY GO" looks just like a date.
  may_be_verb = is_bare and word is "MAY" | "MARCH" and not cursor.word_after().is_empty()
  ordinals = days.map(say_ordinal).join(" to the ")
  date = Sense.date.as("{article}{ordinals} of {month.title}{eat_year_after(edit cursor)}")
  if not may_be_verb { return choice(date, []) }
  choice(date, [Sense.number.as("{days.map(say_whole).join(" to ")} {word}")])
}

// "May 1st 7lb" and "22st March" are weights by the rule for stone, but may be meant as dates.
pub fn weight_or_day(edit cursor: Cursor) -> Readings? {
  start = copy cursor
  figure = try figures.eat_figure(edit cursor)
  if not units.eat_stone(edit cursor, figure) { return none }
  if not figure.places.is_empty() or not 1 <= figure.whole <= 31 { return none }
  has_month_after = is_month(cursor.word_after())
  if not has_month_after and not is_month(start.word_before()) { return none }
  day = article_for(start) + say_ordinal(figure.whole) + if has_month_after { " of" } else { "" }
  choice(Sense.number.as("{say_whole(figure.whole)} stone"), [Sense.date.as(day)])
}

// "Jan 8" or "March 20, 2027". A bare day is in doubt, because of "In March 20 people left".
pub fn month_then_day(edit cursor: Cursor) -> Readings? {
  is_period = cursor.word_before().lower_ascii() is "in" | "last" | "during"
  month = try eat_month(edit cursor)
  if not cursor.eat_gap() { return none }
  start = cursor.at
  day = try eat_day(edit cursor)
  if day > month.most_days or is_more_than_a_day(cursor) { return none }
  year = eat_year_after(edit cursor)
  date = Sense.date.as("{month.title} the {say_ordinal(day)}{year}")
  if cursor.at - start > 2 { return choice(date, []) }
  either(Sense.number.as("{month.title}, {say_whole(day)}"), date, is_period)
}

// "Sept 2019".
pub fn month_then_year(edit cursor: Cursor) -> Readings? {
  month = try eat_month(edit cursor)
  if not cursor.eat_gap() { return none }
  year = try eat_year(edit cursor)
  if is_more_than_a_day(cursor) { return none }
  count = Sense.number.as("{month.title}, {say_whole(year)}")
  choice(
    Sense.date.as("{month.title} {say_year(year)}"),
    [count],
    is_doubtful: not 1900 <= year <= 2060 or may_count_next_word(cursor),
  )
}

// "2027-01-08".
pub fn year_first(edit cursor: Cursor) -> Readings? {
  article = article_for(cursor)
  year = try eat_year(edit cursor)
  if not cursor.eat_hyphen() { return none }
  month = try eat_number(edit cursor, 1, 12, least_digits: 2)
  if not cursor.eat_hyphen() { return none }
  day = try eat_number(edit cursor, 1, 31, least_digits: 2)
  sure(:date, "{try say_date(article, day, month)}, {say_year(year)}")
}

// "3/4/2027" is in April in Britain, and in March in America.
pub fn all_figures(edit cursor: Cursor) -> Readings? {
  article = article_for(cursor)
  first = try eat_number(edit cursor, 1, 31)
  separator = cursor.rest().first_chars(1)
  has_hyphens = cursor.sees(is_hyphen)
  if not (has_hyphens or separator is "/" | ".") or not cursor.eat(separator) { return none }
  second = try eat_number(edit cursor, 1, 31)
  if not cursor.eat(separator) { return none }
  year = try eat_short_or_full_year(edit cursor, allows_short: not has_hyphens)

  orders = [(Sense.day_first, first, second), (Sense.month_first, second, first)]
  possible = orders.filter_map(
    ((sense, day, month)) => sense.as("{try say_date(article, day, month)}, {year}")
  )
  choice(try possible.first(), possible)
}

pub fn say_date(article: Str, day: Whole, month_number: Int) -> Text? {
  month = try Month.all.get(month_number - 1)
  if not 1 <= day <= month.most_days { return none }
  "{article}{say_ordinal(day)} of {month.title}"
}

pub fn article_for(cursor: Cursor) -> Text {
  if cursor.word_before().lower_ascii() == "the" { "" } else { "the " }
}

// A year of two digits is said as it's written, since its century would be a guess.
fn eat_short_or_full_year(edit cursor: Cursor, allows_short: Bool) -> Text? {
  digits = cursor.eat_digits()
  number = try digits.to_int()
  if digits.size == 4 { return say_year(try spelling.Year.of(number)) }
  if digits.size == 2 and allows_short { figures.say_pair(number) } else { none }
}

fn eat_day(edit cursor: Cursor) -> Whole? {
  day = try eat_number(edit cursor, 1, 31)
  if units.sees_stone(cursor, Figure { whole: day }) { return none }
  eat_ordinal_ending(edit cursor)
  day
}

fn eat_month(edit cursor: Cursor, has_day: Bool = false) -> Month? {
  if not cursor.sees(c => c is 'A'..='Z') { return none }
  word = cursor.eat_word().lower_ascii()
  month = try Month.all.first_where(
    it => word == it.name or word == it.name[..3] or (word == "sept" and it is :september)
  )
  if word != month.name and not cursor.eat_inner_stop() { eat_stop_in_date(edit cursor, has_day) }
  month
}

fn is_month(word: Str) -> Bool {
  var cursor = Cursor { text: word }
  eat_month(edit cursor) is not none
}

// The stop in "Jan. 8" or "8 Jan. 2027" is part of the date, but not in "8 Jan. 20 people came".
fn eat_stop_in_date(edit cursor: Cursor, has_day: Bool) {
  var ahead = copy cursor
  if not ahead.eat(". ") { return }
  digits = ahead.eat_digits().size
  if digits == 4 or (digits > 0 and not has_day) { cursor.eat(".") }
}

// Returns the words to add, which are none if no year follows.
fn eat_year_after(edit cursor: Cursor) -> Text {
  var ahead = copy cursor
  ahead.eat(",")
  if not ahead.eat_gap() { return "" }
  year = eat_year(edit ahead) else return ""
  if not is_at_figure_end(ahead) or is_more_than_a_day(ahead) or may_count_next_word(ahead) {
    return ""
  }

  cursor.at = ahead.at
  ", {say_year(year)}"
}

// "1250 police" and "1250 were hurt" may be counts, but "2019 the" isn't.
fn may_count_next_word(cursor: Cursor) -> Bool {
  next = cursor.word_after()
  not next.is_empty() and not openers.has(next)
}

// Whether the figure just read goes on to be something else, as in "May 5 million" or "May 2-1".
fn is_more_than_a_day(cursor: Cursor) -> Bool {
  var ahead = copy cursor
  units.eat_scale(edit ahead, false) is not none
    or units.eat_unit(edit ahead) is not none
    or ahead.eat_dash()
    or ahead.eat("/")
    or figures.eat_group(edit ahead, " ") is not none
}
