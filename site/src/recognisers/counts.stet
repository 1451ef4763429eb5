// Recognises numbers that stand alone: counts, years, plurals, ordinals and strings of digits.
import unicode
import ./cursor { Cursor, Vocabulary, is_capitalised, is_hyphen, is_letter }
import ./figures {
  eat_figure, eat_number, eat_year, is_at_figure_end, say_digits, say_ordinal, say_whole, say_year,
}
import ./readings { Readings, Sense, choice, either, sure }
import ./times
import ./units
import ../numbers/spelling { Whole }

const before_years = Vocabulary("in since by from until till to of before after during for and")

const before_decades = Vocabulary("the his her their early mid late")

const before_phone_numbers =
  Vocabulary("call called calls calling dial dialled ring rang phone nhs")

// Four digits could always be a count, so the words around them only decide the guess.
pub fn year(edit cursor: Cursor) -> Readings? {
  is_introduced = before_years.has(cursor.word_before())
  number = try eat_year(edit cursor)
  is_likelier = (is_introduced and number >= 1900) or not counts_things(cursor)
  either(Sense.year.as(say_year(number)), count_of(number), is_likelier)
}

// Whether a plural comes next.
pub fn counts_things(cursor: Cursor) -> Bool {
  next = cursor.word_after()
  next is "people" | "children" | "men" | "women" | "staff"
    or (next.size > 3 and next.ends_with("s"))
}

fn count_of(number: Whole) -> readings.Reading { Sense.number.as(say_whole(number)) }

pub fn ordinal(edit cursor: Cursor) -> Readings? {
  figure = try eat_figure(edit cursor)
  if units.sees_stone(cursor, figure) { return none }
  if not figure.places.is_empty() or not eat_ordinal_ending(edit cursor) { return none }
  sure(:ordinal, say_ordinal(figure.whole))
}

pub fn eat_ordinal_ending(edit cursor: Cursor) -> ignorable Bool {
  ["st", "nd", "rd", "th", "ST", "ND", "RD", "TH"].any(ending => cursor.eat_whole(ending))
}

// "The 1990s", "the '60s" or "in her 80s".
pub fn decade(edit cursor: Cursor) -> Readings? {
  start = copy cursor
  is_introduced = cursor.eat("'") or cursor.eat("’") or before_decades.has(cursor.word_before())
  number = try eat_number(edit cursor, 10, 2090)
  if number % 10 != 0 or not ["s", "'s", "’s"].any(ending => cursor.eat_whole(ending)) {
    return none
  }

  words = if spelling.Year.of(number) is some(first) { say_year(first) } else { say_whole(number) }
  guess = Sense.year.as(plural_of(words))
  if is_age_group(start) { return choice(guess, []) }
  choice(guess, [seconds_of(number)], is_doubtful: number < 1000 and not is_introduced)
}

// "Over-65s" is a plural, but "under 18s" or "won by 12s" might be seconds.
pub fn plural(edit cursor: Cursor) -> Readings? {
  start = copy cursor
  figure = try eat_figure(edit cursor)
  has_ending = cursor.eat_whole("s") or (is_age_group(start) and cursor.eat_whole("S"))
  if not has_ending or not figure.places.is_empty() { return none }
  guess = Sense.number.as(plural_of(say_whole(figure.whole)))
  if is_age_group(start) { return choice(guess, []) }
  if figure.whole < 100 { choice(guess, [seconds_of(figure.whole)]) } else { none }
}

// Whether the figure that starts here is joined to "over-", "under-" or "U".
fn is_age_group(cursor: Cursor) -> Bool {
  prefix = unicode.split_suffix_where(cursor.before().trim_suffix("-"), is_letter).1
  if cursor.before().ends_with("-") {
    prefix.lower_ascii() is "over" | "under"
  } else {
    prefix == "U"
  }
}

fn plural_of(words: Str) -> Text {
  if words.strip_suffix("y") is some(stem) { return stem + "ies" }
  words + if words.ends_with("x") { "es" } else { "s" }
}

fn seconds_of(number: Whole) -> readings.Reading {
  Sense.duration.as(times.count(number, "second"))
}

// "100s" and "1,000s".
pub fn multitude(edit cursor: Cursor) -> Readings? {
  if cursor.eat_whole("100s") { return sure(:number, "hundreds") }
  if cursor.eat_whole("1000s") or cursor.eat_whole("1,000s") {
    sure(:number, "thousands")
  } else {
    none
  }
}

pub fn zero(edit cursor: Cursor) -> Readings? {
  follows_name = is_capitalised(cursor.word_before())
  if not cursor.eat("0") { return none }
  either(Sense.score.as("nil"), count_of(0), follows_name)
}

// A leading zero means a code or a phone number, which is read in the groups it was written in.
pub fn digit_string(edit cursor: Cursor) -> Readings? {
  is_bracketed = cursor.sees(c => c == '(')
  var number = eat_phone_digits(edit cursor)
  is_international = number.starts_with("+")
  var groups: List<Text> = [number.trim_prefix("+")]
  is_code = groups[0].size > 1 and groups[0].starts_with("0") or groups[0].size > 15
  if groups[0].is_empty() or not (is_code or is_international) { return none }
  while eat_phone_group(edit cursor, number) is some(group) {
    number.add(group)
    groups.push(group)
  }

  // The brackets are only a code's if a whole number follows. "(0800) 1111" is the shortest.
  if is_bracketed and (groups.size == 1 or number.size < 8) { return none }

  // "+3" and "+44 20" are only figures with a sign.
  is_full = national_digits(number) is some(9 | 10)
  if is_international and groups.size < 3 and not is_full { return none }
  sure(:digits, (if is_international { "plus " } else { "" }) + groups.map(say_digits).join(", "))
}

// How many digits follow the "0", "+44" or "+44 0" of a British number. It's none for any other.
fn national_digits(number: Str) -> Size? {
  if number.strip_prefix("+44") is some(rest) { return (rest.strip_prefix("0") else rest).size }
  if number.starts_with("00") { none } else { (try number.strip_prefix("0")).size }
}

// A group that would make a British number too long is some other figure, such as "24 hours".
fn has_room(number: Str, group: Str) -> Bool {
  (national_digits(number + group) else return true) <= 10
}

fn eat_phone_group(edit cursor: Cursor, so_far: Str) -> Text? {
  var ahead = copy cursor
  if not (ahead.eat_gap() or ahead.eat_hyphen()) { return none }
  least_digits = if ahead.rest().starts_with("(0)") { 1 } else { 2 }
  group = eat_phone_digits(edit ahead)
  if group.size < least_digits or group.starts_with("+") { return none }
  if not is_at_figure_end(ahead) or not has_room(so_far, group) { return none }
  cursor.at = ahead.at
  group
}

// Takes one group, with any plus sign. A code may be in brackets: "(020)", "(+44)" or "+44(0)20".
fn eat_phone_digits(edit cursor: Cursor) -> Text {
  start = (if cursor.eat("+") { "+" } else { "" }) + cursor.eat_digits()
  var ahead = copy cursor
  if not ahead.eat("(") { return start }
  code = (if start.is_empty() and ahead.eat("+") { "+" } else { "" }) + ahead.eat_digits()
  if code.first_chars(1) is not "0" | "+" or not ahead.eat(")") { return start }
  cursor.at = ahead.at
  start + code + cursor.eat_digits()
}

// The last hyphen of "0345-988-1188-24 hours" is a pause, since "to" would sound like a digit.
pub fn hyphen_after_phone_number(edit cursor: Cursor) -> Readings? {
  if not cursor.sees(is_hyphen) { return none }
  written = unicode.split_suffix_where(
    cursor.before(),
    c => c.is_digit() or is_hyphen(c) or c is ' ' | '+',
  ).1
  var number = Cursor { text: cursor.text, at: cursor.at - written.trim_start().size }
  if digit_string(edit number) is none or number.at != cursor.at { return none }

  // The number ends here, so any group that follows is one that it had no room for.
  if eat_phone_group(edit number, "") is none { return none }
  cursor.eat_hyphen()
  sure(:apart, ", ")
}

pub fn emergency_number(edit cursor: Cursor) -> Readings? {
  is_dialled = before_phone_numbers.has(cursor.word_before())
  number = try eat_number(edit cursor, 101, 999)
  if number is not 101 | 111 | 112 | 911 | 999 { return none }
  is_likelier = is_dialled or before_phone_numbers.has(cursor.word_after())
  either(Sense.digits.as(say_digits("{number}")), count_of(number), is_likelier)
}
