// Reads a number's digits from the copy, and says them.
import unicode
import ../numbers/numerals { Digit, write }
import ../numbers/spelling { Figure, Whole, Year }
import ./cursor {
  Cursor, Vocabulary, is_blank, is_hyphen, is_letter_or_digit, is_stop, word_at_end,
}

pub const counting_words = Vocabulary("""
  zero nil oh one two three four five six seven eight nine ten eleven twelve thirteen fourteen fifteen
  sixteen seventeen eighteen nineteen twenty thirty forty fifty sixty seventy eighty ninety
  """)
pub const large_numbers = Vocabulary("hundred thousand million billion trillion")

// Takes a number such as 12, 1,250,000, 3.75 or .5.
pub fn eat_figure(edit cursor: Cursor, separators: [Str] = [","]) -> Figure? {
  var digits = cursor.eat_digits()
  if digits.size > 1 and digits.starts_with("0") { return none }
  if 1 <= digits.size <= 3 and digits != "0" {
    for separator in separators {
      while eat_group(edit cursor, separator) is some(group) { digits.add(group) }
    }
  }

  places = eat_places(edit cursor)
  if digits.is_empty() and places.is_empty() { return none }
  Figure { whole: try Whole.of(try "0{digits}".to_int()), places }
}

// Takes a separator and exactly three digits.
pub fn eat_group(edit cursor: Cursor, separator: Str) -> Text? {
  var ahead = copy cursor
  if not ahead.eat(separator) { return none }
  group = ahead.eat_digits()
  if group.size != 3 { return none }
  cursor.at = ahead.at
  group
}

pub fn eat_places(edit cursor: Cursor) -> List<Digit> {
  if cursor.rest().get(1)?.is_digit() == true and cursor.eat(".") {
    digits_of(cursor.eat_digits())
  } else {
    []
  }
}

// Takes a bare run of digits, if it's of a length and a value that are allowed.
pub fn eat_number(edit cursor: Cursor, lowest: Int, highest: Int, least_digits: Int = 1) -> Whole? {
  digits = cursor.eat_digits()
  if digits.size < least_digits or digits.size > "{highest}".size { return none }
  number = try digits.to_int()
  if lowest <= number <= highest { Whole.of(number) } else { none }
}

pub fn eat_year(edit cursor: Cursor) -> Year? { Year.of(try eat_number(edit cursor, 1000, 2099)) }

// False in the middle of something longer, such as after the "1.2" of "1.2.3" or the "3" of
// "3/4in".
pub fn is_at_figure_end(cursor: Cursor) -> Bool {
  if cursor.sees(c => is_letter_or_digit(c) or is_numeric(c)) { return false }
  is_joining = cursor.sees(c => c is '.' | ',' | ':')
    or (cursor.follows(c => c.is_digit()) and not cursor.sees(parts_figures))
  var ahead = cursor
  ahead.eat_char()
  not (is_joining and ahead.sees(c => c.is_digit()))
}

// Any digit, fraction, power or currency sign, whether or not the page can say it.
pub fn is_numeric(c: Char) -> Bool {
  unicode.category(c) is :decimal_number | :letter_number | :other_number | :currency_symbol
}

// Each of these is a pause, or has words of its own.
fn parts_figures(c: Char) -> Bool {
  is_blank(c) or is_stop(c) or is_hyphen(c) or "–—;()[]&+%@#".contains("{c}")
}

pub fn is_smaller(figure: Figure, other: Figure) -> Bool {
  // Each is padded to the same length, so that 1.5 is no smaller than 1.50.
  places = figure.places + List.filled(other.places.size, Digit(0))
  other_places = other.places + List.filled(figure.places.size, Digit(0))
  (figure.whole, places) < (other.whole, other_places)
}

fn digits_of(text: Str) -> List<Digit> { text.bytes.filter_map(byte => Digit.of(Int(byte) - 48)) }

pub fn say_whole(number: Whole) -> Text { write(spelling.whole(number)) }
pub fn say_figure(figure: Figure) -> Text { write(spelling.figure(figure)) }
pub fn say_year(year: Year) -> Text { write(spelling.year(year)) }
pub fn say_digits(text: Str) -> Text { write(spelling.digits(digits_of(text))) }

// The last two digits of a year or a time, such as "oh five".
pub fn say_pair(number: Int) -> Text {
  if spelling.Pair.of(number) is some(pair) { write(spelling.pair(pair)) } else { "oh oh" }
}

pub fn say_range(low: Str, joint: Str, high: Str) -> Text {
  pause = if joint == "and" and would_merge_at_and(low, high) { "," } else { "" }
  "{low}{pause} {joint} {high}"
}

// "Two hundred and fifty thousand" is one number, but "one thousand and two thousand" can't be.
pub fn would_merge_at_and(before: Str, after: Str) -> Bool {
  last = word_at_end(before)
  var ahead = Cursor { text: after }
  ahead.eat_gap()
  large_numbers.has(last) and counting_words.has(ahead.eat_word()) and ahead.word_after() != last
}

pub fn say_ordinal(number: Whole) -> Text {
  words = say_whole(number)
  for (ending, ordinal) in irregular_ordinals {
    if words.strip_suffix(ending) is some(stem) { return stem + ordinal }
  }

  words + "th"
}

const irregular_ordinals: List<(Text, Text)> = [
  ("one", "first"), ("two", "second"), ("three", "third"), ("five", "fifth"), ("eight", "eighth"),
  ("nine", "ninth"), ("twelve", "twelfth"), ("ty", "tieth"),
]
