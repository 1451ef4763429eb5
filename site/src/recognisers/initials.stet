// Recognises capitals that are read one by one, Roman numerals, and codes such as "A47".
import unicode
import ../numbers/spelling { Whole }
import ./abbreviations { eat_stop_before_name }
import ./counts
import ./cursor { Cursor, Vocabulary, is_capitalised }
import ./figures { say_digits, say_ordinal, say_whole }
import ./readings { Readings, Sense, choice, either, sure }
import ./units

const spelt_out = Vocabulary("""
  UK US USA EU UN UAE IMF FBI CIA ITV RAF RNLI RSPCA NSPCC GCSE CEO AI FA ICU IRA OBE MBE CBE DNA
  DVLA TUC CBI ONS OBR UEA EV ID
  """)
const said_as_words = Vocabulary("NATO NASA FIFA UEFA UNESCO UNICEF OPEC COVID AIDS OFCOM OK")
const numbered_things = Vocabulary("war part grade phase act stage class type")

const roman_numerals: List<Text> = [
  "II", "III", "IV", "V", "VI", "VII", "VIII", "IX", "X", "XI", "XII", "XIII", "XIV", "XV", "XVI",
]

// Capitals that could be a word or a name are left as they are, until the producer says.
pub fn capitals(edit cursor: Cursor) -> Readings? {
  word = cursor.eat_word()
  (letters, ending) = if word.strip_suffix("s") is some(stem) {
    (stem, "s")
  } else {
    (word[..], "")
  }

  if not 2 <= letters.size <= 6 or not letters.bytes.all(c => c is 'A'..='Z') { return none }
  if said_as_words.has(letters) { return none }
  is_shouted = not cursor.nearby().chars.any(unicode.is_lower)
  (spelt, written) = (Sense.letters.as(hyphenated(letters) + ending), Sense.written.as(word))
  if spelt_out.has(letters) or not letters.bytes.any(c => "AEIOUY".has(c)) {
    return choice(spelt, [written], is_doubtful: is_shouted)
  }

  choice(written, [spelt], is_doubtful: not is_shouted)
}

// "U.S." or the "J." of "J. Smith".
pub fn dotted(edit cursor: Cursor) -> Readings? {
  var letters = ""
  loop {
    letter = cursor.eat_word()
    if letter.size != 1 or not is_capitalised(letter) { return none }
    letters.add(letter)
    var ahead = copy cursor
    if not ahead.eat(".") or ahead.eat_word().size != 1 { break }
    cursor.eat(".")
  }

  has_stop = cursor.rest().starts_with(".")
    and (cursor.eat_inner_stop() or eat_stop_before_name(edit cursor))
  if letters.size == 1 and not has_stop { return none }
  sure(:letters, hyphenated(letters) + if cursor.sees(unicode.is_letter) { " " } else { "" })
}

// "Charles III" and "Grade II". A lone V or X is more often a letter.
pub fn roman(edit cursor: Cursor) -> Readings? {
  before = cursor.word_before()
  word = cursor.eat_word()
  if not is_capitalised(before) or word.size < 2 { return none }
  number = 2 + try roman_numerals.find(word)
  either(
    Sense.number.as(say_whole(number)),
    Sense.ordinal.as("the {say_ordinal(number)}"),
    numbered_things.has(before),
  )
}

// Letters and digits run together, as in "A47", "H5N1" or "5G".
pub fn code(edit cursor: Cursor) -> Readings? {
  if units.is_currency_code(cursor.word_after()) { return none }
  var runs = List<Text>()
  while cursor.sees(c => c.is_digit() or is_ascii_letter(c)) {
    if not runs.is_empty() and eat_plural_after(edit cursor, runs) is some(found) { return found }
    runs.push(
      if cursor.sees(is_ascii_letter) {
        cursor.eat_while(is_ascii_letter)
      } else {
        cursor.eat_digits()
      }
    )
  }

  if runs.size < 2 { return none }
  as_number = Sense.number.as(runs.map(run => say_run(run, by_digit: false)).join(" "))
  by_digit = Sense.digits.as(runs.map(run => say_run(run, by_digit: run.size > 2)).join(" "))
  if runs[0][0].is_digit() {
    choice(as_number, [by_digit])
  } else {
    choice(by_digit, [as_number], is_doubtful: false)
  }
}

// The end of "U21s" or "F35s", with the start of the code put before each reading.
fn eat_plural_after(edit cursor: Cursor, runs: [Text]) -> Readings? {
  var ahead = copy cursor
  ending = try counts.plural(edit ahead)
  cursor.at = ahead.at
  start = runs.map(run => say_run(run)).join(" ")
  all = ending.all.map(reading => reading.sense.as("{start} {reading.words}"))
  choice(all[0], all)
}

fn say_run(run: Str, by_digit: Bool = false) -> Text {
  if not run[0].is_digit() {
    return if run.size <= 3 and run == run.upper_ascii() { hyphenated(run) } else { run }
  }

  if by_digit or run.starts_with("0") { return say_digits(run) }
  say_whole(Whole.of(run.to_int() else return say_digits(run)) else return say_digits(run))
}

fn hyphenated(letters: Str) -> Text { letters.char_list().map(c => "{c}").join("-") }

fn is_ascii_letter(c: Char) -> Bool { c is 'a'..='z' | 'A'..='Z' }
