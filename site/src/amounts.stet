// Recognises a figure with its sign, currency, scale and unit, and a range of two of them.
import ./cursor { Cursor, Vocabulary, is_letter_or_digit }
import ./figures { eat_figure, eat_group, is_at_figure_end, say_digits, say_figure, say_whole }
import ./numerals { Scale }
import ./pairs
import ./readings { Reading, Readings, Sense, choice, either }
import ./rounding
import ./spelling { Figure, Whole }
import ./units { Currency, Unit }

// With no currency, "5m" may be metres or millions, and "10k" may be a race.
type Suffix = bare | unit(Unit) | m | k

data Amount {
  is_negative: Bool = false,
  currency: Currency? = none,
  figure: Figure,
  scale: Scale? = none,
  suffix: Suffix = :bare,
}

const after_metres = Vocabulary("""
  high tall long wide deep thick away apart above below from off up down race final sprint hurdles
  freestyle relay wave waves drop wall fence
  """)

const hedges =
  Vocabulary("about around roughly nearly almost approximately than over under least most")

const determiners = Vocabulary("the its their his her our this new")
const small_words = Vocabulary("""
  a an the and or but of in on at to for from by with that which it he she they we is was were are
  will would has had have per each last next this raised spent paid lost owed needed
  """)

// An amount with something attached, such as "2019 km", which therefore isn't a year.
pub fn measure(edit cursor: Cursor) -> Readings? {
  var ahead = copy cursor
  if (try eat_amount(edit ahead, is_money: false)).is_bare() { none } else { amount(edit cursor) }
}

pub fn amount(edit cursor: Cursor) -> Readings? {
  before = cursor.word_before()
  found = try eat_amount(edit cursor, is_money: false)
  next = cursor.word_after()
  is_singular = describes_next_word(before, next)
  readings_for(found, next, sense => Reading {
    sense,
    words: found.say(sense, is_singular),
    rounded: if hedges.has(before) { none } else { found.say_rounded(sense, is_singular) },
  })
}

// "£5-10m" or "10-15%". Two bare numbers may be a score, and are left to pairs.stet.
pub fn range(edit cursor: Cursor) -> Readings? {
  joint = pairs.joint_for(cursor)
  var low = try eat_amount(edit cursor, is_money: false)
  if not cursor.eat_dash() { return none }
  var high = try eat_amount(edit cursor, is_money: low.currency is not none)
  if high.currency is none { high.currency = low.currency.take() }
  if high.is_bare() and high.figure.places.is_empty() and low.figure.places.is_empty() {
    return none
  }

  readings_for(high, cursor.word_after(), sense => {
    sense.as("{low.say(sense, false)} {joint} {high.say(sense, false)}")
  })
}

// "12 000" is one number in some styles, but "aged 12 300 times" has two.
pub fn spaced_thousands(edit cursor: Cursor) -> Readings? {
  currency = units.eat_currency(edit cursor)
  first = try figures.eat_number(edit cursor, 1, 999)
  var groups = List<Text>()
  while eat_spaced_group(edit cursor) is some(group) { groups.push(group) }
  if groups.is_empty() { return none }
  whole = try Whole.of(try "{first}{groups.join("")}".to_int())
  joined = Amount { currency, figure: Figure { whole } }.say(:number, false)
  apart = [Amount { currency, figure: Figure { whole: first } }.say(:number, false)]
    + groups.map(say_group)
  choice(
    Sense.number.as(joined),
    [Sense.apart.as(apart.join(", "))],
    is_doubtful: not groups[0].starts_with("0"),
  )
}

fn eat_spaced_group(edit cursor: Cursor) -> Text? {
  for space in [" ", "\u{a0}", "\u{2009}", "\u{202f}"] {
    if eat_group(edit cursor, space) is some(group) { return group }
  }

  none
}

fn say_group(digits: Text) -> Text {
  if digits.starts_with("0") { return say_digits(digits) }
  say_whole(digits.to_int() else panic("a group is three digits"))
}

fn readings_for(amount: Amount, next: Str, say: fn(Sense) -> Reading) -> Readings {
  match amount.suffix {
    :m => either(say(:metres), say(:million), next.is_empty() or after_metres.has(next))
    :k => either(say(:letters), say(:number), next is "run" | "race")
    // "Flat 21C" isn't a temperature.
    :unit(:celsius | :fahrenheit) => choice(say(:number), [say(:letters)], is_doubtful: false)
    else => choice(say(:number), [])
  }
}

// "A £3m scheme" is a three million pound scheme.
fn describes_next_word(before: Str, next: Str) -> Bool {
  is_introduced = before.lower_ascii() is "a" | "an" or determiners.has(before)
  is_introduced and not next.is_empty() and not small_words.has(next)
}

fn eat_amount(edit cursor: Cursor, is_money: Bool) -> Amount? {
  is_negative = eat_minus(edit cursor)
  currency = units.eat_currency(edit cursor)
  if cursor.rest().starts_with(".") and cursor.follows(c => is_letter_or_digit(c) or c == '.') {
    return none
  }

  var amount = Amount { is_negative, currency, figure: try eat_figure(edit cursor) }
  amount.scale = units.eat_scale(edit cursor, is_money or currency is not none)
  if currency is none and not is_money { amount.suffix = eat_suffix(edit cursor, amount.scale) }
  amount
}

// A hyphen is a minus sign only if it starts a word.
fn eat_minus(edit cursor: Cursor) -> Bool {
  if cursor.at > 0 and not cursor.follows(c => c.is_space() or c is '(' | '\u{a0}') {
    return cursor.eat("−")
  }

  cursor.eat("−") or cursor.eat_dash()
}

fn eat_suffix(edit cursor: Cursor, scale: Scale?) -> Suffix {
  if units.eat_unit(edit cursor) is some(unit) { return :unit(unit) }
  if scale is not none { return :bare }
  if units.eat_suffix(edit cursor, "m,M") { return :m }
  if units.eat_suffix(edit cursor, "k,K") { :k } else { :bare }
}

fn Amount.is_bare(self) -> Bool { @currency is none and @scale is none and @suffix is :bare }

fn Amount.say(self, sense: Sense, is_singular: Bool) -> Text {
  sign = if @is_negative { "minus " } else { "" }
  if @say_small_change(is_singular) is some(words) { return sign + words }
  is_one = is_singular or (@figure == Figure { whole: 1 } and @scale is none)
  var words = sign + say_figure(@figure)
  if @scale is some(scale) { words.add(" {scale.name}") }
  if @currency is some(money) { words.add(" {if is_one { money.one } else { money.many }}") }
  words + say_suffix(@suffix, sense, is_one)
}

table say_suffix(suffix: Suffix, sense: Sense, is_one: Bool) -> Text {
  :bare              | _        | _     => ""
  :unit(:celsius)    | :letters | _     => " C"
  :unit(:fahrenheit) | :letters | _     => " F"
  :unit(unit)        | _        | true  => " {unit.one}"
  :unit(unit)        | _        | false => " {unit.many}"
  :m                 | :metres  | true  => " metre"
  :m                 | :metres  | false => " metres"
  :m                 | _        | _     => " million"
  :k                 | :letters | _     => " K"
  :k                 | _        | _     => " thousand"
}

// Money with exactly two places, as in "two pounds fifty" or "five pence".
fn Amount.say_small_change(self, is_singular: Bool) -> Text? {
  money = try @currency
  [tens, ones] = @figure.places else return none
  if @scale is not none { return none }
  (whole, cents) = (@figure.whole, 10 * tens + ones)
  main = "{say_whole(whole)} {if whole == 1 or is_singular { money.one } else { money.many }}"
  change = "{say_whole(cents)} {if cents == 1 { money.cent } else { money.cents }}"
  if cents == 0 { return main }
  if whole == 0 { return change }
  if cents < 10 { "{main} and {change}" } else { "{main} {say_whole(cents)}" }
}

// "Nearly minus five" could be taken either way, so a negative figure isn't rounded.
fn Amount.say_rounded(self, sense: Sense, is_singular: Bool) -> Text? {
  if @is_negative or sense is :letters { return none }
  rounded = try rounding.round(@figure)
  amount = Amount { ..self, figure: rounded.figure }
  "{rounded.hedge.words} {amount.shortened().say(sense, is_singular)}"
}

// A round 2,500,000 is two point five million.
fn Amount.shortened(self) -> Amount {
  if @scale is not none or @suffix is :m | :k { return self }
  for scale in [Scale.million, Scale.billion, Scale.trillion] {
    tenths = @figure.whole / (scale.size / 10)
    if 10 < tenths < 100 and tenths % 10 != 0 {
      return Amount { ..self, figure: Figure { whole: tenths / 10, places: [tenths % 10] }, scale }
    }
  }

  self
}
