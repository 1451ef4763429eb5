// Recognises money, measures and other quantities, and ranges of them.
import unicode
import ./cursor { Cursor, Vocabulary, is_blank, is_hyphen, is_letter_or_digit, is_space }
import ./figures { eat_figure }
import ./hedges
import ./pairs
import ./price_ranges { HighEnd }
import ./prices
import ./quantity { Quantity, Rival, Suffix }
import ./readings { Reading, Readings, Sense, choice, either, sure }
import ./times
import ./units { Currency, Unit }

const after_metres = Vocabulary("""
  high tall long wide deep thick away apart above below from off up down race final sprint hurdles
  freestyle relay wave waves drop wall fence since inland offshore
  """)

const after_grand = Vocabulary("prize prizes total final finale slam prix piano tour opening")

const never_grand = Vocabulary("today tonight tomorrow yesterday when after before over worth more")

const cash = Vocabulary("note notes banknote banknotes coin coins")

const determiners = Vocabulary("the its their his her our this new")
const small_words = Vocabulary("""
  a an the and or but of in on at to for from by with that which it he she they we is was were are
  will would has had have per each last next this raised spent paid lost owed needed
  """)

// An amount with something attached, such as "2019 km", which therefore isn't a year.
pub fn measure(edit cursor: Cursor) -> Readings? {
  var ahead = copy cursor
  if (try eat_amount(edit ahead)).is_bare() { none } else { amount(edit cursor) }
}

pub fn amount(edit cursor: Cursor) -> Readings? {
  before = cursor.word_before()
  found = try eat_amount(edit cursor)
  next = cursor.word_after()

  if price_ranges.high_end_after(found, cursor) is some(high) {
    shared = reading_of(Quantity { ..found, scale: high.scale }, :range, before, next)
    usual = reading_of(found, :number, before, next)
    return price_ranges.offer(shared, [usual], found.figure, high)
  }

  readings_for(found, next, sense => reading_of(found, sense, before, next))
}

fn reading_of(found: Quantity, sense: Sense, before: Str, next: Str) -> Reading {
  is_singular = describes_next_word(before, next)
  Reading {
    sense,
    words: found.say(sense, is_singular),
    rounded: if hedges.ends_hedge(before) { none } else { found.say_rounded(sense, is_singular) },
  }
}

// "18st1lb" and "6ft2" aren't codes, and "6ft-2in" isn't a range. With a space, each part is its
// own amount.
pub fn weight_or_height(edit cursor: Cursor) -> Readings? {
  figure = try eat_figure(edit cursor)
  for (form, suffix, smaller) in [("st", Suffix.stone, Unit.pound), ("ft", :unit(:foot), :inch)] {
    if not cursor.eat(form) { continue }
    has_hyphen = cursor.eat_hyphen()
    var rest = Quantity { figure: try eat_figure(edit cursor) }
    match units.eat_unit(edit cursor) {
      some(unit) if unit == smaller => rest.suffix = :unit(unit)
      none if not has_hyphen => {}
      else => return none
    }

    return sure(:number, "{Quantity { figure, suffix }.say(:number)} {rest.say(:number)}")
  }

  none
}

// "4½in", "10 1/2st", or the pounds of "12st 3½lb".
pub fn with_fraction(edit cursor: Cursor) -> Readings? {
  if not cursor.sees(c => c.is_digit()) { return none }
  follows_stone = cursor.word_before() == "st"
  words = (try pairs.mixed_fraction(edit cursor)).all[0].words
  if cursor.eat_whole("st") { return sure(:fraction, "{words} stone") }
  unit = try units.eat_unit(edit cursor)
  if unit is :inch or (unit is :pound and follows_stone) {
    sure(:fraction, "{words} {unit.many}")
  } else {
    none
  }
}

// "£5-10m" or "10-15%". Two bare numbers may be a score, and are left to pairs.stet.
pub fn range(edit cursor: Cursor) -> Readings? {
  joint = pairs.joint_for(cursor)
  var low = try eat_amount(edit cursor)
  if not cursor.eat_dash() or (low.is_bare() and times.sees_twelve_hour(cursor)) { return none }

  // Two hyphens are only a dash in "5--10", but not in "-5--2C".
  ends_negative = low.is_negative and cursor.eat_dash()
  var high = try eat_amount(edit cursor, implied: low.currency)
  if ends_negative { high.is_negative = true }

  // The second price of "£5-£10-£15m" is left to start a range of its own.
  var ahead = copy cursor
  has_third = ahead.eat_dash() and units.eat_currency(edit ahead) is not none
  if has_third and price_ranges.high_end_after(high, cursor) is not none { return none }

  if high.currency is none { high.currency = low.currency.take() }
  are_whole = high.figure.places.is_empty() and low.figure.places.is_empty()
  if high.is_bare() and are_whole and not high.is_negative { return none }

  usual = readings_for(high, cursor.word_after(), sense => {
    sense.as(figures.say_range(low.say(sense), joint, high.say(sense)))
  })

  if not price_ranges.may_share_scale(low) { return usual }
  scale = high.scale else return usual
  scaled = Quantity { ..low, scale }
  shared = Sense.range.as(figures.say_range(scaled.say(:number), joint, high.say(:number)))
  high_end = HighEnd { joint: :inner_dash, figure: high.figure, scale }
  price_ranges.offer(shared, usual.all, low.figure, high_end)
}

// "12 000" is one number in some styles, but "aged 12 300 times" has two.
pub fn spaced_thousands(edit cursor: Cursor) -> Readings? {
  var apart = copy cursor
  first = try eat_amount(edit apart)
  whole = try eat_amount(edit cursor, separators: [" ", "\u{a0}", "\u{2009}", "\u{202f}"])
  if cursor.at <= apart.at { return none }
  joined = readings_for(whole, cursor.word_after(), sense => sense.as(whole.say(sense)))
  apart.eat_gap()
  second = eat_amount(edit apart) else return joined
  if apart.at != cursor.at { return joined }
  both = Sense.apart.as("{first.say(:number)}, {second.say(:metres)}")
  choice(joined.all[0], joined.all + [both])
}

fn readings_for(amount: Quantity, next: Str, say: fn(Sense) -> Reading) -> Readings {
  if amount.rival is some(rival) {
    return either(say(:number), say(rival.sense), not (rival is :grand and after_grand.has(next)))
  }

  match amount.suffix {
    :m => either(say(:metres), say(:million), next.is_empty() or after_metres.has(next))
    :k => either(say(:letters), say(:number), next is "run" | "race")
    // "Flat 21C" isn't a temperature.
    :unit(:celsius | :fahrenheit) => choice(say(:number), [say(:letters)], is_doubtful: false)
    else => choice(say(:number), [])
  }
}

// "A £3m scheme" is a three million pound scheme.
fn describes_next_word(before: Str, next: Str) -> Bool {
  is_introduced = before.lower_ascii() is "a" | "an" or determiners.has(before)
  is_introduced and may_be_noun(next)
}

fn may_be_noun(word: Str) -> Bool { not word.is_empty() and not small_words.has(word) }

// The end of a range of prices has the currency that's `implied` by its start.
fn eat_amount(
  edit cursor: Cursor,
  implied: Currency? = none,
  separators: [Str] = [","],
) -> Quantity? {
  has_minus = eat_minus(edit cursor)
  currency = units.eat_currency(edit cursor)
  is_negative = has_minus or (currency is not none and (cursor.eat_hyphen() or cursor.eat("−")))
  if cursor.rest().starts_with(".") and cursor.follows(c => is_letter_or_digit(c) or c == '.') {
    return none
  }

  var amount = Quantity {
    is_negative,
    currency,
    figure: try eat_figure(edit cursor, separators: separators),
  }

  money = if currency is none { implied } else { currency }
  if money is some(sign) {
    finish_price(edit cursor, edit amount, sign)
  } else {
    amount.scale = units.eat_scale(edit cursor, false)
    amount.suffix = eat_suffix(edit cursor, amount)
    amount.rival = rival_of(amount, cursor)
  }

  // The currency would land in the middle of "£3 thousand million".
  if currency is not none and prices.is_unfinished(amount, cursor) { return none }
  amount
}

fn finish_price(edit cursor: Cursor, edit price: Quantity, currency: Currency) {
  price.scale = prices.eat_scale(edit cursor, price.figure)

  // A name that's written too is left to be read as it stands, so a [round] can come before it.
  // But in "two pounds fifty", it's wanted in the middle.
  var past_name = copy cursor
  if prices.eat_name(edit past_name, currency) is some(named) {
    if not price.has_small_change() {
      price.named_after = named
      return
    }

    cursor.at = past_name.at
    if currency is :dollar and named != currency { price.currency = named }
  }

  next = cursor.word_after()
  price.is_face_value = cash.has(next)
  is_in_grand = cursor.word_before().lower_ascii() == "grand"
  may_go_with_next = cursor.sees(is_hyphen) or (may_be_noun(next) and not never_grand.has(next))
  if is_in_grand and may_go_with_next { price.rival = :grand }
}

fn rival_of(amount: Quantity, after: Cursor) -> Rival? {
  is_whole = amount.scale is none and amount.figure.places.is_empty()
  match after.word_before() {
    "tn" if not units.sees_name(after) => :tonne
    "pt" => :pint
    "g" if is_whole and 2 <= amount.figure.whole <= 6 => :network
    else => none
  }
}

// The dash in "5 -10 people" or "the toll –12 dead", or at the start of a line, may be no minus
// sign. It's a phrase by itself, since its figure may have doubts of its own.
pub fn doubtful_minus(edit cursor: Cursor) -> Readings? {
  var ahead = copy cursor
  if not cursor.eat_dash() { return none }
  (before, gap) = unicode.split_suffix_where(ahead.before(), is_space)
  starts_line = ahead.starts_line()
  if gap.is_empty() and not starts_line { return none }
  last_word = unicode.split_suffix_where(before, c => is_letter_or_digit(c) or c is '%' | '°').1
  follows_figure = last_word.chars.any(c => c.is_digit())

  is_temperature = (try eat_amount(edit ahead)).suffix is :unit(:celsius | :fahrenheit | :degree)
  ends_negative = ahead.eat_dash() and (ahead.eat_dash() or ahead.eat("−"))
  may_be_pause =
    not is_temperature and not ends_negative and (starts_line or cursor.follows(c => c == '–'))
  if not follows_figure and not may_be_pause { return none }
  is_likelier = is_temperature or not (follows_figure or starts_line)
  either(Sense.number.as("minus "), Sense.written.as("– "), is_likelier)
}

// A hyphen is a minus sign only if it starts a word.
fn eat_minus(edit cursor: Cursor) -> Bool {
  cursor.eat("−") or (is_at_word_start(cursor) and cursor.eat_dash())
}

// An opening quotation mark isn't part of a word, but the inch sign in 6"-8" is.
fn is_at_word_start(cursor: Cursor) -> Bool {
  so_far = unicode.split_suffix_where(
    cursor.before(),
    c => not is_blank(c) and c is not '/' | ',' | ';' | ':' | '(' | '[' | '=' | '–' | '—',
  ).1
  not so_far.chars.any(c => is_letter_or_digit(c) or figures.is_numeric(c) or is_hyphen(c))
}

fn eat_suffix(edit cursor: Cursor, amount: Quantity) -> Suffix {
  if units.eat_unit(edit cursor) is some(unit) { return :unit(unit) }
  if amount.scale is not none { return :bare }
  if units.eat_stone(edit cursor, amount.figure) { return :stone }
  if units.eat_suffix(edit cursor, "m,M") { return :m }
  if units.eat_suffix(edit cursor, "k,K") { :k } else { :bare }
}
