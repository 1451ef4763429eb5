// The first price of "£5-£10m" or "£5 to 10 million" may share the scale of the second. This file
// decides when that's offered, and which reading comes first.
import ../numbers/numerals { Scale }
import ../numbers/spelling { Figure }
import ./counts
import ./cursor { Cursor, is_any_dash, is_line_break }
import ./figures { eat_figure }
import ./hedges
import ./prices
import ./quantity { Quantity }
import ./readings { Reading, Readings, choice }
import ./units

// What joins the two ends. One that `is_like_to` may as well lead to some other sum, so the plain
// price comes first after it.
pub table Joint | is_like_to: Bool {
  // The dash of "£5-£10m", where amounts.range takes both prices as one phrase.
  inner_dash    | false
  // Any other hyphen or en dash, as in "£5 - £10m".
  short_dash    | true
  // "£5—£10m" or "£5--£10m".
  long_dash     | false
  ampersand     | true
  // Any dash or "&" that ends its line.
  wrapped_sign  | false
  // "To", "or", "and" or "up to", or anything with a hedge after it.
  words         | true
}

// The second price of a range. `counts_things` is true of the one in "£5 to 10 million people".
pub data HighEnd {
  joint: Joint,
  figure: Figure,
  scale: Scale,
  has_own_sign: Bool = true,
  counts_things: Bool = false,
}

pub fn may_share_scale(price: Quantity) -> Bool {
  price.currency is not none and price.scale is none and price.figure.whole < 1000
}

// Puts the reading with the `shared` scale before or after the `usual` ones.
pub fn offer(shared: Reading, usual: [Reading], low: Figure, high: HighEnd) -> Readings {
  if is_shared_first(low, high) {
    choice(shared, usual)
  } else {
    choice(usual[0], usual + [shared])
  }
}

fn is_shared_first(low: Figure, high: HighEnd) -> Bool {
  // "£5 to 10 million" starts at five million, unless £5 goes to 10 million people.
  if not high.has_own_sign {
    return low.whole <= high.figure.whole and not high.counts_things
  }

  // So does "£5-£10m", but "£500-£1m" probably starts at five hundred.
  not high.joint.is_like_to and figures.is_smaller(low, high.figure)
}

// Looks past a price that's a phrase by itself, for another whose scale it may share.
pub fn high_end_after(price: Quantity, after: Cursor) -> HighEnd? {
  if not may_share_scale(price) { return none }
  var ahead = after
  joint = try eat_joint(edit ahead)
  has_own_sign = units.eat_currency(edit ahead) is not none
  figure = try eat_figure(edit ahead)
  scale = try prices.eat_scale(edit ahead, figure)
  HighEnd { joint, figure, scale, has_own_sign, counts_things: counts.counts_things(ahead) }
}

// Takes all that comes between the two ends, even a line break.
pub fn eat_joint(edit cursor: Cursor) -> Joint? {
  cursor.eat_gap()
  var joint = try eat_sign_or_word(edit cursor)
  while hedges.may_be_in_range(cursor.word_after()) {
    cursor.eat_gap()
    cursor.eat_word()
    joint = :words
  }

  cursor.eat_gap()
  if not cursor.sees(is_line_break) { return joint }
  cursor.eat_char()
  cursor.eat_gap()
  if joint is :words { :words } else { :wrapped_sign }
}

fn eat_sign_or_word(edit cursor: Cursor) -> Joint? {
  is_short = cursor.eat_dash()
  if not cursor.eat_while(is_any_dash).is_empty() { return :long_dash }
  if is_short { return :short_dash }
  if cursor.eat("&") { return :ampersand }
  is_word = cursor.eat_whole("up to") or cursor.eat_word().lower_ascii() is "to" | "or" | "and"
  if is_word { :words } else { none }
}
