// Looks past a price for more of it, since "five pounds million" would be heard as five pounds.
import ../numbers/numerals { Scale }
import ../numbers/spelling { Figure }
import ./cursor { Cursor, Vocabulary, is_capitalised, is_hyphen }
import ./figures { eat_figure, large_numbers }
import ./price_ranges
import ./quantity { Quantity }
import ./units { Currency }

// These are scales too, but not surely enough for the page to say them.
const loose_scales = Vocabulary("""
  thousands millions billions trillions mil mln mn bil bln bn tn trn m mm k b crore crores lakh lakhs
  grand
  """)

// Takes the scale of a price. "Grand" is none in "a £5,000 grand prize" or "a £5 Grand National
// bet".
pub fn eat_scale(edit cursor: Cursor, figure: Figure) -> Scale? {
  var ahead = copy cursor
  if not eat_grand(edit ahead) { return units.eat_scale(edit cursor, true) }
  if figure.whole >= 1000
      or (ahead.word_before() == "Grand" and is_capitalised(ahead.word_after())) {
    return none
  }

  cursor.at = ahead.at
  :thousand
}

fn eat_grand(edit cursor: Cursor) -> Bool { units.eat_suffix(edit cursor, "grand,Grand,GRAND") }

// Takes the currency's name from after its price, and returns the currency that it names. That may
// say more or less than the sign did, as in "$5m US dollars" or "US$5m dollars".
pub fn eat_name(edit cursor: Cursor, currency: Currency) -> Currency? {
  for named in Currency.all {
    if not named.sign.ends_with(currency.sign) and not currency.sign.ends_with(named.sign) {
      continue
    }

    (one, many) = (named.one.replace("U-S", "US"), named.many.replace("U-S", "US"))
    capitalised = many[..1].upper_ascii() + many[1..]

    // It isn't named again in "a €50 Euro 2028 ticket" or "a €5bn euro-zone fund".
    var ahead = copy cursor
    if units.eat_suffix(edit ahead, "{one},{many},{capitalised},{many.upper_ascii()}")
        and not ahead.sees(is_hyphen) {
      cursor.at = ahead.at
      return named
    }
  }

  none
}

// Whether a scale or a fraction follows that wasn't read, as in "₹5 crore" or "£2 1/2 million".
pub fn is_unfinished(price: Quantity, after: Cursor) -> Bool {
  if price.scale is not none { return large_numbers.has(after.word_after()) }
  var ahead = after
  if eat_grand(edit ahead) { return false }
  if sees_scale(after) or sees_fraction(after) { return true }
  price_ranges.eat_joint(edit ahead) is not none
    and eat_figure(edit ahead) is not none
    and units.eat_scale(edit ahead, true) is none
    and not eat_grand(edit ahead)
    and sees_scale(ahead)
}

// An editor's "[billion]", which is no mark.
pub fn sees_bracketed_scale(cursor: Cursor) -> Bool {
  var ahead = cursor
  ahead.eat("[") and sees_scale(ahead)
}

// The letter in "M&S", "K-pop" or "M6" isn't one.
fn sees_scale(cursor: Cursor) -> Bool {
  var ahead = cursor
  _ = ["+", "-plus", "-odd", "-"].any(hedge => ahead.eat(hedge))
  ahead.eat_gap()
  word = ahead.eat_word()
  large_numbers.has(word)
    or (loose_scales.has(word) and not ahead.sees(c => c is '&' | '-' or c.is_digit()))
}

fn sees_fraction(cursor: Cursor) -> Bool {
  var ahead = cursor
  ahead.eat_gap()
  ahead.sees(c => c is '½' | '¼' | '¾') or (ahead.eat_digits().size == 1 and ahead.eat("/"))
}
