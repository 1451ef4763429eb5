// Recognises what can't be spoken with certainty: a figure that makes no sense, or an editor's word
// that looks like a mark.
import unicode
import ../rules/marks
import ./counts
import ./cursor { Cursor, is_blank, is_letter, is_line_break, is_space }
import ./figures { is_at_figure_end }
import ./prices
import ./recognising { Found }
import ./units { Currency }

// Saying the pieces of "1,23", "2⅓" or "HK$5m" would be saying some other number.
pub fn find_figure(start: Cursor) -> Found? {
  var ahead = start
  ahead.eat_while(is_letter)
  if not ahead.sees(figures.is_numeric) { return none }
  if units.eat_currency(edit ahead) is not none { ahead.eat_hyphen() }
  while not is_at_figure_end(ahead) { ahead.eat_char() }
  Found { end: ahead.at, meaning: :unreadable }
}

// Returns `figure`, unless what follows shows that it's only part of one.
pub fn unless_spoilt(start: Cursor, take figure: Found) -> Found {
  with_insertion(start, broken_thousands(start, figure) else figure)
}

// "1, 500" may be two figures, but the "000" of "1, 000" is none by itself.
fn broken_thousands(start: Cursor, figure: Found) -> Found? {
  claim if result is some(found) { found.meaning is :unreadable }

  written = start.text[start.at..figure.end]
  last_digits = unicode.split_suffix_where(written, c => c.is_digit()).1
  if not 1 <= last_digits.size <= 3 or written.starts_with("0") { return none }
  var ahead = Cursor { text: start.text, at: figure.end }, end: Size? = none

  // A trillion has four groups after its first, so a long list needn't be searched to its end.
  for _ in 0..4 {
    group = eat_loose_group(edit ahead) else break
    if end is not none or group.starts_with("0") { end = ahead.at }
  }

  ahead.at = try end
  while not is_at_figure_end(ahead) { ahead.eat_char() }
  Found { end: ahead.at, meaning: :unreadable }
}

// Takes a comma with any spaces round it, and three digits that don't start a phone number.
fn eat_loose_group(edit cursor: Cursor) -> Text? {
  cursor.eat_while(is_space)
  if not cursor.eat(",") { return none }
  cursor.eat_while(is_space)
  var phone = copy cursor
  group = cursor.eat_digits()
  if group.size != 3 or (counts.digit_string(edit phone) is not none and phone.at - cursor.at > 5) {
    return none
  }

  group
}

// Real marks have been taken out of the text, so what's left is a word.
pub fn find_insertion(start: Cursor) -> Found? {
  Found { end: start.at + try marks.reading_size(start.rest()), meaning: :inserted }
}

// "Five pounds" is no part of "£5 [million]" or "£5 [billion]".
fn with_insertion(start: Cursor, take figure: Found) -> Found {
  var ahead = Cursor { text: start.text, at: figure.end }
  gap = ahead.eat_while(is_blank)
  unread = Found { end: figure.end, meaning: :unreadable }
  if find_insertion(ahead) is some(insertion) {
    return if gap.chars.any(is_line_break) { unread } else { insertion }
  }

  is_price = Currency.all.any(it => start.text[start.at..figure.end].contains(it.sign))
  if is_price and prices.sees_bracketed_scale(ahead) { unread } else { figure }
}
