// Recognises a phone number with no 0 or + in front, such as "116 123" or "85258". Only the rest of
// its sentence can tell one from a count, so it has the readings of a count as well.
import unicode
import ../rules/names { StationList }
import ./cursor { Cursor, Vocabulary, is_hyphen, is_space, starts_with }
import ./figures { say_digits }
import ./readings { Reading, Sense, choice }
import ./recognising { Found, recognise }
import ./units

pub const phoning_words = Vocabulary("call ring phone dial text")

// `usual` is what was found at `start` with no thought of phones.
pub fn find(start: Cursor, usual: Found, list: StationList) -> Found? {
  claim if result is some(found) { found.meaning is :spelled(_) }

  :spelled(readings) = usual.meaning else return none
  if not start.sees(c => c is '1'..='9') or follows_plus(start) { return none }
  if units.is_currency_code(start.word_before()) { return none }
  var first = start
  groups: List<Text> = [first.eat_digits()]
  var second = copy first
  if second.eat_gap() or second.eat_hyphen() {
    var end = copy second
    both = groups + [end.eat_digits()]
    if end.at > second.at and is_short_number(both, end) {
      if usual.end == end.at { return dialled(both, end, readings.all) }
      if usual.end == first.at
          and recognise(second, list) is some(next)
          and next.end == end.at
          and next.meaning is :spelled(others) {
        return dialled(both, end, [
          Sense.apart.as("{readings.all[0].words}, {others.all[0].words}"),
        ])
      }
    }
  }

  if usual.end == first.at and is_short_number(groups, first) {
    dialled(groups, first, readings.all)
  } else {
    none
  }
}

fn is_short_number(groups: [Text], end: Cursor) -> Bool {
  groups.sum(group => group.size) is 5 | 6 and not units.sees_name(end)
}

fn dialled(groups: [Text], end: Cursor, others: [Reading]) -> Found {
  Found {
    end: end.at,
    meaning: :spelled(choice(Sense.digits.as(groups.map(say_digits).join(", ")), others)),
  }
}

// Whether this is the rest of a number such as "+44 12345".
fn follows_plus(cursor: Cursor) -> Bool {
  (earlier, digits) =
    unicode.split_suffix_where(cursor.before(), c => c.is_digit() or is_space(c) or is_hyphen(c))
  earlier.ends_with("+") and not starts_with(digits, is_space)
}
