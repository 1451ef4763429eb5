// Finds what begins at a place in the copy, by asking each recogniser in turn.
import ../rules/names { Guide, StationList }
import ./abbreviations
import ./amounts
import ./clips { Clip }
import ./counts
import ./cursor { Cursor, is_blank, is_letter_or_digit, is_line_break, is_space }
import ./dates
import ./figures { is_at_figure_end }
import ./initials
import ./pairs
import ./readings { Readings, Sense }
import ./times
import ./unreadable

// `unreadable` is a figure that makes no sense, which is left for a person to deal with. So is
// `inserted`, which is an editor's word that looks like a mark, along with any figure before it,
// and so is a `stray_clip`, which shares its line or isn't closed.
pub type Meaning =
  | plain
  | spelled(Readings)
  | named(Guide)
  | unreadable
  | inserted
  | clip(Clip)
  | stray_clip

pub fn Meaning.has(self, sense: Sense) -> Bool {
  self is :spelled(readings) and readings.has(sense)
}

pub data Found { end: Size, meaning: Meaning }

// The more particular recognisers come first.
const figure_recognisers: List<fn(edit Cursor) -> Readings?> = [
  dates.year_first,
  dates.all_figures,
  dates.day_then_month,
  dates.month_then_day,
  dates.month_then_year,
  dates.weight_or_day,
  times.twelve_hour,
  times.race,
  times.with_colons,
  counts.digit_string,
  counts.multitude,
  counts.decade,
  counts.plural,
  amounts.weight_or_height,
  counts.ordinal,
  pairs.chain,
  amounts.with_fraction,
  pairs.mixed_fraction,
  pairs.whole_then_fraction,
  amounts.spaced_thousands,
  amounts.range,
  pairs.years,
  pairs.score_or_range,
  pairs.slashed,
  pairs.ratio,
  amounts.measure,
  times.with_stop,
  counts.zero,
  counts.year,
  counts.emergency_number,
  amounts.amount,
  initials.code,
]

const word_recognisers: List<fn(edit Cursor) -> Readings?> = [
  abbreviations.title_or_street,
  abbreviations.title,
  abbreviations.sign,
  abbreviations.other,
  abbreviations.number_sign,
  initials.dotted,
  initials.roman,
  initials.capitals,
  counts.hyphen_after_phone_number,
  pairs.dash,
]

// A pronunciation is what the list gives for the very words that it's attached to.
pub spec fn is_from_list(meaning: Meaning, written: Str?, list: StationList) -> Bool {
  if meaning is :named(guide) { written is some(name) and list.look_up(name) == guide }
}

pub fn recognise(start: Cursor, list: StationList) -> Found? {
  claim if result is some(found) {
    is_from_list(found.meaning, start.text.slice(start.at, found.end), list)
  }

  if start.sees(is_space) { return none }
  if find_name(start, list) is some(name) { return name }
  if (find_figure(start) else unreadable.find_figure(start)) is some(figure) {
    return unreadable.unless_spoilt(start, figure)
  }

  unreadable.find_insertion(start) else find_word(start)
}

// The longest name wins, so "Great Ryburgh" is preferred to "Great".
fn find_name(start: Cursor, list: StationList) -> Found? {
  if not list.may_begin(start.rest()) { return none }
  var found: Found? = none, ahead = start
  while not ahead.is_done() and ahead.at - start.at < 2 * names.max_name_size {
    if not ahead.eat_gap() {
      if ahead.sees(is_line_break) { break }
      ahead.eat_char()
    }

    if ahead.follows(is_blank) or not ahead.is_at_word_end() { continue }
    guide = list.look_up(start.text[start.at..ahead.at]) else continue
    found = Found { end: ahead.at, meaning: :named(guide) }
  }

  found
}

fn find_figure(start: Cursor) -> Found? {
  if sees_plain_word(start) { return none }
  var dash = start
  if amounts.doubtful_minus(edit dash) is some(readings) {
    return Found { end: dash.at, meaning: :spelled(readings) }
  }

  for recogniser in figure_recognisers {
    var ahead = start
    readings = recogniser(edit ahead) else continue
    if is_at_figure_end(ahead) { return Found { end: ahead.at, meaning: :spelled(readings) } }
  }

  none
}

// Most of the copy is words in small letters, and passing over them quickly keeps typing smooth.
fn sees_plain_word(start: Cursor) -> Bool {
  var ahead = start
  not ahead.eat_while(c => c is 'a'..='z').is_empty() and not ahead.sees(is_letter_or_digit)
}

fn find_word(start: Cursor) -> Found? {
  for recogniser in word_recognisers {
    var ahead = start
    readings = recogniser(edit ahead) else continue
    return Found { end: ahead.at, meaning: :spelled(readings) }
  }

  none
}
