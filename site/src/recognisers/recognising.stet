// Decides what phrase begins at a place in the copy. The whole order of recognisers is in this
// file, starting from `phrase_at`. A new one that needs only the text belongs in
// `figure_recognisers` or `word_recognisers`. One that adds to another's readings belongs in
// `second_look`, with rows in overruling.stet.
import ../rules/marks { Marked }
import ../rules/names { Guide, StationList }
import ./abbreviations
import ./amounts
import ./clips { Clip }
import ./counts
import ./cursor { Cursor, is_blank, is_letter_or_digit, is_line_break, is_space }
import ./dates
import ./figures { is_at_figure_end }
import ./hidden_times
import ./initials
import ./overruling
import ./pairs
import ./readings { Reading, Readings, Sense, choice }
import ./short_numbers
import ./times
import ./unreadable
import ./wrapped_titles

// `unreadable` is a figure that makes no sense, which is left for a person to deal with. So is
// `inserted`, which is an editor's word that looks like a mark, along with any figure before it,
// and so is a `stray_clip`, which shares its line or isn't closed.
pub type Meaning =
  | plain
  | spelled(Readings)
  | named(Guide)
  | unreadable
  | inserted
  | clip(Clip)
  | stray_clip

pub fn Meaning.has(self, sense: Sense) -> Bool {
  self is :spelled(readings) and readings.has(sense)
}

pub fn Meaning.is_clip(self) -> Bool { self is :clip(_) | :stray_clip }

pub data Found { end: Size, meaning: Meaning }

// Whether a mark straight after it picks one of its readings.
pub fn Found.is_chosen(self, marked: Marked) -> Bool {
  marked.between(@end, @end).any(mark => mark.kind is :sense(sense) and @meaning.has(sense))
}

// The sentence that's being read. `limit` is the next place where she has said that one ends.
pub data Bounds { start: Size, limit: Size? }

// The more particular recognisers come first.
const figure_recognisers: List<fn(edit Cursor) -> Readings?> = [
  dates.year_first,
  dates.all_figures,
  dates.day_then_month,
  dates.month_then_day,
  dates.month_then_year,
  dates.weight_or_day,
  times.twelve_hour,
  times.race,
  times.with_colons,
  counts.digit_string,
  counts.multitude,
  counts.decade,
  counts.plural,
  amounts.weight_or_height,
  counts.ordinal,
  pairs.chain,
  amounts.with_fraction,
  pairs.mixed_fraction,
  pairs.whole_then_fraction,
  amounts.spaced_thousands,
  amounts.range,
  pairs.years,
  pairs.score_or_range,
  pairs.slashed,
  pairs.ratio,
  amounts.measure,
  times.with_stop,
  counts.zero,
  counts.year,
  counts.emergency_number,
  amounts.amount,
  initials.code,
]

const word_recognisers: List<fn(edit Cursor) -> Readings?> = [
  abbreviations.title_or_street,
  abbreviations.title,
  abbreviations.sign,
  abbreviations.other,
  abbreviations.number_sign,
  initials.dotted,
  initials.roman,
  initials.capitals,
  counts.hyphen_after_phone_number,
  pairs.dash,
]

// A pronunciation is what the list gives for the very words that it's attached to.
pub spec fn is_from_list(meaning: Meaning, written: Str?, list: StationList) -> Bool {
  if meaning is :named(guide) { written is some(name) and list.look_up(name) == guide }
}

// Returns none for plain words, spaces and signs.
pub fn phrase_at(here: Cursor, bounds: Bounds, marked: Marked, list: StationList) -> Found? {
  claim if result is some(found) {
    is_from_list(found.meaning, here.text.slice(here.at, found.end), list)
  }

  if find_clip(here, bounds.limit) is some(clip) { return clip }
  if wrapped_titles.find(here, bounds.limit, marked, list) is some(title) { return title }
  usual = try recognise_within(here, bounds.limit, marked, list)
  second_look(here, bounds, usual, marked, list) else usual
}

// She may have said where a stray clip ends, but a proper one is never parted.
fn find_clip(here: Cursor, limit: Size?) -> Found? {
  claim if result is some(found) { found.meaning.is_clip() }

  var clip = try clips.find(here)
  if clip.meaning is :stray_clip and limit is some(end) { clip.end = min(clip.end, end) }
  clip
}

// The rest of its sentence may show that a figure is more than `usual` made of it.
fn second_look(
  here: Cursor,
  bounds: Bounds,
  usual: Found,
  marked: Marked,
  list: StationList,
) -> Found? {
  claim if result is some(found) { found.meaning is :spelled(_) }

  in_sentence = Cursor { text: here.text[..bounds.limit else here.text.size], at: here.at }
  if hidden_times.find(in_sentence, usual) is some(time)
      and overruling.verdict_on(:time, here.at, time, usual, marked) is not :refused {
    return time
  }

  number = try short_numbers.find(here, usual, list)
  is_dialled = match overruling.verdict_on(:phone_number, here.at, number, usual, marked) {
    :chosen => true
    :refused => false
    :open => short_numbers.phoning_words.is_used_in(here.text[bounds.start..here.at])
  }

  if is_dialled { number } else { none }
}

// A phrase that reaches the limit is read as if the copy stopped there, so that the "Dr" of "Mill
// Dr. Police came" is no title. But one that she has chosen a reading for keeps it.
fn recognise_within(here: Cursor, limit: Size?, marked: Marked, list: StationList) -> Found? {
  claim if result is some(found) {
    is_from_list(found.meaning, here.text.slice(here.at, found.end), list)
  }

  found = try recognise(here, list)
  end = limit else return found
  if found.end < end { return found }
  if found.end == end and found.is_chosen(marked) and found.meaning is :spelled(readings) {
    stop = if here.text[..end].ends_with(".") { "." } else { "" }
    all = readings.all.map(reading => Reading { ..reading, words: reading.words + stop })
    return Found { end, meaning: :spelled(choice(all[0], all, is_doubtful: readings.is_doubtful)) }
  }

  recognise(Cursor { text: here.text[..end], at: here.at }, list)
}

// Goes by the text alone, and knows nothing of her marks or of where the sentence ends.
pub fn recognise(start: Cursor, list: StationList) -> Found? {
  claim if result is some(found) {
    is_from_list(found.meaning, start.text.slice(start.at, found.end), list)
  }

  if start.sees(is_space) { return none }
  if find_name(start, list) is some(name) { return name }
  if (find_figure(start) else unreadable.find_figure(start)) is some(figure) {
    return unreadable.unless_spoilt(start, figure)
  }

  unreadable.find_insertion(start) else find_word(start)
}

// The longest name wins, so "Great Ryburgh" is preferred to "Great".
fn find_name(start: Cursor, list: StationList) -> Found? {
  if not list.may_begin(start.rest()) { return none }
  var found: Found? = none, ahead = start
  while not ahead.is_done() and ahead.at - start.at < 2 * names.max_name_size {
    if not ahead.eat_gap() {
      if ahead.sees(is_line_break) { break }
      ahead.eat_char()
    }

    if ahead.follows(is_blank) or not ahead.is_at_word_end() { continue }
    guide = list.look_up(start.text[start.at..ahead.at]) else continue
    found = Found { end: ahead.at, meaning: :named(guide) }
  }

  found
}

fn find_figure(start: Cursor) -> Found? {
  if sees_plain_word(start) { return none }
  var dash = start
  if amounts.doubtful_minus(edit dash) is some(readings) {
    return Found { end: dash.at, meaning: :spelled(readings) }
  }

  for recogniser in figure_recognisers {
    var ahead = start
    readings = recogniser(edit ahead) else continue
    if is_at_figure_end(ahead) { return Found { end: ahead.at, meaning: :spelled(readings) } }
  }

  none
}

// Most of the copy is words in small letters, and passing over them quickly keeps typing smooth.
fn sees_plain_word(start: Cursor) -> Bool {
  var ahead = start
  not ahead.eat_while(c => c is 'a'..='z').is_empty() and not ahead.sees(is_letter_or_digit)
}

fn find_word(start: Cursor) -> Found? {
  for recogniser in word_recognisers {
    var ahead = start
    readings = recogniser(edit ahead) else continue
    return Found { end: ahead.at, meaning: :spelled(readings) }
  }

  none
}
