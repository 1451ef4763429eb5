// Recognises a time of day that looks like a decimal or a count, as in "9.30-11.30" or "2130 hrs".
// Only what follows it says that it may be a time, so it keeps its other readings.
import ./cursor { Cursor }
import ./dials { Dial, is_introduced }
import ./figures { is_at_figure_end }
import ./pairs
import ./readings { Reading, Readings, Sense, choice }
import ./recognising { Found }
import ./times
import ./units

// `usual` is what was found at `start` with no thought of what follows.
pub fn find(start: Cursor, usual: Found) -> Found? {
  claim if result is some(found) { found.meaning is :spelled(_) }

  if usual.meaning is not :spelled(_) | :unreadable { return none }
  (end, readings) = before_hours(start, usual) else (try range_with_stops(start))
  if end < usual.end { none } else { Found { end, meaning: :spelled(readings) } }
}

// The part of the copy that's to be one phrase, and its words as a time or a range of times.
data Stretch { first: Dial, end: Cursor, as_time: Text }

fn before_hours(start: Cursor, usual: Found) -> (Size, Readings)? {
  stretch = try stretch_before_hours(start, usual)
  readings = if stretch.first.separator is :colon {
    without_hours(start, stretch)
  } else {
    with_time_offered(start, stretch, usual)
  }

  (stretch.end.at, try readings)
}

// The first time of "2130 to 2300 hrs" is a phrase by itself, unless `usual` has taken both.
fn stretch_before_hours(start: Cursor, usual: Found) -> Stretch? {
  var end = start
  first = try eat_time(edit end)
  has_hours = eat_hours(edit end, first)
  var range_end = copy end
  rest = eat_rest_of_range(edit range_end, start)
  if rest is some(words) and usual.end > end.at {
    return Stretch { first, end: range_end, as_time: "{first.as_time()} {words}" }
  }

  if has_hours or rest is not none {
    Stretch { first, end, as_time: first.as_time() }
  } else {
    none
  }
}

// Takes the "to 2300 hrs" of a range that began at `start`, and returns how it's said.
fn eat_rest_of_range(edit cursor: Cursor, start: Cursor) -> Text? {
  joint = try eat_spoken_joint(edit cursor, start)
  last = try eat_time(edit cursor)
  if eat_hours(edit cursor, last) { "{joint} {last.as_time()}" } else { none }
}

// "21:30 hrs" is read just as "21:30" is. But "cut to 2:30 hours" is a length of time, and mustn't
// lose its unit.
fn without_hours(start: Cursor, stretch: Stretch) -> Readings? {
  is_length = not stretch.first.has_two_digit_hour
    and not is_introduced(start, :before_hours)
    and stretch.end.word_before() == "hours"
  var again = start
  if is_length { none } else { times.with_colons(edit again) }
}

// "2130 hrs" and "21.30 hrs" may be so many hours.
fn with_time_offered(start: Cursor, stretch: Stretch, usual: Found) -> Readings? {
  time = Sense.time.as(stretch.as_time)
  (own_end, own) = try own_readings(start, usual)
  rest = if own_end < stretch.end.at { " {stretch.end.word_before()}" } else { "" }
  all = own.map(it => if it.sense is :time { time } else { followed_by(it, rest) })
  is_likelier = is_introduced(start, :before_hours) or stretch.first.is_padded()
  choice(if is_likelier { time } else { all[0] }, all + [time])
}

// The figure's other readings, and where they end. "00.30" and "09.30hrs" have no usual ones.
fn own_readings(start: Cursor, usual: Found) -> (Size, List<Reading>)? {
  if usual.meaning is :spelled(readings) { return (usual.end, readings.all) }
  var end = start
  dial = try eat_time(edit end)
  if dial.separator is :stop { (end.at, [Sense.number.as(dial.as_decimal())]) } else { none }
}

fn followed_by(reading: Reading, rest: Str) -> Reading {
  Reading { ..reading, words: reading.words + rest, rounded: reading.rounded.map(it => it + rest) }
}

// "9.30-11.30", or the first time of "7.30-9.30pm".
fn range_with_stops(start: Cursor) -> (Size, Readings)? {
  var ahead = start
  first = try eat_time(edit ahead)
  if first.separator is not :stop or units.is_currency_code(start.word_before()) { return none }
  first_end = ahead.at
  joint = try eat_spoken_joint(edit ahead, start)
  if times.sees_twelve_hour(ahead) {
    return (first_end, time_or_decimal(first.as_time(), first.as_decimal()))
  }

  last = try eat_time(edit ahead)

  // The "pm" of "21.30pm" only repeats what the hour says.
  half = times.eat_half(edit ahead).map(it => " {it}") else ""
  if last.separator is not :stop or not is_at_figure_end(ahead) or units.sees_any(ahead) {
    return none
  }

  (
    ahead.at,
    time_or_decimal(
      "{first.as_time()} {joint} {last.as_time()}",
      "{first.as_decimal()} {joint} {last.as_decimal()}{half}",
    ),
  )
}

fn time_or_decimal(time: Str, decimal: Str) -> Readings {
  choice(Sense.time.as(time), [Sense.number.as(decimal)])
}

// Takes a dial that's a time of day, as far as 24:00.
fn eat_time(edit cursor: Cursor) -> Dial? {
  dial = try dials.eat_dial(edit cursor)
  if dial.is_on_clock() { dial } else { none }
}

// Only a colon makes a time of "24:00 hours".
fn eat_hours(edit cursor: Cursor, dial: Dial) -> Bool {
  (dial.hour < 24 or dial.separator is :colon)
    and units.eat_suffix(edit cursor, "hrs,hours,Hrs,Hours,HRS,HOURS")
}

// Two times may become one phrase, so this takes only what can be said as the "to" or "and" that it
// returns. price_ranges.eat_joint takes more, as it only looks ahead. The dash of "9.30 -11.30" may
// be a minus sign, and is left.
fn eat_spoken_joint(edit cursor: Cursor, start: Cursor) -> Text? {
  usual = pairs.joint_for(start)
  is_spaced = cursor.eat_gap()
  is_dash = cursor.eat_dash() or cursor.eat("—")
  word = if is_dash { copy usual } else { cursor.eat_word().lower_ascii() }
  if not cursor.eat_gap() and is_spaced { return none }
  if word == "to" or word == usual { word } else { none }
}
