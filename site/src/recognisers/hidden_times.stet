// Recognises a time of day that looks like a decimal or a count, as in "9.30-11.30" or "2130 hrs".
// Only what follows it says that it may be a time, so it keeps its other readings.
import ../numbers/spelling { Figure, Whole }
import ./cursor { Cursor, Vocabulary }
import ./figures { is_at_figure_end, say_figure }
import ./pairs
import ./readings { Reading, Readings, Sense, choice }
import ./recognising { Found }
import ./times
import ./units

// These follow a decimal as a unit does, though the page never has to spell them.
const measures = Vocabulary("""
  percentage metre meters mile yards acres tonne litre stone days weeks months
  """)

// `hours` and `separator` are as they're written.
data Dial { hours: Text, separator: Text, hour: Whole, minutes: Whole }

// A lone 0, as in "0.50 hours", is no sign of a timetable.
fn Dial.is_padded(self) -> Bool { @hours.size == 2 and @hours.starts_with("0") }
fn Dial.as_time(self) -> Text { times.say_time(@hour, @minutes, @is_padded()) }

fn Dial.as_decimal(self) -> Text {
  say_figure(Figure { whole: @hour, places: [@minutes / 10, @minutes % 10] })
}

// `usual` is what was found at `start` with no thought of what follows.
pub fn find(start: Cursor, usual: Found) -> Found? {
  claim if result is some(found) { found.meaning is :spelled(_) }

  if usual.meaning is not :spelled(_) | :unreadable { return none }
  (end, readings) = before_hours(start, usual) else (try range_with_stops(start))
  if end < usual.end { none } else { Found { end, meaning: :spelled(readings) } }
}

// The first time of "2130 to 2300 hrs" is a phrase by itself, unless `usual` has taken both.
fn before_hours(start: Cursor, usual: Found) -> (Size, Readings)? {
  var end = start
  first = try eat_dial(edit end)
  has_hours = eat_hours(edit end, first)
  var time = Sense.time.as(first.as_time()), ahead = copy end
  if eat_joint(edit ahead, start) is some(joint)
      and eat_dial(edit ahead) is some(last)
      and eat_hours(edit ahead, last) {
    if usual.end > end.at {
      (time.words, end.at) = ("{time.words} {joint} {last.as_time()}", ahead.at)
    }
  } else if not has_hours {
    return none
  }

  is_introduced = start.word_before().lower_ascii() == "at"
  if first.separator == ":" {
    // "Cut to 2:30 hours" is a length of time, and mustn't lose its unit.
    if first.hours.size == 1 and not is_introduced and end.word_before() == "hours" { return none }
    var again = start
    return (end.at, try times.with_colons(edit again))
  }

  (own_end, own) = try own_readings(start, first, usual)
  rest = if own_end < end.at { " {end.word_before()}" } else { "" }
  all = own.map(it => if it.sense is :time { time } else { followed_by(it, rest) })
  (end.at, choice(if is_introduced or first.is_padded() { time } else { all[0] }, all + [time]))
}

// The figure's other readings, and where they end. "00.30" and "09.30hrs" have no usual ones.
fn own_readings(start: Cursor, dial: Dial, usual: Found) -> (Size, List<Reading>)? {
  if usual.meaning is :spelled(readings) { return (usual.end, readings.all) }
  if dial.separator != "." { return none }
  (start.at + dial.hours.size + 3, [Sense.number.as(dial.as_decimal())])
}

fn followed_by(reading: Reading, rest: Str) -> Reading {
  Reading { ..reading, words: reading.words + rest, rounded: reading.rounded.map(it => it + rest) }
}

fn range_with_stops(start: Cursor) -> (Size, Readings)? {
  var ahead = start
  first = try eat_dial(edit ahead)
  if first.separator != "." or units.is_currency_code(start.word_before()) { return none }
  first_end = ahead.at
  joint = try eat_joint(edit ahead, start)
  if times.sees_twelve_hour(ahead) {
    return (first_end, time_or_decimal(first.as_time(), first.as_decimal()))
  }

  last = try eat_dial(edit ahead)

  // The "pm" of "21.30pm" only repeats what the hour says.
  half = times.eat_half(edit ahead).map(it => " {it}") else ""
  if last.separator != "." or not is_at_figure_end(ahead) or sees_unit(ahead) { return none }
  (
    ahead.at,
    time_or_decimal(
      "{first.as_time()} {joint} {last.as_time()}",
      "{first.as_decimal()} {joint} {last.as_decimal()}{half}",
    ),
  )
}

fn time_or_decimal(time: Str, decimal: Str) -> Readings {
  choice(Sense.time.as(time), [Sense.number.as(decimal)])
}

// "2130", "9.30" or "21:30", as far as 24:00.
fn eat_dial(edit cursor: Cursor) -> Dial? {
  var hours = cursor.eat_digits(), separator = "", sixtieths = ""
  if hours.size == 4 {
    (hours, sixtieths) = (hours[..2], hours[2..])
  } else {
    separator = cursor.rest().first_chars(1)
    cursor.eat_char()
    sixtieths = cursor.eat_digits()
    if separator is not "." | ":" or hours.size > 2 or sixtieths.size != 2 { return none }
  }

  (hour, minutes) = (try Whole.of(try hours.to_int()), try Whole.of(try sixtieths.to_int()))
  if minutes < 60 and (hour, minutes) <= (24, 0) {
    Dial { hours, separator, hour, minutes }
  } else {
    none
  }
}

// Only a colon makes a time of "24:00 hours".
fn eat_hours(edit cursor: Cursor, dial: Dial) -> Bool {
  (dial.hour < 24 or dial.separator == ":")
    and units.eat_suffix(edit cursor, "hrs,hours,Hrs,Hours,HRS,HOURS")
}

// Returns the word to say. The dash of "9.30 -11.30" may be a minus sign, and is left.
fn eat_joint(edit cursor: Cursor, start: Cursor) -> Text? {
  usual = pairs.joint_for(start)
  is_spaced = cursor.eat_gap()
  is_dash = cursor.eat_dash() or cursor.eat("—")
  word = if is_dash { copy usual } else { cursor.eat_word().lower_ascii() }
  if not cursor.eat_gap() and is_spaced { return none }
  if word == "to" or word == usual { word } else { none }
}

fn sees_unit(cursor: Cursor) -> Bool {
  var ahead = cursor
  next = cursor.word_after()
  measures.has(next)
    or units.is_currency_code(next)
    or units.sees_name(cursor)
    or units.eat_unit(edit ahead) is not none
    or units.eat_scale(edit ahead, true) is not none
}
