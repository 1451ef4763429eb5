// Recognises times of day, and lengths of time that are written like them.
import ../numbers/spelling { Figure, Whole }
import ./cursor { Cursor, Vocabulary }
import ./figures { eat_number, eat_places, say_figure, say_pair, say_whole }
import ./readings { Reading, Readings, Sense, choice, either, sure }
import ./units

const before_times = Vocabulary("at from until till to")
const ratio_words = Vocabulary("ratio ratios")

// "7pm" or "7.30 a.m.".
pub fn twelve_hour(edit cursor: Cursor) -> Readings? {
  var words = say_whole(try eat_number(edit cursor, 1, 12))
  if cursor.eat(":") or cursor.eat(".") {
    minutes = try eat_sixtieths(edit cursor)
    if minutes > 0 { words.add(" {say_pair(minutes)}") }
  }

  sure(:time, "{words} {try eat_half(edit cursor)}")
}

pub fn sees_twelve_hour(cursor: Cursor) -> Bool {
  var ahead = cursor
  twelve_hour(edit ahead) is not none
}

// Takes "am" or "pm" with any space before it, and returns how it's said.
pub fn eat_half(edit cursor: Cursor) -> Text? {
  var ahead = copy cursor
  ahead.eat_gap()
  for (forms, spoken) in [(["am", "AM", "a.m"], "A-M"), (["pm", "PM", "p.m"], "P-M")] {
    if forms.any(form => ahead.eat_whole(form)) {
      if ahead.before().ends_with(".m") { ahead.eat_inner_stop() }
      cursor.at = ahead.at
      return spoken
    }
  }

  none
}

// "1:56.72" or "2:03:59.5". With decimal places, it can only be a length of time.
pub fn race(edit cursor: Cursor) -> Readings? {
  first = try Whole.of(try cursor.eat_digits().to_int())
  if not cursor.eat(":") { return none }
  var whole = try eat_sixtieths(edit cursor), lead = count(first, "minute")
  if cursor.eat(":") {
    lead = "{count(first, "hour")}, {count(whole, "minute")} and"
    whole = try eat_sixtieths(edit cursor)
  }

  places = eat_places(edit cursor)
  if places.is_empty() { return none }

  // If the copy has the unit too, it's still said only once.
  _ = units.eat_suffix(edit cursor, "seconds,secs,sec,s")
  sure(:duration, "{lead} {say_figure(Figure { whole, places })} seconds")
}

// "14:30" is a time after "at", but it might also be how long a race took, or a ratio.
pub fn with_colons(edit cursor: Cursor) -> Readings? {
  is_introduced = before_times.has(cursor.word_before())

  // "00:45" is from a timetable, but "0:45" may be from a stopwatch.
  is_padded = cursor.rest().starts_with("0") and not cursor.rest().starts_with("0:")
  has_two_digits = cursor.rest().get(2) == ':'
  first = try eat_number(edit cursor, 0, 59)
  if not cursor.eat(":") { return none }
  second = try eat_sixtieths(edit cursor)
  if cursor.eat(":") {
    seconds = count(try eat_sixtieths(edit cursor), "second")
    length = Sense.duration.as("{count(first, "hour")}, {count(second, "minute")} and {seconds}")
    if not has_two_digits or first >= 24 { return choice(length, []) }
    return choice(length, [Sense.time.as("{say_time(first, second, is_padded)} and {seconds}")])
  }

  var possible = List<Reading>()
  is_on_clock = (first, second) <= (24, 0)
  if is_on_clock {
    possible.push(Sense.time.as(say_time(first, second, is_padded)))
  }

  possible.push(Sense.duration.as("{count(first, "minute")} {count(second, "second")}"))
  if first > 0 and second >= 10 and not is_padded {
    ratio = Sense.ratio.as("{say_whole(first)} to {say_whole(second)}")
    if first + second == 100 or ratio_words.is_used_in(cursor.nearby()) {
      return choice(ratio, possible)
    }

    possible.push(ratio)
  }

  choice(possible[0], possible, is_doubtful: not (is_on_clock and (is_introduced or is_padded)))
}

// "7.30" is how many people write a time, but it's also a decimal.
pub fn with_stop(edit cursor: Cursor) -> Readings? {
  is_introduced = cursor.word_before().lower_ascii() is "at" | "until" | "till"
  is_padded = cursor.rest().starts_with("0")
  hour = try eat_number(edit cursor, 1, 23)
  if not cursor.eat(".") { return none }
  minutes = try eat_sixtieths(edit cursor)
  decimal = say_figure(Figure { whole: hour, places: [minutes / 10, minutes % 10] })
  time = Sense.time.as(say_time(hour, minutes, is_padded))
  either(
    time,
    Sense.number.as(decimal),
    is_introduced or is_padded or cursor.rest().starts_with("-"),
  )
}

// "7:30" doesn't say which half of the day it's in, but "07:30" and "19:30" do.
pub fn say_time(hour: Whole, minutes: Whole, is_padded: Bool) -> Text {
  if minutes == 0 and hour % 24 == 0 { return "midnight" }
  on_dial = say_whole(if hour % 12 == 0 { 12 } else { hour % 12 })
  half = if hour > 12 { " P-M" } else if is_padded or hour == 0 { " A-M" } else { "" }
  if minutes > 0 { return "{on_dial} {say_pair(minutes)}{half}" }
  if half.is_empty() { "{on_dial} o'clock" } else { on_dial + half }
}

fn eat_sixtieths(edit cursor: Cursor) -> Whole? { eat_number(edit cursor, 0, 59, least_digits: 2) }

pub fn count(number: Whole, unit: Str) -> Text {
  "{say_whole(number)} {unit}{if number == 1 { "" } else { "s" }}"
}
