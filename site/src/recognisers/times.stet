// Recognises times of day, and lengths of time that are written like them.
import ../numbers/spelling { Figure, Whole }
import ./cursor { Cursor, Vocabulary }
import ./dials { Dial, eat_dial, eat_sixtieths, is_introduced }
import ./figures { eat_number, eat_places, say_figure, say_pair, say_whole }
import ./readings { Reading, Readings, Sense, choice, either, sure }
import ./units

const ratio_words = Vocabulary("ratio ratios")

// "7pm" or "7.30 a.m.".
pub fn twelve_hour(edit cursor: Cursor) -> Readings? {
  var words = say_whole(try eat_number(edit cursor, 1, 12))
  if cursor.eat(":") or cursor.eat(".") {
    minutes = try eat_sixtieths(edit cursor)
    if minutes > 0 { words.add(" {say_pair(minutes)}") }
  }

  sure(:time, "{words} {try eat_half(edit cursor)}")
}

pub fn sees_twelve_hour(cursor: Cursor) -> Bool {
  var ahead = cursor
  twelve_hour(edit ahead) is not none
}

// Takes "am" or "pm" with any space before it, and returns how it's said.
pub fn eat_half(edit cursor: Cursor) -> Text? {
  var ahead = copy cursor
  ahead.eat_gap()
  for (forms, spoken) in [(["am", "AM", "a.m"], "A-M"), (["pm", "PM", "p.m"], "P-M")] {
    if forms.any(form => ahead.eat_whole(form)) {
      if ahead.before().ends_with(".m") { ahead.eat_inner_stop() }
      cursor.at = ahead.at
      return spoken
    }
  }

  none
}

// "1:56.72" or "2:03:59.5". With decimal places, it can only be a length of time.
pub fn race(edit cursor: Cursor) -> Readings? {
  first = try Whole.of(try cursor.eat_digits().to_int())
  if not cursor.eat(":") { return none }
  var whole = try eat_sixtieths(edit cursor), lead = count(first, "minute")
  if cursor.eat(":") {
    lead = "{count(first, "hour")}, {count(whole, "minute")} and"
    whole = try eat_sixtieths(edit cursor)
  }

  places = eat_places(edit cursor)
  if places.is_empty() { return none }

  // If the copy has the unit too, it's still said only once.
  _ = units.eat_suffix(edit cursor, "seconds,secs,sec,s")
  sure(:duration, "{lead} {say_figure(Figure { whole, places })} seconds")
}

// "14:30" is a time after "at", but it might also be how long a race took, or a ratio.
pub fn with_colons(edit cursor: Cursor) -> Readings? {
  start = copy cursor
  dial = try eat_dial(edit cursor)
  if dial.separator is not :colon or dial.hour >= 60 { return none }
  if cursor.eat(":") { return with_seconds(dial, try eat_sixtieths(edit cursor)) }

  (first, second) = (dial.hour, dial.minutes)
  var possible = List<Reading>()
  if dial.is_on_clock() { possible.push(Sense.time.as(dial.as_time())) }
  possible.push(Sense.duration.as("{count(first, "minute")} {count(second, "second")}"))
  if first > 0 and second >= 10 and not dial.is_padded() {
    ratio = Sense.ratio.as("{say_whole(first)} to {say_whole(second)}")
    if first + second == 100 or ratio_words.is_used_in(cursor.nearby()) {
      return choice(ratio, possible)
    }

    possible.push(ratio)
  }

  is_time = dial.is_on_clock() and (is_introduced(start, :with_colon) or dial.is_padded())
  choice(possible[0], possible, is_doubtful: not is_time)
}

// "2:01:39" is a length of time, but "14:30:15" may be a time of day.
fn with_seconds(dial: Dial, seconds: Whole) -> Readings {
  rest = "and {count(seconds, "second")}"
  length = Sense.duration.as("{count(dial.hour, "hour")}, {count(dial.minutes, "minute")} {rest}")
  if not dial.has_two_digit_hour or dial.hour >= 24 { return choice(length, []) }
  choice(length, [Sense.time.as("{dial.as_time()} {rest}")])
}

// "7.30" is how many people write a time, but it's also a decimal.
pub fn with_stop(edit cursor: Cursor) -> Readings? {
  start = copy cursor
  dial = try eat_dial(edit cursor)
  if dial.separator is not :stop or not 1 <= dial.hour <= 23 { return none }
  either(
    Sense.time.as(dial.as_time()),
    Sense.number.as(dial.as_decimal()),
    is_introduced(start, :with_stop) or dial.is_padded() or cursor.rest().starts_with("-"),
  )
}

pub fn count(number: Whole, unit: Str) -> Text {
  "{say_whole(number)} {unit}{if number == 1 { "" } else { "s" }}"
}
