// Reads the hour and the minutes of a clock time, however they're written, and says them.
import ../numbers/spelling { Figure, Whole }
import ./cursor { Cursor }
import ./figures { eat_number, say_figure, say_pair, say_whole }

// What comes between the hour and the minutes: "21:30", "21.30" or "2130".
pub type Separator = colon | stop | nothing

// The hour may be past 24, since "50:50" and "45:10" are written in the same way.
pub data Dial { hour: Whole, has_two_digit_hour: Bool, separator: Separator, minutes: Whole }

// The ways of writing that a word such as "at" can settle or sway.
pub type Form = with_colon | with_stop | before_hours

// The less a figure looks like a time, the fewer words are enough to introduce it as one. "From
// 7.30" and "to 7.30" are as likely to be rates, and "until 2130 hours" may be a count of hours.
table introduces(word: Str, form: Form) -> Bool {
  "at"              | _                         => true
  "until" or "till" | :with_colon or :with_stop => true
  "from" or "to"    | :with_colon               => true
  _                 | _                         => false
}

// `start` is where the figure starts.
pub fn is_introduced(start: Cursor, form: Form) -> Bool {
  introduces(start.word_before().lower_ascii(), form)
}

pub fn eat_dial(edit cursor: Cursor) -> Dial? {
  digits = cursor.eat_digits()
  if digits.size is not 1 | 2 | 4 { return none }
  number = try Whole.of(try digits.to_int())
  if digits.size == 4 {
    (hour, minutes) = (number / 100, number % 100)
    if minutes >= 60 { return none }
    return Dial { hour, has_two_digit_hour: true, separator: :nothing, minutes }
  }

  separator = if cursor.eat(":") {
    Separator.colon
  } else if cursor.eat(".") {
    Separator.stop
  } else {
    return none
  }

  minutes = try eat_sixtieths(edit cursor)
  Dial { hour: number, has_two_digit_hour: digits.size == 2, separator, minutes }
}

pub fn eat_sixtieths(edit cursor: Cursor) -> Whole? {
  eat_number(edit cursor, 0, 59, least_digits: 2)
}

pub fn Dial.is_on_clock(self) -> Bool { (@hour, @minutes) <= (24, 0) }

// "00:45" is from a timetable, but "0:45" may be from a stopwatch, and "0.50" is a decimal.
pub fn Dial.is_padded(self) -> Bool { @has_two_digit_hour and @hour < 10 }

// "7:30" doesn't say which half of the day it's in, but "07:30" and "19:30" do.
pub fn Dial.as_time(self) -> Text {
  if @minutes == 0 and @hour % 24 == 0 { return "midnight" }
  on_dial = say_whole(if @hour % 12 == 0 { 12 } else { @hour % 12 })
  half = if @hour > 12 { " P-M" } else if @is_padded() or @hour == 0 { " A-M" } else { "" }
  if @minutes > 0 { return "{on_dial} {say_pair(@minutes)}{half}" }
  if half.is_empty() { "{on_dial} o'clock" } else { on_dial + half }
}

pub fn Dial.as_decimal(self) -> Text {
  say_figure(Figure { whole: @hour, places: [@minutes / 10, @minutes % 10] })
}
