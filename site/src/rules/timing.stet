// Turns words into time at a presenter's pace, and back.

// In words a minute.
pub type Pace = Int where 80 <= it <= 260

// In seconds.
pub type Slot = Int where 5 <= it <= 3600

// This rounds up, so a bulletin that's shown as fitting its slot really does.
pub fn seconds_for(words: Size, pace: Pace) -> Int {
  claim (result - 1) * pace < words * 60 <= result * pace

  (words * 60).ceil_div(pace)
}

// Returns none for a read that was too quick or too slow to have been a real one.
pub fn measure_pace(words: Size, elapsed_ms: Int) -> Pace? {
  if elapsed_ms <= 0 { return none }
  Pace.of((words * 60_000 + elapsed_ms / 2) / elapsed_ms)
}

pub fn clock(seconds: Int) -> Text { "{seconds / 60}:{(seconds % 60).zero_pad(2)}" }

// Reads "1:30" as seconds, which undoes `clock`. No slot or clip has more than 60 minutes.
pub fn read_clock(typed: Str) -> Int? {
  (first, some(second)) = typed.cut(':') else return none
  minutes: Int = try first.parse_digits(10)
  seconds: Int = try second.parse_digits(10)
  if second.size != 2 or seconds >= 60 or minutes > 60 { return none }
  minutes * 60 + seconds
}

// Reads "1:30", or a bare number of seconds.
pub fn read_slot(typed: Str) -> Slot? {
  Slot.of(read_clock(typed.trim()) else (try typed.trim().parse_digits(10)))
}

pub fn read_pace(typed: Str) -> Pace? { Pace.of(try typed.trim().parse_digits(10)) }

expect seconds_for(180, 180) == 60 and seconds_for(181, 180) == 61
expect clock(65) == "1:05"
expect read_slot("1:30") == 90 and read_slot(" 45 ") == 45 and read_slot("60:00") == 3600
expect read_slot(each("", "1:5", "1:75", "0:04", "60:01", "-30", "two")) is none
