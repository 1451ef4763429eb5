// Tries every time on the clock, and reads each back from the script.
import ./draws { Digit, Small, joined }
import ./english { parse, parse_measures, parse_pair }
import ./helpers { doubts, offered, said, to_check }

type Half = unsaid | morning | afternoon
type Hours = Int where 0 <= it <= 59
type Sixtieths = Int where 0 <= it <= 59

// `hour` is as a dial shows it, from 1 to 12.
data Time { hour: Int, minute: Int, half: Half }

fn parse_time(words: Str) -> Time {
  if words == "midnight" { return Time { hour: 12, minute: 0, half: :morning } }
  for (ending, half) in [(" A-M", Half.morning), (" P-M", :afternoon), (" o'clock", :unsaid)] {
    if words.strip_suffix(ending) is some(start) { return parse_dial(start, half) }
  }

  if not words.has(' ') { panic("{words} is only a number") }
  parse_dial(words, :unsaid)
}

fn parse_dial(words: Str, half: Half) -> Time {
  (hour, minutes) = words.cut(' ')
  Time { hour: parse(hour), minute: minutes.map(it => parse_pair(it)) else 0, half }
}

fn time_in(text: Str) -> Time { parse_time(said("at {text}").trim_prefix("at ")) }

// A script mustn't add a half of the day that the copy didn't give, or drop one that it did.
fn time_for(hours: Str, minute: Int) -> Time {
  hour = hours.to_int() else panic("it's all digits")
  Time {
    hour: (hour + 11) % 12 + 1,
    minute,
    half: if hour >= 13 { :afternoon } else if hours.starts_with("0") { :morning } else { :unsaid },
  }
}

test "every time with am or pm keeps its hour, its minutes and its half of the day" {
  (ending, half) = each(
    ("am", Half.morning),
    (" a.m.", Half.morning),
    ("PM", Half.afternoon),
    (" pm", Half.afternoon),
    ("p.m", Half.afternoon),
  )
  for hour in 1..=12 {
    for minute in 0..60 {
      var starts: List<Text> = [
        "{hour}:{minute.zero_pad(2)}",
        "{hour.zero_pad(2)}.{minute.zero_pad(2)}",
      ]
      if minute == 0 { starts.push("{hour}") }
      for start in starts {
        text = "{start}{ending} today"
        expect parse_time(said(text).trim_suffix(" today")) == Time { hour, minute, half }
        expect to_check(text).is_empty()
      }
    }
  }
}

test "every time on the 24-hour clock is the same time on the dial" {
  for hour in 0..24 {
    for minute in 0..60 {
      for hours in ["{hour}", hour.zero_pad(2)] {
        text = "{hours}:{minute.zero_pad(2)}"
        expect time_in(text) == time_for(hours, minute) and to_check("at {text}").is_empty()
        if hour > 0 {
          expect time_in(text.replace(":", ".")) == time_for(hours, minute)
        }
      }
    }
  }
}

test "24:00 is midnight" {
  expect time_in("24:00") == Time { hour: 12, minute: 0, half: :morning }
}

test "a time that may be a length of time offers that too, and is in doubt" {
  for first in 0..60 {
    for second in 0..60 {
      text = "won by {first}:{second.zero_pad(2)}"
      readings = offered(text)
      times = if first < 24 or (first, second) == (24, 0) { 1 } else { 0 }
      ratios = if first > 0 and second >= 10 { 1 } else { 0 }
      expect parse_measures(said("{text}[duration]").trim_prefix("won by "))
        == [first.with_noun("minute", "minutes"), second.with_noun("second", "seconds")]
      expect readings.size == 1 + times + ratios
      expect to_check(text).size == min(times + ratios, 1)
    }
  }
}

test "hours, minutes and seconds each keep their figure" (
  hours: Hours,
  minutes: Sixtieths,
  seconds: Sixtieths,
) {
  expect parse_measures(said("{hours}:{minutes.zero_pad(2)}:{seconds.zero_pad(2)}")) == [
    hours.with_noun("hour", "hours"),
    minutes.with_noun("minute", "minutes"),
    seconds.with_noun("second", "seconds"),
  ]
}

test "a race time keeps each of its figures, with the right unit" (
  lead: Small,
  minutes: Sixtieths,
  seconds: Sixtieths,
  tenths: Digit,
  finer: List<Digit>,
) {
  places = "{tenths}{joined(finer)}"
  cases = [
    ("{lead}", [lead.with_noun("minute", "minutes")][..]),
    ("{lead.zero_pad(2)}", [lead.with_noun("minute", "minutes")][..]),
    (
      "{lead}:{minutes.zero_pad(2)}",
      [lead.with_noun("hour", "hours"), minutes.with_noun("minute", "minutes")][..],
    ),
  ]

  for (start, measures) in cases {
    for before in ["in", "at"] {
      text = "{before} {start}:{seconds.zero_pad(2)}.{places}"
      expect to_check(text).is_empty()
      expect parse_measures(said(text).trim_prefix("{before} "))
        == measures + ["{seconds}.{places} seconds"]
    }
  }
}

test "with a two-digit hour below 24, they may be that time of day instead" (
  minutes: Sixtieths,
  seconds: Sixtieths,
) {
  for hour in 0..60 {
    for hours in ["{hour}", hour.zero_pad(2)] {
      text = "{hours}:{minutes.zero_pad(2)}:{seconds.zero_pad(2)}"
      is_on_clock = hours.size == 2 and hour < 24
      expect to_check(text).size == (if is_on_clock { 1 } else { 0 })
        and to_check("{text}.5").is_empty()
      if not is_on_clock { continue }
      (time, rest) = offered(text)[1].cut_text(" and ")
      expect parse_time(time) == time_for(hours, minutes)
      expect parse_measures(rest else "") == [seconds.with_noun("second", "seconds")]
    }
  }
}

type Hour = Int where 0 <= it <= 23

test "both ends of a stretch of time keep their times" (
  start: (Hour, Sixtieths),
  end: (Hour, Sixtieths),
) {
  (first, last) = (start.0.zero_pad(2), end.0.zero_pad(2))
  (from, to) = said("{first}:{start.1.zero_pad(2)}-{last}:{end.1.zero_pad(2)}").cut_text(" to ")
  expect parse_time(from) == time_for(first, start.1)
  expect parse_time(to else "") == time_for(last, end.1)
}

type DialHour = Int where 1 <= it <= 12

test "a space before am or pm makes no difference to a range" (
  start: (Hour, Sixtieths),
  end: (Hour, Sixtieths),
  whole: (DialHour, DialHour),
) {
  (first, last) = ("{start.0}.{start.1.zero_pad(2)}", "{end.0}.{end.1.zero_pad(2)}")
  for range in [
    "{first}-{last}",
    "{first}–{last}",
    "{whole.0}-{whole.1}",
    "{first}-{whole.1}",
    "{whole.0}-{whole.1}.{end.1.zero_pad(2)}",
  ] {
    for half in ["am", "PM", "p.m."] {
      (spaced, closed) = ("from {range} {half} today", "from {range}{half} today")
      expect said(spaced) == said(closed) and to_check(spaced) == to_check(closed)
    }
  }
}

test "a range of two times with stops is in doubt, with the times and then the decimals" (
  start: (Hour, Sixtieths),
  end: (Hour, Sixtieths),
  is_padded: Bool,
) {
  (first, last) = (start.0.zero_pad(if is_padded { 2 } else { 1 }), "{end.0}")
  (low, high) = (start.1.zero_pad(2), end.1.zero_pad(2))
  for joint in ["-", "–", "—", " - ", " to "] {
    text = "{first}.{low}{joint}{last}.{high}"
    [times, decimals] = offered(text)
        .map(words => words.cut_text(" to "))
        .map(((from, to)) => (Text(from), Text(to else "")))
      else panic("it has two readings")
    expect (parse_time(times.0), parse_time(times.1))
      == (time_for(first, start.1), time_for(last, end.1))
    expect (english.parse_decimal(decimals.0), english.parse_decimal(decimals.1))
      == ("{start.0}.{low}", "{end.0}.{high}")
    expect doubts(text).size == 1
    expect offered("{first}.{low}{joint}9.30pm") == [times.0, decimals.0]
  }
}

test "with a currency or a unit, or a figure that's no time, it's only decimals" {
  text = each(
    "£3.25-3.50",
    "USD 3.25-3.50",
    "3.25-3.50 EUR",
    "3.25-3.50 euros",
    "3.25-3.50 per cent",
    "3.25-3.50 percentage points",
    "3.25-3.50 km",
    "3.25-3.50m",
    "3.25-3.50 m",
    "3.25-3.50 metres",
    "3.25-3.50 million",
    "3.25-3.50 days",
    "-3.25-3.50",
    "3.25-3.75",
    "3.25-25.50",
    "3.25-3.505",
  )
  expect offered(text).all(words => not words.contains("twenty-five to"))
  expect said(text).contains("point two five")
}

fn with_colon(hours: Str, minute: Int) -> Text {
  said("at {hours}:{minute.zero_pad(2)}").trim_prefix("at ")
}

test "every time before hrs or hours is offered, and is spoken as it would be with a colon" {
  set_time_limit(120s)
  (word, as_before) = each((" hrs", " hr"), ("hrs", "hr"), (" hours", " weeks"))
  for hour in 0..24 {
    for minute in 0..60 {
      (hours, minutes) = (hour.zero_pad(2), minute.zero_pad(2))
      time = with_colon(hours, minute)
      expect parse_time(time) == time_for(hours, minute)
      expect said("at {hours}:{minutes}{word}") == "at {time}"
      expect to_check("at {hours}:{minutes}{word}").is_empty()
      for figure in ["{hours}{minutes}", "{hours}.{minutes}"] {
        text = figure + word
        expect said("at {text}") == "at {time}" and doubts("at {text}").size == 1
        expect said("did {text}[time]") == "did {time}" and doubts("did {text}").size == 1
        count = said("did {figure}{as_before}").replace("weeks", "hours")
        expect said("did {text}") == if hour < 10 { "did {time}" } else { count }
      }
    }
  }
}

test "both ends of a stretch of time before hrs are offered" (
  start: (Hour, Sixtieths),
  end: (Hour, Sixtieths),
) {
  (first, last) = (start.0.zero_pad(2), end.0.zero_pad(2))
  for stop in ["", "."] {
    for joint in ["-", " to ", " and ", "hrs-"] {
      text = "between {first}{stop}{start.1.zero_pad(2)}{joint}{last}{stop}{end.1.zero_pad(2)} hrs"
      heard = doubts(text).flat_map(all => all.split_text(" / ").list().map(it => Text(it)))
      (from, to) = (with_colon(first, start.1), with_colon(last, end.1))
      expect heard.has("{from} and {to}") or (heard.has(from) and heard.has(to))
    }
  }
}

test "any other figure before hrs is no time" {
  expect to_check(each("2400", "1560", "1,500", "930", "15000", "21.3", "24.30", "£1500") + " hrs")
    .is_empty()
}
