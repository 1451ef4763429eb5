// Recognises numbers that are joined by a sign: scores, ranges, fractions and ratios.
import ./counts
import ./cursor { Cursor, Vocabulary }
import ./dates
import ./figures {
  eat_figure, eat_number, eat_year, say_digits, say_figure, say_ordinal, say_range, say_whole,
  say_year,
}
import ./readings { Reading, Readings, Sense, choice, either, sure }
import ./times
import ../numbers/spelling { Whole, Year }

const sport = Vocabulary("""
  beat beaten won win wins lost lose defeat defeated drew draw victory lead led trailed score
  thrashed match
  """)

// "2019-23", "2019–2023" or "2026/27".
pub fn years(edit cursor: Cursor) -> Readings? {
  joint = joint_for(cursor)
  first = try eat_year(edit cursor)
  if not cursor.eat_dash() and not cursor.eat("/") { return none }
  digits = cursor.eat_digits()
  second = try Whole.of(try digits.to_int())
  end = match digits.size {
    2 => figures.say_pair(second)
    4 => say_year(try Year.of(second))
    else => return none
  }

  span = Sense.year.as(say_range(say_year(first), joint, end))
  counted = Sense.range.as(say_range(say_whole(first), joint, say_whole(second)))
  if digits.size == 2 { return choice(span, [counted], is_doubtful: false) }
  either(counted, span, counts.counts_things(cursor))
}

// A range has to go upward, so "3-1" is a score, but "1-3" could be either.
pub fn score_or_range(edit cursor: Cursor) -> Readings? {
  joint = joint_for(cursor)
  first = try eat_whole_figure(edit cursor)
  if not cursor.eat_dash() or times.sees_twelve_hour(cursor) { return none }
  second = try eat_whole_figure(edit cursor)
  score = Sense.score.as(say_score(first, second))
  range = Sense.range.as(say_range(say_whole(first), joint, say_whole(second)))
  if max(first, second) >= 1000 { return choice(range, []) }
  if first >= 100 and second < 10 {
    return choice(Sense.wickets.as("{say_whole(first)} for {say_whole(second)}"), [score])
  }

  is_sport = sport.is_used_in(cursor.nearby())
  if first >= second and is_sport {
    choice(score, [range], is_doubtful: false)
  } else {
    either(score, range, is_sport)
  }
}

// "Twenty-one" wouldn't do for 20-1, so larger scores get a pause.
fn say_score(first: Whole, second: Whole) -> Text {
  (home, away) = (say_goals(first), say_goals(second))
  if first == second and first > 0 { return "{home} all" }
  if max(first, second) < 20 { "{home}-{away}" } else { "{home}, {away}" }
}

fn say_goals(goals: Whole) -> Text {
  if goals == 0 { "nil" } else { say_whole(goals) }
}

// A formation such as 4-4-2, rounds such as 68-70-71, or a reference such as 555-123-4567.
pub fn chain(edit cursor: Cursor) -> Readings? {
  var parts: List<Text> = [cursor.eat_digits()]
  var ahead = copy cursor
  while ahead.eat_hyphen() and ahead.sees(c => c.is_digit()) {
    parts.push(ahead.eat_digits())
    cursor.at = ahead.at
  }

  if parts.size < 3 or parts[0].is_empty() { return none }
  by_digit = Sense.digits.as(parts.map(say_digits).join(", "))
  numbers = parts.filter_map(part => Whole.of(try part.to_int()))
  if numbers.size < parts.size { return choice(by_digit, []) }
  apart = Sense.apart.as(numbers.map(say_whole).join(", "))
  either(apart, by_digit, parts.all(part => part.size <= 2))
}

// "3/4" is three quarters, the third of April, or three out of four.
pub fn slashed(edit cursor: Cursor) -> Readings? {
  article = dates.article_for(cursor)
  is_dated = cursor.word_before().lower_ascii() is "on" | "until" | "from"
  top = try eat_number(edit cursor, 0, 999)
  if not cursor.eat("/") { return none }
  bottom = try eat_number(edit cursor, 1, 1000)
  plain = Sense.apart.as("{say_whole(top)}, {say_whole(bottom)}")
  if (top, bottom) is (24, 7) | (9, 11) | (7, 7) | (50, 50) { return choice(plain, []) }

  var possible = List<Reading>()
  if 0 < top < bottom <= 10 { possible.push(Sense.fraction.as(say_fraction(top, bottom))) }
  possible.push(
    if top <= bottom {
      Sense.ratio.as("{say_whole(top)} out of {say_whole(bottom)}")
    } else {
      plain
    }
  )
  if dates.say_date(article, top, bottom) is some(date) {
    possible.insert(if is_dated { 0 } else { possible.size }, Sense.date.as(date))
  }

  choice(possible[0], possible)
}

// "2½", "2 1/2" or "¾".
pub fn mixed_fraction(edit cursor: Cursor) -> Readings? {
  whole = if cursor.sees(c => c.is_digit()) {
    some(try eat_number(edit cursor, 1, 999))
  } else {
    none
  }

  is_spaced = whole is not none and cursor.eat(" ")
  for (sign, typed, top, bottom) in [("½", "1/2", 1, 2), ("¼", "1/4", 1, 4), ("¾", "3/4", 3, 4)] {
    if not cursor.eat(sign) and not (is_spaced and cursor.eat(typed)) { continue }
    part = say_fraction(top, bottom)
    return sure(
      :fraction,
      if whole is some(number) { "{say_whole(number)} and {part}" } else { part },
    )
  }

  none
}

// "1 1/3" is probably one figure, but not in "of the 90 1/3 were late".
pub fn whole_then_fraction(edit cursor: Cursor) -> Readings? {
  whole = say_whole(try eat_number(edit cursor, 1, 999))
  if not cursor.eat_gap() { return none }
  part = (try (try slashed(edit cursor)).all.first_where(it => it.sense is :fraction)).words
  choice(Sense.fraction.as("{whole} and {part}"), [Sense.apart.as("{whole}, {part}")])
}

fn say_fraction(top: Whole, bottom: Whole) -> Text {
  part = match bottom {
    2 => "half"
    4 => "quarter"
    else => say_ordinal(bottom)
  }

  if top > 1 { "{say_whole(top)} {part}s" } else if bottom == 8 { "an {part}" } else { "a {part}" }
}

pub fn ratio(edit cursor: Cursor) -> Readings? {
  first = try eat_figure(edit cursor)
  if not cursor.eat(":") { return none }
  sure(:ratio, "{say_figure(first)} to {say_figure(try eat_figure(edit cursor))}")
}

// The dash in any other range, such as "9am-5pm".
pub fn dash(edit cursor: Cursor) -> Readings? {
  follows_figure = cursor.follows(figures.is_numeric)
    or cursor.word_before() is "am" | "pm" | "st" | "nd" | "rd" | "th"
  if not follows_figure or not cursor.eat_dash() or not cursor.sees(c => c.is_digit()) {
    return none
  }

  sure(:range, " to ")
}

fn eat_whole_figure(edit cursor: Cursor) -> Whole? {
  figure = try eat_figure(edit cursor)
  if figure.places.is_empty() { figure.whole } else { none }
}

pub fn joint_for(cursor: Cursor) -> Text {
  if cursor.word_before().lower_ascii() == "between" { "and" } else { "to" }
}
