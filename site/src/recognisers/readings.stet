// The ways that a piece of copy might be spoken.

// A sense is chosen in the copy by its name, as in "1984[year]".
pub table Sense | label: Str {
  number        | "Number"
  year          | "Year"
  digits        | "Digit by digit"
  apart         | "Separate numbers"
  score         | "Score"
  wickets       | "Cricket score"
  range         | "Range"
  ratio         | "Ratio"
  fraction      | "Fraction"
  ordinal       | "Ordinal"
  date          | "Date"
  day_first     | "Day first"
  month_first   | "Month first"
  time          | "Time of day"
  duration      | "Length of time"
  metres        | "Metres"
  million       | "Millions"
  in_tonnes     | "Tonnes"
  in_pints      | "Pints"
  title         | "Title"
  place         | "Place"
  full          | "In full"
  letters       | "Letter by letter"
  written       | "As written"
}

// `rounded` is what's said instead if the producer asks for rounding.
pub data Reading { key sense: Sense, words: Text, rounded: Text? = none }

// What a recogniser makes of some copy. The first reading is its best guess.
pub type Readings { pub readonly all: List<Reading>, pub readonly is_doubtful: Bool }
  where not all.is_empty()

pub fn sure(sense: Sense, take words: Text) -> Readings {
  Readings { all: [Reading { sense, words }], is_doubtful: false }
}

// Readings that sound alike are no choice at all, so only the first of them is kept.
pub fn choice(take guess: Reading, others: [Reading], is_doubtful: Bool = true) -> Readings {
  var all: List<Reading> = [guess]
  for other in others {
    if not all.any(kept => kept.words == other.words) { all.push(other) }
  }

  Readings { is_doubtful: is_doubtful and all.size > 1, all }
}

// A doubt between two readings, with the likelier one first.
pub fn either(take first: Reading, take second: Reading, prefer_first: Bool) -> Readings {
  if prefer_first { choice(first, [second]) } else { choice(second, [first]) }
}

pub fn Readings.has(self, sense: Sense) -> Bool { @all.any(reading => reading.sense == sense) }

pub fn Readings.chosen(self, sense: Sense?) -> Reading {
  claim @all.has(result)
  claim if sense is some(asked) and @has(asked) { result.sense == asked }

  @all.first_where(reading => reading.sense == sense) else @all[0]
}

pub fn Reading.spoken(self, wants_rounding: Bool) -> Text {
  claim result == @words or (wants_rounding and result == @rounded)

  if wants_rounding { @rounded else @words } else { @words }
}

pub fn Sense.as(self, take words: Text) -> Reading { Reading { sense: self, words } }
