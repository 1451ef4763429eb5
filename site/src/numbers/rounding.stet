// Rounds a figure to two significant digits, and finds the word that owns up to it.
import ./numerals { Digit }
import ./spelling { Figure, Whole }

pub table Hedge | words: Str {
  nearly        | "nearly"
  just_over     | "just over"
}

pub data Rounded { hedge: Hedge, figure: Figure }

// Returns none if the figure is round already, or has too many digits to be spoken whole.
pub fn round(exact: Figure) -> Rounded? {
  places = exact.places.size
  digits = "{exact.whole}" + exact.places.map(digit => "{digit}").join("")
  if digits.size > 15 { return none }
  (hedge, units) = try round_units(try digits.to_int())

  var kept = List.filled_by(places, at => Digit(units / 10.pow(places - 1 - at) % 10))
  while kept.last() == 0 { kept.pop() }

  Rounded { hedge, figure: Figure { whole: try Whole.of(units / 10.pow(places)), places: kept } }
}

fn round_units(exact: Whole) -> (Hedge, Int)? {
  // The hedge tells the truth, and the figure moves by a twentieth at most.
  claim if result is some((hedge, rounded)) {
    (if hedge is :nearly { exact < rounded } else { exact > rounded })
      and 20 * (rounded - exact).abs() <= exact
  }

  var step = 1
  while exact >= 100 * step { step *= 10 }

  excess = exact % step
  if excess == 0 { return none }
  if 2 * excess < step { (:just_over, exact - excess) } else { (:nearly, exact - excess + step) }
}
