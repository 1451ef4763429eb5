// Draws scores, and reads each side back from every reading that's offered.
import ./english { parse }
import ./helpers { offered, said, to_check }

type Points = Int where 0 <= it <= 999
type Wickets = Int where 0 <= it <= 9

fn parse_side(words: Str) -> Int {
  if words == "nil" { 0 } else { parse(words) }
}

fn parse_score(words: Str) -> (Int, Int) {
  if words.strip_suffix(" all") is some(both) { return (parse_side(both), parse_side(both)) }
  for parting in [", ", " to ", " for "] {
    if words.cut_text(parting) is (first, some(second)) {
      return (parse_side(first), parse_side(second))
    }
  }

  // With only a hyphen between them, "twenty-one" or "hundred-five" is heard as one number.
  [first, second] = words.split('-').list() else panic("{words} doesn't have two sides")
  if parse_side(first) >= 20 { panic("{words} runs together") }
  (parse_side(first), parse_side(second))
}

fn expect_both_sides(home: Int, away: Int, dash: Str) {
  score = "{home}{dash}{away}"
  for lead in ["won ", "voted "] {
    expect parse_score(said(lead + score).trim_prefix(lead)) == (home, away)
    expect offered(lead + score).all(words => parse_score(words) == (home, away))
  }

  // Whatever the guess, the producer can have it read as a score.
  chosen = said("{score}[score]")
  expect parse_score(chosen) == (home, away)
    and to_check("won {score}[score]").all(it => it != "[score]")
  expect not chosen.contains(" to ") and not chosen.contains("zero")
}

test "every score up to 40-40 keeps each side, in order" {
  for home in 0..=40 {
    for away in 0..=40 { expect_both_sides(home, away, "-") }
  }
}

test "so does any larger one" (home: Points, away: Points) {
  expect_both_sides(home, away, each("-", "–"))
}

test "a cricket score keeps its runs and its wickets, and is in doubt" (
  runs: Points,
  wickets: Wickets,
) {
  if runs < 100 { return }
  (first, second) = said("{runs}-{wickets}").cut_text(" for ")
  expect (parse(first), parse(second else "")) == (runs, wickets)
  expect to_check("won {runs}-{wickets}").size == 1
}

test "a score that goes upward might be a range, even in a match report" (
  low: Points,
  high: Points,
) {
  if low < high { expect to_check("won {low}-{high}").size == 1 }
}

type Games = Int where 0 <= it <= 19

test "the sets of a match don't run into each other" (sets: [(Games, Games); 3]) {
  text = sets.map(((home, away)) => "{home}-{away}[score]").join(" ")
  heard = said(text).replace(" all ", " all, ").split_text(", ").map(words => parse_score(words))
  expect heard == sets.map(((home, away)) => (Int(home), Int(away)))
}

test "a run of scores keeps each of them, or is in doubt and offers that reading" (
  rounds: [Points; 3],
) {
  text = rounds.map(round => "{round}").join("-")
  words = said("{text}[apart]")
  expect words.split_text(", ").map(it => parse(it)) == rounds.map(round => Int(round))
  expect said(text) == words or not to_check(text).is_empty()
}
