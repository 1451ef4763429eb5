// Reads rounded figures back from the script.
import ./draws { Digit, Leading, Small, joined }
import ./english { parse, parse_decimal, value_of, without }
import ./helpers { said }

test "a rounded figure is close, and its hedge is true" (whole: Small, thousandths: Small) {
  exact = whole * 1000 + thousandths
  words = without(said("{whole}.{thousandths.zero_pad(3)}%[round]"), " per cent")
  decimal = parse_decimal(words.trim_prefix("nearly ").trim_prefix("just over "))
  (before, after) = decimal.cut('.')
  heard = "{before}{(after else "").pad_end(3, fill: '0')}".to_int() else panic("it's all digits")
  expect 20 * (heard - exact).abs() <= exact
  expect words.starts_with("nearly") == (exact < heard)
  expect words.starts_with("just over") == (exact > heard)
}

// Reads "two point five million" as a number of thousandths.
fn parse_thousandths(words: Str) -> Int {
  if not words.contains(" point ") { return parse(words) * 1000 }
  (start, last) = words.cut_last(' ')
  scale = value_of(last else "")
  (whole, places) = parse_decimal(if scale >= 1000 { start } else { words }).cut('.')
  thousandths =
    "{whole}{(places else "").pad_end(3, fill: '0')}".to_int() else panic("it's all digits")
  thousandths * (if scale >= 1000 { scale } else { 1 })
}

type Zeros = Int where 0 <= it <= 9

test "a large figure is rounded to two digits if that's asked for, and only then" (
  lead: Leading,
  rest: [Digit; 3],
  zeros: Zeros,
) {
  value = "{lead}{joined(rest)}{"0".repeat(zeros)}".to_int() else panic("it's all digits")
  for (sign, unit, name) in [
    ("", " homes", " homes"), ("£", "", " pounds"), ("", "km", " kilometres"),
  ] {
    figure = "{sign}{value.with_commas()}"
    expect parse(without(said(figure + unit), name)) == value

    marked = if unit == "km" { "{figure}km[round]" } else { "{figure}[round]{unit}" }
    words = without(said(marked), name)
    heard = parse_thousandths(words.trim_prefix("nearly ").trim_prefix("just over ")) / 1000
    step = 100 * 10.pow(zeros)
    expect heard % step == 0 and 2 * (heard - value).abs() <= step
    expect words.starts_with("nearly") == (value < heard)
    expect words.starts_with("just over") == (value > heard)
  }
}
