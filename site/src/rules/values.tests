// Follows plain numbers all the way from the copy to the spoken text, and reads that text back.
import ./draws { Digit, Small, Whole, dense }
import ./english { parse, parse_decimal, parse_ordinal, parse_year, without }
import ./helpers { offered, said, to_check }

type Year = Int where 1000 <= it <= 2099

test "a whole number keeps its value" (number: Whole, groups: [Small; 5]) {
  for value in [number, dense(groups)] {
    expect parse(said("{value.with_commas()}[number]")) == value
    expect parse(said("{value}[number]")) == value
  }
}

test "every number up to 2,200 keeps its value" {
  for value in 0..=2200 { expect parse(said("{value}[number]")) == value }
}

test "a decimal keeps every place" (whole: Whole, first: Small, second: Small) {
  figure = "{whole}.{first}{second}"
  expect parse_decimal(without(said("{figure}%"), " per cent")) == figure
  expect parse_decimal(without(said("£{figure}bn"), " billion pounds")) == figure
}

test "every year keeps its value" {
  for year in 1000..=2099 {
    expect parse_year(said("in {year}").trim_prefix("in ")) == year
  }
}

test "both ends of a span of years keep their values" (first: Year, last: Year) {
  for (written, end) in [("{last}", Int(last)), ((last % 100).zero_pad(2), last % 100)] {
    for words in offered("{first}–{written}") {
      (from, to) = words.cut_text(" to ")
      heard = to else ""
      expect parse_year(from) == first
      expect (if end >= 1000 { parse_year(heard) } else { parse(heard) }) == end
    }
  }
}

test "both ends of a range keep their values" (low: Small, high: Small) {
  words = without(said("{low}-{high}km").trim_suffix("s"), " kilometre")
  (first, second) = words.cut_text(" to ")
  expect (parse(first), parse(second else "")) == (low, high)
}

const round_figures: List<Int> = [
  1, 5, 12, 50, 99, 100, 150, 200, 1000, 1500, 2000, 50_000, 300_000, 1_000_000, 20_000_000,
]

test "no two figures with \"and\" between them have the words of a single one" {
  for low in round_figures {
    for high in round_figures {
      (first, second) = (low.with_commas(), high.with_commas())
      for text in [
        "{first} and {second}",
        "{first} and {said(second)}",
        "{said(first)} and {second}",
        "{first}-{second}[range]",
        "{first}-{second}%",
      ] {
        // "100-5" is a cricket score, which scores.tests reads back.
        if text.ends_with("[range]") and 100 <= low < 1000 and high < 10 { continue }
        words = said("between {text}").trim_prefix("between ").trim_suffix(" per cent")
        expect words.replace(",", "") == "{said(first)} and {said(second)}"
        expect words.contains(", and ") or words != said(parse(words).with_commas())
      }
    }
  }
}

test "a ratio keeps both of its figures, in order" (first: Small, second: Digit) {
  (left, right) = said("{first}:{second}").cut_text(" to ")
  expect (parse(left), parse(right else "")) == (first, second)
}

test "any ratio is spoken as one, or is in doubt and offers that reading" {
  for first in 1..=70 {
    for second in 1..=70 {
      (text, words) = ("{first}:{second}", "{said("{first}")} to {said("{second}")}")
      expect said("{text}[ratio]") == words
      for lead in ["split ", "a ratio of ", "the ratio fell to "] {
        expect said(lead + text) == lead + words or not to_check(lead + text).is_empty()
      }
    }
  }
}

test "every simple fraction keeps its top and its bottom" {
  for bottom in 2..=10 {
    for top in 1..bottom {
      (count, parts) = said("{top}/{bottom}").cut(' ')
      part = without(parts else "", if top > 1 { "s" } else { "" })
      expect (if count is "a" | "an" { 1 } else { parse(count) }) == top
      expect (if part == "half" { 2 } else if part == "quarter" { 4 } else { parse_ordinal(part) })
        == bottom
    }
  }
}

type Scrap = Int where 0 <= it < scraps.size

const scraps: List<Text> = [
  "1", "20", "345", "0", "1984", " ", " ", ",", ".", "-", "/", ":", "£", "m", "%", "st", "Jan",
  "St", "A", "é", "’s", "\n", "pm", "½",
]

test "no digit reaches the presenter unless its figure is flagged" (picks: List<Scrap>) {
  for phrase in helpers.read(picks.map(at => scraps[at]).join("")).phrases() {
    expect phrase.meaning is :unreadable or not phrase.spoken.bytes.any(byte => byte.is_digit())
  }
}
