// What a listener understands by a run of number words. The claims in spelling.stet are stated in
// these terms. Nothing here runs in the page, and nothing here is shared with the code it judges.
import ./numerals { Numeral }

// `total` has the thousands and above, and `group` has what's been said since.
pub spec data Heard { total: Int, group: Int, makes_sense: Bool }

// This listener is strict, so "five five" and "one thousand two million" make no sense.
pub spec fn hear(so_far: Heard, word: Numeral) -> Heard {
  (total, group, ok) = (so_far.total, so_far.group, so_far.makes_sense)
  match word {
    :small(n) => {
      follows_tens = group % 100 >= 20 and group % 10 == 0 and n < 10
      Heard {
        total,
        group: group + n,
        makes_sense: ok and n > 0 and (group % 100 == 0 or follows_tens),
      }
    }
    :tens(n) => Heard { total, group: group + 10 * n, makes_sense: ok and group % 100 == 0 }
    :hundred => Heard { total, group: group * 100, makes_sense: ok and 1 <= group <= 9 }
    :scale(scale) => Heard {
      total: total + group * scale.size,
      group: 0,
      makes_sense: ok and group > 0 and total % (1000 * scale.size) == 0,
    }
    :link => Heard { total, group, makes_sense: ok and total + group > 0 and group % 100 == 0 }
    :point | :oh => Heard { total, group, makes_sense: false }
  }
}

pub spec fn heard(words: [Numeral]) -> Heard {
  last = words.last() else return Heard { total: 0, group: 0, makes_sense: true }
  hear(heard(words[..words.size - 1]), last)
}

pub spec fn as_whole(words: [Numeral]) -> Int? {
  if words == [Numeral.small(0)] { return 0 }
  all = heard(words)
  if all.makes_sense and not words.is_empty() { all.total + all.group } else { none }
}

// Each word is one digit, as in a phone number or after a decimal point.
pub spec fn as_digits(words: [Numeral]) -> [Int] {
  words.map(word => match word {
    :oh => 0
    :small(n) if n < 10 => n
    else => -1
  })
}

// The second half of a year or a time: "oh five" or "eighty-four".
pub spec fn as_pair(words: [Numeral]) -> Int? {
  match words {
    [:oh, :small(n)] if 1 <= n <= 9 => n
    [:small(n)] if n >= 10 => n
    [:tens(tens)] => 10 * tens
    [:tens(tens), :small(n)] if 1 <= n <= 9 => 10 * tens + n
    else => none
  }
}

// "Nineteen eighty-four", "nineteen hundred", or "two thousand and five".
pub spec fn as_year(words: [Numeral]) -> Int? {
  if words.size < 2 { return none }
  if words[1] is :scale(_) { return as_whole(words) }
  century = try as_pair(words[..1])
  if words[1..] == [Numeral.hundred] { return 100 * century }
  100 * century + try as_pair(words[1..])
}
