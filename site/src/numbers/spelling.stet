// Spells numbers out in British English. Each claim says that a listener hears the same number.
import ./listener { Heard, as_digits, as_pair, as_whole, as_year, heard }
import ./numerals { Digit, Numeral, Scale }

// The largest scale is the trillion.
pub type Whole = Int where 0 <= it < 1_000_000_000_000_000
pub type Year = Int where 1000 <= it <= 2099
pub type Pair = Int where 1 <= it <= 99
type Group = Int where 0 <= it <= 999

// A number as it was written, so 2.50 keeps both of its places.
pub data Figure { whole: Whole, places: List<Digit> = [] }

pub fn whole(number: Whole) -> List<Numeral> {
  claim as_whole(result) == number

  if number == 0 { return [:small(0)] }
  var words = List<Numeral>()
  add_scaled(edit words, number / 1_000_000_000_000, :trillion)
  add_scaled(edit words, number / 1_000_000_000 % 1000, :billion)
  add_scaled(edit words, number / 1_000_000 % 1000, :million)
  add_scaled(edit words, number / 1000 % 1000, :thousand)
  if number >= 1000 and 0 < number % 1000 < 100 { words.push(:link) }
  add_group(edit words, number % 1000)
  words
}

fn add_scaled(edit words: List<Numeral>, group: Group, scale: Scale) {
  spec before = heard(old words)
  proved require before.makes_sense
    and before.group == 0
    and before.total % (1000 * scale.size) == 0
  proved require before.total >= 0
  claim heard(words) == Heard { ..before, total: before.total + group * scale.size }

  if group == 0 { return }
  add_group(edit words, group)
  words.push(:scale(scale))
}

fn add_group(edit words: List<Numeral>, group: Group) {
  spec before = heard(old words)
  proved require before.makes_sense and before.group == 0 and before.total >= 0
  claim heard(words) == Heard { ..before, group }

  rest = group % 100
  if group >= 100 {
    words.push(:small(group / 100))
    words.push(:hundred)
    if rest > 0 { words.push(:link) }
  }

  if rest >= 20 { words.push(:tens(rest / 10)) }
  last = if rest >= 20 { rest % 10 } else { rest }
  if last > 0 { words.push(:small(last)) }
}

pub fn figure(number: Figure) -> List<Numeral> {
  spec point = result.size - number.places.size - 1
  claim if number.places.is_empty() {
    as_whole(result) == number.whole
  } else {
    as_whole(result[..point]) == number.whole
      and result[point] is :point
      and as_digits(result[point + 1..]) == number.places
  }

  if number.places.is_empty() { return whole(number.whole) }
  whole(number.whole) + [Numeral.point] + number.places.map(digit => Numeral.small(digit))
}

pub fn digits(number: [Digit]) -> List<Numeral> {
  claim as_digits(result) == number

  number.map(digit => if digit == 0 { Numeral.oh } else { Numeral.small(digit) })
}

// The second half of a year, or the minutes of a time.
pub fn pair(number: Pair) -> List<Numeral> {
  claim as_pair(result) == number

  if number < 10 { return [:oh, :small(number)] }
  if number < 20 { return [:small(number)] }
  if number % 10 == 0 { [:tens(number / 10)] } else { [:tens(number / 10), :small(number % 10)] }
}

pub fn year(number: Year) -> List<Numeral> {
  claim as_year(result) == number

  (century, rest) = (number / 100, number % 100)
  if number % 1000 == 0 { return [:small(century / 10), :scale(:thousand)] }
  if number % 1000 < 10 {
    return [:small(century / 10), :scale(:thousand), :link, :small(rest)]
  }

  pair(century) + if rest == 0 { [Numeral.hundred] } else { pair(rest) }
}
