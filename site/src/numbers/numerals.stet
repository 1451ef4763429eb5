// The words that numbers are spoken in, and how they're written in a script.

pub type Digit = Int where 0 <= it <= 9
pub type Small = Int where 0 <= it <= 19
pub type Tens = Int where 2 <= it <= 9

pub table Scale | size: Int {
  thousand      | 1_000
  million       | 1_000_000
  billion       | 1_000_000_000
  trillion      | 1_000_000_000_000
}

// `link` is the "and" in "one hundred and five".
pub type Numeral = small(Small) | tens(Tens) | hundred | scale(Scale) | link | point | oh

const small_names: List<Text> = [
  "zero", "one", "two", "three", "four", "five", "six", "seven", "eight", "nine", "ten",
  "eleven", "twelve", "thirteen", "fourteen", "fifteen", "sixteen", "seventeen", "eighteen",
  "nineteen",
]

const tens_names: List<Text> = [
  "twenty", "thirty", "forty", "fifty", "sixty", "seventy", "eighty", "ninety",
]

fn Numeral.word(self) -> Text {
  match self {
    :small(number) => small_names[number]
    :tens(tens) => tens_names[tens - 2]
    :hundred => "hundred"
    :scale(scale) => scale.name
    :link => "and"
    :point => "point"
    :oh => "oh"
  }
}

pub fn write(numerals: [Numeral]) -> Text {
  var text = ""
  for at, numeral in numerals {
    if at > 0 {
      is_compound = numerals[at - 1] is :tens(_) and numeral is :small(1..=9)
      text.add(if is_compound { "-" } else { " " })
    }

    text.add(numeral.word())
  }

  text
}
