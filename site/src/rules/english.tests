// A plain English parser, for reading figures back from a script. It shares nothing with the page.

const numbers = """
  zero=0 one=1 two=2 three=3 four=4 five=5 six=6 seven=7 eight=8 nine=9 ten=10 eleven=11 twelve=12
  thirteen=13 fourteen=14 fifteen=15 sixteen=16 seventeen=17 eighteen=18 nineteen=19 twenty=20
  thirty=30 forty=40 fifty=50 sixty=60 seventy=70 eighty=80 ninety=90 hundred=100 thousand=1000
  million=1000000 billion=1000000000 trillion=1000000000000 and=0 oh=0
  """

pub fn value_of(word: Str) -> Int {
  for pair in numbers.words() {
    if pair.strip_prefix("{word}=") is some(value) { return value.to_int() else break }
  }

  panic("{word} isn't a number word")
}

pub fn parse(words: Str) -> Int {
  var total = 0, group = 0
  for word in words.replace("-", " ").words() {
    match value_of(word) {
      100 => group *= 100
      value if value > 100 => (total, group) = (total + group * value, 0)
      value => group += value
    }
  }

  total + group
}

// Writes "three point one four" as "3.14".
pub fn parse_decimal(words: Str) -> Text {
  (whole, some(places)) = words.cut_text(" point ") else return "{parse(words)}"
  "{parse(whole)}." + places.words().list().map(word => "{value_of(word)}").join("")
}

pub fn without(words: Str, ending: Str) -> Text {
  words.strip_suffix(ending) else panic("{words} doesn't end with {ending}")
}

// Writes "six feet one inch" as ["6 feet", "1 inch"]. Any word that isn't a number is a unit.
pub fn parse_measures(words: Str) -> List<Text> {
  var measures = List<Text>(), number = List<Text>()
  for word in words.replace(",", "").replace("-", " ").words() {
    if word == "point" or numbers.words().list().any(pair => pair.starts_with("{word}=")) {
      number.push(word)
    } else {
      measures.push("{parse_decimal(number.join(" "))} {word}")
      number.clear()
    }
  }

  if number.is_empty() { measures } else { panic("{words} ends without a unit") }
}

pub fn parse_plural(words: Str) -> Int {
  if words.ends_with("ties") { return parse(without(words, "ies") + "y") }
  if words.ends_with("xs") or words.ends_with("ys") or words.ends_with(" s") {
    panic("{words} is misspelt")
  }

  parse(without(words, if words.ends_with("xes") { "es" } else { "s" }))
}

const ordinals = """
  zeroth=zero first=one second=two third=three fourth=four fifth=five sixth=six seventh=seven
  eighth=eight ninth=nine tenth=ten eleventh=eleven twelfth=twelve thirteenth=thirteen
  fourteenth=fourteen fifteenth=fifteen sixteenth=sixteen seventeenth=seventeen eighteenth=eighteen
  nineteenth=nineteen twentieth=twenty thirtieth=thirty fortieth=forty fiftieth=fifty sixtieth=sixty
  seventieth=seventy eightieth=eighty ninetieth=ninety hundredth=hundred thousandth=thousand
  millionth=million billionth=billion trillionth=trillion
  """

pub fn parse_ordinal(words: Str) -> Int {
  spaced = " " + words.replace("-", " ")
  (start, last) = spaced.cut_last(' ')
  for pair in ordinals.words() {
    if pair.strip_prefix("{last else ""}=") is some(number) { return parse("{start} {number}") }
  }

  panic("{words} isn't an ordinal")
}

// The end of a year or a time, where "five" won't do for "oh five".
pub fn parse_pair(words: Str) -> Int {
  value = parse(words)
  if value > 99 or words.starts_with("oh ") != (value < 10) { panic("{words} isn't two digits") }
  value
}

pub fn parse_year(words: Str) -> Int {
  if words.contains("thousand") or words.contains("hundred") { return parse(words) }
  (century, rest) = words.cut(' ')
  parse(century) * 100 + parse_pair(rest else "")
}
