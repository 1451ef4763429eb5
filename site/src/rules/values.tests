// Follows figures all the way from the copy to the spoken text, and reads that text back.
import unicode
import ./english {
  parse, parse_decimal, parse_measures, parse_ordinal, parse_plural, parse_year, value_of, without,
}
import ./helpers { doubts, offered, ordinal_of, said, to_check }

type Whole = Int where 0 <= it <= 999_999_999_999_999
type Small = Int where 0 <= it <= 999
type Cents = Int where 0 <= it <= 99
type Sixtieths = Int where 0 <= it <= 59
type Year = Int where 1000 <= it <= 2099
type Digit = Int where 0 <= it <= 9

fn joined(digits: [Digit]) -> Text { digits.map(digit => "{digit}").join("") }

// Drawn numbers lean toward small ones, and this has something in most of its groups.
fn dense(groups: [Small]) -> Int {
  var value = 0
  for group in groups { value = value * 1000 + group }
  value
}

test "a whole number keeps its value" (number: Whole, groups: [Small; 5]) {
  for value in [number, dense(groups)] {
    expect parse(said("{value.with_commas()}[number]")) == value
    expect parse(said("{value}[number]")) == value
  }
}

test "every number up to 2,200 keeps its value" {
  for value in 0..=2200 { expect parse(said("{value}[number]")) == value }
}

test "every year keeps its value" {
  for year in 1000..=2099 {
    expect parse_year(said("in {year}").trim_prefix("in ")) == year
  }
}

test "a decimal keeps every place" (whole: Whole, first: Small, second: Small) {
  figure = "{whole}.{first}{second}"
  expect parse_decimal(without(said("{figure}%"), " per cent")) == figure
  expect parse_decimal(without(said("£{figure}bn"), " billion pounds")) == figure
}

test "a price keeps its pounds and pence" (pounds: Small, pence: Cents) {
  words = said("£{pounds}.{pence.zero_pad(2)}").replace("pounds", "pound")
  change = words.replace("pence", "").replace("penny", "")
  (large, small) = change.cut_text("pound")
  heard = if small is some(rest) { (parse(large), parse(rest)) } else { (0, parse(large)) }
  expect heard == (pounds, pence)
}

test "a sum in pence is a penny only if it's one, wherever it stands" {
  for pence in 1..=99 {
    for sum in ["{pence}p", "£0.{pence.zero_pad(2)}"] {
      for (before, after) in [("a ", " rise"), ("the ", " coin"), ("by ", " today"), ("", "")] {
        words = without(said(before + sum + after).trim_prefix(before), after)
        expect parse_measures(words) == [pence.with_noun("penny", "pence")]
      }
    }
  }
}

test "both ends of a range keep their values" (low: Small, high: Small) {
  words = without(said("{low}-{high}km").trim_suffix("s"), " kilometre")
  (first, second) = words.cut_text(" to ")
  expect (parse(first), parse(second else "")) == (low, high)
}

const round_figures: List<Int> = [
  1, 5, 12, 50, 99, 100, 150, 200, 1000, 1500, 2000, 50_000, 300_000, 1_000_000, 20_000_000,
]

test "no two figures with \"and\" between them have the words of a single one" {
  for low in round_figures {
    for high in round_figures {
      (first, second) = (low.with_commas(), high.with_commas())
      for text in [
        "{first} and {second}",
        "{first} and {said(second)}",
        "{said(first)} and {second}",
        "{first}-{second}[range]",
        "{first}-{second}%",
      ] {
        // "100-5" is a cricket score, which scores.tests reads back.
        if text.ends_with("[range]") and 100 <= low < 1000 and high < 10 { continue }
        words = said("between {text}").trim_prefix("between ").trim_suffix(" per cent")
        expect words.replace(",", "") == "{said(first)} and {said(second)}"
        expect words.contains(", and ") or words != said(parse(words).with_commas())
      }
    }
  }
}

test "both ends of a span of years keep their values" (first: Year, last: Year) {
  for (written, end) in [("{last}", Int(last)), ((last % 100).zero_pad(2), last % 100)] {
    for words in offered("{first}–{written}") {
      (from, to) = words.cut_text(" to ")
      heard = to else ""
      expect parse_year(from) == first
      expect (if end >= 1000 { parse_year(heard) } else { parse(heard) }) == end
    }
  }
}

test "a ratio keeps both of its figures, in order" (first: Small, second: Digit) {
  (left, right) = said("{first}:{second}").cut_text(" to ")
  expect (parse(left), parse(right else "")) == (first, second)
}

test "any ratio is spoken as one, or is in doubt and offers that reading" {
  for first in 1..=70 {
    for second in 1..=70 {
      (text, words) = ("{first}:{second}", "{said("{first}")} to {said("{second}")}")
      expect said("{text}[ratio]") == words
      for lead in ["split ", "a ratio of ", "the ratio fell to "] {
        expect said(lead + text) == lead + words or not to_check(lead + text).is_empty()
      }
    }
  }
}

test "every simple fraction keeps its top and its bottom" {
  for bottom in 2..=10 {
    for top in 1..bottom {
      (count, parts) = said("{top}/{bottom}").cut(' ')
      part = without(parts else "", if top > 1 { "s" } else { "" })
      expect (if count is "a" | "an" { 1 } else { parse(count) }) == top
      expect (if part == "half" { 2 } else if part == "quarter" { 4 } else { parse_ordinal(part) })
        == bottom
    }
  }
}

const units = """
  %=per cent, °C=degrees Celsius, °F=degrees Fahrenheit, °=degrees, mph=miles an hour,
  km/h=kilometres an hour, km²=square kilometres, sq km=square kilometres, m²=square metres,
  sq ft=square feet, km=kilometres, cm=centimetres, mm=millimetres, ft=feet, in=inches, ha=hectares,
  kg=kilograms, mg=milligrams, g=grams, lb=pounds, oz=ounces, ml=millilitres, kWh=kilowatt hours,
  kW=kilowatts, MW=megawatts, GW=gigawatts, hrs=hours, mins=minutes, secs=seconds, yrs=years,
  pts=points, p=pence
  """

test "a measure keeps its figure, its sign and its unit" (whole: Small, tenths: Digit) {
  for pair in units.split(',') {
    (form, name) = pair.trim().cut('=')
    words = without(said("{whole}.{tenths}{form}"), " {name else ""}")
    expect parse_decimal(words) == "{whole}.{tenths}"
    expect said("-{whole}.{tenths}{form}") == "minus {words} {name else ""}"
  }
}

test "a figure with tn, pt or g offers each thing that it may be, with the same value" (
  whole: Small,
  tenths: Digit,
) {
  for figure in ["{whole}", "{whole}.{tenths}", "{tenths}"] {
    s = if figure == "1" { "" } else { "s" }
    for gap in ["", " "] {
      for (form, names) in [("tn", ["trillion", "tonne{s}"]), ("pt", ["point{s}", "pint{s}"])] {
        heard = offered(figure + gap + form)
          .map(words => words.cut_last(' '))
          .map(((number, unit)) => "{parse_decimal(number)} {unit else ""}")
        expect heard == names.map(unit => "{figure} {unit}")
        expect to_check(figure + gap + form).size == 1
        expect offered("1-{figure}{gap}{form}")
          == offered(figure + gap + form).map(words => "one to {words}")
      }
    }

    is_network = figure is "2" | "3" | "4" | "5" | "6"
    expect to_check("{figure}g")
      == if is_network { ["{said("{figure} grams")} / {said("{figure}G")}"][..] } else { [] }
    for text in [
      "${figure}tn",
      "£1-{figure}tn",
      "{figure}tn dollars",
      "{figure}trn",
      "{figure}pts",
      "{figure}kg",
    ] {
      expect to_check(text).is_empty()
    }
  }
}

test "a race time keeps each of its figures, with the right unit" (
  lead: Small,
  minutes: Sixtieths,
  seconds: Sixtieths,
  tenths: Digit,
  finer: List<Digit>,
) {
  places = "{tenths}{joined(finer)}"
  cases = [
    ("{lead}", [lead.with_noun("minute", "minutes")][..]),
    ("{lead.zero_pad(2)}", [lead.with_noun("minute", "minutes")][..]),
    (
      "{lead}:{minutes.zero_pad(2)}",
      [lead.with_noun("hour", "hours"), minutes.with_noun("minute", "minutes")][..],
    ),
  ]

  for (start, measures) in cases {
    for before in ["in", "at"] {
      text = "{before} {start}:{seconds.zero_pad(2)}.{places}"
      expect to_check(text).is_empty()
      expect parse_measures(said(text).trim_prefix("{before} "))
        == measures + ["{seconds}.{places} seconds"]
    }
  }
}

test "a weight or a height keeps each of its figures, with the right unit" (
  large: Small,
  small: Small,
) {
  weight = ["{large} stone", small.with_noun("pound", "pounds")]
  height = [large.with_noun("foot", "feet"), small.with_noun("inch", "inches")]
  for gap in [" ", "", "-"] {
    for (text, measures) in [
      ("{large}st{gap}{small}lb", weight),
      ("{large}st{gap}{small} lbs", weight),
      ("{large}ft{gap}{small}in", height),
      ("{large}ft{gap}{small}ins", height),
    ] {
      expect to_check(text).is_empty()
      expect parse_measures(said(text)) == measures
    }
  }
}

test "a weight or a height keeps both figures when its last unit is left off" (
  large: Small,
  small: Cents,
) {
  for (form, measure) in [("st", "{large} stone"), ("ft", large.with_noun("foot", "feet"))] {
    expect parse_measures(said("{large}{form}{small} now")) == [measure, "{small} now"]
  }
}

test "a weight or a height keeps its fraction too" (large: Small, whole: Leading) {
  fractions = [("½", "a half"), (" 1/2", "a half"), ("¼", "a quarter"), (" 3/4", "three quarters")]
  for (fraction, part) in fractions {
    for (start, end, measures, unit) in [
      ("{large}st ", "lb", ["{large} stone"][..], "pounds"),
      ("{large}ft ", "in", [large.with_noun("foot", "feet")][..], "inches"),
      ("", "st", [], "stone"),
    ] {
      text = "{start}{whole}{fraction}{end}"
      expect to_check(text).is_empty()
      expect parse_measures(said(text).replace(" and {part}", "")) == measures + ["{whole} {unit}"]
      expect said(text).ends_with(" and {part} {unit}")
    }
  }
}

test "every ordinal up to 2,200 keeps its value, and isn't in doubt" {
  for value in 1..=2200 {
    text = "the {ordinal_of(value)} time"
    expect parse_ordinal(without(said(text).trim_prefix("the "), " time")) == value
    expect to_check(text).is_empty()
  }
}

test "so does any ordinal, with commas or in capitals" (number: Whole, groups: [Small; 5]) {
  for value in [number, dense(groups)] {
    ending = ordinal_of(value).last_bytes(2)
    expect parse_ordinal(said("{value.with_commas()}{ending}")) == value
    expect parse_ordinal(said("{value}{ending.upper_ascii()}")) == value
  }
}

test "a range of ordinals keeps both of its ends" (first: Small, last: Small) {
  (from, to) = said(ordinal_of(first) + each("-", "–") + ordinal_of(last)).cut_text(" to ")
  expect to is not none
  expect (parse_ordinal(from), parse_ordinal(to else "")) == (first, last)
}

test "an ordinal doesn't run into the figure before it" {
  for count in [20, 90, 100, 120, 3000] {
    for place in 1..=100 {
      (first, second) = without(said("{count} {ordinal_of(place)}-class"), "-class").cut_text(", ")
      expect second is not none
      expect (parse(first), parse_ordinal(second else "")) == (count, place)
    }
  }
}

test "a lone figure with st is a placing only if that's how its ordinal ends" {
  for value in 0..=1200 {
    ordinal = said("{value}th")
    if ordinal.ends_with("first") {
      expect said("{value}st") == ordinal
    } else {
      expect parse_measures(said("{value}st")) == ["{value} stone"]
    }

    expect parse_measures(said("{value}.1st")) == ["{value}.1 stone"]
  }
}

test "every age group is the plural of its figure, and isn't in doubt" {
  for (written, words) in [("over-", "over-"), ("Under-", "Under-"), ("U", "U ")] {
    for age in 0..=120 {
      text = "{written}{age}s"
      expect to_check(text).is_empty()
      heard = said(text).trim_prefix(words)
      expect (if heard == "hundreds" { 100 } else { parse_plural(heard) }) == age
    }
  }
}

test "every other number below 100 with an s offers its plural and then its seconds" {
  for (written, words) in [("under ", ""), ("by ", ""), ("Hanover-", ""), ("F", "F ")] {
    for value in 0..100 {
      offered = to_check("{written}{value}s")
      expect offered.size == 1
      (plural, seconds) = offered[0].cut_text(" / ")
      expect parse_plural(plural.trim_prefix(words)) == value
      expect parse_measures((seconds else "").trim_prefix(words))
        == [value.with_noun("second", "seconds")]
    }
  }
}

test "a plural doesn't run into the figure before it" {
  for value in 1..20 {
    (count, plural) = said("20 {value}s").cut(',')
    expect (parse(count), parse_plural(plural else "")) == (20, value)
  }
}

type Leading = Int where 1 <= it <= 9

// Each x is a digit. These are the ways in which a British number is written in full.
const phone_layouts: List<Text> = [
  "0xxx xxx xxxx",
  "0xx xxxx xxxx",
  "0xxxx xxxxxx",
  "0xxxx xxx xxx",
  "0xxx xxx xxx",
  "0xxx xx xx xx",
  "0xxxxxxxxxx",
  "0xxx-xxx-xxxx",
  "+44 xx xxxx xxxx",
  "+44 xxx xxx xxx",
  "+44 xxxx xxxxxx",
  "+44 xxxxxxxxxx",
  "+44xx xxxx xxxx",
  "+44xxxx xxxxxx",
  "+44xxxxxxxxxx",
  "+44 0xx xxxx xxxx",
  "(0xx) xxxx xxxx",
  "(0xxxx) xxxxxx",
  "(0xxx)xxx xxxx",
  "+44 (0)xx xxxx xxxx",
  "+44 (0) xxxx xxxxxx",
  "+44(0)xxx xxx xxxx",
  "(+44) xx xxxx xxxx",
  "0xxx\u{a0}xxx\u{a0}xxxx",
  "0xxxx  xxxxxx",
]

// Writes "plus four four, two oh" as "+44 20".
fn parse_phone_number(words: Str) -> Text {
  groups = words.split(',').list().map(group => {
    group.words().list().map(word => if word == "plus" { "+" } else { "{value_of(word)}" }).join("")
  })

  groups.join(" ")
}

test "a phone number has just its own digits, and the next figure keeps its value" (
  first: Leading,
  rest: [Digit; 9],
  next: Small,
) {
  for layout in phone_layouts {
    var number = "", digits = [Digit(first)] + rest[..]
    for c in layout.chars {
      number.add(if c == 'x' { "{digits.remove(0)}" } else { "{c}" })
    }

    groups = unicode.words(number.replace("(", "").replace(")", "").replace("-", " ")).join(" ")
    expect parse_phone_number(said(number)) == groups
    (phone, figure) = said("{number} {next}[number] hours").cut_last(',')
    expect parse_phone_number(phone) == groups
    expect parse_measures(figure else "") == ["{next} hours"]
  }
}

test "five or six digits after a word for phoning are dialled first, and keep their other readings" (
  first: Leading,
  rest: [Digit; 5],
) {
  for digits in ["{first}{joined(rest[..4])}", "{first}{joined(rest)}"] {
    for split in 1..=digits.size {
      number = "{digits[..split]} {digits[split..]}".trim()
      dialled = said("call {number}").trim_prefix("call ")
      expect parse_phone_number(dialled) == number
      for lead in [
        "Call",
        "ring us on",
        "PHONE:",
        "Dial Dr. Li, at any time, on",
        "or text HELP to",
      ] {
        text = "{lead} {number} today"
        expect said(text).ends_with(" {dialled} today")

        // "Called" is no word for phoning, but like "call" it has a 999 dialled.
        word = if lead == "Call" { "called" } else { "on" }
        as_count = without(said("{word} {number} today").trim_prefix("{word} "), " today")

        // "1 0000" sounds the same either way, which leaves nothing to choose.
        if as_count == dialled { continue }
        expect doubts(text).last()?.starts_with("{dialled} / {as_count}") == true
      }

      // The word has to be whole, and before the number in its own sentence.
      for lead in ["Recall", "In context", "Call now. Some", "Call now\nSome"] {
        expect said("{lead} {number} call").ends_with(" {said("{number} call")}")
      }
    }
  }
}

test "any other figure after such a word is read as it would be anywhere" {
  figure = each(
    "1234",
    "1234567",
    "555 1234",
    "50,000",
    "12 345 678",
    "12345.5",
    "£12345",
    "£12 345",
    "12345km",
    "12 345 km",
    "12345%",
    "50000 pounds",
    "12345th",
    "-12345",
    "012345",
    "0800 11",
    "+12345",
    "+116 123",
    "+44 12345",
  )
  expect said("call {figure}") == "call {said(figure)}"
  expect to_check("call {figure}").size == to_check("x {figure}").size
}

test "a rounded figure is close, and its hedge is true" (whole: Small, thousandths: Small) {
  exact = whole * 1000 + thousandths
  words = without(said("{whole}.{thousandths.zero_pad(3)}%[round]"), " per cent")
  decimal = parse_decimal(words.trim_prefix("nearly ").trim_prefix("just over "))
  (before, after) = decimal.cut('.')
  heard = "{before}{(after else "").pad_end(3, fill: '0')}".to_int() else panic("it's all digits")
  expect 20 * (heard - exact).abs() <= exact
  expect words.starts_with("nearly") == (exact < heard)
  expect words.starts_with("just over") == (exact > heard)
}

// Reads "two point five million" as a number of thousandths.
fn parse_thousandths(words: Str) -> Int {
  if not words.contains(" point ") { return parse(words) * 1000 }
  (start, last) = words.cut_last(' ')
  scale = value_of(last else "")
  (whole, places) = parse_decimal(if scale >= 1000 { start } else { words }).cut('.')
  thousandths =
    "{whole}{(places else "").pad_end(3, fill: '0')}".to_int() else panic("it's all digits")
  thousandths * (if scale >= 1000 { scale } else { 1 })
}

type Zeros = Int where 0 <= it <= 9

test "a large figure is rounded to two digits if that's asked for, and only then" (
  lead: Leading,
  rest: [Digit; 3],
  zeros: Zeros,
) {
  value = "{lead}{joined(rest)}{"0".repeat(zeros)}".to_int() else panic("it's all digits")
  for (sign, unit, name) in [
    ("", " homes", " homes"), ("£", "", " pounds"), ("", "km", " kilometres"),
  ] {
    figure = "{sign}{value.with_commas()}"
    expect parse(without(said(figure + unit), name)) == value

    marked = if unit == "km" { "{figure}km[round]" } else { "{figure}[round]{unit}" }
    words = without(said(marked), name)
    heard = parse_thousandths(words.trim_prefix("nearly ").trim_prefix("just over ")) / 1000
    step = 100 * 10.pow(zeros)
    expect heard % step == 0 and 2 * (heard - value).abs() <= step
    expect words.starts_with("nearly") == (value < heard)
    expect words.starts_with("just over") == (value > heard)
  }
}

test "a price keeps its currency and its scale" (amount: Small) {
  currencies = [("£", "pounds"), ("$", "dollars"), ("€", "euros"), ("₹", "rupees"), ("¥", "yen")]
  scales = [("k", 3), ("m", 6), (" million", 6), ("bn", 9), (" billion", 9), ("tn", 12)]
  for (sign, name) in currencies {
    for (form, zeros) in scales {
      expect parse(without(said("{sign}{amount}{form}"), " {name}")) == amount * 10.pow(zeros)
      expect said("-{sign}{amount}{form}") == "minus " + said("{sign}{amount}{form}")
    }
  }
}

test "the low end of a range of prices offers the scale of its high end" (low: Small, high: Small) {
  for joint in [" to ", " or ", " and ", " - ", " – "] {
    for (form, zeros) in [("k", 3), ("m", 6), (" million", 6), ("bn", 9)] {
      for sign in ["", "£"] {
        text = "£{low}{joint}{sign}{high}{form}"
        heard = offered(text).map(words => parse(without(words.trim_suffix("s"), " pound")))
        expect heard.sorted() == [Int(low), low * 10.pow(zeros)] and not to_check(text).is_empty()
      }
    }
  }
}

const dashes: List<Text> = ["-", "\u{2010}", "\u{2011}", "\u{2012}", "–", "—", "―", "−", "--"]

// The value of the first price, in each reading that's offered for it.
fn low_ends(text: Str, name: Str) -> List<Int> {
  offered(text).map(words => parse(words.cut_text(" {name}").0))
}

test "no dash between two prices lets the first lose the second's scale without a flag" (
  low: Small,
  high: Small,
  kind: u8,
) {
  set_time_limit(120s)
  (sign, name) = [("£", "pound"), ("$", "dollar"), ("US$", "U-S"), ("€", "euro")][kind % 4]
  (form, zeros) = [("k", 3), (" grand", 3), ("m", 6), (" million", 6), ("bn", 9)][kind % 5]
  (alone, shared) = (Int(low), low * 10.pow(zeros))
  for dash in dashes {
    for joint in [Text(dash), " {dash} ", " {dash}", "{dash} ", "{dash}\n"] {
      text = "{sign}{low}{joint}{sign}{high}{form}"

      // A hyphen or an en dash with a space beside it is read as "to" is, with the plain price
      // first.
      is_like_to = joint.has(' ') and dash is not "—" | "―" | "−" | "--"
      expect low_ends(text, name)
        == if low < high and not is_like_to { [shared, alone] } else { [alone, shared] }
      expect not doubts(text).is_empty()
      expect low_ends("{sign}{1000 + low}{joint}{sign}{high}{form}", name) == [1000 + low]
    }
  }
}

test "nor does a third price, or a range that wraps or has one sign" (low: Small, high: Small) {
  for text in ["£1-£{low}-£{high}m", "£{low} to\n£{high}m", "£{low}—{high}bn"] {
    expect doubts(text).any(both => both.count("illion pounds") > 0)
  }
}

test "nor does a hedge before the second price, which leaves the plain price first" (
  low: Small,
  high: Small,
) {
  for joint in ["to about", "and just over", "to more than", "or as much as", "up to", "&"] {
    text = "£{low} {joint} £{high}m"
    expect low_ends(text, "pound") == [Int(low), low * 1_000_000] and doubts(text).size == 1
  }
}

test "a note or a coin has its value in the singular, however that's written" (value: Small) {
  for (sign, name) in [("£", "pound"), ("$", "dollar"), ("€", "euro"), ("₹", "rupee")] {
    for noun in ["notes", "coins", "Notes", "COINS", "note", "coin", "banknotes"] {
      for (figure, worth) in [
        ("{value}", Int(value)),
        ("{value}.00", value),
        ("{value}k", value * 1000),
        ("1 {value.zero_pad(3)}", 1000 + value),
      ] {
        words = said("in {sign}{figure} {noun}").trim_prefix("in ")
        expect parse(without(words, " {name} {noun}")) == worth
      }

      expect said("{sign}2-{value} {noun}").ends_with(" {name} {noun}")
    }

    expect said("{sign}2{value} in notes").ends_with(" {name}s in notes")
  }

  expect said("50p coins or 5kg notes") == "fifty pence coins or five kilograms notes"
}

test "a price in grand is so many thousands, unless the word may belong to what follows" (
  amount: Small,
) {
  for (sign, name) in [("£", "pounds"), ("$", "dollars")] {
    for after in ["", ".", " for it", " a year"] {
      text = "{sign}{amount} grand{after}"
      expect parse(without(said(text), " {name}{after}")) == amount * 1000
        and to_check(text).is_empty()
    }
  }

  expect said("£2-{amount} grand") == said("£2-{amount}k")
  expect offered("£2 to {amount} grand") == offered("£2 to {amount}k")

  // Either value would be wrong by a thousand times, so both are offered.
  for after in [" prize", " hamper", " fine", "-final ticket"] {
    text = "£{amount} grand{after}"
    expect offered(text).sorted() == [said("£{amount}k"), "{said("£{amount}")} grand"].sorted()
    expect to_check(text).size == 1
  }
}

test "a price is said just the same when its currency's name is written too" (amount: Small) {
  for (sign, name) in [
    ("£", "pounds"), ("$", "dollars"), ("€", "euros"), ("₹", "rupees"), ("¥", "yen"),
    ("US$", "dollars"), ("A$", "dollars"), ("US$", "US dollars"), ("A$", "Australian dollars"),
  ] {
    for rest in [
      "", ",000", " 000", ".50", ".5m", " million", "bn", " grand", "-999", "-999m", ",149[round]",
    ] {
      price = "{sign}{max(amount, 2)}{rest}"
      expect said("{price} {name} today") == said("{price} today")
      expect said("{price} {name.upper_ascii()}")
          .lower_ascii()
          .count(name.cut_last(' ').1 else name)
        == 1
      expect to_check("{price} {name} today").size == to_check("{price} today").size
    }
  }
}

test "a currency is never named ahead of its scale" {
  scales =
    "hundred thousand million millions billion trillion mil bil mn bn tn m mm k b crore lakh grand"
  for scale in scales.words() {
    for form in [Text(scale), scale.upper_ascii(), scale[..1].upper_ascii() + scale[1..]] {
      for gap in ["", " ", "-", "+ ", "-plus ", "-odd ", " 1/2 ", " ½ ", "-10 "] {
        text = "£5{gap}{form}"
        expect said(text).ends_with(" pounds")
          or (said(text).starts_with("£5") and not to_check(text).is_empty())
      }
    }
  }
}

type Scrap = Int where 0 <= it < scraps.size

const scraps: List<Text> = [
  "1", "20", "345", "0", "1984", " ", " ", ",", ".", "-", "/", ":", "£", "m", "%", "st", "Jan",
  "St", "A", "é", "’s", "\n", "pm", "½",
]

test "no digit reaches the presenter unless its figure is flagged" (picks: List<Scrap>) {
  for phrase in helpers.read(picks.map(at => scraps[at]).join("")).phrases() {
    expect phrase.meaning is :unreadable or not phrase.spoken.bytes.any(byte => byte.is_digit())
  }
}
