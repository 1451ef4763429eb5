// The currencies, scales and units that can go with a figure.
import ../numbers/numerals { Scale }
import ../numbers/spelling { Figure }
import ./cursor { Cursor, Vocabulary }
import ./figures { eat_figure }
import ./pairs

// A longer sign comes before any that it ends with.
pub table Currency  | sign: Str | one: Str            | many: Str            | cent: Str | cents: Str {
  us_dollar         | "US$"     | "U-S dollar"        | "U-S dollars"        | "cent"    | "cents"
  australian_dollar | "A$"      | "Australian dollar" | "Australian dollars" | "cent"    | "cents"
  canadian_dollar   | "C$"      | "Canadian dollar"   | "Canadian dollars"   | "cent"    | "cents"
  dollar            | "$"       | "dollar"            | "dollars"            | "cent"    | "cents"
  pound             | "£"       | "pound"             | "pounds"             | "penny"   | "pence"
  euro              | "€"       | "euro"              | "euros"              | "cent"    | "cents"
  rupee             | "₹"       | "rupee"             | "rupees"             | "paisa"   | "paise"
  yen               | "¥"       | "yen"               | "yen"                | "sen"     | "sen"
}

// `forms` has the ways to write it, with commas between. A longer form comes before any that it
// starts with.
pub table Unit  | forms: Str    | one: Str            | many: Str {
  percent       | "%,pc,pct"    | "per cent"          | "per cent"
  celsius       | "°C,ºC,C"     | "degree Celsius"    | "degrees Celsius"
  fahrenheit    | "°F,ºF,F"     | "degree Fahrenheit" | "degrees Fahrenheit"
  degree        | "°"           | "degree"            | "degrees"
  mph           | "mph"         | "mile an hour"      | "miles an hour"
  kph           | "km/h,kph"    | "kilometre an hour" | "kilometres an hour"
  square_km     | "km²,sq km"   | "square kilometre"  | "square kilometres"
  square_metre  | "m²,sq m,sqm" | "square metre"      | "square metres"
  square_foot   | "sq ft"       | "square foot"       | "square feet"
  kilometre     | "km,kms"      | "kilometre"         | "kilometres"
  centimetre    | "cm"          | "centimetre"        | "centimetres"
  millimetre    | "mm"          | "millimetre"        | "millimetres"
  foot          | "ft"          | "foot"              | "feet"
  inch          | "in,ins"      | "inch"              | "inches"
  hectare       | "ha"          | "hectare"           | "hectares"
  kilogram      | "kg,kgs"      | "kilogram"          | "kilograms"
  milligram     | "mg"          | "milligram"         | "milligrams"
  gram          | "g"           | "gram"              | "grams"
  pound         | "lb,lbs"      | "pound"             | "pounds"
  ounce         | "oz"          | "ounce"             | "ounces"
  millilitre    | "ml"          | "millilitre"        | "millilitres"
  kilowatt_hour | "kWh"         | "kilowatt hour"     | "kilowatt hours"
  kilowatt      | "kW"          | "kilowatt"          | "kilowatts"
  megawatt      | "MW"          | "megawatt"          | "megawatts"
  gigawatt      | "GW"          | "gigawatt"          | "gigawatts"
  hour          | "hr,hrs"      | "hour"              | "hours"
  minute        | "min,mins"    | "minute"            | "minutes"
  second        | "sec,secs"    | "second"            | "seconds"
  year          | "yr,yrs"      | "year"              | "years"
  point         | "pt,pts"      | "point"             | "points"
  penny         | "p"           | "penny"             | "pence"
}

table ScaleForm | scale: Scale | forms: Str                     | money_forms: Str {
  thousand      | :thousand    | "thousand"                     | "k,K"
  million       | :million     | "million,Million,mn,mln"       | "m,M"
  billion       | :billion     | "billion,Billion,bn,Bn,BN,bln" | "b,B"
  trillion      | :trillion    | "trillion,Trillion,tn,trn"     | "t,T"
}

// Units that the page never has to spell, and so has no row for. The first are as sure as any in
// the table, if they're in small letters. The rest, in any case, only show that "3.25-3.50" is no
// range of times: they don't stop a number being dialled, or settle what "5tn" is.
const other_names = "metres,miles,tonnes,tons,litres,pints,percent"

const loose_names =
  Vocabulary("percentage metre meters mile yards acres tonne litre stone days weeks months")

pub fn eat_currency(edit cursor: Cursor) -> Currency? {
  currency = try Currency.all.first_where(it => cursor.rest().starts_with(it.sign))
  cursor.eat(currency.sign)
  if cursor.rest().get(1) is some('0'..='9' | '.' | '-') { cursor.eat(" ") }
  currency
}

// Currencies that are written in letters, which the page doesn't say. "RS500" is a car.
pub fn is_currency_code(word: Str) -> Bool {
  word is "Rs" | "Rp" | "Ksh" | "kr" | "USD" | "GBP" | "EUR" | "INR" | "JPY" | "CNY" | "RMB" | "CHF"
    | "AUD" | "CAD"
}

pub fn eat_unit(edit cursor: Cursor) -> Unit? {
  for unit in Unit.all {
    if eat_suffix(edit cursor, unit.forms) { return unit }
  }

  none
}

// Whether a unit or a currency comes next in full, as in "50000 pounds".
pub fn sees_name(cursor: Cursor) -> Bool {
  var ahead = cursor
  Unit.all.any(unit => eat_suffix(edit ahead, unit.many))
    or Currency.all.any(currency => eat_suffix(edit ahead, currency.many))
    or eat_suffix(edit ahead, other_names)
}

// Whether anything comes next that makes an amount of a figure: a unit, a currency or a scale, in
// full or not.
pub fn sees_any(cursor: Cursor) -> Bool {
  var ahead = cursor
  next = cursor.word_after()
  sees_name(cursor)
    or loose_names.has(next)
    or is_currency_code(next)
    or eat_unit(edit ahead) is not none
    or eat_scale(edit ahead, true) is not none
}

// The "st" after a figure is stone if it can't be that figure's ordinal ending, or if pounds
// follow.
pub fn eat_stone(edit cursor: Cursor, figure: Figure) -> Bool {
  var ahead = copy cursor
  if not eat_suffix(edit ahead, "st,ST") { return false }
  could_be_ordinal =
    figure.places.is_empty() and figure.whole % 10 == 1 and figure.whole % 100 != 11
  if could_be_ordinal and not sees_pounds(ahead) { return false }
  cursor.at = ahead.at
  true
}

pub fn sees_stone(cursor: Cursor, figure: Figure) -> Bool {
  var ahead = cursor
  eat_stone(edit ahead, figure)
}

fn sees_pounds(cursor: Cursor) -> Bool {
  var ahead = cursor
  if not ahead.eat_gap() { return false }
  var past_fraction = copy ahead
  if pairs.mixed_fraction(edit past_fraction) is not none {
    ahead.at = past_fraction.at
  } else if eat_figure(edit ahead) is none {
    return false
  }

  eat_suffix(edit ahead, "lb,lbs,LB,LBS,pound,pounds")
}

// After a currency's sign, a single letter is enough.
pub fn eat_scale(edit cursor: Cursor, is_money: Bool) -> Scale? {
  for form in ScaleForm.all {
    if eat_suffix(edit cursor, form.forms)
        or (is_money and eat_suffix(edit cursor, form.money_forms)) {
      return form.scale
    }
  }

  none
}

pub fn eat_suffix(edit cursor: Cursor, forms: Str) -> Bool {
  var ahead = copy cursor
  is_apart = ahead.eat_gap() or ahead.eat_hyphen()
  for form in forms.split(',') {
    if is_apart and must_touch(form) { continue }
    if ahead.eat_whole(form) {
      cursor.at = ahead.at
      return true
    }
  }

  false
}

// A form that could be a word has to touch its figure, or "£5 T-shirts" would cost trillions,
// "1 in 4" would be a length and "10 ST JOHN'S ROAD" a weight.
fn must_touch(form: Str) -> Bool {
  form is "in" | "ins" | "ST" or (form.size == 1 and form is not "m" | "%")
}
