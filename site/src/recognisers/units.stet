// The currencies, scales and units that can go with a figure.
import ../numbers/numerals { Scale }
import ./cursor { Cursor }

// A longer sign comes before any that it ends with.
pub table Currency  | sign: Str | one: Str            | many: Str            | cent: Str | cents: Str {
  us_dollar         | "US$"     | "U-S dollar"        | "U-S dollars"        | "cent"    | "cents"
  australian_dollar | "A$"      | "Australian dollar" | "Australian dollars" | "cent"    | "cents"
  canadian_dollar   | "C$"      | "Canadian dollar"   | "Canadian dollars"   | "cent"    | "cents"
  dollar            | "$"       | "dollar"            | "dollars"            | "cent"    | "cents"
  pound             | "£"       | "pound"             | "pounds"             | "penny"   | "pence"
  euro              | "€"       | "euro"              | "euros"              | "cent"    | "cents"
  rupee             | "₹"       | "rupee"             | "rupees"             | "paisa"   | "paise"
  yen               | "¥"       | "yen"               | "yen"                | "sen"     | "sen"
}

// `forms` has the ways to write it, with commas between. A longer form comes before any that it
// starts with.
pub table Unit  | forms: Str    | one: Str            | many: Str {
  percent       | "%,pc,pct"    | "per cent"          | "per cent"
  celsius       | "°C,ºC,C"     | "degree Celsius"    | "degrees Celsius"
  fahrenheit    | "°F,ºF,F"     | "degree Fahrenheit" | "degrees Fahrenheit"
  degree        | "°"           | "degree"            | "degrees"
  mph           | "mph"         | "mile an hour"      | "miles an hour"
  kph           | "km/h,kph"    | "kilometre an hour" | "kilometres an hour"
  square_km     | "km²,sq km"   | "square kilometre"  | "square kilometres"
  square_metre  | "m²,sq m,sqm" | "square metre"      | "square metres"
  square_foot   | "sq ft"       | "square foot"       | "square feet"
  kilometre     | "km,kms"      | "kilometre"         | "kilometres"
  centimetre    | "cm"          | "centimetre"        | "centimetres"
  millimetre    | "mm"          | "millimetre"        | "millimetres"
  foot          | "ft"          | "foot"              | "feet"
  hectare       | "ha"          | "hectare"           | "hectares"
  kilogram      | "kg,kgs"      | "kilogram"          | "kilograms"
  milligram     | "mg"          | "milligram"         | "milligrams"
  gram          | "g"           | "gram"              | "grams"
  pound         | "lb,lbs"      | "pound"             | "pounds"
  ounce         | "oz"          | "ounce"             | "ounces"
  millilitre    | "ml"          | "millilitre"        | "millilitres"
  kilowatt_hour | "kWh"         | "kilowatt hour"     | "kilowatt hours"
  kilowatt      | "kW"          | "kilowatt"          | "kilowatts"
  megawatt      | "MW"          | "megawatt"          | "megawatts"
  gigawatt      | "GW"          | "gigawatt"          | "gigawatts"
  hour          | "hr,hrs"      | "hour"              | "hours"
  minute        | "min,mins"    | "minute"            | "minutes"
  second        | "sec,secs"    | "second"            | "seconds"
  year          | "yr,yrs"      | "year"              | "years"
  point         | "pt,pts"      | "point"             | "points"
  penny         | "p"           | "penny"             | "pence"
}

table ScaleForm | scale: Scale | forms: Str                     | money_forms: Str {
  thousand      | :thousand    | "thousand"                     | "k,K"
  million       | :million     | "million,Million,mn,mln"       | "m,M"
  billion       | :billion     | "billion,Billion,bn,Bn,BN,bln" | "b,B"
  trillion      | :trillion    | "trillion,Trillion,tn,trn"     | "t,T"
}

pub fn eat_currency(edit cursor: Cursor) -> Currency? {
  currency = try Currency.all.first_where(it => cursor.rest().starts_with(it.sign))
  cursor.eat(currency.sign)
  cursor.eat(" ")
  currency
}

pub fn eat_unit(edit cursor: Cursor) -> Unit? {
  for unit in Unit.all {
    if eat_suffix(edit cursor, unit.forms) { return unit }
  }

  none
}

// After a currency's sign, a single letter is enough.
pub fn eat_scale(edit cursor: Cursor, is_money: Bool) -> Scale? {
  for form in ScaleForm.all {
    if eat_suffix(edit cursor, form.forms)
        or (is_money and eat_suffix(edit cursor, form.money_forms)) {
      return form.scale
    }
  }

  none
}

// A lone letter has to touch its figure, or "£5 T-shirts" would cost trillions. The exception is
// "m", which can't be a word.
pub fn eat_suffix(edit cursor: Cursor, forms: Str) -> Bool {
  var ahead = copy cursor
  is_apart = ahead.eat_gap() or ahead.eat("-")
  for form in forms.split(',') {
    if is_apart and form.size == 1 and form is not "m" | "%" { continue }
    if ahead.eat_whole(form) {
      cursor.at = ahead.at
      return true
    }
  }

  false
}
