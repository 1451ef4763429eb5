// A figure with its sign, currency, scale and unit, and how that's said.
import ../numbers/numerals { Scale }
import ../numbers/rounding
import ../numbers/spelling { Figure }
import ./figures { say_figure, say_whole }
import ./readings { Sense }
import ./units { Currency, Unit }

// With no currency, "5m" may be metres or millions, and "10k" may be a race.
pub type Suffix = bare | unit(Unit) | stone | m | k

// What a figure's last word may mean instead of its scale or its unit, in this sense.
pub table Rival | sense: Sense | one: Str | many: Str {
  tonne         | :in_tonnes   | "tonne"  | "tonnes"
  pint          | :in_pints    | "pint"   | "pints"
  network       | :letters     | "G"      | "G"
  grand         | :written     | "grand"  | "grand"
}

// `named_after` is the currency that the copy goes on to name in words, so this needn't.
pub data Quantity {
  is_negative: Bool = false,
  currency: Currency? = none,
  figure: Figure,
  scale: Scale? = none,
  suffix: Suffix = :bare,
  rival: Rival? = none,
  is_face_value: Bool = false,
  named_after: Currency? = none,
}

pub fn Quantity.is_bare(self) -> Bool { @currency is none and @scale is none and @suffix is :bare }

pub fn Quantity.say(self, sense: Sense, is_singular: Bool = false) -> Text {
  if @rival is some(rival) and rival.sense == sense {
    rest = @without_last_word()
    return "{rest.say(sense, is_singular)} {if rest.is_one(is_singular) { rival.one } else { rival.many }}"
  }

  sign = if @is_negative { "minus " } else { "" }
  if @say_small_change(is_singular or @is_face_value) is some(words) { return sign + words }

  is_one = @is_one(is_singular)
  var words = sign + say_figure(@figure)
  if @scale is some(scale) { words.add(" {scale.name}") }
  if @currency is some(money) { words.add(@say_currency(money, is_one)) }
  words + say_suffix(@suffix, sense, is_one)
}

// Before the word "dollars", all that's left to say of "US$" is "U-S".
fn Quantity.say_currency(self, money: Currency, is_one: Bool) -> Text {
  named = @named_after else return " {if is_one { money.one } else { money.many }}"
  " {money.many}".strip_suffix(" {named.many}") else ""
}

pub fn Quantity.has_small_change(self) -> Bool { @figure.places.size == 2 and @scale is none }

// It's "a five pound rise", but "a five pence rise".
fn Quantity.is_one(self, is_singular: Bool) -> Bool {
  @is_face_value
    or (is_singular and @suffix is not :unit(:penny))
    or (@figure == Figure { whole: 1 } and @scale is none)
}

fn Quantity.without_last_word(self) -> Quantity {
  Quantity {
    ..self,
    scale: if @suffix is :bare { none } else { @scale },
    suffix: :bare,
    rival: none,
  }
}

table say_suffix(suffix: Suffix, sense: Sense, is_one: Bool) -> Text {
  :bare              | _        | _     => ""
  :unit(:celsius)    | :letters | _     => " C"
  :unit(:fahrenheit) | :letters | _     => " F"
  :unit(unit)        | _        | true  => " {unit.one}"
  :unit(unit)        | _        | false => " {unit.many}"
  :stone             | _        | _     => " stone"
  :m                 | :metres  | true  => " metre"
  :m                 | :metres  | false => " metres"
  :m                 | _        | _     => " million"
  :k                 | :letters | _     => " K"
  :k                 | _        | _     => " thousand"
}

// Money with exactly two places, as in "two pounds fifty" or "five pence".
fn Quantity.say_small_change(self, is_singular: Bool) -> Text? {
  money = try @currency
  [tens, ones] = @figure.places else return none
  if @scale is not none or @named_after is not none { return none }
  (whole, cents) = (@figure.whole, 10 * tens + ones)
  main = "{say_whole(whole)} {if whole == 1 or is_singular { money.one } else { money.many }}"
  change = "{say_whole(cents)} {if cents == 1 { money.cent } else { money.cents }}"
  if cents == 0 { return main }
  if whole == 0 { return change }
  if cents < 10 { "{main} and {change}" } else { "{main} {say_whole(cents)}" }
}

// "Nearly minus five" could be taken either way, so a negative figure isn't rounded.
pub fn Quantity.say_rounded(self, sense: Sense, is_singular: Bool) -> Text? {
  if @is_negative or sense is :letters { return none }
  rounded = try rounding.round(@figure)
  quantity = Quantity { ..self, figure: rounded.figure }
  "{rounded.hedge.words} {quantity.shortened().say(sense, is_singular)}"
}

// A round 2,500,000 is two point five million.
fn Quantity.shortened(self) -> Quantity {
  if @scale is not none or @suffix is :m | :k { return self }
  for scale in [Scale.million, Scale.billion, Scale.trillion] {
    tenths = @figure.whole / (scale.size / 10)
    if 10 < tenths < 100 and tenths % 10 != 0 {
      return Quantity {
        ..self,
        figure: Figure { whole: tenths / 10, places: [tenths % 10] },
        scale,
      }
    }
  }

  self
}
