// Reads prices back from the script.
import ./draws { Cents, Small }
import ./english { parse, parse_measures, without }
import ./helpers { offered, said, to_check }

test "a price keeps its pounds and pence" (pounds: Small, pence: Cents) {
  words = said("£{pounds}.{pence.zero_pad(2)}").replace("pounds", "pound")
  change = words.replace("pence", "").replace("penny", "")
  (large, small) = change.cut_text("pound")
  heard = if small is some(rest) { (parse(large), parse(rest)) } else { (0, parse(large)) }
  expect heard == (pounds, pence)
}

test "a sum in pence is a penny only if it's one, wherever it stands" {
  for pence in 1..=99 {
    for sum in ["{pence}p", "£0.{pence.zero_pad(2)}"] {
      for (before, after) in [("a ", " rise"), ("the ", " coin"), ("by ", " today"), ("", "")] {
        words = without(said(before + sum + after).trim_prefix(before), after)
        expect parse_measures(words) == [pence.with_noun("penny", "pence")]
      }
    }
  }
}

test "a price keeps its currency and its scale" (amount: Small) {
  currencies = [("£", "pounds"), ("$", "dollars"), ("€", "euros"), ("₹", "rupees"), ("¥", "yen")]
  scales = [("k", 3), ("m", 6), (" million", 6), ("bn", 9), (" billion", 9), ("tn", 12)]
  for (sign, name) in currencies {
    for (form, zeros) in scales {
      expect parse(without(said("{sign}{amount}{form}"), " {name}")) == amount * 10.pow(zeros)
      expect said("-{sign}{amount}{form}") == "minus " + said("{sign}{amount}{form}")
    }
  }
}

test "a currency is never named ahead of its scale" {
  scales =
    "hundred thousand million millions billion trillion mil bil mn bn tn m mm k b crore lakh grand"
  for scale in scales.words() {
    for form in [Text(scale), scale.upper_ascii(), scale[..1].upper_ascii() + scale[1..]] {
      for gap in ["", " ", "-", "+ ", "-plus ", "-odd ", " 1/2 ", " ½ ", "-10 "] {
        text = "£5{gap}{form}"
        expect said(text).ends_with(" pounds")
          or (said(text).starts_with("£5") and not to_check(text).is_empty())
      }
    }
  }
}

test "a price is said just the same when its currency's name is written too" (amount: Small) {
  for (sign, name) in [
    ("£", "pounds"), ("$", "dollars"), ("€", "euros"), ("₹", "rupees"), ("¥", "yen"),
    ("US$", "dollars"), ("A$", "dollars"), ("US$", "US dollars"), ("A$", "Australian dollars"),
  ] {
    for rest in [
      "", ",000", " 000", ".50", ".5m", " million", "bn", " grand", "-999", "-999m", ",149[round]",
    ] {
      price = "{sign}{max(amount, 2)}{rest}"
      expect said("{price} {name} today") == said("{price} today")
      expect said("{price} {name.upper_ascii()}")
          .lower_ascii()
          .count(name.cut_last(' ').1 else name)
        == 1
      expect to_check("{price} {name} today").size == to_check("{price} today").size
    }
  }
}

test "a note or a coin has its value in the singular, however that's written" (value: Small) {
  for (sign, name) in [("£", "pound"), ("$", "dollar"), ("€", "euro"), ("₹", "rupee")] {
    for noun in ["notes", "coins", "Notes", "COINS", "note", "coin", "banknotes"] {
      for (figure, worth) in [
        ("{value}", Int(value)),
        ("{value}.00", value),
        ("{value}k", value * 1000),
        ("1 {value.zero_pad(3)}", 1000 + value),
      ] {
        words = said("in {sign}{figure} {noun}").trim_prefix("in ")
        expect parse(without(words, " {name} {noun}")) == worth
      }

      expect said("{sign}2-{value} {noun}").ends_with(" {name} {noun}")
    }

    expect said("{sign}2{value} in notes").ends_with(" {name}s in notes")
  }

  expect said("50p coins or 5kg notes") == "fifty pence coins or five kilograms notes"
}

test "a price in grand is so many thousands, unless the word may belong to what follows" (
  amount: Small,
) {
  for (sign, name) in [("£", "pounds"), ("$", "dollars")] {
    for after in ["", ".", " for it", " a year"] {
      text = "{sign}{amount} grand{after}"
      expect parse(without(said(text), " {name}{after}")) == amount * 1000
        and to_check(text).is_empty()
    }
  }

  expect said("£2-{amount} grand") == said("£2-{amount}k")
  expect offered("£2 to {amount} grand") == offered("£2 to {amount}k")

  // Either value would be wrong by a thousand times, so both are offered.
  for after in [" prize", " hamper", " fine", "-final ticket"] {
    text = "£{amount} grand{after}"
    expect offered(text).sorted() == [said("£{amount}k"), "{said("£{amount}")} grand"].sorted()
    expect to_check(text).size == 1
  }
}
