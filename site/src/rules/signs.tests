// Puts signs and letters beside figures, to see that each figure is spoken whole or is flagged.
import unicode
import ./helpers { read, said, spoken, to_check }

fn is_left_as_written(figure: Str) -> Bool {
  read(figure).phrases().any(it => it.meaning is :unreadable and it.written == figure)
}

// The alphabets of Europe, the Middle East and India, the common symbols, and full-width forms.
fn characters() -> List<Char> {
  var all = List<Char>()
  for (first, end) in [(0x21, 0xa00), (0x2000, 0x2300), (0xff00, 0xfff0)] {
    for code in first..end { all.push(Char.of(code) else panic("each is a character")) }
  }

  all
}

test "a sign between two digits is spoken, or is a pause, or has the whole figure flagged" {
  for c in characters() {
    if unicode.is_letter(c) or unicode.trim("{c}").is_empty() or "()[];!?…—".contains("{c}") {
      continue
    }

    figure = "12{c}34"
    expect is_left_as_written(figure) or not said(figure).replace("-four", "").contains("{c}")
  }
}

test "no numeral or currency sign reaches the presenter unless its whole figure is flagged" {
  for c in characters() {
    if unicode.category(c).label is not "Nd" | "Nl" | "No" | "Sc" { continue }
    for figure in ["{c}", "5{c}", "{c}5", "£{c}m", "5m{c}"] {
      expect is_left_as_written(figure) or not said(figure).contains("{c}")
    }
  }
}

test "no figure's words are run on to the letters before it" {
  for letters in ["HK", "Rs", "USD", "x", "v", "Dr", "café"] {
    for number in ["1", "1,500", "1.5", "$1", "£1.5m", "1/4", "1:30"] {
      figure = letters + number
      expect is_left_as_written(figure) or said(figure).words().list().has("one")
    }
  }
}

test "every simple fraction after a whole number is added to it" {
  for whole in [1, 20, 100] {
    for bottom in 2..=10 {
      for top in 1..bottom {
        expect said("{whole} {top}/{bottom}") == "{said("{whole}")} and {said("{top}/{bottom}")}"
      }
    }
  }
}

type Small = Int where 1 <= it <= 99

const dashes: List<Text> = ["-", "\u{2010}", "\u{2011}", "\u{2012}", "–"]

test "any dash can be a minus sign, at either end of a range" (first: Small, second: Small) {
  for dash in dashes + ["−"] {
    for unit in ["", "C", "%"] {
      end = "minus {said("{second}{unit}")}"
      expect said("{dash}{second}{unit}") == end
      for joint in dashes {
        expect said("{dash}{first}{joint}{dash}{second}{unit}")
          == "minus {said("{first}")} to {end}"
      }
    }

    expect to_check("Lows of {dash}{first}C").is_empty()
  }
}

test "a dash that may be a bullet or part of a range can be read either way" (value: Small) {
  for dash in dashes {
    for before in ["", "So far:\n  ", "It was 5 ", "It was 5% ", "It was £5m "] {
      for figure in ["{value}", "{value}%", "£{value}m"] {
        expect not to_check("{before}{dash}{figure}").is_empty()
        expect spoken("{before}{dash}[number]{figure}")
          .lower_ascii()
          .ends_with("minus {said(figure)}")
        expect spoken("{before}{dash}[written]{figure}").ends_with("– {said(figure)}")
      }
    }
  }
}

test "a hyphen joins figures in the same way however it was typed" {
  text = each(
    "won 3-1",
    "0800-555-111",
    "2027-01-08",
    "8-1-2027",
    "4-4-2",
    "£3-million",
    "£-4m",
    "6ft-2in",
  )
  expect said(text.replace("-", each("\u{2010}", "\u{2011}", "\u{2012}"))) == said(text)
}

test "a dash that touches the end of a figure is no minus sign, whatever the figure ends in" {
  for c in characters() {
    // A new figure can begin after each of these, as in "2/-3".
    if unicode.trim("{c}").is_empty() or "/,;:([=–—−".contains("{c}") { continue }
    expect not said("6{c}-8").contains("minus")
  }
}

type Group = Int where 0 <= it <= 999

test "a price whose currency is in letters is flagged whole, and never read as a code" (
  amount: Group,
) {
  for letters in "Rs Rp Ksh kr USD GBP EUR INR JPY CNY RMB CHF AUD CAD".words() {
    for rest in ["", "000", ",000", ".50", "m", "bn"] {
      figure = "{letters}{amount}{rest}"
      expect said(figure) == figure and to_check(figure) == [figure]
    }

    expect to_check("call for {letters} 50000").all(it => not it.contains("five oh"))
  }
}

test "thousands that are parted by a comma and a space are flagged whole, if one group can't stand alone" (
  first: Small,
  group: Group,
  under_100: Small,
) {
  for low in ["000", under_100.zero_pad(3)] {
    for comma in [", ", ",  ", ",\u{a0}", " ,", " , "] {
      for rest in [
        comma + low,
        ",{group.zero_pad(3)}{comma}{low}",
        "{comma}{group.zero_pad(3)}{comma}{low}",
        "{comma}{low},{group.zero_pad(3)}",
      ] {
        for (sign, unit) in [("", ""), ("£", ""), ("", "km"), ("", ".5")] {
          figure = "{sign}{first}{rest}{unit}"
          expect said("{figure} came") == "{figure} came" and to_check(figure) == [figure]
        }
      }
    }
  }
}

test "a list of figures, or a phone number after one, is still read" {
  text = each(
    "In round 1, 500 came",
    "rooms 001, 002",
    "on 24, 020 7946 0000",
    "In 2012, 007 won",
    "5, 0800 1111",
  )
  expect not said(text).bytes.any(byte => byte.is_digit())
}
