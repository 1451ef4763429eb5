// Puts signs and letters beside figures, to see that each figure is spoken whole or is flagged.
import unicode
import ./helpers { read, said }

fn is_left_as_written(figure: Str) -> Bool {
  read(figure).phrases().any(it => it.meaning is :unreadable and it.written == figure)
}

// The alphabets of Europe, the Middle East and India, the common symbols, and full-width forms.
fn characters() -> List<Char> {
  var all = List<Char>()
  for (first, end) in [(0x21, 0xa00), (0x2000, 0x2300), (0xff00, 0xfff0)] {
    for code in first..end { all.push(Char.of(code) else panic("each is a character")) }
  }

  all
}

test "a sign between two digits is spoken, or is a pause, or has the whole figure flagged" {
  for c in characters() {
    if unicode.is_letter(c) or unicode.trim("{c}").is_empty() or "()[];!?…—".contains("{c}") {
      continue
    }

    figure = "12{c}34"
    expect is_left_as_written(figure) or not said(figure).replace("-four", "").contains("{c}")
  }
}

test "no numeral or currency sign reaches the presenter unless its whole figure is flagged" {
  for c in characters() {
    if unicode.category(c).label is not "Nd" | "Nl" | "No" | "Sc" { continue }
    for figure in ["{c}", "5{c}", "{c}5", "£{c}m", "5m{c}"] {
      expect is_left_as_written(figure) or not said(figure).contains("{c}")
    }
  }
}

test "no figure's words are run on to the letters before it" {
  for letters in ["HK", "Rs", "USD", "x", "v", "Dr", "café"] {
    for number in ["1", "1,500", "1.5", "$1", "£1.5m", "1/4", "1:30"] {
      figure = letters + number
      expect is_left_as_written(figure) or said(figure).words().list().has("one")
    }
  }
}

test "every simple fraction after a whole number is added to it" {
  for whole in [1, 20, 100] {
    for bottom in 2..=10 {
      for top in 1..bottom {
        expect said("{whole} {top}/{bottom}") == "{said("{whole}")} and {said("{top}/{bottom}")}"
      }
    }
  }
}
