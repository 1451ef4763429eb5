// Reads phone numbers back from the script.
import unicode
import ./draws { Digit, Leading, Small, joined }
import ./english { parse_measures, value_of, without }
import ./helpers { doubts, said, to_check }

// Each x is a digit. These are the ways in which a British number is written in full.
const phone_layouts: List<Text> = [
  "0xxx xxx xxxx",
  "0xx xxxx xxxx",
  "0xxxx xxxxxx",
  "0xxxx xxx xxx",
  "0xxx xxx xxx",
  "0xxx xx xx xx",
  "0xxxxxxxxxx",
  "0xxx-xxx-xxxx",
  "+44 xx xxxx xxxx",
  "+44 xxx xxx xxx",
  "+44 xxxx xxxxxx",
  "+44 xxxxxxxxxx",
  "+44xx xxxx xxxx",
  "+44xxxx xxxxxx",
  "+44xxxxxxxxxx",
  "+44 0xx xxxx xxxx",
  "(0xx) xxxx xxxx",
  "(0xxxx) xxxxxx",
  "(0xxx)xxx xxxx",
  "+44 (0)xx xxxx xxxx",
  "+44 (0) xxxx xxxxxx",
  "+44(0)xxx xxx xxxx",
  "(+44) xx xxxx xxxx",
  "0xxx\u{a0}xxx\u{a0}xxxx",
  "0xxxx  xxxxxx",
]

// Writes "plus four four, two oh" as "+44 20".
fn parse_phone_number(words: Str) -> Text {
  groups = words.split(',').list().map(group => {
    group.words().list().map(word => if word == "plus" { "+" } else { "{value_of(word)}" }).join("")
  })

  groups.join(" ")
}

test "a phone number has just its own digits, and the next figure keeps its value" (
  first: Leading,
  rest: [Digit; 9],
  next: Small,
) {
  for layout in phone_layouts {
    var number = "", digits = [Digit(first)] + rest[..]
    for c in layout.chars {
      number.add(if c == 'x' { "{digits.remove(0)}" } else { "{c}" })
    }

    groups = unicode.words(number.replace("(", "").replace(")", "").replace("-", " ")).join(" ")
    expect parse_phone_number(said(number)) == groups
    (phone, figure) = said("{number} {next}[number] hours").cut_last(',')
    expect parse_phone_number(phone) == groups
    expect parse_measures(figure else "") == ["{next} hours"]
  }
}

test "five or six digits after a word for phoning are dialled first, and keep their other readings" (
  first: Leading,
  rest: [Digit; 5],
) {
  for digits in ["{first}{joined(rest[..4])}", "{first}{joined(rest)}"] {
    for split in 1..=digits.size {
      number = "{digits[..split]} {digits[split..]}".trim()
      dialled = said("call {number}").trim_prefix("call ")
      expect parse_phone_number(dialled) == number
      for lead in [
        "Call",
        "ring us on",
        "PHONE:",
        "Dial Dr. Li, at any time, on",
        "or text HELP to",
      ] {
        text = "{lead} {number} today"
        expect said(text).ends_with(" {dialled} today")

        // "Called" is no word for phoning, but like "call" it has a 999 dialled.
        word = if lead == "Call" { "called" } else { "on" }
        as_count = without(said("{word} {number} today").trim_prefix("{word} "), " today")

        // "1 0000" sounds the same either way, which leaves nothing to choose.
        if as_count == dialled { continue }
        expect doubts(text).last()?.starts_with("{dialled} / {as_count}") == true
      }

      // The word has to be whole, and before the number in its own sentence.
      for lead in ["Recall", "In context", "Call now. Some", "Call now\nSome"] {
        expect said("{lead} {number} call").ends_with(" {said("{number} call")}")
      }
    }
  }
}

test "any other figure after such a word is read as it would be anywhere" {
  figure = each(
    "1234",
    "1234567",
    "555 1234",
    "50,000",
    "12 345 678",
    "12345.5",
    "£12345",
    "£12 345",
    "12345km",
    "12 345 km",
    "12345%",
    "50000 pounds",
    "12345th",
    "-12345",
    "012345",
    "0800 11",
    "+12345",
    "+116 123",
    "+44 12345",
  )
  expect said("call {figure}") == "call {said(figure)}"
  expect to_check("call {figure}").size == to_check("x {figure}").size
}
