// Puts each reading mark after figures and words, as an editor might, to see that no word is lost.
import ../recognisers/readings { Sense }
import ./helpers { flags, read, said, spoken, to_check }
import ./marking
import ./marks { Kind }

const figures: List<Text> = [
  "£5", "$2.5", "£5-10", "5m", "12", "1984", "12 300", "3-1", "7.30", "8 Mar", "20%", "-3C", "A47",
  "1,23",
]

test "a reading mark after a space is obeyed if it suits, and else stays with its figure as written" {
  for figure in figures {
    for sense in Sense.all {
      word = Kind.sense(sense).written()
      text = "{figure} {word} in all"
      if read(figure + word).phrases()[0].asked == sense {
        expect said(text) == said("{figure}{word} in all") and flags(text).is_empty()
      } else {
        expect said(text) == text and flags(text) == ["{figure} {word}"]

        // One that touches its phrase is only ignored.
        expect said(figure + word) == said(figure) and flags(figure + word).has(word)
      }
    }
  }
}

test "it's kept just as it was typed, wherever a word can stand" {
  word = each("[Title]", "[ date ]", "[DAY-FIRST]")
  for before in [
    "",
    "the ",
    "the\u{a0}",
    "Cley ",
    "Rain. ",
    "Rain.\n",
    "[opt 1] ",
    "[the minister] ",
  ] {
    for after in ["", ".", " holders", "holders"] {
      text = before + word + after
      expect spoken(text).ends_with(word + after) and flags(text) == [word]
    }
  }
}

test "no price is spoken without a scale that follows it in brackets" {
  for scale in "hundred thousand million Million billion trillion m bn k crore".words() {
    for gap in [" ", "  ", "\u{a0}"] {
      text = "£5{gap}[{scale}]"
      expect said(text) == text and to_check(text).size == 1
    }
  }
}

test "nor is a figure whose insertion has wrapped to the next line" {
  expect said("£5\n[million] in all") == "£5 | [million] in all"
}

test "an insertion is timed, and outlasts a decision elsewhere" {
  before = read("In 1984 it cost £5 [million].")
  expect before.sentences[0].cut.words == 8
  expect marking.choose(before, before.phrases()[1], :year) == "In 1984[year] it cost £5 [million]."
}

expect spoken("It is 5m [million] strong.") == "It is five million strong."
expect flags("It is 5m [million] strong.").is_empty()

expect said("over-50s[duration]") == "over-fifties"
  and flags("over-50s[duration]") == ["[duration]"]

expect said("5m [metres] [year]") == "5m [metres] [year]"
expect said("20 [round]") == "twenty" and flags("20 [round]") == ["[round]"]
