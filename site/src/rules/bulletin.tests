import ./helpers { said, spoken }

fn guides(text: Str) -> List<Text> {
  helpers.read(text).phrases().filter_map(it => "{it.written}={(try it.guide()).entry.sounds_like}")
}

fn cut_marks(text: Str) -> List<(Int?, List<Int>)> {
  helpers.read(text).candidates().map(it => (it.rank, it.needs))
}

expect spoken("12 died. It was 3.50 deep.") == "Twelve died. | It was three point five zero deep."
expect said("100 million 20") == "one hundred million, twenty"

expect said(each("20 5-year-olds", "20 five-year-olds", "twenty 5-year-olds"))
  == "twenty, five-year-olds"

expect said(each("20 2nd-hand cars", "20 second-hand cars", "twenty 2nd-hand cars"))
  == "twenty, second-hand cars"

expect said("a 20 second delay for 1 third of them")
  == "a twenty second delay for one third of them"

test "a figure that makes no sense is left alone, and not guessed at" {
  figure = each("1,23", "1.500.000", "12,34,567", "0,500", "1,000,000,000,000,000")
  expect said(figure) == figure
}

test "only a whole listed name gets a pronunciation, and the longest wins" {
  expect guides("Cley's St John met St John Ambulance.")
    == ["Cley=KLY", "St John=SIN-jun", "St John Ambulance=sunt-JON AM-byuh-luns"]
  expect guides("Cleyton, Clay, O'Neill and St Johnstone").is_empty()
}

test "a dependent sentence finds the nearest with its number" {
  expect cut_marks("[with 1] A. [opt 1] B. [opt 1] C. [opt] [with 1] D. [with 7] E.".lower_ascii())
    == [(none, [1]), (1, []), (1, []), (1000, [2]), (none, [])]
}

test "a cut mark that isn't at the start of a sentence makes nothing optional" {
  text = each(
    "One. [opt 1]\nTwo.",
    "One [opt 1] more. Two.",
    "One. Two. [opt 1]",
    "[opt]# Top\nOne.\nTwo.",
  )
  expect cut_marks(text) == [(none, []), (none, [])]
}

test "any copy can be read, and every piece of it is in a phrase" (text: Text) {
  read = helpers.read(text)
  for sentence in read.sentences {
    whole = read.marked.text[sentence.span.start..sentence.span.end]
    expect sentence.phrases.map(it => it.written).join("") == whole
  }
}

test "two figures with \"and\" between them aren't heard as one" {
  expect said("between 200 and 50,000 people") == "between two hundred, and fifty thousand people"
  expect said("between 500-1,000 people") == "between five hundred, and one thousand people"
}

test "a figure isn't spoken in pieces" {
  figure = each("3/4in", "2027/01/08", "1'000", "2⅓", "10²", "£½m", "HK$5m", "GBP1,500", "5€")
  expect said(figure) == figure and helpers.to_check(figure) == [figure]
}

test "a whole number keeps its fraction" {
  expect helpers.to_check("1 1/3 miles") == ["one and a third / one, a third"]
}

test "a phrase before an end that she has given is read as the sentence's last" {
  expect spoken("To the U.S.[ends-here] Prices rose.") == "To the U-S. | Prices rose."
  expect spoken("On Mill Dr.[ends-here] Police came.") == "On Mill Drive. | Police came."
  expect spoken("He said No.[ends-here] 10 left.") == "He said No. | Ten left."
}

test "it keeps a reading that she chose before she answered" {
  text = "Ask the Gen.[full][ends-here] Police came."
  expect spoken(text) == "Ask the General. | Police came."
  expect helpers.read(text).phrases().filter_map(it => it.asked) == [:full]
}

test "an editor's insertion stays in the script, and its figure isn't spoken without it" {
  expect spoken("It cost £5 [million].") == "It cost £5 [million]."
  expect helpers.to_check("It cost £5 [million].") == ["£5 [million]"]
}

test "a price in letters and a figure with a stray space aren't spoken as digits" {
  text = "It cost Rs500. About 1, 000 came."
  expect spoken(text) == "It cost Rs500. | About 1, 000 came."
  expect helpers.to_check(text) == ["Rs500", "1, 000"]
}

test "after Goes on, a spelled abbreviation loses its stop" {
  (text, words) = each(
    ("[opt 1] It shut at 6 p.m.[goes-on] Monday.", "It shut at six P-M Monday."),
    ("It shut at 6pm.[goes-on]\nMonday.", "It shut at six P-M Monday."),
    ("It shut (at 6 p.m.)[goes-on] Monday.", "It shut (at six P-M) Monday."),
    ("The U.S.[goes-on]-led force left.", "The U-S-led force left."),
    ("It was 5 ft.[goes-on] high.", "It was five feet high."),
    ("Ask Smith Ltd.[goes-on]Leeds.", "Ask Smith Limited Leeds."),
    ("On 8 Jan.[goes-on] Li left.", "On the eighth of January Li left."),
  )
  expect spoken(text) == words
}

test "any other stop stays, and so does one where the answer can't be followed" {
  before = each("Maj", "Ltd[written]", "£5", "5 miles", "8 January", "3rd", "the 1990s", "Cley")
  expect spoken("Say {before}.[goes-on] We left.").ends_with(". We left.")
  expect spoken("At 6 p.m.[goes-on]\n\nFog.") == "At six P-M. | Fog."
  expect spoken("At 6 p.m.[goes-on][ends-here] Fog.") == "At six P-M. | Fog."
}
