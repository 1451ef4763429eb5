fn sentences_of(text: Str) -> List<Text> {
  marked = marks.read(text)
  split(marked, StationList([])).map(it => Text(marked.text[it.span.start..it.span.end]))
}

expect sentences_of(each("", " \n\n ", "# Only a heading")).is_empty()

expect sentences_of("It rained.  It poured! did it? No")
  == ["It rained.", "It poured!", "did it?", "No"]

expect sentences_of("it rained. police came.") == ["it rained.", "police came."]
expect sentences_of("It rose 2.5. Then fell.It hurt.") == ["It rose 2.5.", "Then fell.", "It hurt."]

expect sentences_of("“Why?” she asked. “Go.” He went.")
  == ["“Why?” she asked.", "“Go.”", "He went."]

expect sentences_of("#MeToo goes on.") == ["#MeToo goes on."]
expect sentences_of("See example.com now") == ["See example.com now"]

test "a line break ends a sentence, unless the line was only wrapped" {
  expect sentences_of("Rain later \nFog on the\ncoast") == ["Rain later", "Fog on the\ncoast"]
}

test "a line that has a stop ends its sentence, whatever begins the next" {
  line = each("He said \"no.\"", "“Why?”", "It went on…", "It's £5 approx.", "(It's Li, etc.)")
  next = each("eBay fell.", "police came.", "Police came.", "20 came.")
  expect sentences_of(line + each("\n", " \n ", "\r\n") + next) == [line, next]
}

test "a heading or a blank line begins a story" {
  stories = split(marks.read("# Floods\nOne.\nTwo.\n\nThree.\n## Sport\n\nFour."), StationList([]))
  expect stories.map(it => it.heading) == ["Floods", none, "", "Sport"]
}

test "a heading ends at a word processor's line break" {
  expect sentences_of("# Weather\u{2028}Rain is due. Fog too.") == ["Rain is due.", "Fog too."]
}

test "a sentence is split or kept whole as the producer says" {
  expect sentences_of("To the U.S.[ends-here] Prices rose.") == ["To the U.S.", "Prices rose."]
  expect sentences_of("In Jan.[ends-here] 20 left.") == ["In Jan.", "20 left."]
  expect sentences_of("Rain[ends-here] \niPhones fell.") == ["Rain", "iPhones fell."]
  expect sentences_of("Maj.[goes-on] Smith lied. Rain.") == ["Maj. Smith lied.", "Rain."]
  expect sentences_of("Not the[goes-on]\nPM. Rain.") == ["Not the\nPM.", "Rain."]
}

test "but not in the middle of a figure, or across the end of a story" {
  expect sentences_of("1[ends-here],000 came[ends-here] in.") == ["1,000 came in."]
  expect sentences_of("Rain.[goes-on]" + each("\n\n", "\n# Top\n") + "Fog.") == ["Rain.", "Fog."]
  expect sentences_of("Rain.[goes-on] ") == ["Rain."]
}
