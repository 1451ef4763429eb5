import ./helpers { read }
import ./names

fn flagged(text: Str) -> List<Text> {
  find(read(text)).map(problem => Text(text[problem.span.start..problem.span.end].trim()))
}

expect flagged("[opt 1] In 1984[year] Dr. Li had 149[round]. [with 1] Yes.") == ["Dr."]
expect flagged("It cost 1,23 or 1.500.000.") == ["1,23", "1.500.000"]
expect flagged("Just 19[year] of 20[round].") == ["[year]", "[round]"]

expect flagged("One [opt 1] more. [with 2] Two. [opt 3] [with 3] Three.")
  == ["[opt 1]", "[with 2]", "[with 3]"]

test "a stop that might end an optional sentence is pointed out" {
  expect flagged("[opt] It's in the U.S. Prices rose.") == ["U.S."]
  expect flagged("[opt] He said No. 10 people left.") == ["No."]
  expect flagged("[opt] It shut in Jan. 20 people left.") == ["Jan. 20"]
  expect flagged("[opt] It's on Mill Dr. Police came.") == ["Dr."]
  expect flagged("It's in the U.S. Prices rose.").is_empty()
  expect flagged("[opt] It's in the U.S.\nPrices rose.").is_empty()
}

test "a sentence that would be cut with the optional one before it is pointed out" {
  expect flagged("[opt 1] He said \"no.\" eBay shares fell. The end is here.") == ["\"no.\""]
  expect flagged("[opt 1] He met the Rev. Police are here.") == ["Rev."]
  expect flagged("[opt 1] Rain is due\niPhone sales fell.") == ["due"]
  expect flagged("[opt 1] Rain. [with 1] It's 5[number] in the U.S. adidas fell.") == ["U.S."]
  expect flagged("He met the Rev. Police are here. Rain is due\niPhone sales fell.").is_empty()
}

test "a listed name can't hide a stop" {
  list = names.StationList([names.Entry { name: "Westward Ho!", sounds_like: "HOH" }])
  found = find(bulletin.read("[opt] It hit Westward Ho! Police are here.", list))
  expect found.map(problem => problem.written) == ["Westward Ho!"]
}

test "names that aren't on the list are offered once each" {
  text = "Floods hit Cley and Salthouse on Monday. Ada O'Neill left Salthouse's pub in May."
  expect unlisted_names(read(text)) == ["Salthouse", "Ada", "O'Neill"]
}

test "an end that would leave the rest of an optional sentence to be read is pointed out" {
  expect flagged("[opt] At 6 p.m. Monday it shut.") == ["p.m."]
  expect flagged("[opt] It's untrue that Maj. Smith lied.") == ["Maj."]
  expect flagged("[opt] It was 5 ft. high.") == ["ft."]
  expect flagged("[opt] Nobody says that the\nPrime Minister lied.") == ["the"]
  expect flagged("[opt] He said “It rained. They lied.”") == ["rained."]
}

test "a plain end isn't, and nor is one that the producer has settled" {
  text = each(
    "[opt] It cost £5m. Police came.",
    "[opt] He sat in the sun. Police came.",
    "[opt] It's in the U.S. The end came.",
    "[opt] it rained. police came.",
    "[opt] It shut at 6 p.m.\nPolice came.",
    "[opt 1] He said “It rained. [with 1] They lied.”",
    "[opt] Rain later\n\nPolice came.",
  )
  expect flagged(text).is_empty()
}

test "a title that ends an optional sentence can't hide the next" {
  expect flagged("[opt] Thank you, Dr. Police are here.") == ["Dr."]
}

test "an answer settles its own flag, and no other" {
  expect flagged("[opt] Ask Mr.[goes-on] Li or Dr. Cole.") == ["Dr."]
  expect flagged("[opt] At 6 p.m.[ends-here] Monday it shut.").is_empty()
  expect flagged("[opt] Ask Maj.[goes-on] Li or Dr. Cole.") == ["Dr."]
  expect flagged("[opt] Ask the Rev.[ends-here] Li met Dr.[goes-on] Cole and Mr. Day.").is_empty()
}

test "an answer that does nothing is pointed out, and settles nothing" {
  expect flagged("[opt] Ask Mr[goes-on]. Li.") == ["Mr[goes-on].", "[goes-on]"]
  expect flagged("Rain[ends-here] fell.[goes-on]\n\nFog.") == ["[ends-here]", "[goes-on]"]
  expect flagged("[opt] Ask Mr.[goes-on][ends-here] Li.") == ["[goes-on]"]
}
