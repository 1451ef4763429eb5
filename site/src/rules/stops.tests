fn doubted(sentence: Str) -> List<Text> {
  find(sentence).map(doubt => Text(sentence[doubt.span.start..doubt.span.end]))
}

test doubted {
  "He was made Sgt. Police came."              => ["Sgt."]
  "He saw his family Dr. Police came"          => ["Dr."]
  "He saw Li's Dr. Police came."               => ["Dr."]
  "He rang the Mrs. Police came."              => ["Mrs."]
  "Rev. Li met Mr. Cole, and then Dr. Okafor." => ["Mr.", "Dr."]
  "It's on 42nd St. Police came."              => ["St."]
  "It cost £5 approx. 20 came."                => ["approx."]
  "It fell.BBC staff left.20 stayed."          => ["fell.", "left."]
  "It went on... van Dijk scored."             => ["on..."]
  "He said “no.” a-ha played."                 => ["“no.”"]
  "he said “no.” the end came."                => ["“no.”"]
  "Rain \r\n al-Qaeda\u{2028}Fog"              => ["Rain", "al-Qaeda"]
}

test "a stop or a line break that plainly isn't an end is left in peace" {
  sentence = each(
    "",
    "“It rained!”",
    "…and it rose 2.5% or .5 to £3.50...",
    "“Why?” she asked.",
    "Rev. Li met Mr Cole, and then Dr Okafor.",
    "It opens in the U.S. at 7 a.m. today.",
    "Bring pens, etc., e.g. Biros, to Leeds vs. Hull.",
    "See www.example.co.uk or example.com now.",
    "Fog on the\ncoast,\nrain\nin town.",
  )
  expect doubted(sentence).is_empty()
}
