fn sound_of(written: Str) -> Text? {
  list = StationList([
    Entry { name: "Reading", sounds_like: "RED-ing" },
    Entry { name: "Siobhán O'Neill", sounds_like: "shiv-AWN oh-NEEL" },
  ])
  list.look_up(written)?.entry.sounds_like
}

expect sound_of(each("Reading", "READING")) == "RED-ing"
expect sound_of(each("reading", "Readings", "Redding", "")) is none
expect sound_of("Siobha\u{301}n O’Neill") == "shiv-AWN oh-NEEL"
expect sound_of(each("Siobhan O'Neill", "Siobhán")) is none

expect entry_from("  Great   Ryburgh ", " RYE-bruh ")
  == Entry { name: "Great Ryburgh", sounds_like: "RYE-bruh" }

expect entry_from(each("", "42", "(Cley)"), "KLY") is none
expect entry_from("Cley", " ") is none

test "a second pronunciation of a name replaces the first" {
  var entries: List<Entry> = [Entry { name: "Cley", sounds_like: "KLAY" }]
  put(edit entries, Entry { name: "CLEY", sounds_like: "KLY" })
  expect entries == [Entry { name: "CLEY", sounds_like: "KLY" }]
}
