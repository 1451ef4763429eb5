import ./bulletin

fn sound_of(written: Str) -> Text? {
  list = StationList([
    Entry { name: "Reading", sounds_like: "RED-ing" },
    Entry { name: "Siobhán O'Neill", sounds_like: "shiv-AWN oh-NEEL" },
  ])
  list.look_up(written)?.entry.sounds_like
}

expect sound_of(each("Reading", "READING")) == "RED-ing"
expect sound_of(each("reading", "Readings", "Redding", "")) is none
expect sound_of("Siobha\u{301}n O’Neill") == "shiv-AWN oh-NEEL"
expect sound_of(each("Siobhan O'Neill", "Siobhán")) is none

expect entry_from("  Great   Ryburgh ", " RYE-bruh ")
  == Entry { name: "Great Ryburgh", sounds_like: "RYE-bruh" }

expect entry_from(each("", "42", "(Cley)"), "KLY") is none
expect entry_from("Cley", " ") is none

test "a name is the same name with two spaces in it, or on a wrapped line" {
  list = StationList([Entry { name: "Ursula von der Leyen", sounds_like: "LY-un" }])
  text = each("Ursula  von der Leyen", "Ursula\nvon der Leyen")
  expect bulletin.read(text, list).phrases().map(it => it.guide()?.entry.sounds_like) == ["LY-un"]
}

test "a name doesn't reach into the next sentence" {
  list = StationList([Entry { name: "Great Ryburgh", sounds_like: "RYE-bruh" }])
  expect bulletin.read("It was Great\n\nRyburgh flooded.", list).sentences.size == 2
}

test "a second pronunciation of a name replaces the first" {
  var entries: List<Entry> = [Entry { name: "Cley", sounds_like: "KLAY" }]
  put(edit entries, Entry { name: "CLEY", sounds_like: "KLY" })
  expect entries == [Entry { name: "CLEY", sounds_like: "KLY" }]
}

// The first six may be listed. The rest are only alike, and so are some of the six to each other.
const spellings: List<Text> = [
  "Cley", "Clay", "Siobhán", "O'Neill", "Great Ryburgh", "Ryburgh",
  "Cleyton", "McCley", "Clée", "Siobhan", "Neill", "ONeill", "D'Cley", "Ryburg", "Greater",
]

type Spelling = Int where 0 <= it < spellings.size
type Space = Int where 0 <= it < spaces.size
type Typing = as_listed | capitals | small | other_keys | spaced(Space, Space)
type Ending = space | comma | possessive | stop | dash

const spaces: List<Text> = [" ", "\t", "\u{a0}", "\u{2009}", "\u{202f}"]

fn typed(name: Str, typing: Typing) -> Text {
  match typing {
    :as_listed => name
    :capitals => unicode.upper(name)
    :small => unicode.lower(name)
    :spaced(first, second) => name.replace(" ", spaces[first] + spaces[second])
    :other_keys => name.replace("á", "a\u{301}").replace("'", "’").replace(" ", "\u{a0}")
  }
}

table written_after(ending: Ending) -> Str {
  :space      => " met "
  :comma      => ", "
  :possessive => "'s "
  :stop       => ".\n"
  :dash       => " – "
}

test "each listed name in the copy gets its own pronunciation, and nothing else gets any" (
  is_listed: [Bool; 6],
  names: List<(Spelling, Typing, Ending)>,
) {
  var entries = List<Entry>(), text = "", expected = List<(Text, Text)>()
  for at in 0..6 {
    if is_listed[at] {
      entries.push(Entry { name: spellings[at], sounds_like: "sound {at}" })
    }
  }

  for (at, typing, ending) in names {
    written = typed(spellings[at], typing)
    text.add(written + written_after(ending))
    if typing is :small { continue }
    if at < 6 and is_listed[at] {
      expected.push((written, "sound {at}"))
    } else if spellings[at] == "Great Ryburgh" and is_listed[5] {
      expected.push((typed("Ryburgh", typing), "sound 5"))
    }
  }

  phrases = bulletin.read(text, StationList(entries)).phrases()
  expect phrases.filter_map(it => (it.spoken, (try it.guide()).entry.sounds_like)) == expected
}
