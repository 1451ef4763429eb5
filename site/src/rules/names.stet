// The station's pronunciation list. It's the only place that a pronunciation can come from.
import fields
import json { Json }
import unicode

pub const max_name_size = 80

pub data Entry { key name: Text, sounds_like: Text }
pub Entry is Json
pub Entry is fields.Fields

// No other file can build one of these, so every guide in a script came from `look_up`.
pub type Guide { pub readonly entry: Entry }

pub type StationList { entries: Map<Text, Entry>, first_words: Set<Text> }
  claim every key, entry in @entries { key == key_for(entry.name) }

// Two spellings are the same name if they differ only in case, or in how a keyboard wrote an
// accent, an apostrophe or a space. Nothing is matched for being merely alike.
pub fn key_for(name: Str) -> Text {
  unicode.name_key(unicode.words(name).join(" ").replace("’", "'"))
}

pub fn StationList.new(entries: [Entry]) -> StationList {
  claim every _, entry in result.entries { entries.has(entry) }
  claim every entry in entries { result.entries.has(key_for(entry.name)) }

  var by_key = Map<Text, Entry>()
  for entry in entries { by_key[key_for(entry.name)] = entry }

  StationList { entries: by_key, first_words: Set.of(entries.map(entry => first_word(entry.name))) }
}

pub fn StationList.look_up(self, written: Str) -> Guide? {
  claim if result is some(guide) {
    @entries.get(key_for(written)) == guide.entry and key_for(guide.entry.name) == key_for(written)
  }

  claim if @entries.has(key_for(written)) and has_capital(written) { result is not none }

  entry = try @entries.get(key_for(written))

  // The town of Reading has a pronunciation, but "reading" doesn't.
  if has_capital(entry.name) and not has_capital(written) { return none }
  Guide { entry }
}

// A quick test that spares looking up every run of words.
pub fn StationList.may_begin(self, text: Str) -> Bool { @first_words.has(first_word(text)) }

pub proof fn is_never_invented(entries: [Entry], written: Str) {
  claim if StationList(entries).look_up(written) is some(guide) {
    entries.has(guide.entry) and key_for(guide.entry.name) == key_for(written)
  }
}

fn has_capital(text: Str) -> Bool { text.chars.any(unicode.is_upper) }

fn first_word(text: Str) -> Text {
  key_for(unicode.split_prefix_where(text, unicode.is_word_char).0)
}

// Returns none unless the name begins with a letter or a digit, has a letter, and has a sound.
pub fn entry_from(name: Str, sounds_like: Str) -> Entry? {
  entry = Entry { name: unicode.words(name).join(" "), sounds_like: unicode.trim(sounds_like) }
  is_name = not first_word(entry.name).is_empty() and entry.name.chars.any(unicode.is_letter)
  if not is_name or entry.name.size > max_name_size or entry.sounds_like.is_empty() { return none }
  entry
}

// A name has one pronunciation, so this replaces any that it had.
pub fn put(edit entries: List<Entry>, take entry: Entry) {
  entries.retain(other => key_for(other.name) != key_for(entry.name))
  entries.push(entry)
}

// The entries whose names are now said some other way, or not at all.
pub fn StationList.lacking(self, entries: [Entry]) -> List<Entry> {
  entries.filter(entry => @entries.get(key_for(entry.name))?.sounds_like != entry.sounds_like)
}
