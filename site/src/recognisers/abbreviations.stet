// Recognises shortened words, such as "Dr", "St" and "govt". short_words.stet lists them.
import ./cursor { Cursor, Vocabulary, is_capitalised, is_letter_or_digit, is_space }
import ./readings { Readings, Sense, choice, either, sure }
import ./short_words { spelling_of }

// Words that are far likelier to begin a sentence than a name.
pub const openers = Vocabulary("""
  a an the and but or so yet if when while as after before in on at by for from with to it its he she
  they we you i his her their our this that these those there here some many most no now then
  meanwhile however earlier later last next what who why how
  """)

table word_for(sign: Str) -> Text? {
  "&"  => "and"
  "+"  => "plus"
  "%"  => "per cent"
  "@"  => "at"
  else => none
}

// "St" and "Dr" are titles before a name, and streets after one.
pub fn title_or_street(edit cursor: Cursor) -> Readings? {
  before = cursor.word_before()
  word = cursor.eat_word()
  short = try spelling_of(word)
  if short.kind is not :title_or_street { return none }
  (title, street) = (Sense.title.as(try short.before_name), Sense.place.as(try short.elsewhere))

  // Between two names, "St." is taken to end the first, but "Dr." to begin the second.
  follows_name = is_capitalised(before) and not openers.has(before)
  ends_street = follows_name and word == "St" and cursor.rest().starts_with(".")
  if not ends_street and eat_stop_before_name(edit cursor) {
    return choice(title, [street], is_doubtful: follows_name)
  }

  cursor.eat_inner_stop()
  if follows_name {
    choice(street, [title], is_doubtful: is_capitalised(cursor.word_after()))
  } else {
    choice(title, [street])
  }
}

// Any other word that's spelled out before a name, such as "Prof", "Sen" or the "Co" of "Co Down".
pub fn title(edit cursor: Cursor) -> Readings? {
  word = cursor.eat_word()
  short = try spelling_of(word)
  full = try short.before_name
  is_doubtful = short.kind is not :title
  if is_doubtful and cursor.word_after().size == 1 { return none }
  if not eat_stop_before_name(edit cursor) and not (word == "Mr" and cursor.word_after() == "and") {
    return none
  }

  choice(Sense.full.as(full), [Sense.written.as(word)], is_doubtful: is_doubtful)
}

pub fn sign(edit cursor: Cursor) -> Readings? {
  before = if cursor.at == 0 or cursor.follows(c => is_space(c) or c is '(' | '\n') {
    ""
  } else {
    " "
  }

  word = try word_for(cursor.rest().first_chars(1))
  cursor.eat_char()
  sure(:full, before + word + if cursor.sees(is_letter_or_digit) { " " } else { "" })
}

pub fn other(edit cursor: Cursor) -> Readings? {
  word = if cursor.eat_whole("e.g") {
    "e.g"
  } else if cursor.eat_whole("i.e") {
    "i.e"
  } else {
    cursor.eat_word()
  }

  short = try spelling_of(word)
  full = try short.elsewhere
  if cursor.rest().starts_with("-") or cursor.rest().starts_with(".com") { return none }

  var ahead = copy cursor
  trails_off = ahead.eat_stops().starts_with("...")
  if short.kind.leads_on and not trails_off { cursor.eat(".") } else { cursor.eat_inner_stop() }

  choice(Sense.full.as(full), [Sense.written.as(word)], is_doubtful: false)
}

// "No. 10" is a number, but "No 10-year-old should" isn't.
pub fn number_sign(edit cursor: Cursor) -> Readings? {
  if cursor.eat("#") {
    return if cursor.sees(c => c.is_digit()) { sure(:full, "number ") } else { none }
  }

  if not cursor.eat_whole("No") { return none }
  has_stop = cursor.eat(".")
  var ahead = copy cursor
  is_spaced = not ahead.eat_while(is_space).is_empty()
  if ahead.eat_digits().is_empty() { return none }
  (number, no) =
    (Sense.full.as(if is_spaced { "Number" } else { "Number " }), Sense.written.as("No"))
  if has_stop {
    choice(number, [no], is_doubtful: false)
  } else {
    either(no, number, ahead.eat_hyphen())
  }
}

// Returns true if a name comes next, and takes any full stop on the way to it.
pub fn eat_stop_before_name(edit cursor: Cursor) -> Bool {
  var ahead = copy cursor
  has_stop = ahead.eat(".")
  next = ahead.word_after()
  if not is_capitalised(next) or (has_stop and openers.has(next) and next.size > 1) { return false }
  cursor.eat(".")
  true
}
