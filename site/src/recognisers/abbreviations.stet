// Recognises shortened words, such as "Dr", "St" and "govt".
import ./cursor { Cursor, Vocabulary, is_capitalised, is_letter_or_digit, is_space }
import ./readings { Readings, Sense, choice, either, sure }

// Words that are far likelier to begin a sentence than a name.
pub const openers = Vocabulary("""
  a an the and but or so yet if when while as after before in on at by for from with to it its he she
  they we you i his her their our this that these those there here some many most no now then
  meanwhile however earlier later last next what who why how
  """)

const titles = pairs_in("""
  Mr=Mister, Mrs=Missus, Ms=Miz, Prof=Professor, Rev=Reverend, Revd=Reverend, Cllr=Councillor,
  Sgt=Sergeant, Insp=Inspector, Supt=Superintendent, Det=Detective, Ch=Chief, Capt=Captain,
  Lt=Lieutenant, Gov=Governor, Mt=Mount, Fr=Father
  """)

// These are also names or words, as in "Amartya Sen" and "Gen Z".
const doubtful_titles =
  pairs_in("Sen=Senator, Gen=General, Col=Colonel, Rep=Representative, Co=County")

const others = pairs_in("""
  Rd=Road, Ave=Avenue, Ltd=Limited, Inc=Incorporated, Corp=Corporation, Co=Company, Jr=Junior,
  Sr=Senior, Govt=Government, govt=government, Dept=Department, dept=department,
  approx=approximately, Approx=Approximately, etc=et cetera, vs=versus, v=versus, e.g=for example,
  eg=for example, i.e=that is, plc=P-L-C, mph=miles an hour, km=kilometres, Tues=Tuesday,
  Weds=Wednesday, Thurs=Thursday, Fri=Friday
  """)

// With a capital and a stop these are often short for something, but the page doesn't say what.
const unexpanded_titles = Vocabulary("maj brig cpl pte cdr cmdr adm rt hon pres sec mgr messrs mme")

const unexpanded = Vocabulary("""
  jan feb mar apr jun jul aug sep sept oct nov dec mon tue wed thu thur sat sun no nos bros jnr snr esq
  assn univ vol fig
  """)

const signs = pairs_in("&=and, +=plus, %=per cent, @=at")

fn pairs_in(list: Str) -> Map<Text, Text> {
  var pairs = Map<Text, Text>()
  for pair in list.split(',') {
    (short, full) = pair.trim().cut('=')
    pairs[short] = full else panic("each pair has an equals sign")
  }

  pairs
}

// Whether something always follows this abbreviation, so that its stop can't end a sentence.
pub fn leads_on(word: Str) -> Bool {
  word is "Dr" | "St" | "e.g" | "i.e" | "vs" | "v" | "approx" | "Approx" or titles.has(word)
}

// Whether this may stand before a name. "Co." is left out, as it so often ends a firm's.
pub fn is_title(word: Str) -> Bool {
  word is "Dr" | "St"
    or titles.has(word)
    or (doubtful_titles.has(word) and word != "Co")
    or (is_capitalised(word) and unexpanded_titles.has(word))
}

pub fn may_be_short(word: Str) -> Bool {
  leads_on(word)
    or is_title(word)
    or others.has(word)
    or (is_capitalised(word) and unexpanded.has(word))
}

// "St" and "Dr" are titles before a name, and streets after one.
pub fn title_or_street(edit cursor: Cursor) -> Readings? {
  before = cursor.word_before()
  (title, street) = match cursor.eat_word() {
    "St" => (Sense.title.as("Saint"), Sense.place.as("Street"))
    "Dr" => (Sense.title.as("Doctor"), Sense.place.as("Drive"))
    else => return none
  }

  follows_name = is_capitalised(before) and not openers.has(before)
  may_be_title = not follows_name or title.words == "Doctor" or not cursor.rest().starts_with(".")
  if may_be_title and eat_stop_before_name(edit cursor) {
    return choice(title, [street], is_doubtful: follows_name)
  }

  cursor.eat_inner_stop()
  if follows_name {
    choice(street, [title], is_doubtful: is_capitalised(cursor.word_after()))
  } else {
    choice(title, [street])
  }
}

pub fn title(edit cursor: Cursor) -> Readings? {
  word = cursor.eat_word()
  full = titles.get(word) else (try doubtful_titles.get(word))
  if not titles.has(word) and cursor.word_after().size == 1 { return none }
  if not eat_stop_before_name(edit cursor) and not (word == "Mr" and cursor.word_after() == "and") {
    return none
  }

  choice(Sense.full.as(full), [Sense.written.as(word)], is_doubtful: not titles.has(word))
}

pub fn sign(edit cursor: Cursor) -> Readings? {
  before = if cursor.at == 0 or cursor.follows(c => is_space(c) or c is '(' | '\n') {
    ""
  } else {
    " "
  }

  word = try signs.get(cursor.rest().first_chars(1))
  cursor.eat_char()
  sure(:full, before + word + if cursor.sees(is_letter_or_digit) { " " } else { "" })
}

pub fn other(edit cursor: Cursor) -> Readings? {
  word = if cursor.eat_whole("e.g") {
    "e.g"
  } else if cursor.eat_whole("i.e") {
    "i.e"
  } else {
    cursor.eat_word()
  }

  full = try others.get(word)
  if cursor.rest().starts_with("-") or cursor.rest().starts_with(".com") { return none }

  var ahead = copy cursor
  trails_off = ahead.eat_stops().starts_with("...")
  if leads_on(word) and not trails_off { cursor.eat(".") } else { cursor.eat_inner_stop() }

  choice(Sense.full.as(full), [Sense.written.as(word)], is_doubtful: false)
}

// "No. 10" is a number, but "No 10-year-old should" isn't.
pub fn number_sign(edit cursor: Cursor) -> Readings? {
  if cursor.eat("#") {
    return if cursor.sees(c => c.is_digit()) { sure(:full, "number ") } else { none }
  }

  if not cursor.eat_whole("No") { return none }
  has_stop = cursor.eat(".")
  var ahead = copy cursor
  is_spaced = not ahead.eat_while(is_space).is_empty()
  if ahead.eat_digits().is_empty() { return none }
  (number, no) =
    (Sense.full.as(if is_spaced { "Number" } else { "Number " }), Sense.written.as("No"))
  if has_stop {
    choice(number, [no], is_doubtful: false)
  } else {
    either(no, number, ahead.eat_hyphen())
  }
}

// Returns true if a name comes next, and takes any full stop on the way to it.
pub fn eat_stop_before_name(edit cursor: Cursor) -> Bool {
  var ahead = copy cursor
  has_stop = ahead.eat(".")
  next = ahead.word_after()
  if not is_capitalised(next) or (has_stop and openers.has(next) and next.size > 1) { return false }
  cursor.eat(".")
  true
}
