// Takes a second look at a sentence, for places where it may really have ended. This goes by the
// text alone, and doubts every stop and line break that it can't explain. So no guess that a
// recogniser makes, now or later, can hide a sentence inside another. It also looks at
// the sentence's end, in case that's no end at all.
import unicode
import ../recognisers/abbreviations
import ../recognisers/clips { sees_clip }
import ../recognisers/cursor {
  Cursor, Vocabulary, can_start_word, ends_in_stop, has_words, is_blank, is_capitalised, is_closer,
  is_letter, is_letter_or_digit, is_line_break, is_space, is_stop, starts_with,
}
import ../recognisers/short_words
import ./marks { Span }

// In small letters, these go on with a sentence. Any other word may be a name, like "adidas".
const joining_words = Vocabulary("""
  a an the and or but of to in on at by for from with as that which who he she they is was are were
  has have had will said says asked today tonight tomorrow yesterday
  """)

const web_endings = Vocabulary("com co org net gov ac uk")

pub table Kind | label: Str {
  stop         | "stop"
  line_break   | "line break"
}

// `span` is the word that would be the sentence's last, along with its stop.
pub data Doubt { span: Span, kind: Kind }

pub fn find(sentence: Str) -> List<Doubt> {
  closed = closed_up(sentence)
  var doubts = List<Doubt>(), here = Cursor { text: closed }
  while not here.is_done() {
    if doubt_at(here) is some(kind) { doubts.push(Doubt { span: word_ending_at(here), kind }) }
    here.eat_char()
  }

  doubts
}

// Stops take the place of the spaces in ". . .", so it's one run and every position stays as it is.
fn closed_up(sentence: Str) -> Text {
  var closed = "", here = Cursor { text: sentence }
  while not here.is_done() {
    closed.add(here.eat_while(c => not is_stop(c)))
    stops = here.eat_stops()
    closed.add(".".repeat(here.at - closed.size - stops.size) + stops)
  }

  closed
}

// Whether `rest`, which is all the copy after `gap`, may start with the rest of this sentence.
pub fn doubt_at_end(sentence: Str, gap: Str, rest: Str) -> Doubt? {
  span = last_word(closed_up(sentence))
  (short, word) = (word_before_stop(sentence), Cursor { text: rest }.word_after())
  is_title = short_words.is_title(short)
  if gap.chars.any(is_line_break) and not is_title {
    return if ends_in_stop(sentence) { none } else { Doubt { span, kind: :line_break } }
  }

  // After a title, "A" and "I" are initials.
  starts_afresh =
    is_capitalised(word) and abbreviations.openers.has(word) and not (is_title and word.size == 1)
  may_go_on = is_in_quotation(sentence)
    or (sees_small_letter(rest) and not is_in_small_letters(sentence))
    or (not starts_afresh and (gap.is_empty() or is_abbreviation(short)))
  if may_go_on { Doubt { span, kind: :stop } } else { none }
}

// This looks past any signs on the line, even those that were taken as a sentence.
fn sees_small_letter(rest: Str) -> Bool {
  var ahead = Cursor { text: rest }
  while not ahead.is_done() and not ahead.sees(can_start_word) {
    if ahead.eat_gap() { continue }
    if ahead.sees(is_line_break) or sees_clip(ahead) { return false }
    ahead.eat_char()
  }

  ahead.sees(unicode.is_lower)
}

// In copy that's typed with no capitals, a small letter says nothing.
fn is_in_small_letters(sentence: Str) -> Bool {
  sees_small_letter(sentence) and not sentence.chars.any(unicode.is_upper)
}

fn is_in_quotation(text: Str) -> Bool {
  text.count("“") > text.count("”") or text.count("\"") % 2 == 1
}

// It's empty unless the sentence ends in a word and one full stop.
fn word_before_stop(sentence: Str) -> Text {
  unicode.split_suffix_where(sentence.strip_suffix(".") else return "", is_letter_or_digit).1
}

fn is_abbreviation(word: Str) -> Bool {
  (word.char_count() == 1 and starts_with(word, is_letter)) or short_words.kind_of(word) is not none
}

fn begins_with_capital(sentence: Str) -> Bool {
  is_capitalised(unicode.split_prefix_where(sentence, c => not is_letter(c)).1)
}

fn doubt_at(here: Cursor) -> Kind? {
  if not here.sees(c => is_stop(c) or is_line_break(c)) { return none }
  if not has_words(here.before()) or not has_words(here.rest()) { return none }
  if here.sees(is_line_break) {
    return if is_left_hanging(here) or goes_on(here) { none } else { :line_break }
  }

  var after = here
  after.eat_char()
  if after.sees(is_stop) or is_inside_word(here, after) or is_leading_on(here) { return none }
  after.eat_while(is_closer)
  if after.sees(c => c is ',' | ';' | ':') or goes_on(after) { none } else { :stop }
}

// "“Why?” she asked". A small letter says nothing in a sentence that began with one too.
fn goes_on(after: Cursor) -> Bool {
  var ahead = after
  ahead.eat_while(is_blank)
  next = ahead.eat_word()
  begins_with_capital(after.text)
    and next == next.lower_ascii()
    and joining_words.has(next)
    and not ahead.sees(c => c == '-' or c.is_digit())
}

// A line that ends in a comma or "the" was only wrapped.
fn is_left_hanging(line_end: Cursor) -> Bool {
  span = last_word(line_end.before())
  word = line_end.text[span.start..span.end]
  word is "a" | "an" | "the" | "and" | "or" or word.ends_with(",")
}

// The stops in "2.5", ".5", "U.S", "a.m" and "www.example.com".
fn is_inside_word(stop: Cursor, after: Cursor) -> Bool {
  if not stop.rest().starts_with(".") { return false }
  if after.sees(c => c.is_digit()) {
    return stop.follows(c => c.is_digit() or is_space(c) or c is '(' | '£' | '$' | '€')
  }

  before = unicode.split_suffix_where(stop.before(), is_letter_or_digit).1
  next = unicode.split_prefix_where(after.rest(), is_letter_or_digit).0
  (before.size == 1 and starts_with(before, is_letter) and next.size == 1)
    or (before == "www" and not next.is_empty())
    or (starts_with(next, unicode.is_lower) and web_endings.has(next))
}

// Any title can be a sentence's last word, as in "He was made Sgt." or "Thank you, Dr.".
fn is_leading_on(stop: Cursor) -> Bool {
  if not stop.rest().starts_with(".") { return false }
  (earlier, word) = unicode.split_suffix_where(stop.before(), c => is_letter(c) or c == '.')
  kind = short_words.kind_of(word) else return false
  kind is :link or (kind.leads_on and not has_words(earlier))
}

// The word before a stop or a line break, along with the stop.
fn word_ending_at(here: Cursor) -> Span {
  var ahead = here
  ahead.eat_while(c => is_stop(c) or is_closer(c))
  last_word(ahead.before())
}

fn last_word(text: Str) -> Span {
  through = unicode.split_suffix_where(text, is_blank).0
  Span {
    start: unicode.split_suffix_where(through, c => not is_blank(c)).0.size,
    end: through.size,
  }
}
