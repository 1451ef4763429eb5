// A place in the copy, and the small steps that the recognisers take from it. A recogniser works
// on its own cursor, so one that gives up has changed nothing.
import unicode
import ./clips

const hint_reach = 120

pub data Cursor { text: Str, at: Size = 0 }

pub fn Cursor.rest(self) -> Str { @text[@at..] }
pub fn Cursor.before(self) -> Str { @text[..@at] }
pub fn Cursor.is_done(self) -> Bool { @at == @text.size }
pub fn Cursor.sees(self, test: fn(Char) -> Bool) -> Bool { starts_with(@rest(), test) }
pub fn Cursor.follows(self, test: fn(Char) -> Bool) -> Bool { ends_with(@before(), test) }

// Whether there's only space before it on its line.
pub fn Cursor.starts_line(self) -> Bool {
  before = unicode.split_suffix_where(@before(), is_space).0
  before.is_empty() or ends_with(before, is_line_break)
}

pub fn Cursor.eat(edit self, expected: Str) -> ignorable Bool {
  if not @rest().starts_with(expected) { return false }
  @at += expected.size
  true
}

pub fn Cursor.eat_while(edit self, test: fn(Char) -> Bool) -> ignorable Text {
  run: Text = unicode.split_prefix_where(@rest(), test).0
  @at += run.size
  run
}

pub fn Cursor.eat_char(edit self) { @at += @rest().first_chars(1).size }
pub fn Cursor.eat_digits(edit self) -> ignorable Text { @eat_while(c => c.is_digit()) }
pub fn Cursor.eat_dash(edit self) -> Bool { @eat_hyphen() or @eat("–") }

pub fn Cursor.eat_hyphen(edit self) -> ignorable Bool {
  if not @sees(is_hyphen) { return false }
  @eat_char()
  true
}

// "O'Neill" is one word, but "Cromer's" stops before its ending.
pub fn Cursor.eat_word(edit self) -> ignorable Text {
  start = @at
  @eat_while(is_letter)
  while @at > start and @sees_inner_apostrophe() {
    @eat_char()
    @eat_while(is_letter)
  }

  @text[start..@at]
}

fn Cursor.sees_inner_apostrophe(self) -> Bool {
  after = @rest().strip_prefix("'") else (@rest().strip_prefix("’") else return false)
  unicode.split_prefix_where(after, is_letter).0 is not "" | "s" | "S"
}

// Takes `expected` only if it isn't the start of a longer word.
pub fn Cursor.eat_whole(edit self, expected: Str) -> ignorable Bool {
  after = @rest().strip_prefix(expected) else return false
  not starts_with(after, is_letter_or_digit) and @eat(expected)
}

// Takes the space between two words of a sentence. A line break counts if the line was only
// wrapped, which shows as no stop at its end and a small letter at the start of the next.
pub fn Cursor.eat_gap(edit self) -> ignorable Bool {
  start = @at
  @eat_while(is_space)
  var next_line = copy self
  if next_line.sees(is_line_break) {
    next_line.eat_char()
    next_line.eat_while(is_space)
    if next_line.sees(unicode.is_lower) and not ends_in_stop(@before()) { @at = next_line.at }
  }

  @at > start
}

// Takes a run of stops, and returns it without the spaces of ". . ." or ". . . ?". A stop that
// begins "...and" or ".5" is left, unless an ellipsis would be one short without it.
pub fn Cursor.eat_stops(edit self) -> ignorable Text {
  first = @eat_while(is_stop)
  var runs: List<Text> = [first], ahead = copy self, end = @at
  while ahead.follows(c => c == '.') {
    ahead.eat_while(is_space)
    more = ahead.eat_while(is_stop)
    starts_anew = more.starts_with("..") or more.starts_with("…") or ahead.sees(c => c.is_digit())
    if more.is_empty() or (starts_anew and runs != [".", "."]) { break }
    runs.push(more)
    end = ahead.at
  }

  stops = runs.join("")
  if first.is_empty() or not stops.contains("...") { return first }
  @at = end
  stops
}

// Whether ". . ." comes next, after any space.
pub fn Cursor.sees_spaced_ellipsis(self) -> Bool {
  var ahead = copy self
  ahead.eat_while(is_space)
  not ahead.rest().starts_with("...") and ahead.eat_stops().starts_with("...")
}

// Takes an abbreviation's full stop if the sentence plainly goes on after it.
pub fn Cursor.eat_inner_stop(edit self) -> ignorable Bool {
  var ahead = copy self
  if not ahead.eat(".") { return false }
  ahead.eat_while(is_space)
  ahead.sees(c => unicode.is_lower(c) or c is ',' | ';' | ':') and @eat(".")
}

pub fn Cursor.is_at_word_end(self) -> Bool {
  not @sees(is_letter_or_digit) and not @sees_inner_apostrophe()
}

// It's empty if anything but space comes between, as is `word_after`.
pub fn Cursor.word_before(self) -> Text { word_at_end(@before()) }

pub fn Cursor.word_after(self) -> Text {
  var ahead = copy self
  ahead.eat_gap()
  ahead.eat_word()
}

// The copy nearby on the same line, for a recogniser that needs a hint of the subject. A line that
// clips interrupt is still one line, and nothing in a clip is a hint.
pub fn Cursor.nearby(self) -> Text {
  clips.left_out_of(@line_before(hint_reach)) + clips.left_out_of(@line_after(hint_reach))
}

fn Cursor.line_before(self, reach: Size) -> Text {
  (above, line) = unicode.split_suffix_where(@before().last_bytes(reach), c => not is_line_break(c))
  if above.is_empty() { return line }
  at = clips.broke_off_at(Cursor { text: @text, at: @at - line.size }) else return line
  Cursor { text: @text, at }.line_before(reach - line.size) + line
}

fn Cursor.line_after(self, reach: Size) -> Text {
  (line, below) = unicode.split_prefix_where(@rest().first_bytes(reach), c => not is_line_break(c))
  if below.is_empty() { return line }
  at = clips.resumes_at(Cursor { text: @text, at: @at + line.size }) else return line
  line + Cursor { text: @text, at }.line_after(reach - line.size)
}

pub fn starts_with(text: Str, test: fn(Char) -> Bool) -> Bool {
  var rest = text
  rest.next_char() is some(first) and test(first)
}

pub fn ends_with(text: Str, test: fn(Char) -> Bool) -> Bool {
  var rest = text
  rest.next_back() is some(last) and test(last)
}

// Spaces, quotation marks and brackets may come after the stop.
pub fn ends_in_stop(text: Str) -> Bool {
  ends_with(unicode.split_suffix_where(text, c => is_space(c) or is_closer(c)).0, is_stop)
}

// The letters that it ends with, apart from any space.
pub fn word_at_end(text: Str) -> Text {
  unicode.split_suffix_where(unicode.split_suffix_where(text, is_space).0, is_letter).1
}

pub fn is_letter(c: Char) -> Bool { unicode.is_letter(c) or unicode.mark_category(c) is not none }
pub fn is_letter_or_digit(c: Char) -> Bool { c.is_digit() or is_letter(c) }
pub fn is_space(c: Char) -> Bool { c is ' ' | '\t' | '\r' | '\u{a0}' | '\u{2009}' | '\u{202f}' }
pub fn is_blank(c: Char) -> Bool { is_space(c) or is_line_break(c) }
pub fn is_hyphen(c: Char) -> Bool { c is '-' | '\u{2010}' | '\u{2011}' | '\u{2012}' }
pub fn is_any_dash(c: Char) -> Bool { is_hyphen(c) or c is '–' | '—' | '―' | '−' }
pub fn is_stop(c: Char) -> Bool { c is '.' | '!' | '?' | '…' }
pub fn is_closer(c: Char) -> Bool { c is '"' | '\'' | '”' | '’' | ')' | ']' }
pub fn is_capitalised(word: Str) -> Bool { starts_with(word, unicode.is_upper) }
pub fn has_words(text: Str) -> Bool { text.chars.any(can_start_word) }

// An accent can't, and nor can the hidden mark that makes an emoji of a sign.
pub fn can_start_word(c: Char) -> Bool { c.is_digit() or unicode.is_letter(c) }

// Copy that's pasted from a word processor may have any of these.
pub fn is_line_break(c: Char) -> Bool {
  c is '\n' | '\u{b}' | '\u{c}' | '\u{85}' | '\u{2028}' | '\u{2029}'
}

// A set of words that's asked about without regard to case.
pub type Vocabulary { words: Set<Text> }

pub fn Vocabulary.new(words: Str) -> Vocabulary {
  Vocabulary { words: Set.of(words.words().list().map(word => word.lower_ascii())) }
}

pub fn Vocabulary.has(self, word: Str) -> Bool { @words.has(word.lower_ascii()) }

pub fn Vocabulary.is_used_in(self, text: Str) -> Bool {
  unicode.split_where(text, c => not is_letter(c)).any(word => @has(word))
}
