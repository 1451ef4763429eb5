// Recognises a recorded clip, as in "[clip 0:18 Reeve | long overdue]".
import unicode
import ../rules/timing { clock, read_clock }
import ./cursor { Cursor, is_blank, is_hyphen, is_letter, is_line_break, is_space }
import ./recognising { Found }

// In seconds.
pub type Length = Int where 1 <= it <= 3600

// With no valid length, all that comes before the bar is taken as the name.
pub data Clip { length: Length?, name: Text = "", out_words: Text = "" }

pub fn Clip.shown_length(self) -> Text { clock(@length else return "(not timed)") }

// As it's typed in the copy.
pub fn Clip.written(self) -> Text { "[clip {@parts(" | ")}]" }

// As it's copied for the presenter.
pub fn Clip.as_text(self) -> Text { "[CLIP {@parts(", OUT: ")}]" }

fn Clip.parts(self, before_out_words: Str) -> Text {
  name = if @name.is_empty() { "" } else { " {@name}" }
  out_words = if @out_words.is_empty() { "" } else { before_out_words + @out_words }
  @shown_length() + name + out_words
}

// Reads "0:18" or "18s". A bare number won't do, as it does for a slot, since it may begin a name.
pub fn read_length(typed: Str) -> Length? {
  if typed.lower_ascii().strip_suffix("s") is some(digits) {
    return Length.of(try digits.parse_digits(10))
  }

  Length.of(try read_clock(typed))
}

// This is none if the parts couldn't be read back from the copy.
pub fn from_parts(length: Length, name: Str, out_words: Str) -> Clip? {
  if name.has('|') or (name + out_words).chars.any(c => c is '[' | ']') { return none }
  Clip { length, name: tidied(name), out_words: tidied(out_words) }
}

fn tidied(typed: Str) -> Text {
  unicode.trim(unicode.split_where(typed, is_line_break).join(" "))
}

// A clip that isn't closed, or isn't alone on its line, is a stray. One that isn't closed has no
// end of its own, so it takes the rest of the line.
pub fn find(start: Cursor) -> Found? {
  claim if result is some(found) { found.meaning is :clip(_) | :stray_clip }

  var ahead = start
  if not eat_opening(edit ahead) { return none }
  inside_at = ahead.at
  is_closed = eat_through_bracket(edit ahead)
  rest_of_line = unicode.split_prefix_where(ahead.rest(), c => not is_line_break(c)).0
  if is_closed and start.starts_line() and rest_of_line.chars.all(is_space) {
    return Found { end: ahead.at, meaning: :clip(read_parts(start.text[inside_at..ahead.at - 1])) }
  }

  Found { end: unicode.split_suffix_where(ahead.before(), is_space).0.size, meaning: :stray_clip }
}

pub fn sees_clip(here: Cursor) -> Bool {
  var ahead = here
  eat_opening(edit ahead)
}

pub fn left_out_of(text: Str) -> Text {
  var here = Cursor { text }, kept = ""
  loop {
    kept.add(here.eat_while(c => c != '['))
    if find(here) is some(clip) {
      here.at = clip.end
    } else if here.eat("[") {
      kept.add("[")
    } else {
      return kept
    }
  }
}

// A line that ends in a space, with clips straight below, is only interrupted. It goes on after
// them, so that adding a clip to "Norwich won. It was 3-0." doesn't make a range of the score.
pub fn resumes_at(line_end: Cursor) -> Size? {
  if not line_end.before().ends_with(" ") { return none }
  var ahead = line_end, resumed: Size? = none
  ahead.eat_char()
  while eat_clip_line(edit ahead) { resumed = ahead.at }
  resumed
}

// The end of the line that resumes here.
pub fn broke_off_at(line_start: Cursor) -> Size? {
  var above = line_start.before()
  while above.next_back() is not none {
    line_end = Cursor { text: line_start.text, at: above.size }
    above = unicode.split_suffix_where(above, c => not is_line_break(c)).0
    var line = Cursor { text: line_start.text, at: above.size }
    if eat_clip_line(edit line) { continue }
    return if resumes_at(line_end) == line_start.at { line_end.at } else { none }
  }

  none
}

fn eat_clip_line(edit cursor: Cursor) -> Bool {
  cursor.eat_while(is_space)
  found = find(cursor) else return false
  if found.meaning is :stray_clip { return false }
  cursor.at = found.end
  cursor.eat_while(is_space)
  cursor.eat_char()
  true
}

// "[clipboard]" and "[clip-on]" are ordinary copy.
fn eat_opening(edit cursor: Cursor) -> Bool {
  if not cursor.eat("[") { return false }
  cursor.eat_while(is_space)
  if cursor.eat_while(is_letter).lower_ascii() != "clip" { return false }
  var ahead = copy cursor
  if ahead.sees(c => is_hyphen(c) or c is '\'' | '’') { ahead.eat_char() }
  not ahead.sees(is_letter)
}

// Out words may have brackets of their own, but can't hide another clip.
fn eat_through_bracket(edit cursor: Cursor) -> Bool {
  var depth = 1
  while not cursor.is_done() and not cursor.sees(is_line_break) and not sees_clip(cursor) {
    if cursor.sees(c => c == '[') { depth += 1 }
    if cursor.sees(c => c == ']') { depth -= 1 }
    cursor.eat_char()
    if depth == 0 { return true }
  }

  false
}

fn read_parts(inside: Str) -> Clip {
  (front, out_words) = unicode.trim(inside).trim_prefix(":").cut('|')
  (first_word, rest) = unicode.split_prefix_where(unicode.trim(front), c => not is_blank(c))
  length = read_length(first_word)
  Clip {
    length,
    name: unicode.trim(if length is none { front } else { rest }),
    out_words: unicode.trim(out_words else ""),
  }
}
