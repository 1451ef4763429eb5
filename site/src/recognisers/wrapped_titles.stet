// Recognises a title that ends its line, once she has said that the sentence goes on.
import unicode
import ../rules/marks { Marked }
import ../rules/names { StationList }
import ./cursor { Cursor, is_line_break, is_space }
import ./recognising { Found, recognise }
import ./short_words
import ./stories { eat_gap_in_story }

// It's read as it would be within a line. Its stop stays outside the phrase, where it was before
// she answered, so a reading that she chose still suits.
pub fn find(here: Cursor, limit: Size?, marked: Marked, list: StationList) -> Found? {
  claim if result is some(found) { found.meaning is :spelled(_) }

  if not here.sees(unicode.is_upper) { return none }
  var ahead = here
  title = ahead.eat_word()
  if not short_words.is_title(title) or not ahead.eat(".") { return none }
  if ahead.at == limit or not marked.has_answer(ahead.at, :goes_on) { return none }
  ahead.eat_while(is_space)
  if not ahead.sees(is_line_break) or not eat_gap_in_story(edit ahead) { return none }
  before = here.word_before()
  joined = "{before} {title}. {ahead.eat_word()}"
  :spelled(readings) =
    (try recognise(Cursor { text: joined, at: before.size + 1 }, list)).meaning else return none
  Found { end: here.at + title.size, meaning: :spelled(readings) }
}
