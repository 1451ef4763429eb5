// Recognises what parts one story from the next: a heading or a blank line.
import unicode
import ./clips { sees_clip }
import ./cursor { Cursor, is_blank, is_line_break, is_space }

// A heading isn't read out, so "#1" and "#MeToo" mustn't be taken for one.
pub fn sees_heading(cursor: Cursor) -> Bool {
  var ahead = cursor
  not ahead.eat_while(c => c == '#').is_empty() and ahead.sees(is_space)
}

// A clip on a heading's line is no part of it, or it would go unnoticed.
pub fn eat_heading(edit cursor: Cursor) -> Text {
  cursor.eat_while(c => c == '#')
  start = cursor.at
  while not cursor.is_done() and not cursor.sees(is_line_break) and not sees_clip(cursor) {
    cursor.eat_char()
  }

  unicode.trim(cursor.text[start..cursor.at])
}

// No sentence goes on past a blank line, or into a heading or a clip.
pub fn eat_gap_in_story(edit cursor: Cursor) -> Bool {
  var ahead = copy cursor
  line_breaks = ahead.eat_while(is_blank).char_list().count(is_line_break)
  if ahead.is_done() or sees_clip(ahead) { return false }
  if line_breaks > 1 or (line_breaks == 1 and sees_heading(ahead)) { return false }
  cursor.at = ahead.at
  true
}
