// Puts a new clip into the copy, with every word and decision as it was.
import unicode
import ../recognisers/clips { Clip }
import ../recognisers/cursor { Cursor, is_blank, is_line_break, is_space }
import ./bulletin { Bulletin }
import ./marks { Mark, Span }
import ./names { StationList }
import ./phrases { Phrase }

// `span` is the clip's, in the new copy.
pub data Placed { copy_text: Text, span: Span }

// The end of the sentence or the heading that the caret is in, or else of the last one above it.
// The caret is in the copy, and the result is in the text without its marks.
pub fn place_for(read: Bulletin, caret: Size) -> Size {
  (text, at) = (read.marked.text, read.marked.in_text(caret))
  above = read.sentences.last_where(it => it.span.start <= at)?.span.end else 0
  if at <= above and above > 0 { return above }
  below = read.sentences.first_where(it => it.span.start > at)?.span.start else text.size
  line_end = at + unicode.split_prefix_where(text[at..below], c => not is_line_break(c)).0.size
  unicode.split_suffix_where(text[..line_end], is_blank).0.size
}

// This is none if a line break there would change the words, as when it makes a heading of "# 1".
pub fn add_clip(read: Bulletin, list: StationList, caret: Size, clip: Clip) -> Placed? {
  (text, end) = (read.marked.text, place_for(read, caret))
  var ahead = Cursor { text, at: end }
  ahead.eat_while(is_space)
  (at, before, after) = if end == 0 {
    (end, "", "\n")
  } else if not ahead.is_done() and not ahead.sees(is_line_break) {
    // The space that's left behind says that the clip only interrupts this line.
    (ahead.at, if ahead.before().ends_with(" ") { "\n" } else { " \n" }, "\n")
  } else {
    (if clips.resumes_at(ahead) is none { end } else { ahead.at }, "\n", "")
  }

  written = clip.written()
  added = before + written + after
  moved = read.marked.marks.map(mark => {
    stays = mark.at < at or (0 < mark.at == end and not mark.kind.is_about_cuts())
    if stays { mark } else { Mark { ..mark, at: mark.at + added.size } }
  })

  copy_text = marks.write(text[..at] + added + text[at..], moved)
  now = bulletin.read(copy_text, list)
  if now.marked.text.size != text.size + added.size or as_heard(now) != as_heard(read) {
    return none
  }

  start = at + before.size
  Placed { copy_text, span: now.marked.in_copy(Span { start, end: start + written.size }) }
}

// The phrases of each sentence, whatever their places.
fn as_heard(read: Bulletin) -> List<List<Phrase>> {
  read.sentences.filter(it => not it.is_clip()).map(sentence => {
    sentence.phrases.map(phrase => Phrase { ..phrase, span: Span { start: 0, end: 0 } })
  })
}
