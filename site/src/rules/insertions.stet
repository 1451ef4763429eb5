// Tells an editor's word in brackets, as in "£5 [million]", from a mark that looks just like it.
import ./marks { Marked }
import ./names { StationList }
import ./sentences

// A reading mark that has a space before it and suits nothing is left in the text.
pub fn read_marks(copy_text: Str, list: StationList) -> Marked {
  claim any left: List<Size> { result == marks.read(copy_text, words: left) }

  var words = List<Size>()
  loop {
    marked = marks.read(copy_text, words: words)
    more = unsuited(copy_text, marked, list)
    if more.is_empty() { return marked }

    // A word that's put back changes the phrase before it, which may have had other marks.
    words.append(more)
  }
}

// Returns where each ends in the copy.
fn unsuited(copy_text: Str, marked: Marked, list: StationList) -> List<Size> {
  var spaced = List<Int>()
  for at, mark in marked.marks {
    if mark.kind is :sense(_) and marked.has_space_before(copy_text, at) { spaced.push(at) }
  }

  // The page writes its own marks with no space, so most copy needn't be split an extra time.
  if spaced.is_empty() { return [] }
  pieces = sentences.split(marked, list).flat_map(sentence => sentence.pieces)
  meanings = Map.of(pieces, piece => (piece.span.end, piece.meaning))
  spaced.retain(at => {
    mark = marked.marks[at]
    not (mark.kind is :sense(sense) and meanings.get(mark.at)?.has(sense) == true)
  })

  spaced.map(at => marked.spans[at].end)
}
