// The places where a sentence that may be cut could really end, or go on. Each is listed under To
// check, and holds up the cut until the producer answers it.
import ./bulletin { Bulletin }
import ./marks { Mark, Span }
import ./stops { Doubt }

// The spans are in `read.marked.text`.
pub fn in_doubt(read: Bulletin, at: Int) -> List<Doubt> {
  spec whole = read.sentences[at].span
  claim if read.sentences[at].cut.is_marked() and read.sentences[at].clip() is none {
    if read.marked.text.slice(whole.start, whole.end) is some(written) {
      every doubt in stops.find(written) {
        result.has(moved(doubt, whole.start)) or read.marked.marks.has(Mark {
          at: moved(doubt, whole.start).span.end,
          kind: :answer(:goes_on),
        })
      }
    }
  } else {
    result.is_empty()
  }

  claim if read.sentences[at].cut.is_marked() and loose_end(read, at) is some(doubt) {
    result.has(moved(doubt, whole.start))
      or read.marked.marks.has(Mark { at: whole.end, kind: :answer(:ends_here) })
  }

  if not read.sentences[at].cut.is_marked() or read.sentences[at].clip() is not none { return [] }
  (marked, span) = (read.marked, read.sentences[at].span)
  var doubts = stops.find(marked.text[span.start..span.end])
    .map(doubt => moved(doubt, span.start))
    .filter(doubt => not marked.has_answer(doubt.span.end, :goes_on))
  if loose_end(read, at) is some(doubt) and not marked.has_answer(span.end, :ends_here) {
    doubts.push(moved(doubt, span.start))
  }

  doubts
}

// The positions of the sentences that have any.
pub fn sentences_in_doubt(read: Bulletin) -> List<Int> {
  claim every at in 0..read.sentences.size { result.has(at) == not in_doubt(read, at).is_empty() }

  var found = List<Int>()
  for at in 0..read.sentences.size {
    if not in_doubt(read, at).is_empty() { found.push(at) }
  }

  found
}

// An unmarked sentence may be the rest of the one before it, which a cut would leave to be read.
fn loose_end(read: Bulletin, at: Int) -> Doubt? {
  next = try read.sentences.get(at + 1)
  if next.cut.is_marked() or next.heading is not none { return none }
  if next.is_clip() or read.sentences[at].is_clip() { return none }
  (text, span) = (read.marked.text, read.sentences[at].span)
  stops.doubt_at_end(
    text[span.start..span.end],
    text[span.end..next.span.start],
    text[next.span.start..],
  )
}

fn moved(doubt: Doubt, start: Size) -> Doubt {
  Doubt { ..doubt, span: Span { start: start + doubt.span.start, end: start + doubt.span.end } }
}
