// Reads the producer's copy, marks and all, as a list of sentences that are ready to be spoken.
import unicode
import ./cuts { Candidate }
import ./marks { Kind, Mark, Marked, Span }
import ./names { StationList }
import ./phrases { Phrase }
import ./sentences { Split }

// A bare [opt] goes after all those that have a number.
const last_rank = 1000

// Spans are in `Bulletin.marked.text`. The first sentence of a story has that story's heading.
pub data Sentence { span: Span, heading: Text?, phrases: List<Phrase>, cut: Candidate }

pub data Bulletin { marked: Marked, sentences: List<Sentence> }

pub fn Sentence.spoken(self) -> Text { @phrases.map(phrase => phrase.spoken).join("") }

// Enough of the copy to recognise the sentence by.
pub fn Sentence.opening(self) -> Text {
  unicode.truncate(@phrases.map(phrase => phrase.written).join("").replace("\n", " "), 60)
}

pub fn read(copy_text: Str, list: StationList) -> Bulletin {
  marked = marks.read(copy_text)
  splits = sentences.split(marked.text, list)
  leads = splits.map(split => marks_before(split, marked))
  ranks = leads.map(kinds => rank_in(kinds))

  var found = List<Sentence>()
  for at, split in splits {
    var sentence = Sentence {
      span: split.span,
      heading: split.heading,
      phrases: phrases.speak(split.pieces, marked),
      cut: Candidate { words: 0, rank: ranks[at], needs: needs_in(leads[at], ranks, at) },
    }

    sentence.cut.words = phrases.count_words(sentence.spoken())
    found.push(sentence)
  }

  Bulletin { marked, sentences: found }
}

// A cut mark anywhere else is ignored, as there'd be some doubt about which sentence it meant.
fn marks_before(split: Split, marked: Marked) -> List<Kind> {
  marked.between(split.span.start, split.span.start).map(mark => mark.kind)
}

fn rank_in(kinds: [Kind]) -> Int? {
  claim (result is none) == not any kind in kinds { kind is :optional(_) }

  for kind in kinds {
    if kind is :optional(rank) { return rank else last_rank }
  }

  none
}

fn needs_in(kinds: [Kind], ranks: [Int?], at: Size) -> List<Int> {
  var needs = List<Int>()
  for kind in kinds {
    if kind is :depends(rank) { needs.push_unique(find_rank(ranks, rank, at) else continue) }
  }

  needs
}

// Stories pasted together may use the same number, so [with 1] means the nearest [opt 1] above.
// Failing that, it means the first below.
pub fn find_rank(ranks: [Int?], rank: Int, at: Size) -> Int? {
  require at < ranks.size
  claim if result is some(found) { found != at and ranks[found] == rank }

  ranks[..at].find_last_where(it => it == rank) else (at + 1 + try ranks[at + 1..].find(rank))
}

pub fn Bulletin.candidates(self) -> List<Candidate> { @sentences.map(sentence => sentence.cut) }

pub fn Bulletin.phrases(self) -> List<Phrase> { @sentences.flat_map(sentence => sentence.phrases) }

// A few words of its sentence from each side of a span.
pub fn Bulletin.context(self, span: Span) -> (Text, Text) {
  whole = @sentences.last_where(it => it.span.start <= span.start)?.span else span
  before = @marked.text[whole.start..span.start].split_inclusive(' ')
  after = @marked.text[span.end..whole.end].split(' ').list()
  (before[max(before.size - 3, 0)..].join(""), after[..min(after.size, 3)].join(" "))
}
