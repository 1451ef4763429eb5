// Reads the producer's copy, marks and all, as a list of sentences that are ready to be spoken.
import unicode
import ../recognisers/clips { Clip }
import ../recognisers/cursor
import ./cuts { Candidate }
import ./insertions
import ./marks { Kind, Mark, Marked, Span }
import ./names { StationList }
import ./phrases { Phrase, on_one_line }
import ./sentences { Split }

// A bare [opt] goes after all those that have a number.
const last_rank = 1000

// Spans are in `Bulletin.marked.text`. The first sentence of a story has that story's heading.
// A clip is timed and cut as a sentence is, so it's one here, with the clip as its only phrase.
pub data Sentence {
  span: Span,
  heading: Text?,
  follows_heading: Bool,
  phrases: List<Phrase>,
  cut: Candidate,
}

pub data Bulletin { marked: Marked, sentences: List<Sentence> }

pub fn Sentence.spoken(self) -> Text { @phrases.map(phrase => phrase.spoken).join("") }

// This is none for a stray clip, which is left as written.
pub fn Sentence.clip(self) -> Clip? {
  :clip(clip) = (try @phrases.first()).meaning else return none
  clip
}

// Whether it has a letter or a digit outside any clip. "+++" is spoken, but has neither.
pub fn Sentence.has_words(self) -> Bool {
  @clip() is none and @phrases.any(it => not it.is_clip() and cursor.has_words(it.written))
}

// Whether it's a clip and no more, even a stray one.
pub fn Sentence.is_clip(self) -> Bool {
  @clip() is not none or (@phrases.any(it => it.is_clip()) and not @has_words())
}

pub fn Sentence.has_untimed_clip(self) -> Bool { @phrases.any(it => it.is_untimed_clip()) }

fn Sentence.count_words(self) -> Size {
  phrases.count_words(@phrases.map(it => if it.is_clip() { " " } else { it.spoken[..] }).join(""))
}

// Enough of the copy to recognise the sentence by.
pub fn Sentence.opening(self) -> Text {
  unicode.truncate(on_one_line(@phrases.map(phrase => phrase.written).join("")), 60)
}

// A sentence is optional just when there's an [opt] at its start, and it has that mark's number.
spec fn rank_is_as_marked(rank: Int?, marks: [Mark], start: Size) -> Bool {
  opaque
  match rank {
    some(found) => any mark in marks {
      mark.at == start and mark.kind is :optional(number) and found == (number else last_rank)
    }
    none => every mark in marks { not (mark.at == start and mark.kind is :optional(_)) }
  }
}

// It depends on just the sentences that are named by a [with] at its start.
spec fn needs_are_as_marked(
  needs: [Int],
  marks: [Mark],
  start: Size,
  ranks: [Int?],
  at: Size,
) -> Bool {
  opaque
  at < ranks.size
    and every needed in needs {
      any mark in marks {
        mark.at == start and mark.kind is :depends(rank) and find_rank(ranks, rank, at) == needed
      }
    }
    and every mark in marks {
      if mark.at == start
          and mark.kind is :depends(rank)
          and find_rank(ranks, rank, at) is some(needed) {
        needs.has(needed)
      }
    }
}

pub fn read(copy_text: Str, list: StationList) -> Bulletin {
  spec all_ranks = result.sentences.map(sentence => sentence.cut.rank)
  claim result.marked == insertions.read_marks(copy_text, list)
  claim every at, sentence in result.sentences {
    rank_is_as_marked(sentence.cut.rank, result.marked.marks, sentence.span.start)
      and needs_are_as_marked(
        sentence.cut.needs, result.marked.marks, sentence.span.start, all_ranks, at,
      )
  }

  claim every sentence in result.sentences {
    every phrase in sentence.phrases {
      phrases.is_rounded_only_if_asked(phrase, result.marked.marks)
        and phrases.is_read_as_chosen(phrase, result.marked.marks)
    }
  }

  // A clip counts for its whole length.
  claim every sentence in result.sentences {
    sentence.cut.clip_seconds == (sentence.clip()?.length else 0)
  }

  // A pronunciation is what the list gives for the very words that it follows.
  claim every sentence in result.sentences {
    every phrase in sentence.phrases {
      if phrase.guide() is some(guide) { list.look_up(phrase.written) == guide }
    }
  }

  marked = insertions.read_marks(copy_text, list)
  splits = sentences.split(marked, list)
  ranks = splits.map(split => rank_at(marked, split.span.start))

  var found = List<Sentence>()
  for at, split in splits {
    invariant found.size == at and every earlier, sentence in found {
      sentence.span == splits[earlier].span
        and sentence.cut.rank == ranks[earlier]
        and needs_are_as_marked(
          sentence.cut.needs, marked.marks, sentence.span.start, ranks, earlier,
        )
    }

    var sentence = Sentence {
      span: split.span,
      heading: split.heading,
      follows_heading: split.follows_heading,
      phrases: phrases.speak(split.pieces, marked),
      cut: Candidate {
        words: 0,
        rank: ranks[at],
        needs: needs_at(marked, split.span.start, ranks, at),
      },
    }

    sentence.cut.words = sentence.count_words()
    sentence.cut.clip_seconds = sentence.clip()?.length else 0
    found.push(sentence)
  }

  // The loop looked each [with] up in `ranks`, and the claim looks it up in the sentences.
  prove found.map(sentence => sentence.cut.rank) == ranks
  Bulletin { marked, sentences: found }
}

// A cut mark anywhere else is ignored, as there'd be some doubt about which sentence it meant.
pub fn rank_at(marked: Marked, start: Size) -> Int? {
  claim rank_is_as_marked(result, marked.marks, start)

  for mark in marked.between(start, start) {
    if mark.kind is :optional(rank) { return rank else last_rank }
  }

  none
}

fn needs_at(marked: Marked, start: Size, ranks: [Int?], at: Size) -> List<Int> {
  require at < ranks.size
  claim needs_are_as_marked(result, marked.marks, start, ranks, at)

  var needs = List<Int>()
  leading = marked.between(start, start)
  for done, mark in leading {
    invariant needs_are_as_marked(needs, leading[..done], start, ranks, at)

    if mark.kind is :depends(rank) { needs.push_unique(find_rank(ranks, rank, at) else continue) }
  }

  needs
}

// Stories pasted together may use the same number, so [with 1] means the nearest [opt 1] above.
// Failing that, it means the first below.
pub fn find_rank(ranks: [Int?], rank: Int, at: Size) -> Int? {
  require at < ranks.size
  claim if result is some(found) { found != at and ranks[found] == rank }
  claim every other in 0..ranks.size {
    if other != at and ranks[other] == rank {
      result is some(found) and (if other < at { other <= found < at } else { found <= other })
    }
  }

  ranks[..at].find_last_where(it => it == rank) else (at + 1 + try ranks[at + 1..].find(rank))
}

pub fn Bulletin.candidates(self) -> List<Candidate> { @sentences.map(sentence => sentence.cut) }

pub fn Bulletin.phrases(self) -> List<Phrase> { @sentences.flat_map(sentence => sentence.phrases) }

// A few words of its sentence from each side of a span.
pub fn Bulletin.context(self, span: Span) -> (Text, Text) {
  whole = @sentences.last_where(it => it.span.start <= span.start)?.span else span
  before = @marked.text[whole.start..span.start].split_inclusive(' ')
  after = @marked.text[span.end..whole.end].split(' ').list()
  (before[max(before.size - 3, 0)..].join(""), after[..min(after.size, 3)].join(" "))
}
