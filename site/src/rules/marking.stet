// Each function here returns the copy with one of the producer's decisions written into it.
// None of them touches her words.
import ../recognisers/readings { Sense }
import ./bulletin { Bulletin }
import ./cues { Cued }
import ./cuts { Candidate, cut_order }
import ./marks { Answer, Mark }
import ./numbering
import ./phrases { Phrase }

pub fn choose(read: Bulletin, phrase: Phrase, sense: Sense) -> Text {
  end = phrase.span.end
  others = read.marked.marks.filter(mark => not (mark.at == end and mark.kind is :sense(_)))
  marks.write(read.marked.text, others + [Mark { at: end, kind: :sense(sense) }])
}

pub fn set_rounding(read: Bulletin, phrase: Phrase, is_rounded: Bool) -> Text {
  request = Mark { at: phrase.span.end, kind: :round }
  var kept = read.marked.marks.filter(mark => mark != request)
  if is_rounded { kept.push(request) }
  marks.write(read.marked.text, kept)
}

pub fn answer_stop(read: Bulletin, at: Size, answer: Answer) -> Text {
  marks.write(read.marked.text, read.marked.marks + [Mark { at, kind: :answer(answer) }])
}

// A sentence that's made optional joins the end of the order.
pub fn set_optional(read: Bulletin, sentence: Int, is_optional: Bool) -> Text {
  var order = cut_order(read.candidates()).filter(at => at != sentence)
  if is_optional { order.push(sentence) }
  reorder(read, order, moved: sentence)
}

// The order doesn't show which of two neighbours was `moved`, and an [opt] may be hidden between.
pub fn reorder(read: Bulletin, order: [Int], moved: Int? = none) -> Text {
  write_cuts(read, read.candidates(), order, moved: moved)
}

pub fn set_dependency(read: Bulletin, sentence: Int, needed: Int, depends: Bool) -> Text {
  var candidates = read.candidates()
  candidates[sentence].needs.retain(at => at != needed)
  if depends { candidates[sentence].needs.push(needed) }
  write_cuts(read, candidates, cut_order(candidates))
}

pub fn cut_clip_too(read: Bulletin, pair: Cued) -> Text {
  var candidates = read.candidates()
  more = cues.lacking(candidates, pair)
  candidates[pair.clip].needs.append(more)
  write_cuts(read, candidates, cut_order(candidates))
}

fn write_cuts(read: Bulletin, candidates: [Candidate], order: [Int], moved: Int? = none) -> Text {
  marks.write(read.marked.text, numbering.renumbered(read, candidates, order, moved))
}
