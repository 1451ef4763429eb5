// Colours the copy, so that the producer can see what the page has made of it.
import ./bulletin { Bulletin }
import ./faults { fault_in }
import ./marks { Span }
import ./phrases { Phrase }

pub type Tone = plain | heading | mark | spelled | doubt | name | clip | unreadable

pub data Run { text: Text, tone: Tone }

pub fn tone_of(phrase: Phrase) -> Tone {
  if fault_in(phrase) is not none { return :unreadable }
  match phrase.meaning {
    :spelled(_) => if phrase.is_unsettled() { :doubt } else { :spelled }
    :named(_) => :name
    :clip(_) => :clip
    else => :plain
  }
}

// Whether the prompter and the printout show that it's still to be checked.
pub fn is_highlighted_on_air(phrase: Phrase) -> Bool {
  phrase.is_unsettled() or fault_in(phrase)?.is_highlighted_on_air == true
}

// The tone of each byte of the copy. Whatever is in no sentence is a heading or a space.
pub fn tones(copy_text: Str, read: Bulletin) -> List<Tone> {
  var tones = List.filled(copy_text.size, Tone.heading)
  for phrase in read.phrases() {
    span = read.marked.in_copy(phrase.span)
    tones[span.start..span.end].fill(tone_of(phrase))
  }

  for span in read.marked.spans { tones[span.start..span.end].fill(:mark) }
  tones
}

pub fn runs(copy_text: Str, tones: [Tone], span: Span) -> List<Run> {
  var runs = List<Run>(), start = span.start
  for end in span.start + 1..=span.end {
    if end == span.end or tones[end] != tones[start] {
      runs.push(Run { text: copy_text[start..end], tone: tones[start] })
      start = end
    }
  }

  runs
}
