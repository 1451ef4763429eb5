// Turns the pieces of a sentence into what the presenter says, following the producer's marks.
import unicode
import ../recognisers/cursor {
  Cursor, Vocabulary, ends_with, is_closer, is_letter, is_letter_or_digit, is_line_break, is_space,
  starts_with, word_at_end,
}
import ../recognisers/figures { counting_words, large_numbers, would_merge_at_and }
import ../recognisers/readings { Reading, Readings, Sense }
import ../recognisers/recognising { Meaning }
import ./marks { Mark, Marked, Span }
import ./names { Guide }
import ./sentences { Piece }

const ordinal_words = Vocabulary("""
  first second third fourth fifth sixth seventh eighth ninth tenth eleventh twelfth thirteenth
  fourteenth fifteenth sixteenth seventeenth eighteenth nineteenth twentieth thirtieth fortieth
  fiftieth sixtieth seventieth eightieth ninetieth
  """)

// `asked` is the sense that the producer has chosen, if it's one that this phrase can have.
pub data Phrase {
  span: Span,
  written: Text,
  spoken: Text,
  meaning: Meaning,
  asked: Sense? = none,
  is_rounded: Bool = false,
}

pub fn Phrase.reading(self) -> Reading? {
  :spelled(readings) = @meaning else return none
  readings.chosen(@asked)
}

pub fn Phrase.guide(self) -> Guide? {
  :named(guide) = @meaning else return none
  guide
}

pub fn Phrase.is_clip(self) -> Bool { @meaning.is_clip() }

pub fn Phrase.is_untimed_clip(self) -> Bool {
  @meaning is :stray_clip or (@meaning is :clip(clip) and clip.length is none)
}

pub fn Phrase.has_doubt(self) -> Bool { @meaning is :spelled(readings) and readings.is_doubtful }
pub fn Phrase.is_unsettled(self) -> Bool { @has_doubt() and @asked is none }

// A spelled phrase has the exact words of one of its readings, unless a [round] comes straight
// after it. It may have gained a capital.
pub spec fn is_rounded_only_if_asked(phrase: Phrase, marks: [Mark]) -> Bool {
  if phrase.meaning is :spelled(readings) {
    marks.has(Mark { at: phrase.span.end, kind: :round }) or any reading in readings.all {
      phrase.spoken == reading.words or phrase.spoken == capitalised(reading.words)
    }
  }
}

// Its words are those of a reading that a mark after it chose, or else of the first reading.
pub spec fn is_read_as_chosen(phrase: Phrase, marks: [Mark]) -> Bool {
  if phrase.meaning is :spelled(readings) {
    any reading in readings.all {
      is_chosen(reading, readings, marks, phrase.span.end)
        and (says(phrase, reading.words)
          or (reading.rounded is some(words) and says(phrase, words)))
    }
  }
}

spec fn is_chosen(reading: Reading, readings: Readings, marks: [Mark], at: Size) -> Bool {
  marks.has(Mark { at, kind: :sense(reading.sense) })
    or (reading == readings.all[0]
      and every other in readings.all { not marks.has(Mark { at, kind: :sense(other.sense) }) })
}

spec fn says(phrase: Phrase, words: Str) -> Bool {
  phrase.spoken == words or phrase.spoken == capitalised(words)
}

pub fn speak(pieces: [Piece], marked: Marked) -> List<Phrase> {
  claim every phrase in result { is_rounded_only_if_asked(phrase, marked.marks) }
  claim every phrase in result { is_read_as_chosen(phrase, marked.marks) }
  claim result.size == pieces.size
  claim every at, phrase in result {
    phrase.meaning == pieces[at].meaning
      and marked.text.slice(pieces[at].span.start, pieces[at].span.end) == phrase.written
  }

  var phrases = pieces.map(piece => phrase_for(piece, marked))
  drop_inner_stops(edit phrases, marked)
  keep_numbers_apart(edit phrases)
  if edit phrases.first() is some(first) and first.meaning is :spelled(_) {
    first.spoken = capitalised(first.spoken)
  }

  phrases
}

fn phrase_for(piece: Piece, marked: Marked) -> Phrase {
  claim is_read_as_chosen(result, marked.marks)

  (span, meaning) = (piece.span, piece.meaning)
  written = marked.text[span.start..span.end]
  if meaning is :clip(_) { return Phrase { span, written, spoken: "", meaning } }
  :spelled(readings) = meaning
    else return Phrase { span, written, spoken: on_one_line(written), meaning }

  kinds = marked.between(span.end, span.end).map(mark => mark.kind)
  asked = readings.all.first_where(reading => kinds.has(:sense(reading.sense)))?.sense
  reading = readings.chosen(asked)
  is_rounded = kinds.has(:round) and reading.rounded is not none
  Phrase { span, written, spoken: reading.spoken(is_rounded), meaning, asked, is_rounded }
}

spec fn is_only_repunctuated(before: Phrase, after: Phrase) -> Bool {
  after
    == (if before.meaning is :plain { Phrase { ..before, spoken: after.spoken } } else { before })
}

// Once she has said that the sentence goes on, the stop of "6 p.m. Monday" is only the
// abbreviation's, and would make the presenter pause.
fn drop_inner_stops(edit phrases: List<Phrase>, marked: Marked) {
  claim phrases.size == old phrases.size
  claim every at, phrase in phrases { is_only_repunctuated(old phrases[at], phrase) }

  sentence_end = phrases.last()?.span.end
  for at in 1..phrases.size {
    if phrases[at].meaning is not :plain { continue }
    var after = Cursor { text: marked.text, at: phrases[at].span.start }
    if not after.eat(".") { continue }
    space = if after.sees(marks.begins_word) { " " } else { "" }
    after.eat_while(is_closer)
    goes_on = after.at != sentence_end and marked.has_answer(after.at, :goes_on)
    if goes_on and ends_in_spelled_abbreviation(phrases[at - 1]) {
      phrases[at].spoken = space + phrases[at].spoken[1..]
    }
  }
}

// Its last letters aren't said as they're written, and aren't the ending of "3rd" or "1990s".
fn ends_in_spelled_abbreviation(phrase: Phrase) -> Bool {
  (before, letters) = unicode.split_suffix_where(phrase.written, c => is_letter(c) or c == '.')
  is_ending = letters is "st" | "nd" | "rd" | "th" | "s" and ends_with(before, c => c.is_digit())
  not letters.is_empty() and not is_ending and not unicode.words(phrase.spoken).has(letters)
}

// Without a pause, "20 5-year-olds" or "20 five-year-olds" would be heard as twenty-five.
fn keep_numbers_apart(edit phrases: List<Phrase>) {
  claim phrases.size == old phrases.size
  claim every at, phrase in phrases { is_only_repunctuated(old phrases[at], phrase) }

  for at in 0..phrases.size {
    if phrases[at].meaning is not :plain { continue }
    text: Text = phrases[at].spoken
    before = if at > 0 { Text(phrases[at - 1].spoken) } else { "" }
    after: Text = singular(phrases.get(at + 1)?.spoken else "")
    if runs_together(before, text + after) { phrases[at].spoken = ",{text}" }

    if text.ends_with(" ") and runs_together(text.trim_end(), " {after}") {
      phrases[at].spoken = "{phrases[at].spoken.trim_end()}, "
    } else if phrases[at].spoken.strip_suffix(" and ") is some(start)
        and would_merge_at_and(start, after) {
      phrases[at].spoken = "{start}, and "
    }
  }
}

// "20 4s" needs a pause just as "20 4" does.
fn singular(words: Str) -> Text {
  if words == "sixes" { "six" } else { words.trim_suffix("s") }
}

fn runs_together(before: Str, after: Str) -> Bool {
  last = word_at_end(before)
  next = Cursor { text: after }.word_after()
  if not starts_with(after, is_space) { return false }
  if next == "and" {
    return would_merge_at_and(before, unicode.trim(after).trim_prefix("and"))
  }

  if counting_words.has(next) { return counting_words.has(last) or large_numbers.has(last) }

  // "20 1st-class stamps" aren't twenty-first class, but "a 20 second delay" needs no pause.
  ordinal_words.has(next)
    and not after.trim_start().starts_with("second ")
    and (large_numbers.has(last) or (counting_words.has(last) and last.ends_with("ty")))
}

pub fn on_one_line(text: Str) -> Text { unicode.split_where(text, is_line_break).join(" ") }

fn capitalised(words: Str) -> Text {
  first = words.first_chars(1)
  unicode.upper(first) + words[first.size..]
}

// Each part of "twenty-four" or "B-B-C" takes about as long as a word, and so counts as one.
pub fn count_words(spoken: Str) -> Size {
  parts =
    unicode.split_where(spoken, c => c.is_space() or is_space(c) or c is '-' | '–' | '—' | '/')
  parts.count(part => part.chars.any(is_letter_or_digit))
}

expect count_words("Twenty-four B-B-C staff – it's said.") == 8
