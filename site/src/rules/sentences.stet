// Splits the copy into sentences, and each of those into pieces. Where the producer has said
// whether a sentence ends, that settles it. A clip stands as a sentence of its own.
import unicode
import ../recognisers/abbreviations
import ../recognisers/clips { sees_clip }
import ../recognisers/cursor {
  Cursor, has_words, is_blank, is_closer, is_letter_or_digit, is_line_break, is_space, is_stop,
  starts_with,
}
import ../recognisers/hidden_times
import ../recognisers/readings { Reading, choice }
import ../recognisers/recognising { Found, Meaning, is_from_list, recognise }
import ../recognisers/short_numbers
import ./marks { Marked, Span }
import ./names { StationList }

pub data Piece { span: Span, meaning: Meaning }

// The first sentence of a story has that story's heading, which may be empty. A blank line begins
// a story too, and then `follows_heading` is false.
pub data Split { span: Span, pieces: List<Piece>, heading: Text?, follows_heading: Bool }

pub spec fn names_are_from_list(pieces: [Piece], text: Str, list: StationList) -> Bool {
  every piece in pieces {
    is_from_list(piece.meaning, text.slice(piece.span.start, piece.span.end), list)
  }
}

pub fn split(marked: Marked, list: StationList) -> List<Split> {
  claim every sentence in result { names_are_from_list(sentence.pieces, marked.text, list) }

  ends = marked.marks.map(mark => mark.at).filter(at => marked.has_answer(at, :ends_here))
  var cursor = Cursor { text: marked.text }, sentences = List<Split>(), heading: Text? = ""
  var follows_heading = false
  loop {
    gap = cursor.eat_while(is_blank)
    if cursor.is_done() { return sentences }
    line_breaks = gap.char_list().count(is_line_break)
    if line_breaks > 1 and heading is none { heading = "" }
    if (line_breaks > 0 or gap.size == cursor.at) and sees_heading(cursor) {
      heading = eat_heading(edit cursor)
      follows_heading = true
      continue
    }

    start = cursor.at
    pieces = eat_sentence(edit cursor, ends.first_where(at => at > start), marked, list)
    sentences.push(Split {
      span: Span { start, end: cursor.at },
      pieces,
      heading: heading.take(),
      follows_heading,
    })

    follows_heading = false
  }
}

// A heading isn't read out, so "#1" and "#MeToo" mustn't be taken for one.
fn sees_heading(cursor: Cursor) -> Bool {
  var ahead = cursor
  not ahead.eat_while(c => c == '#').is_empty() and ahead.sees(is_space)
}

// A clip on a heading's line is no part of it, or it would go unnoticed.
fn eat_heading(edit cursor: Cursor) -> Text {
  cursor.eat_while(c => c == '#')
  start = cursor.at
  while not cursor.is_done() and not cursor.sees(is_line_break) and not sees_clip(cursor) {
    cursor.eat_char()
  }

  unicode.trim(cursor.text[start..cursor.at])
}

// `limit` is the next place where she has said that a sentence ends.
fn eat_sentence(
  edit cursor: Cursor,
  limit: Size?,
  marked: Marked,
  list: StationList,
) -> List<Piece> {
  claim cursor.text == old cursor.text
  claim names_are_from_list(result, cursor.text, list)

  var pieces = List<Piece>()
  sentence_start = cursor.at
  while cursor.at != limit {
    start = cursor.at
    if clips.find(cursor) is some(clip) {
      // She may have said where a stray clip ends, but a proper one is never parted.
      end = if clip.meaning is :stray_clip { min(clip.end, limit else clip.end) } else { clip.end }

      cursor.at = end
      pieces.push(Piece { span: Span { start, end }, meaning: clip.meaning })

      // A stray that comes after some words stays in their sentence.
      if has_words(cursor.text[sentence_start..start]) { continue }

      // The stop of "[clip 0:18]." is no sentence by itself.
      cursor.eat_stops()
      add_plain(edit pieces, Span { start: end, end: cursor.at })
      break
    }

    if wrapped_title_at(cursor, limit, marked, list) is some(title) {
      cursor.at = title.end
      pieces.push(Piece { span: Span { start, end: title.end }, meaning: title.meaning })
      continue
    }

    if phrase_at(cursor, limit, marked, list) is some(usual) {
      found = time_at(cursor, limit, usual, marked)
        else (phone_number_at(cursor, sentence_start, usual, marked, list) else usual)
      cursor.at = found.end
      pieces.push(Piece { span: Span { start, end: found.end }, meaning: found.meaning })
      continue
    }

    // A spaced ellipsis is no sentence by itself, so one that comes first belongs to what follows.
    leads_in = cursor.sees(is_stop)
      and cursor.sees_spaced_ellipsis()
      and not has_words(cursor.text[sentence_start..start])
    var is_over = eat_plain(edit cursor) and not leads_in
    if limit is some(end) and cursor.at >= end {
      cursor.at = end
    } else if is_over and marked.has_answer(cursor.at, :goes_on) {
      is_over = not eat_gap_in_story(edit cursor)
    }

    add_plain(edit pieces, Span { start, end: cursor.at })
    if is_over { break }
  }

  pieces
}

// A phrase that reaches the limit is read as if the copy stopped there, so that the "Dr" of "Mill
// Dr. Police came" is no title. But one that she has chosen a reading for keeps it.
fn phrase_at(here: Cursor, limit: Size?, marked: Marked, list: StationList) -> Found? {
  claim if result is some(found) {
    is_from_list(found.meaning, here.text.slice(here.at, found.end), list)
  }

  found = try recognise(here, list)
  end = limit else return found
  if found.end < end { return found }
  if found.end == end and is_chosen(found, marked) and found.meaning is :spelled(readings) {
    stop = if here.text[..end].ends_with(".") { "." } else { "" }
    all = readings.all.map(reading => Reading { ..reading, words: reading.words + stop })
    return Found { end, meaning: :spelled(choice(all[0], all, is_doubtful: readings.is_doubtful)) }
  }

  recognise(Cursor { text: here.text[..end], at: here.at }, list)
}

// A title that goes on over a line break is read as it would be within a line. Its stop stays
// outside the phrase, where it was before she answered, so a reading that she chose still suits.
fn wrapped_title_at(here: Cursor, limit: Size?, marked: Marked, list: StationList) -> Found? {
  claim if result is some(found) { found.meaning is :spelled(_) }

  if not here.sees(unicode.is_upper) { return none }
  var ahead = here
  title = ahead.eat_word()
  if not abbreviations.is_title(title) or not ahead.eat(".") { return none }
  if ahead.at == limit or not marked.has_answer(ahead.at, :goes_on) { return none }
  ahead.eat_while(is_space)
  if not ahead.sees(is_line_break) or not eat_gap_in_story(edit ahead) { return none }
  before = here.word_before()
  joined = "{before} {title}. {ahead.eat_word()}"
  :spelled(readings) =
    (try recognise(Cursor { text: joined, at: before.size + 1 }, list)).meaning else return none
  Found { end: here.at + title.size, meaning: :spelled(readings) }
}

// A figure that she has decided on by itself, as in "1500[number] hours", stays by itself.
fn time_at(here: Cursor, limit: Size?, usual: Found, marked: Marked) -> Found? {
  claim if result is some(found) { found.meaning is :spelled(_) }

  in_sentence = Cursor { text: here.text[..limit else here.text.size], at: here.at }
  time = try hidden_times.find(in_sentence, usual)
  inside = marked.between(here.at + 1, time.end - 1)
  if inside.any(mark => mark.kind is :sense(_) | :round) { none } else { time }
}

// An answer can bring "call" into a figure's sentence, or take it away. So where she has decided
// how the figure is read, that counts for more.
fn phone_number_at(
  here: Cursor,
  sentence_start: Size,
  usual: Found,
  marked: Marked,
  list: StationList,
) -> Found? {
  claim if result is some(found) { found.meaning is :spelled(_) }

  number = try short_numbers.find(here, usual, list)
  if is_chosen(number, marked) {
    if not is_chosen(usual, marked) { return number }
  } else if marked.between(here.at + 1, number.end).any(mark => mark.kind is :sense(_) | :round) {
    return none
  }

  if short_numbers.phoning_words.is_used_in(here.text[sentence_start..here.at]) {
    number
  } else {
    none
  }
}

fn is_chosen(found: Found, marked: Marked) -> Bool {
  marked.between(found.end, found.end)
    .any(mark => mark.kind is :sense(sense) and found.meaning.has(sense))
}

// No sentence goes on past a blank line, or into a heading or a clip.
fn eat_gap_in_story(edit cursor: Cursor) -> Bool {
  var ahead = copy cursor
  line_breaks = ahead.eat_while(is_blank).char_list().count(is_line_break)
  if ahead.is_done() or sees_clip(ahead) { return false }
  if line_breaks > 1 or (line_breaks == 1 and sees_heading(ahead)) { return false }
  cursor.at = ahead.at
  true
}

fn add_plain(edit pieces: List<Piece>, span: Span) {
  if edit pieces.last() is some(last) and last.meaning is :plain {
    last.span.end = span.end
  } else if span.start < span.end {
    pieces.push(Piece { span, meaning: :plain })
  }
}

// Takes one word, gap or sign, and returns true if the sentence is over.
fn eat_plain(edit cursor: Cursor) -> Bool {
  if cursor.sees(is_stop) { return eat_stop(edit cursor) }
  var ahead = copy cursor
  ahead.eat_gap()
  if ahead.is_done() or ahead.sees(is_line_break) { return true }
  if not cursor.eat_gap() and cursor.eat_word().is_empty() { cursor.eat_char() }
  false
}

fn eat_stop(edit cursor: Cursor) -> Bool {
  trails_off = cursor.eat_stops() is "..." | "…"
  is_quoted = not cursor.eat_while(is_closer).is_empty()
  if cursor.sees_spaced_ellipsis() { return false }
  next = cursor.word_after()

  // A space may have been left out, but "example.com" and "Ph.D" aren't two sentences.
  if cursor.sees(is_letter_or_digit) {
    return cursor.sees(unicode.is_upper) and next.chars.any(unicode.is_lower)
  }

  // No sentence begins with a comma, or with the end of "U.S.-led".
  if cursor.sees(c => c is ',' | ';' | ':') { return false }
  if cursor.rest().strip_prefix("-") is some(rest) and starts_with(rest, unicode.is_lower) {
    return false
  }

  // This lets “Why?” she asked stay whole.
  not ((is_quoted or trails_off) and starts_with(next, unicode.is_lower))
}
