// Splits the copy into sentences, and each of those into pieces. This file decides only where a
// sentence ends, and asks recognising.stet what each piece is. Where the producer has said whether
// a sentence ends, that settles it. A clip stands as a sentence of its own.
import unicode
import ../recognisers/cursor {
  Cursor, has_words, is_blank, is_closer, is_letter_or_digit, is_line_break, is_stop, starts_with,
}
import ../recognisers/recognising { Bounds, Meaning, is_from_list, phrase_at }
import ../recognisers/stories { eat_gap_in_story, eat_heading, sees_heading }
import ./marks { Marked, Span }
import ./names { StationList }

pub data Piece { span: Span, meaning: Meaning }

// The first sentence of a story has that story's heading, which may be empty. A blank line begins
// a story too, and then `follows_heading` is false.
pub data Split { span: Span, pieces: List<Piece>, heading: Text?, follows_heading: Bool }

pub spec fn names_are_from_list(pieces: [Piece], text: Str, list: StationList) -> Bool {
  every piece in pieces {
    is_from_list(piece.meaning, text.slice(piece.span.start, piece.span.end), list)
  }
}

pub fn split(marked: Marked, list: StationList) -> List<Split> {
  claim every sentence in result { names_are_from_list(sentence.pieces, marked.text, list) }

  ends = marked.marks.map(mark => mark.at).filter(at => marked.has_answer(at, :ends_here))
  var cursor = Cursor { text: marked.text }, sentences = List<Split>(), heading: Text? = ""
  var follows_heading = false
  loop {
    gap = cursor.eat_while(is_blank)
    if cursor.is_done() { return sentences }
    line_breaks = gap.char_list().count(is_line_break)
    if line_breaks > 1 and heading is none { heading = "" }
    if (line_breaks > 0 or gap.size == cursor.at) and sees_heading(cursor) {
      heading = eat_heading(edit cursor)
      follows_heading = true
      continue
    }

    start = cursor.at
    bounds = Bounds { start, limit: ends.first_where(at => at > start) }
    pieces = eat_sentence(edit cursor, bounds, marked, list)
    sentences.push(Split {
      span: Span { start, end: cursor.at },
      pieces,
      heading: heading.take(),
      follows_heading,
    })

    follows_heading = false
  }
}

fn eat_sentence(
  edit cursor: Cursor,
  bounds: Bounds,
  marked: Marked,
  list: StationList,
) -> List<Piece> {
  claim cursor.text == old cursor.text
  claim names_are_from_list(result, cursor.text, list)

  var pieces = List<Piece>()
  while cursor.at != bounds.limit {
    start = cursor.at
    found = phrase_at(cursor, bounds, marked, list) else {
      is_over = eat_plain_as_answered(edit cursor, bounds, marked)
      add_plain(edit pieces, Span { start, end: cursor.at })
      if is_over { break }
      continue
    }

    cursor.at = found.end
    pieces.push(Piece { span: Span { start, end: found.end }, meaning: found.meaning })

    // A clip stands alone, but a stray that comes after some words stays in their sentence.
    if found.meaning.is_clip() and not has_words(cursor.text[bounds.start..start]) {
      // The stop of "[clip 0:18]." is no sentence by itself.
      cursor.eat_stops()
      add_plain(edit pieces, Span { start: found.end, end: cursor.at })
      break
    }
  }

  pieces
}

fn add_plain(edit pieces: List<Piece>, span: Span) {
  if edit pieces.last() is some(last) and last.meaning is :plain {
    last.span.end = span.end
  } else if span.start < span.end {
    pieces.push(Piece { span, meaning: :plain })
  }
}

// Her answer counts for more than what `eat_plain` makes of the text.
fn eat_plain_as_answered(edit cursor: Cursor, bounds: Bounds, marked: Marked) -> Bool {
  leads_in = sees_opening_ellipsis(cursor, bounds)
  looks_over = eat_plain(edit cursor) and not leads_in
  if bounds.limit is some(end) and cursor.at >= end {
    cursor.at = end
    return true
  }

  looks_over and not (marked.has_answer(cursor.at, :goes_on) and eat_gap_in_story(edit cursor))
}

// A spaced ellipsis is no sentence by itself, so one that comes first belongs to what follows.
fn sees_opening_ellipsis(here: Cursor, bounds: Bounds) -> Bool {
  here.sees(is_stop)
    and here.sees_spaced_ellipsis()
    and not has_words(here.text[bounds.start..here.at])
}

// Takes one word, gap or sign, and returns true if the sentence is over.
fn eat_plain(edit cursor: Cursor) -> Bool {
  if cursor.sees(is_stop) { return eat_stop(edit cursor) }
  var ahead = copy cursor
  ahead.eat_gap()
  if ahead.is_done() or ahead.sees(is_line_break) { return true }
  if not cursor.eat_gap() and cursor.eat_word().is_empty() { cursor.eat_char() }
  false
}

fn eat_stop(edit cursor: Cursor) -> Bool {
  trails_off = cursor.eat_stops() is "..." | "…"
  is_quoted = not cursor.eat_while(is_closer).is_empty()
  if cursor.sees_spaced_ellipsis() { return false }
  next = cursor.word_after()

  // A space may have been left out, but "example.com" and "Ph.D" aren't two sentences.
  if cursor.sees(is_letter_or_digit) {
    return cursor.sees(unicode.is_upper) and next.chars.any(unicode.is_lower)
  }

  // No sentence begins with a comma, or with the end of "U.S.-led".
  if cursor.sees(c => c is ',' | ';' | ':') { return false }
  if cursor.rest().strip_prefix("-") is some(rest) and starts_with(rest, unicode.is_lower) {
    return false
  }

  // This lets “Why?” she asked stay whole.
  not ((is_quoted or trails_off) and starts_with(next, unicode.is_lower))
}
