// The producer's decisions are kept in the copy itself, as marks in square brackets. So they move
// with their words, and can't drift onto another sentence as she edits.
import ../recognisers/cursor {
  Cursor, ends_in_stop, ends_with, is_blank, is_letter_or_digit, is_line_break, is_space,
  starts_with,
}
import ../recognisers/readings { Sense }

pub data Span { start: Size, end: Size }

pub type Rank = Int where 1 <= it <= 999

// What the producer says of a stop or a line break that may end a sentence.
pub table Answer | label: Str {
  ends_here      | "Ends here"
  goes_on        | "Goes on"
}

// `optional` and `depends` go before a sentence, and an `answer` after a stop or a line's last
// word. The others go straight after a phrase.
pub type Kind = optional(Rank?) | depends(Rank) | answer(Answer) | sense(Sense) | round

// `at` is a position in the text without its marks.
pub data Mark { at: Size, kind: Kind }

// `spans` says where each mark was in the copy, along with the space that went with it.
pub type Marked {
  pub readonly text: Text,
  pub readonly marks: List<Mark>,
  pub readonly spans: List<Span>,
}
  claim is_in_order(@marks)  // `between` finds marks by halving.

spec fn is_in_order(marks: [Mark]) -> Bool {
  every later in 0..marks.size {
    every earlier in 0..later { marks[earlier].at <= marks[later].at }
  }
}

const longest_mark = 20

pub fn Kind.is_about_cuts(self) -> Bool { self is :optional(_) | :depends(_) }

pub fn Kind.written(self) -> Text {
  match self {
    :optional(none) => "[opt]"
    :optional(some(rank)) => "[opt {rank}]"
    :depends(rank) => "[with {rank}]"
    :answer(answer) => "[{answer.name.replace("_", "-")}]"
    :sense(sense) => "[{sense.name.replace("_", "-")}]"
    :round => "[round]"
  }
}

fn read_kind(inside: Str) -> Kind? {
  name = inside.trim().lower_ascii()
  if name == "opt" or name == "optional" { return :optional(none) }
  if name == "round" { return :round }
  if name.strip_prefix("opt") is some(rank) { return :optional(try read_rank(rank)) }
  if name.strip_prefix("with") is some(rank) { return :depends(try read_rank(rank)) }
  if Answer.from_name(name.replace("-", "_")) is some(answer) { return :answer(answer) }
  :sense(try Sense.from_name(name.replace("-", "_")))
}

fn read_rank(text: Str) -> Rank? { Rank.of(try text.trim().parse_digits(10)) }

// Anything else in brackets, such as "[the minister]", is ordinary copy.
fn mark_at_start(rest: Str) -> (Kind, Size)? {
  (inside, some(_)) =
    (try rest.strip_prefix("[")).first_bytes(longest_mark).cut(']') else return none
  if inside.has('\n') { return none }
  (try read_kind(inside), inside.size + 2)
}

// The size of the reading mark that this starts with.
pub fn reading_size(rest: Str) -> Size? {
  (:sense(_), size) = try mark_at_start(rest) else return none
  size
}

// A reading mark that ends at one of `words`, in the copy, is left in the text as a word.
pub fn read(copy_text: Str, words: [Size] = []) -> Marked {
  var marked = Marked { text: "", marks: [], spans: [] }, done = 0
  for at, byte in copy_text.bytes {
    // Each mark goes at the end of the text so far, which keeps them in order.
    invariant is_in_order(marked.marks)
      and every mark in marked.marks { mark.at <= marked.text.size }

    if byte != '[' { continue }
    (kind, size) = mark_at_start(copy_text[at..]) else continue
    if kind is :sense(_) and words.has(at + size) { continue }

    // A mark takes its space with it, unless that would make one figure of "12 [round]300".
    var span = Span { start: at, end: at + size }
    if kind.is_about_cuts() {
      is_in_word = ends_in_word(if at > done { copy_text[..at] } else { marked.text[..] })
      while not is_in_word and copy_text.get(span.end) == ' ' { span.end += 1 }
    } else if not starts_with(copy_text[span.end..], begins_word) {
      span.start = done + copy_text[done..at].trim_end_chars(ascii_set(" ")).size
    }

    marked.text.add(copy_text[done..span.start])
    marked.marks.push(Mark { at: marked.text.size, kind })
    marked.spans.push(span)
    done = span.end
  }

  marked.text.add(copy_text[done..])
  marked
}

pub fn begins_word(c: Char) -> Bool { is_letter_or_digit(c) or c is '£' | '$' | '€' }

// An editor's "[million]" is a word too.
fn ends_in_word(text: Str) -> Bool {
  ends_with(text, is_letter_or_digit)
    or (text.ends_with("]")
      and text.find_last('[') is some(at)
      and reading_size(text[at..]) == text.size - at)
}

// Puts marks back into a text that has none.
pub fn write(text: Str, marks: [Mark]) -> Text {
  var copy_text = "", done = 0
  for mark in marks.sorted_by(mark => mark.at) {
    copy_text.add(text[done..mark.at])
    copy_text.add(mark.kind.written())
    if mark.kind.is_about_cuts() and not ends_in_word(text[..mark.at]) { copy_text.add(" ") }
    done = mark.at
  }

  copy_text + text[done..]
}

// Whether the mark with this index took a space with it, or follows one, or starts a line. The
// second of "[year][year]" does none of those, whether the first is a mark or a word.
pub fn Marked.has_space_before(self, copy_text: Str, index: Int) -> Bool {
  here = Cursor { text: @text, at: @marks[index].at }
  is_first = @marks[@marks.partition_point(mark => mark.at < here.at)..index].all(
    mark => mark.kind is not :sense(_)
  )
  copy_text[@spans[index].start] == ' ' or (is_first and (here.at == 0 or here.follows(is_blank)))
}

// Finds a span of the text in the copy, leaving out the marks at either end of it.
pub fn Marked.in_copy(self, span: Span) -> Span {
  Span {
    start: @shifted(span.start, @marks.partition_point(mark => mark.at <= span.start)),
    end: @shifted(span.end, @marks.partition_point(mark => mark.at < span.end)),
  }
}

// Finds a position of the copy in the text. One that's inside a mark is where that mark is.
pub fn Marked.in_text(self, at: Size) -> Size {
  marks_before = @spans.partition_point(span => span.start < at)
  if marks_before == 0 { return at }
  @marks[marks_before - 1].at + max(at - @spans[marks_before - 1].end, 0)
}

fn Marked.shifted(self, at: Size, marks_before: Int) -> Size {
  if marks_before == 0 { return at }
  @spans[marks_before - 1].end + (at - @marks[marks_before - 1].at)
}

// The marks from one position to another, including those at both.
pub fn Marked.between(self, start: Size, end: Size) -> [Mark] {
  claim every mark in result { @marks.has(mark) and start <= mark.at <= end }
  claim every mark in @marks {
    if start <= mark.at <= end { result.has(mark) }
  }

  @marks[
    @marks.partition_point(mark => mark.at < start)..@marks.partition_point(mark => mark.at <= end)
  ]
}

// An answer anywhere but at a stop or a line break is ignored, since it might part a figure.
pub fn Marked.has_answer(self, at: Size, answer: Answer) -> Bool {
  claim if result { @marks.has(Mark { at, kind: :answer(answer) }) }

  @between(at, at).any(mark => mark.kind == :answer(answer))
    and may_end_at(Cursor { text: @text, at })
}

fn may_end_at(here: Cursor) -> Bool {
  var ahead = here
  ahead.eat_while(is_space)
  not here.follows(is_blank) and (ends_in_stop(here.before()) or ahead.sees(is_line_break))
}
