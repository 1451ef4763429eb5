// Finds what the producer should look at before the bulletin goes out, apart from doubtful phrases.
import unicode
import ../recognisers/abbreviations
import ../recognisers/cursor { Cursor, Vocabulary, is_capitalised }
import ../recognisers/dates { Month }
import ./bulletin { Bulletin, Sentence }
import ./marks { Kind, Mark, Span }
import ./phrases { Phrase }
import ./stops

// `span` is in the copy.
pub data Problem { span: Span, written: Text, advice: Text }

const not_names = Vocabulary("""
  monday tuesday wednesday thursday friday saturday sunday north south east west council police
  minister prime government chief city county united new sir dame lord lady king queen i'm i've i'll i'd
  """)

const figure_advice =
  "This figure can't be read with certainty, so it's left as written. Please retype it."

const stop_advice =
  "This stop isn't taken to end the sentence, so a cut would take what follows too. "
    + "If it does end it, start a new line. If not, remove the stop."

const line_break_advice =
  "The next line is taken as part of this sentence, so a cut would take it too. "
    + "If the sentence ends here, give it a full stop and a new line. If not, join the lines."

// Each figure that's left as written is listed. So is each doubtful stop, if the sentence may be
// cut, since a cut would take an unmarked sentence that's hidden after it.
spec fn is_fully_listed(read: Bulletin, sentence: Sentence, problems: [Problem]) -> Bool {
  text = read.marked.text.slice(sentence.span.start, sentence.span.end)
  lists_figures = every phrase in sentence.phrases {
    if phrase.meaning is :unreadable { problems.has(problem_at(read, phrase.span, figure_advice)) }
  }

  lists_stops = if sentence.cut.is_marked() and text is some(written) {
    every doubt in stops.find(written) { problems.has(stop_problem(read, sentence, doubt)) }
  }

  lists_figures and lists_stops
}

pub fn find(read: Bulletin) -> List<Problem> {
  claim every sentence in read.sentences { is_fully_listed(read, sentence, result) }
  claim every at in 1..read.sentences.size {
    if loose_end(read, at) is some(problem) { result.has(problem) }
  }

  var problems = List<Problem>()
  for at, mark in read.marked.marks {
    advice = advice_on_mark(read, mark) else continue
    problems.push(Problem { span: read.marked.spans[at], written: mark.kind.written(), advice })
  }

  for at, sentence in read.sentences {
    invariant every earlier in read.sentences[..at] { is_fully_listed(read, earlier, problems) }

    problems.append(problems_in(read, sentence))
  }

  problems.append(loose_ends(read))
  problems.sorted_by(problem => problem.span.start)
}

fn problems_in(read: Bulletin, sentence: Sentence) -> List<Problem> {
  claim is_fully_listed(read, sentence, result)

  var problems = List<Problem>()
  for phrase in sentence.phrases {
    if phrase.meaning is :unreadable { problems.push(problem_at(read, phrase.span, figure_advice)) }
  }

  if not sentence.cut.is_marked() { return problems }
  for doubt in stops.find(read.marked.text[sentence.span.start..sentence.span.end]) {
    problems.push_unique(stop_problem(read, sentence, doubt))
  }

  problems
}

fn loose_ends(read: Bulletin) -> List<Problem> {
  claim every at in 1..read.sentences.size {
    if loose_end(read, at) is some(problem) { result.has(problem) }
  }

  var problems = List<Problem>()
  for at in 1..read.sentences.size { problems.push(loose_end(read, at) else continue) }

  problems
}

// An unmarked sentence may be the rest of the one before it, which a cut would leave to be read.
fn loose_end(read: Bulletin, at: Int) -> Problem? {
  (sentence, next) = (read.sentences[at - 1], read.sentences[at])
  if not sentence.cut.is_marked() or next.cut.is_marked() or next.heading is not none {
    return none
  }

  (text, start, end) = (read.marked.text, sentence.span.start, sentence.span.end)
  doubt = try stops.doubt_at_end(
    text[start..end],
    text[end..next.span.start],
    text[next.span.start..next.span.end],
  )
  problem_at(read, Span { start: start + doubt.span.start, end }, advice_on_end(doubt.kind))
}

fn advice_on_end(kind: stops.Kind) -> Text {
  (place, remedy) = match kind {
    :stop => ("stop", "start a new line. If not, remove the stop or make the rest depend on it")
    :line_break => ("line break", "give it a full stop. If not, join the lines")
  }

  "This {place} is taken to end the sentence, so a cut would leave what follows to be read. "
    + "If it does end it, {remedy}."
}

fn advice_on_mark(read: Bulletin, mark: Mark) -> Text? {
  if not mark.kind.is_about_cuts() {
    if is_obeyed(read, mark) { return none }
    return "This mark doesn't suit the words before it, so it's ignored."
  }

  at = read.sentences.find_where(sentence => sentence.span.start == mark.at)
    else return "This mark isn't at the start of a sentence, so it's ignored."
  :depends(rank) = mark.kind else return none
  if bulletin.find_rank(read.sentences.map(it => it.cut.rank), rank, at) is not none { return none }
  "No other sentence is marked [opt {rank}], so this mark is ignored."
}

fn is_obeyed(read: Bulletin, mark: Mark) -> Bool {
  sentence =
    read.sentences.first_where(it => it.span.start < mark.at <= it.span.end) else return false
  phrase = sentence.phrases.first_where(it => it.span.end == mark.at) else return false
  if mark.kind is :sense(sense) { phrase.asked == sense } else { phrase.is_rounded }
}

table advice_on_stop(kind: stops.Kind) -> Str {
  :stop       => stop_advice
  :line_break => line_break_advice
}

// A stop inside a phrase is shown with the whole of it, as in "Jan. 20".
fn stop_problem(read: Bulletin, sentence: Sentence, doubt: stops.Doubt) -> Problem {
  word = Span {
    start: sentence.span.start + doubt.span.start,
    end: sentence.span.start + doubt.span.end,
  }

  phrase_span = sentence.phrases.first_where(
    it => it.meaning is not :plain and it.span.start < word.end <= it.span.end
  )?.span
  problem_at(read, phrase_span else word, advice_on_stop(doubt.kind))
}

fn problem_at(read: Bulletin, span: Span, advice: Str) -> Problem {
  Problem {
    span: read.marked.in_copy(span),
    written: read.marked.text[span.start..span.end],
    advice,
  }
}

// Capitalised words that have no pronunciation. The page offers to add them, and guesses nothing.
pub fn unlisted_names(read: Bulletin) -> List<Text> {
  var names = List<Text>()
  for sentence in read.sentences {
    for phrase in sentence.phrases {
      if phrase.meaning is :plain { add_names(edit names, phrase, sentence.span.start) }
    }
  }

  names
}

fn add_names(edit names: List<Text>, phrase: Phrase, sentence_start: Size) {
  var cursor = Cursor { text: phrase.written }
  while not cursor.is_done() {
    is_first =
      phrase.span.start == sentence_start and not cursor.before().chars.any(unicode.is_letter)
    word = cursor.eat_word()
    if word.is_empty() { cursor.eat_char() }

    // The first word of a sentence has a capital anyway.
    if looks_like_name(word) and (not is_first or is_capitalised(cursor.word_after())) {
      names.push_unique(word)
    }
  }
}

fn looks_like_name(word: Str) -> Bool {
  is_capitalised(word)
    and word.size > 1
    and not abbreviations.openers.has(word)
    and not not_names.has(word)
    and Month.from_name(word.lower_ascii()) is none
}
