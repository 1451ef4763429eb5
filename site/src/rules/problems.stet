// Finds what the producer should look at before the bulletin goes out, apart from doubtful phrases.
import unicode
import ../recognisers/abbreviations
import ../recognisers/cursor { Cursor, Vocabulary, is_capitalised }
import ../recognisers/dates { Month }
import ./bulletin { Bulletin, Sentence }
import ./cues { Cued }
import ./endings
import ./faults { fault_in }
import ./marks { Answer, Kind, Mark, Span }
import ./phrases { Phrase }
import ./stops

// `span` is in the copy. A doubtful stop has `answer_at`, which is in the text without its marks.
// A cue that could be cut without its clip has `cued`.
pub data Problem {
  span: Span,
  written: Text,
  advice: Text,
  answer_at: Size? = none,
  cued: Cued? = none,
}

const not_names = Vocabulary("""
  monday tuesday wednesday thursday friday saturday sunday north south east west council police
  minister prime government chief city county united new sir dame lord lady king queen i'm i've i'll i'd
  """)

// Each phrase that's left as written is listed, and so is each clip that isn't timed, and each
// doubt that holds up a cut.
spec fn is_fully_listed(read: Bulletin, at: Int, problems: [Problem]) -> Bool {
  sentence = read.sentences.get(at) else return false
  lists_figures = every phrase in sentence.phrases {
    if phrase.meaning is :unreadable | :inserted or phrase.is_untimed_clip() {
      fault_in(phrase) is some(fault)
        and problems.has(problem_at(read, phrase.span, fault.advice()))
    }
  }

  lists_stops = every doubt in endings.in_doubt(read, at) {
    problems.has(stop_problem(read, sentence, doubt))
  }

  lists_figures and lists_stops
}

pub fn find(read: Bulletin) -> List<Problem> {
  claim every at in 0..read.sentences.size { is_fully_listed(read, at, result) }
  claim every pair in cues.at_risk(read) {
    any problem in result { problem.cued == pair }
  }

  var problems = cues.at_risk(read).map(pair => cue_problem(read, pair))
  for at, mark in read.marked.marks {
    advice = advice_on_mark(read, mark) else continue
    problems.push(Problem { span: read.marked.spans[at], written: mark.kind.written(), advice })
  }

  for at in 0..read.sentences.size {
    invariant every earlier in 0..at { is_fully_listed(read, earlier, problems) }

    problems.append(problems_in(read, at))
  }

  problems.sorted_by(problem => problem.span.start)
}

fn problems_in(read: Bulletin, at: Int) -> List<Problem> {
  claim is_fully_listed(read, at, result)

  sentence = read.sentences[at]
  var problems = List<Problem>()
  for phrase in sentence.phrases {
    fault = fault_in(phrase) else continue
    problems.push(problem_at(read, phrase.span, fault.advice()))
  }

  for doubt in endings.in_doubt(read, at) {
    problems.push_unique(stop_problem(read, sentence, doubt))
  }

  problems
}

fn advice_on_mark(read: Bulletin, mark: Mark) -> Text? {
  if mark.kind is :answer(answer) {
    if is_followed(read, mark.at, answer) { return none }
    return "This mark isn't at a stop or a line break where it can be followed, so it's ignored."
  }

  if not mark.kind.is_about_cuts() {
    if is_obeyed(read, mark) { return none }
    return "This mark doesn't suit the words before it, so it's ignored."
  }

  at = read.sentences.find_where(sentence => sentence.span.start == mark.at)
    else return "This mark isn't at the start of a sentence, so it's ignored."
  :depends(rank) = mark.kind else return none
  if bulletin.find_rank(read.sentences.map(it => it.cut.rank), rank, at) is not none { return none }
  "No other sentence is marked [opt {rank}], so this mark is ignored."
}

fn is_followed(read: Bulletin, at: Size, answer: Answer) -> Bool {
  sentence = read.sentences.first_where(it => it.span.start < at <= it.span.end) else return false
  if at == sentence.span.end { return answer is :ends_here }
  sentence.clip() is none and read.marked.has_answer(at, answer)
}

fn is_obeyed(read: Bulletin, mark: Mark) -> Bool {
  sentence =
    read.sentences.first_where(it => it.span.start < mark.at <= it.span.end) else return false
  phrase = sentence.phrases.first_where(it => it.span.end == mark.at) else return false
  if mark.kind is :sense(sense) { phrase.asked == sense } else { phrase.is_rounded }
}

// A stop inside a phrase is shown with the whole of it, as in "Jan. 20".
fn stop_problem(read: Bulletin, sentence: Sentence, doubt: stops.Doubt) -> Problem {
  claim result.answer_at == doubt.span.end

  end = doubt.span.end
  phrase_span = sentence.phrases.first_where(
    it => it.meaning is not :plain and it.span.start < end <= it.span.end
  )?.span
  rest_ends = read.sentences.first_where(it => it.span.end > end)?.span.end else end
  next = unicode.words(read.marked.text[end..rest_ends].first_bytes(60))
  advice = "Does the sentence end at this {doubt.kind.label}, or go on with "
    + "“{next[..min(next.size, 3)].join(" ")}”? It isn't cut until you say."
  Problem { ..problem_at(read, phrase_span else doubt.span, advice), answer_at: end }
}

fn cue_problem(read: Bulletin, pair: Cued) -> Problem {
  (cue, clip) = (read.sentences[pair.cue], read.sentences[pair.clip])
  Problem {
    span: read.marked.in_copy(cue.span),
    written: cue.opening(),
    advice: "A cut would take this cue and leave {clip.opening()}. The cue isn't cut until the clip goes with it.",
    cued: pair,
  }
}

fn problem_at(read: Bulletin, span: Span, advice: Str) -> Problem {
  Problem {
    span: read.marked.in_copy(span),
    written: read.marked.text[span.start..span.end],
    advice,
  }
}

// Capitalised words that have no pronunciation. The page offers to add them, and guesses nothing.
pub fn unlisted_names(read: Bulletin) -> List<Text> {
  var names = List<Text>()
  for sentence in read.sentences {
    for phrase in sentence.phrases {
      if phrase.meaning is :plain { add_names(edit names, phrase, sentence.span.start) }
    }
  }

  names
}

fn add_names(edit names: List<Text>, phrase: Phrase, sentence_start: Size) {
  var cursor = Cursor { text: phrase.written }
  while not cursor.is_done() {
    is_first =
      phrase.span.start == sentence_start and not cursor.before().chars.any(unicode.is_letter)
    word = cursor.eat_word()
    if word.is_empty() { cursor.eat_char() }

    // The first word of a sentence has a capital anyway.
    if looks_like_name(word) and (not is_first or is_capitalised(cursor.word_after())) {
      names.push_unique(word)
    }
  }
}

fn looks_like_name(word: Str) -> Bool {
  is_capitalised(word)
    and word.size > 1
    and not abbreviations.openers.has(word)
    and not not_names.has(word)
    and Month.from_name(word.lower_ascii()) is none
}
