// The bulletin that's being worked on, and all that follows from it.
import json { Json }
import storage
import unicode
import extra/undo { History }
import ./recognisers/clips { Clip }
import ./recognisers/readings { Sense }
import ./rules/bulletin
import ./rules/cues { Cued }
import ./rules/marking
import ./rules/marks { Answer, Span }
import ./rules/phrases { Phrase }
import ./rules/placing
import ./rules/problems as checking
import ./rules/script { Line }
import ./rules/timing { Pace, Slot }
import ./sample
import ./station

// Typing is undone in bursts, which end at a pause this long, or when a selection is typed over.
const typing_pause = 1s

pub table Part | title: Str {
  news_copy    | "Copy"
  script       | "Script"
  decisions    | "Decisions"
}

// `last_text` is the last copy that was replaced. One save holds both, so a swap can't be half
// made.
data Draft {
  text: Text,
  slot: Slot,
  pace: Pace,
  last_text: Text = "",
  uses_spare_time: Bool = false,
}

Draft is Json

// Undo puts back both, or undoing a swap would leave the restored copy nowhere.
data Copies { text: Text, last_text: Text = "" }

// Blank copy never replaces the one that's kept.
fn Draft.set_copies(edit self, take copies: Copies) {
  @text = copies.text
  if not unicode.trim(copies.last_text).is_empty() { @last_text = copies.last_text }
}

live saved = storage.slot(
  "bulletin",
  Draft { text: sample.bulletin, slot: 60, pace: 175 },
  on.outside_change: forget_history(),
)

// The words that were last clicked in the script. This is a span of the text without its marks, so
// it stays right when a mark is added.
pub var found: Span? = none

// The part that shows when there's only room for one.
pub var front = Part.script

var history = History<Copies>.new(max_steps: 200)
var last_typed: Moment? = none

pub live can_undo = @history.can_undo()
pub live can_redo = @history.can_redo()
pub live can_restore = not @copies.last_text.is_empty()
pub live text = @saved.value.text
pub live slot = @saved.value.slot
pub live pace = @saved.value.pace
pub live uses_spare_time = @saved.value.uses_spare_time
pub live read = bulletin.read(@text, station.list)
pub live fitted = script.fit(@read, @slot, @pace, uses_spare_time: @uses_spare_time)

live copies = Copies { text: @text, last_text: @saved.value.last_text }
pub live cut_order = @fitted.order.map(position => @fitted.lines[position])
pub live doubts = @read.phrases().filter(phrase => phrase.is_unsettled())
pub live problems = checking.find(@read)
pub live open_checks = @doubts.size + @problems.size

pub fn type_in(typed: Str) {
  now = Clock.now()
  is_in_burst = @last_typed is some(then) and now - then < typing_pause
  if not is_in_burst or characters_removed(@text, typed) > 1 { @history.record(@copies) }
  earlier = copy @read.marked.text
  replace_words(Copies { text: typed })
  @last_typed = now

  // The script keeps up with the place where she's typing.
  changed_at = earlier.common_prefix(@read.marked.text).size
  if @read.sentences.find_last_where(it => it.span.start <= changed_at) is some(position) {
    if earlier != @read.marked.text { Window.scroll_into_view("line-{position}") }
  }
}

fn characters_removed(before: Str, after: Str) -> Size {
  same = before.common_prefix(after).size
  before[same..].char_count() - before[same..].common_suffix(after[same..]).char_count()
}

pub fn start_with(new_text: Str) {
  @history.record(@copies)
  replace_words(Copies { text: new_text, last_text: @text })
}

pub fn restore_last() {
  if @copies.last_text != @text { start_with(copy @copies.last_text) }
}

// Returns false if a clip there would change the words.
pub fn add_clip(caret: Size, clip: Clip) -> Bool {
  placed = placing.add_clip(@read, station.list, caret, clip) else return false
  @history.record(@copies)
  replace_words(Copies { text: placed.copy_text })
  edit_at(placed.span.end)
  true
}

pub fn undo() {
  var earlier = copy @copies
  if @history.undo(edit earlier) { replace_words(earlier) }
}

pub fn redo() {
  var later = copy @copies
  if @history.redo(edit later) { replace_words(later) }
}

fn replace_words(take new_copies: Copies) {
  (@found, @last_typed) = (none, none)
  @saved.change(it => it.set_copies(new_copies))
}

fn forget_history() {
  (@found, @last_typed) = (none, none)
  @history.clear()
}

// A mark leaves the words alone, so whatever was found stays found.
fn mark(marked: Str) {
  if marked == @text { return }
  @history.record(@copies)
  @last_typed = none
  words = copy @read.marked.text
  @saved.change(it => it.text = marked)

  // Taking a mark out of "[opt 149[round]]" does leave another in place of some words.
  if @read.marked.text != words { @found = none }
}

pub fn choose(phrase: Phrase, sense: Sense) { mark(marking.choose(@read, phrase, sense)) }

pub fn set_rounding(phrase: Phrase, is_rounded: Bool) {
  mark(marking.set_rounding(@read, phrase, is_rounded))
}

pub fn answer_stop(at: Size, answer: Answer) { mark(marking.answer_stop(@read, at, answer)) }

pub fn cut_clip_too(pair: Cued) { mark(marking.cut_clip_too(@read, pair)) }

pub fn set_optional(line: Line, is_optional: Bool) {
  mark(marking.set_optional(@read, line.position, is_optional))
}

pub fn set_dependency(line: Line, needed: Line, depends: Bool) {
  mark(marking.set_dependency(@read, line.position, needed.position, depends))
}

pub fn reorder(order: [Int], moved: Int) { mark(marking.reorder(@read, order, moved: moved)) }

pub fn set_slot(seconds: Slot) { @saved.change(it => it.slot = seconds) }
pub fn set_pace(words_a_minute: Pace) { @saved.change(it => it.pace = words_a_minute) }
pub fn set_uses_spare_time(is_on: Bool) { @saved.change(it => it.uses_spare_time = is_on) }

pub fn bring_forward(part: Part) { @front = part }

pub fn show_line(line: Line) {
  @front = :script
  find(line.sentence.span)
  Window.scroll_into_view("line-{line.position}")
}

pub fn show_phrase(phrase: Phrase) {
  @front = :script
  find(phrase.span)
  Window.scroll_into_view("open-phrase")
}

// Puts the caret at a position in the copy.
pub fn edit_at(at: Size) {
  @front = :news_copy
  Window.place_caret("copy", @text[..at])
  Window.focus("copy")
}

pub fn find(span: Span) {
  @found = span
  Window.scroll_into_view("found")
}
