// A second look at a figure may overrule its usual reading, but the producer's marks count for more
// than either. This file says what they make of each kind of second look.
import ../rules/marks { Marked }
import ./recognising { Found }

pub type Look = time | phone_number

// If her marks leave it open, the words of the sentence decide.
pub type Verdict = chosen | refused | open

// What's marked at the end of the phrase that the second look found. If a mark picks one of its
// readings, one may pick a usual reading too. `other` is a [round], or a reading that it lacks.
type AtEnd = nothing | picks_it | picks_both | other

table verdict(look: Look, has_mark_inside: Bool, at_end: AtEnd) -> Verdict {
  // A figure that she has decided on by itself, as in "1500[number] hours", stays by itself. A mark
  // at the end is for the whole phrase, as in "2345 hrs[round]".
  :time         | true  | _           => :refused
  :time         | false | _           => :open

  // An answer can bring "call" into a figure's sentence, or take it away. So "85258[digits]" is
  // dialled in any sentence, and "52345[round]" in none.
  :phone_number | _     | :picks_it   => :chosen
  :phone_number | _     | :picks_both => :open
  :phone_number | false | :nothing    => :open
  :phone_number | _     | _           => :refused
}

// The second look has `found` a phrase at `start`, in place of `usual`.
pub fn verdict_on(look: Look, start: Size, found: Found, usual: Found, marked: Marked) -> Verdict {
  verdict(look, has_decision(marked, start + 1, found.end - 1), marked_at_end(found, usual, marked))
}

fn marked_at_end(found: Found, usual: Found, marked: Marked) -> AtEnd {
  if found.is_chosen(marked) {
    return if usual.is_chosen(marked) { :picks_both } else { :picks_it }
  }

  if has_decision(marked, found.end, found.end) { :other } else { :nothing }
}

fn has_decision(marked: Marked, start: Size, end: Size) -> Bool {
  marked.between(start, end).any(mark => mark.kind is :sense(_) | :round)
}
