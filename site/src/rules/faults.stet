// Why a phrase is left as written, and what the page says about that.
import ./phrases { Phrase }

// Each is coloured in the copy and the script, and is listed under To check. The prompter and the
// printout highlight only some: an editor's word isn't, and an untimed clip has its own block.
pub table Fault | is_highlighted_on_air: Bool {
  figure        | true
  editors_word  | false
  stray_clip    | true
  clip_length   | false
}

// It's none for a phrase that the page can speak or time.
pub fn fault_in(phrase: Phrase) -> Fault? {
  match phrase.meaning {
    :plain | :spelled(_) | :named(_) => none
    :unreadable => :figure
    :inserted => :editors_word
    :stray_clip => :stray_clip
    :clip(clip) => if clip.length is none { :clip_length } else { none }
  }
}

// What the phrase's card says.
pub fn Fault.reason(self) -> Text {
  match self {
    :figure => "This figure can't be read with certainty, so it's left as written."
    :editors_word => "The word in brackets is taken as the editor's, so this is left as written."
    :stray_clip =>
      "A clip needs a line to itself and a closing bracket, so this is left as written."
    :clip_length => "This clip isn't timed."
  }
}

// What To check says, which includes what to do.
pub fn Fault.advice(self) -> Text {
  match self {
    :figure => "{@reason()} Please retype it."
    :editors_word => "The word in brackets is taken as the editor's and not as a mark, so this is left as written. "
      + "Please retype it as it should be read."
    :stray_clip => "This clip isn't timed, and is left as written. It needs a line to itself and a closing bracket."
    :clip_length => "{@reason()} Put its length first, as 0:18 or 18s, from one second to 60:00."
  }
}
