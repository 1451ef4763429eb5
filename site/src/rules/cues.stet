// A clip's cue is the sentence that leads into it. If a cut could take the cue and leave the clip,
// the cue is listed under To check, and that cut waits.
import ./bulletin { Bulletin, Sentence }
import ./cuts { Candidate }

// Both are positions.
pub data Cued { cue: Int, clip: Int }

// The nearest sentence above a clip, unless a heading comes between.
pub spec fn is_cue(sentences: [Sentence], cue: Int, clip: Int) -> Bool {
  0 <= cue < clip < sentences.size and not sentences[cue].is_clip() and every at in cue + 1..=clip {
    sentences[at].is_clip() and not sentences[at].follows_heading
  }
}

pub fn cue_of(sentences: [Sentence], clip: Int) -> Int? {
  require 0 <= clip < sentences.size
  claim every cue: Int { (result == cue) == is_cue(sentences, cue, clip) }

  var at = clip
  while sentences[at].is_clip() {
    if at == 0 or sentences[at].follows_heading { return none }
    at -= 1
  }

  if at == clip { none } else { at }
}

// What the clip has yet to depend on, for every cut that takes its cue to take it too.
pub fn lacking(candidates: [Candidate], pair: Cued) -> List<Int> {
  cue = candidates[pair.cue]
  takers: List<Int> = if cue.rank is none { cue.needs } else { [pair.cue] }
  take_clip = cuts.find_held(candidates, [pair.clip])
  takers.filter(at => not take_clip.has(at))
}

// Each clip that some cut would leave without its cue.
pub fn at_risk(read: Bulletin) -> List<Cued> {
  candidates = read.candidates()
  var found = List<Cued>()
  for clip in 0..read.sentences.size {
    pair = Cued { cue: cue_of(read.sentences, clip) else continue, clip }
    if not lacking(candidates, pair).is_empty() { found.push(pair) }
  }

  found
}
