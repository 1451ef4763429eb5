// A clip's cue is the sentence that leads into it. If a cut could take the cue and leave the clip,
// the cue is listed under To check, and that cut waits.
import ./bulletin { Bulletin, Sentence }
import ./cuts { Candidate }

// Both are positions.
pub data Cued { cue: Int, clip: Int }

// The nearest sentence above a clip that has words in it, unless a heading comes between.
pub spec fn is_cue(sentences: [Sentence], cue: Int, clip: Int) -> Bool {
  0 <= cue < clip < sentences.size
    and sentences[clip].is_clip()
    and sentences[cue].has_words()
    and every at in cue + 1..=clip {
      not sentences[at].has_words() and not sentences[at].follows_heading
    }
}

pub fn cue_of(sentences: [Sentence], clip: Int) -> Int? {
  require 0 <= clip < sentences.size
  claim every cue: Int { (result == cue) == is_cue(sentences, cue, clip) }

  if not sentences[clip].is_clip() { return none }
  var at = clip
  while not sentences[at].has_words() {
    if at == 0 or sentences[at].follows_heading { return none }
    at -= 1
  }

  at
}

// No cuts that the marks allow take the cue and leave the clip.
pub spec fn go_together(candidates: [Candidate], pair: Cued) -> Bool {
  every gone: List<Int> {
    if cuts.follows_marks(candidates, gone) and gone.has(pair.cue) { gone.has(pair.clip) }
  }
}

// What the clip has yet to depend on, for every cut that takes its cue to take it too.
pub fn lacking(candidates: [Candidate], pair: Cued) -> List<Int> {
  claim if result.is_empty() { go_together(candidates, pair) }

  cue = candidates[pair.cue]
  takers: List<Int> = if cue.rank is none { cue.needs } else { [pair.cue] }
  take_clip = cuts.find_held(candidates, [pair.clip])
  prove every gone: List<Int> {
    every step, at in take_clip {
      if cuts.follows_marks(candidates, gone) and gone.has(at) { gone.has(pair.clip) }
    }
  } by {
    if cuts.follows_marks(candidates, gone) and gone.has(at) {
      cuts.chain_goes(candidates, gone, pair.clip, take_clip, step)
    }
  }

  takers.filter(at => not take_clip.has(at))
}

// Each clip that some cut would leave without its cue.
pub fn at_risk(read: Bulletin) -> List<Cued> {
  claim every pair: Cued {
    if is_cue(read.sentences, pair.cue, pair.clip) {
      result.has(pair) or go_together(read.candidates(), pair)
    }
  }

  candidates = read.candidates()
  var found = List<Cued>()
  for clip in 0..read.sentences.size {
    pair = Cued { cue: cue_of(read.sentences, clip) else continue, clip }
    if not lacking(candidates, pair).is_empty() { found.push(pair) }
  }

  found
}
