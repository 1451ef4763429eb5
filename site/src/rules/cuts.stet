// Decides which sentences to drop. It sees no text, only each sentence's length and its marks. A
// clip is a sentence here, which has seconds in place of words.
import ./timing { Pace }

// A sentence is optional if it has a rank, and the lowest rank goes first. `needs` has the
// positions of the sentences that it's marked as depending on.
pub data Candidate { words: Size, clip_seconds: Size = 0, rank: Int? = none, needs: List<Int> = [] }

pub fn Candidate.is_marked(self) -> Bool { @rank is not none or not @needs.is_empty() }

// Its exact length. A second has as many ticks as her pace has words, so a word always has 60.
pub fn Candidate.ticks(self, pace: Pace) -> Int { @words * 60 + @clip_seconds * pace }

// Each has positions, in the order of their turns. `waiting` has the optional sentences whose turn
// came, but whose cut would have taken a flagged sentence.
pub data Cuts { gone: List<Int> = [], waiting: List<Int> = [] }

spec fn words_left(sentences: [Candidate], gone: [Int]) -> Int {
  range_list(0, sentences.size).sum(at => if gone.has(at) { 0 } else { sentences[at].words })
}

spec fn clip_seconds_left(sentences: [Candidate], gone: [Int]) -> Int {
  range_list(0, sentences.size).sum(at => if gone.has(at) { 0 } else { sentences[at].clip_seconds })
}

// The words can be read in the time that the clips leave.
pub spec fn fits(sentences: [Candidate], gone: [Int], slot: Int, pace: Pace) -> Bool {
  words_left(sentences, gone) * 60 <= (slot - clip_seconds_left(sentences, gone)) * pace
}

pub spec fn is_orphan(sentence: Candidate, gone: [Int]) -> Bool {
  any needed in sentence.needs { gone.has(needed) }
}

// Whatever depends on one that has gone has gone too, and only an optional one goes by itself.
pub spec fn follows_marks(sentences: [Candidate], gone: [Int]) -> Bool {
  every at, sentence in sentences {
    if is_orphan(sentence, gone) {
      gone.has(at)
    } else {
      not gone.has(at) or sentence.rank is not none
    }
  }
}

// Each is one of these cuts, or depends on one that's listed before it.
pub spec fn stems_from(sentences: [Candidate], gone: [Int], made: [Int]) -> Bool {
  every step, at in gone {
    0 <= at < sentences.size and (made.has(at) or is_orphan(sentences[at], gone[..step]))
  }
}

pub spec fn leaves_no_orphan(sentences: [Candidate], gone: [Int]) -> Bool {
  every at, sentence in sentences { gone.has(at) or not is_orphan(sentence, gone) }
}

// Of two with the same rank, the later goes first, as news is cut from the bottom.
spec fn is_next_in_order(sentences: [Candidate], gone: [Int], held: [Int], at: Int) -> Bool {
  rank = sentences.get(at)?.rank else return false
  every other in 0..sentences.size {
    if sentences[other].rank is some(other_rank) and not gone.has(other) and not held.has(other) {
      rank < other_rank or (rank == other_rank and other <= at)
    }
  }
}

// A sentence may go if it has lost one that it depends on. Otherwise it has to be the next
// optional one that isn't held, in a bulletin that's still too long.
spec fn may_cut(
  sentences: [Candidate],
  slot: Int,
  pace: Pace,
  gone: [Int],
  held: [Int],
  at: Int,
) -> Bool {
  0 <= at < sentences.size
    and not gone.has(at)
    and (is_orphan(sentences[at], gone)
      or (is_next_in_order(sentences, gone, held, at) and not fits(sentences, gone, slot, pace)))
}

// `slot` is in seconds, and `flagged` has the sentences whose cuts have to wait for an answer.
pub fn fit(sentences: [Candidate], slot: Size, pace: Pace, flagged: [Int] = []) -> Cuts {
  spec all_held = find_held(sentences, flagged)
  claim every step, at in result.gone {
    may_cut(sentences, slot, pace, result.gone[..step], all_held, at)
  }

  // A sentence with no marks is always read, and so is one that's flagged.
  claim every at in result.gone {
    (sentences[at].rank is not none or not sentences[at].needs.is_empty()) and not flagged.has(at)
  }

  claim follows_marks(sentences, result.gone)

  // Nothing is cut from a bulletin that fits, and nothing in it waits.
  claim if fits(sentences, [], slot, pace) { result == Cuts {} }

  // Nothing is read without a sentence that it depends on.
  claim every at in 0..sentences.size {
    result.gone.has(at) or not is_orphan(sentences[at], result.gone)
  }

  // The bulletin overruns only if every optional sentence has gone or is waiting.
  claim fits(sentences, result.gone, slot, pace) or every at in 0..sentences.size {
    result.gone.has(at) or result.waiting.has(at) or sentences[at].rank is none
  }

  // Only a flag makes a cut wait.
  claim every at in result.waiting {
    all_held.has(at) and not result.gone.has(at) and sentences.get(at)?.rank is not none
  }

  held = find_held(sentences, flagged)
  var gone = List<Int>(), waiting = List<Int>()
  loop {
    invariant every step, at in gone { may_cut(sentences, slot, pace, gone[..step], held, at) }
    invariant every at in gone { not held.has(at) }
    invariant every at in waiting { held.has(at) and sentences.get(at)?.rank is not none }

    if find_orphan(sentences, gone) is some(orphan) {
      gone.push(orphan)
    } else {
      if running_time(sentences, gone, pace) <= slot { return Cuts { gone, waiting } }
      next = find_next_optional(sentences, gone, waiting) else return Cuts { gone, waiting }
      if held.has(next) { waiting.push(next) } else { gone.push(next) }
    }
  }
}

// The flagged sentences, and all that they depend on, however long the chain.
pub fn find_held(sentences: [Candidate], flagged: [Int]) -> List<Int> {
  claim every at in flagged { result.has(at) }
  claim every at in result { 0 <= at < sentences.size }
  claim every at in result {
    every needed in sentences[at].needs { result.has(needed) }
  }

  // Each is flagged, or is needed by one that's listed before it, so every chain ends at a flag.
  claim every step, at in result {
    flagged.has(at) or any earlier in result[..step] { sentences[earlier].needs.has(at) }
  }

  var held: List<Int> = flagged, done = 0
  while done < held.size {
    for needed in sentences[held[done]].needs { held.push_unique(needed) }
    done += 1
  }

  held
}

// These cuts and all that depend on them, however long the chain.
pub fn taken_by(sentences: [Candidate], made: [Int]) -> List<Int> {
  proved require every at in made { 0 <= at < sentences.size }
  claim every at in made { result.has(at) }
  claim stems_from(sentences, result, made) and leaves_no_orphan(sentences, result)

  var dependents = List<Int>()
  for at, sentence in sentences {
    invariant every other in 0..at { dependents.has(other) or sentences[other].needs.is_empty() }

    if not sentence.needs.is_empty() { dependents.push(at) }
  }

  var taken: List<Int> = made, done = 0
  while done < taken.size {
    invariant every at, sentence in sentences {
      taken.has(at) or not is_orphan(sentence, taken[..done])
    }

    for step, at in dependents {
      invariant every other in dependents[..step] {
        taken.has(other) or not sentences[other].needs.has(taken[done])
      }

      if sentences[at].needs.has(taken[done]) { taken.push_unique(at) }
    }

    done += 1
  }

  taken
}

// Cutting anything that a sentence depends on takes it too, however long the chain.
pub proof fn chain_goes(sentences: [Candidate], gone: [Int], first: Int, chain: [Int], step: Int) {
  require follows_marks(sentences, gone)
  require every at in chain { 0 <= at < sentences.size }
  require every place, at in chain {
    at == first or any earlier in chain[..place] { sentences[earlier].needs.has(at) }
  }

  require 0 <= step < chain.size and gone.has(chain[step])
  decreases step
  claim gone.has(first)

  if chain[..step].find_where(at => sentences[at].needs.has(chain[step])) is some(earlier) {
    chain_goes(sentences, gone, first, chain, earlier)
  }
}

// The words at her pace, rounded up, plus the clips.
pub fn running_time(sentences: [Candidate], gone: [Int], pace: Pace) -> Int {
  claim every slot: Int { (result <= slot) == fits(sentences, gone, slot, pace) }

  timing.seconds_for(count_words(sentences, gone), pace) + count_clip_seconds(sentences, gone)
}

pub fn count_words(sentences: [Candidate], gone: [Int]) -> Size {
  claim result == words_left(sentences, gone)

  var words: Size = 0
  for at in 0..sentences.size {
    if not gone.has(at) { words += sentences[at].words }
  }

  words
}

pub fn count_clip_seconds(sentences: [Candidate], gone: [Int]) -> Size {
  claim result == clip_seconds_left(sentences, gone)

  var seconds: Size = 0
  for at in 0..sentences.size {
    if not gone.has(at) { seconds += sentences[at].clip_seconds }
  }

  seconds
}

fn find_orphan(sentences: [Candidate], gone: [Int]) -> Int? {
  claim match result {
    some(at) => not gone.has(at) and is_orphan(sentences[at], gone)
    none => every at, sentence in sentences { gone.has(at) or not is_orphan(sentence, gone) }
  }

  for at, sentence in sentences {
    if sentence.needs.any(needed => gone.has(needed)) and not gone.has(at) { return at }
  }

  none
}

fn find_next_optional(sentences: [Candidate], gone: [Int], waiting: [Int]) -> Int? {
  claim match result {
    some(at) =>
      not gone.has(at) and not waiting.has(at) and is_next_in_order(sentences, gone, waiting, at)
    none => every at in 0..sentences.size {
      gone.has(at) or waiting.has(at) or sentences[at].rank is none
    }
  }

  var next: Int? = none, lowest = 0
  for at, sentence in sentences {
    invariant match next {
      some(best) => {
        not gone.has(best)
          and not waiting.has(best)
          and is_next_in_order(sentences[..at], gone, waiting, best)
          and sentences[best].rank == lowest
      }
      none => every other in 0..at {
        gone.has(other) or waiting.has(other) or sentences[other].rank is none
      }
    }

    rank = sentence.rank else continue
    if gone.has(at) or waiting.has(at) { continue }
    if next is none or rank <= lowest { (next, lowest) = (at, rank) }
  }

  next
}

// The positions of the optional sentences, with the first to go first.
pub fn cut_order(sentences: [Candidate]) -> List<Int> {
  var order = List<Int>()
  for at in 0..sentences.size {
    if sentences[at].rank is not none { order.push(at) }
  }

  order.sort_by(at => (sentences[at].rank else 0, -at))
  order
}
