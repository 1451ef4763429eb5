// Decides which sentences to drop. It sees no text, only each sentence's length and its marks.

// A sentence is optional if it has a rank, and the lowest rank goes first. `needs` has the
// positions of the sentences that it's marked as depending on.
pub data Candidate { words: Size, rank: Int? = none, needs: List<Int> = [] }

pub fn Candidate.is_marked(self) -> Bool { @rank is not none or not @needs.is_empty() }

spec fn words_left(sentences: [Candidate], gone: [Int]) -> Int {
  range_list(0, sentences.size).sum(at => if gone.has(at) { 0 } else { sentences[at].words })
}

spec fn is_orphan(sentence: Candidate, gone: [Int]) -> Bool {
  any needed in sentence.needs { gone.has(needed) }
}

// Of two with the same rank, the later goes first, as news is cut from the bottom.
spec fn is_next_in_order(sentences: [Candidate], gone: [Int], at: Int) -> Bool {
  rank = sentences.get(at)?.rank else return false
  every other in 0..sentences.size {
    if sentences[other].rank is some(other_rank) and not gone.has(other) {
      rank < other_rank or (rank == other_rank and other <= at)
    }
  }
}

// A sentence may go if it has lost one that it depends on. Otherwise it has to be the next
// optional one, in a bulletin that's still too long.
spec fn may_cut(sentences: [Candidate], room: Int, gone: [Int], at: Int) -> Bool {
  0 <= at < sentences.size
    and not gone.has(at)
    and (is_orphan(sentences[at], gone)
      or (is_next_in_order(sentences, gone, at) and words_left(sentences, gone) > room))
}

// Returns the positions of the sentences to cut, in the order that they go. `room` is in words.
pub fn fit(sentences: [Candidate], room: Size) -> List<Int> {
  claim every step in 0..result.size { may_cut(sentences, room, result[..step], result[step]) }

  // A sentence with no marks is always read.
  claim every at in result {
    sentences[at].rank is not none or not sentences[at].needs.is_empty()
  }

  // Nothing is cut from a bulletin that fits.
  claim if sentences.sum(sentence => sentence.words) <= room { result.is_empty() }

  // Nothing is read without a sentence that it depends on.
  claim every at in 0..sentences.size { result.has(at) or not is_orphan(sentences[at], result) }

  // The bulletin overruns only if every optional sentence has gone.
  claim words_left(sentences, result) <= room
    or every at in 0..sentences.size { result.has(at) or sentences[at].rank is none }

  var gone = List<Int>()
  loop {
    invariant every step in 0..gone.size { may_cut(sentences, room, gone[..step], gone[step]) }

    if find_orphan(sentences, gone) is some(orphan) {
      gone.push(orphan)
    } else {
      if count_words(sentences, gone) <= room { return gone }
      gone.push(find_next_optional(sentences, gone) else return gone)
    }
  }
}

pub fn count_words(sentences: [Candidate], gone: [Int]) -> Size {
  claim result == words_left(sentences, gone)

  var words: Size = 0
  for at in 0..sentences.size {
    if not gone.has(at) { words += sentences[at].words }
  }

  words
}

fn find_orphan(sentences: [Candidate], gone: [Int]) -> Int? {
  for at, sentence in sentences {
    if sentence.needs.any(needed => gone.has(needed)) and not gone.has(at) { return at }
  }

  none
}

fn find_next_optional(sentences: [Candidate], gone: [Int]) -> Int? {
  claim match result {
    some(at) => not gone.has(at) and is_next_in_order(sentences, gone, at)
    none => every at in 0..sentences.size { gone.has(at) or sentences[at].rank is none }
  }

  var next: Int? = none, lowest = 0
  for at, sentence in sentences {
    invariant match next {
      some(best) => {
        not gone.has(best)
          and is_next_in_order(sentences[..at], gone, best)
          and sentences[best].rank == lowest
      }
      none => every other in 0..at { gone.has(other) or sentences[other].rank is none }
    }

    rank = sentence.rank else continue
    if not gone.has(at) and (next is none or rank <= lowest) { (next, lowest) = (at, rank) }
  }

  next
}

// The positions of the optional sentences, with the first to go first.
pub fn cut_order(sentences: [Candidate]) -> List<Int> {
  var order = List<Int>()
  for at in 0..sentences.size {
    if sentences[at].rank is not none { order.push(at) }
  }

  order.sort_by(at => (sentences[at].rank else 0, -at))
  order
}
