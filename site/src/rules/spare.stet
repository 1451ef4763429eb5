// Uses the time that a long cut leaves spare, by putting back earlier cuts. As in cuts.stet, a clip
// is a sentence here, and a list of Ints has positions.
import ./cuts { Candidate }
import ./timing { Pace }

// Returns what stays cut. `gone` is in the order that it went, and `untimed` has the sentences with
// a clip that can't be timed.
pub fn put_back(
  sentences: [Candidate],
  gone: [Int],
  untimed: [Int],
  slot: Size,
  pace: Pace,
) -> List<Int> {
  if not can_air(sentences, gone, untimed, slot, pace) { return gone }

  made = cuts_made(sentences, gone)
  var standing = made
  for cut in reverse made {
    others = standing.filter(other => other != cut)
    if can_air(sentences, taken_by(sentences, others), untimed, slot, pace) { standing = others }
  }

  taken_by(sentences, standing)
}

fn can_air(sentences: [Candidate], gone: [Int], untimed: [Int], slot: Size, pace: Pace) -> Bool {
  untimed.all(at => gone.has(at)) and cuts.running_time(sentences, gone, pace) <= slot
}

// Those that went in their own turn, and not with one that they depend on.
fn cuts_made(sentences: [Candidate], gone: [Int]) -> List<Int> {
  var made = List<Int>()
  for step, at in gone {
    if not sentences[at].needs.any(needed => gone[..step].has(needed)) { made.push(at) }
  }

  made
}

// These cuts and all that depend on them, however long the chain.
fn taken_by(sentences: [Candidate], made: [Int]) -> List<Int> {
  var dependents = List<Int>()
  for at, sentence in sentences {
    if not sentence.needs.is_empty() { dependents.push(at) }
  }

  var taken: List<Int> = made, done = 0
  while done < taken.size {
    for at in dependents {
      if sentences[at].needs.has(taken[done]) { taken.push_unique(at) }
    }

    done += 1
  }

  taken
}
