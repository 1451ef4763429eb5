// Uses the time that a long cut leaves spare, by putting back earlier cuts. As in cuts.stet, a clip
// is a sentence here, and a list of Ints has positions.
import ./cuts { Candidate, follows_marks, is_orphan, leaves_no_orphan, stems_from, taken_by }
import ./timing { Pace }

spec fn is_airable(
  sentences: [Candidate],
  gone: [Int],
  untimed: [Int],
  slot: Int,
  pace: Pace,
) -> Bool {
  cuts.fits(sentences, gone, slot, pace) and every at in untimed { gone.has(at) }
}

// Returns what stays cut. `gone` is in the order that it went, and `untimed` has the sentences with
// a clip that can't be timed.
pub fn put_back(
  sentences: [Candidate],
  gone: [Int],
  untimed: [Int],
  slot: Size,
  pace: Pace,
) -> List<Int> {
  proved require follows_marks(sentences, gone)
  proved require every step, at in gone {
    0 <= at < sentences.size
      and not gone[..step].has(at)
      and (sentences[at].rank is not none or is_orphan(sentences[at], gone[..step]))
  }

  // Nothing else is cut to make room, and nothing is read without a sentence that it depends on.
  claim every at in result { gone.has(at) }
  claim follows_marks(sentences, result)

  // A bulletin that fitted still does, and any other is left alone.
  claim if is_airable(sentences, gone, untimed, slot, pace) {
    is_airable(sentences, result, untimed, slot, pace)
  } else {
    result == gone
  }

  // A cut isn't trimmed: what went with another stays out only while one that it depends on does.
  claim every step, at in gone {
    if is_orphan(sentences[at], gone[..step]) and result.has(at) {
      is_orphan(sentences[at], result)
    }
  }

  if not can_air(sentences, gone, untimed, slot, pace) { return gone }

  made = cuts_made(sentences, gone)
  var standing = made, still_gone: List<Int> = gone
  for cut in reverse made {
    invariant every at in standing { made.has(at) }
    invariant leaves_no_orphan(sentences, still_gone) and every at in still_gone {
      gone.has(at) and (made.has(at) or is_orphan(sentences[at], still_gone))
    }

    others = standing.filter(other => other != cut)
    taken = taken_by(sentences, others)
    proof stays_within(sentences, taken, others, gone, taken.size)
    if can_air(sentences, taken, untimed, slot, pace) { (standing, still_gone) = (others, taken) }
  }

  still_gone
}

fn can_air(sentences: [Candidate], gone: [Int], untimed: [Int], slot: Size, pace: Pace) -> Bool {
  claim result == is_airable(sentences, gone, untimed, slot, pace)

  untimed.all(at => gone.has(at)) and cuts.running_time(sentences, gone, pace) <= slot
}

// Those that went in their own turn, and not with one that they depend on.
fn cuts_made(sentences: [Candidate], gone: [Int]) -> List<Int> {
  claim stems_from(sentences, gone, result)
  claim every at in result {
    any step in 0..gone.size {
      gone[step] == at and not is_orphan(sentences[at], gone[..step])
    }
  }

  var made = List<Int>()
  for step, at in gone {
    if not sentences[at].needs.any(needed => gone[..step].has(needed)) { made.push(at) }
  }

  made
}

// Some of the cuts take nothing that all of them didn't.
proof fn stays_within(sentences: [Candidate], taken: [Int], made: [Int], gone: [Int], size: Int) {
  require stems_from(sentences, taken, made) and leaves_no_orphan(sentences, gone)
  require every at in made { gone.has(at) }
  require 0 <= size <= taken.size
  decreases size
  claim every at in taken[..size] { gone.has(at) }

  if size > 0 { stays_within(sentences, taken, made, gone, size - 1) }
}
