// Two words take a second.
const pace = 120

const bulletin: List<Candidate> = [
  Candidate { words: 10, needs: [3] },
  Candidate { words: 40 },
  Candidate { words: 20, rank: 2 },
  Candidate { words: 20, rank: 1 },
  Candidate { words: 20, rank: 3, needs: [2] },
  Candidate { words: 10, needs: [4] },
]

test "nothing goes from a bulletin that just fits" {
  expect fit(bulletin, 60, pace).gone.is_empty()
}

test "a trail goes with the later sentence that it depends on" {
  expect fit(bulletin, 59, pace).gone == [3, 0]
  expect fit(bulletin, 45, pace).gone == [3, 0]
}

test "a chain of dependent sentences goes together" {
  expect fit(bulletin, 44, pace).gone == [3, 0, 2, 4, 5]
}

test "a sentence that must be read stays, however short the slot" {
  expect count_words(bulletin, fit(bulletin, 0, pace).gone) == 40
}

test "of two with the same rank, the later goes first" {
  tied = Candidate { words: 10, rank: 1 }
  expect fit([tied, tied], 5, pace).gone == [1]
}

test "two sentences that depend on each other stay until one has to go" {
  pair = [
    Candidate { words: 10, rank: 1, needs: [1] },
    Candidate { words: 10, rank: 2, needs: [0] },
  ]
  expect fit(pair, 10, pace).gone.is_empty()
  expect fit(pair, 9, pace).gone == [0, 1]
}

expect fit([], 0, pace).gone.is_empty()
expect cut_order(bulletin) == [3, 2, 4]

test "the order that's shown is the order that sentences go in" (ranks: List<u8?>) {
  sentences = ranks.map(rank => Candidate { words: 2, rank: rank.map(it => Int(it % 4)) })
  expect fit(sentences, 0, pace).gone == cut_order(sentences)
}

test "a flag holds up every cut that would take its sentence, and the others go in order" {
  expect fit(bulletin, 40, pace, flagged: [0]) == Cuts { gone: [2, 4, 5], waiting: [3] }
  expect fit(bulletin, 0, pace, flagged: [5]) == Cuts { gone: [3, 0], waiting: [2, 4] }
  expect fit(bulletin, 0, pace, flagged: [2]) == Cuts { gone: [3, 0, 4, 5], waiting: [2] }
}

test "a cut isn't waiting until its turn has come" {
  expect fit(bulletin, 45, pace, flagged: [5]) == Cuts { gone: [3, 0] }
}

test "a flag holds up two sentences that depend on each other" {
  pair = [
    Candidate { words: 10, rank: 1, needs: [1] },
    Candidate { words: 10, rank: 2, needs: [0] },
  ]
  expect fit(pair, 0, pace, flagged: [each(0, 1)]) == Cuts { waiting: [0, 1] }
}

test "a clip takes the same time at any pace, and a part of a second of words counts" (
  speed: Pace,
) {
  both = [Candidate { words: 1 }, Candidate { words: 0, clip_seconds: 18, rank: 1 }]
  expect running_time(both, [], speed) == 19
  expect fit(both, 19, speed).gone.is_empty() and fit(both, 18, speed).gone == [1]
}
