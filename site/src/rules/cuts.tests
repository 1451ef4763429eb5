const bulletin: List<Candidate> = [
  Candidate { words: 5, needs: [3] },
  Candidate { words: 20 },
  Candidate { words: 10, rank: 2 },
  Candidate { words: 10, rank: 1 },
  Candidate { words: 10, rank: 3, needs: [2] },
  Candidate { words: 5, needs: [4] },
]

test "nothing goes from a bulletin that just fits" { expect fit(bulletin, 60).gone.is_empty() }

test "a trail goes with the later sentence that it depends on" {
  expect fit(bulletin, 59).gone == [3, 0]
  expect fit(bulletin, 45).gone == [3, 0]
}

test "a chain of dependent sentences goes together" {
  expect fit(bulletin, 44).gone == [3, 0, 2, 4, 5]
}

test "a sentence that must be read stays, however short the slot" {
  expect count_words(bulletin, fit(bulletin, 0).gone) == 20
}

test "of two with the same rank, the later goes first" {
  tied = Candidate { words: 5, rank: 1 }
  expect fit([tied, tied], 5).gone == [1]
}

test "two sentences that depend on each other stay until one has to go" {
  pair = [Candidate { words: 5, rank: 1, needs: [1] }, Candidate { words: 5, rank: 2, needs: [0] }]
  expect fit(pair, 10).gone.is_empty()
  expect fit(pair, 9).gone == [0, 1]
}

expect fit([], 0).gone.is_empty()
expect cut_order(bulletin) == [3, 2, 4]

test "the order that's shown is the order that sentences go in" (ranks: List<u8?>) {
  sentences = ranks.map(rank => Candidate { words: 1, rank: rank.map(it => Int(it % 4)) })
  expect fit(sentences, 0).gone == cut_order(sentences)
}

test "a flag holds up every cut that would take its sentence, and the others go in order" {
  expect fit(bulletin, 40, flagged: [0]) == Cuts { gone: [2, 4, 5], waiting: [3] }
  expect fit(bulletin, 0, flagged: [5]) == Cuts { gone: [3, 0], waiting: [2, 4] }
  expect fit(bulletin, 0, flagged: [2]) == Cuts { gone: [3, 0, 4, 5], waiting: [2] }
}

test "a cut isn't waiting until its turn has come" {
  expect fit(bulletin, 45, flagged: [5]) == Cuts { gone: [3, 0] }
}

test "a flag holds up two sentences that depend on each other" {
  pair = [Candidate { words: 5, rank: 1, needs: [1] }, Candidate { words: 5, rank: 2, needs: [0] }]
  expect fit(pair, 0, flagged: [each(0, 1)]) == Cuts { waiting: [0, 1] }
}
