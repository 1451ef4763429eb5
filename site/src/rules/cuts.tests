const bulletin: List<Candidate> = [
  Candidate { words: 5, needs: [3] },
  Candidate { words: 20 },
  Candidate { words: 10, rank: 2 },
  Candidate { words: 10, rank: 1 },
  Candidate { words: 10, rank: 3, needs: [2] },
  Candidate { words: 5, needs: [4] },
]

test "nothing goes from a bulletin that just fits" { expect fit(bulletin, 60).is_empty() }

test "a trail goes with the later sentence that it depends on" {
  expect fit(bulletin, 59) == [3, 0]
  expect fit(bulletin, 45) == [3, 0]
}

test "a chain of dependent sentences goes together" { expect fit(bulletin, 44) == [3, 0, 2, 4, 5] }

test "a sentence that must be read stays, however short the slot" {
  expect count_words(bulletin, fit(bulletin, 0)) == 20
}

test "of two with the same rank, the later goes first" {
  tied = Candidate { words: 5, rank: 1 }
  expect fit([tied, tied], 5) == [1]
}

test "two sentences that depend on each other stay until one has to go" {
  pair = [Candidate { words: 5, rank: 1, needs: [1] }, Candidate { words: 5, rank: 2, needs: [0] }]
  expect fit(pair, 10).is_empty()
  expect fit(pair, 9) == [0, 1]
}

expect fit([], 0).is_empty()
expect cut_order(bulletin) == [3, 2, 4]

test "the order that's shown is the order that sentences go in" (ranks: List<u8?>) {
  sentences = ranks.map(rank => Candidate { words: 1, rank: rank.map(it => Int(it % 4)) })
  expect fit(sentences, 0) == cut_order(sentences)
}
