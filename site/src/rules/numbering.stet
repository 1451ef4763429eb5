// Numbers the cut marks afresh, so that each [with] still names the same sentence. That includes
// the hidden marks, which aren't at a sentence's start now, but may be once a stop has its answer.
import ../recognisers/cursor { Cursor, is_blank }
import ./bulletin { Bulletin, find_rank }
import ./cuts { Candidate, cut_order }
import ./marks { Mark, Rank }

// A sentence's start, or cut marks where one could start. Below, an Int is a place's position.
data Place { at: Size, sentence: Int?, rank: Int? }

// A [with] at the place `from`. It names `now` as things stand, but would name any of `hidden`
// instead if a sentence started there.
data Link { from: Int, now: Int?, hidden: List<Int> }

// Returns all the marks. `candidates` has what each sentence is to depend on, and `order` has those
// that are to be optional. Of those, `moved` is the one that she has moved or added.
pub fn renumbered(
  read: Bulletin,
  candidates: [Candidate],
  order: [Int],
  moved: Int?,
) -> List<Mark> {
  places = places_in(read)
  links = links_in(read, places)
  starts = List.filled_by(places.size, at => at).filter(at => places[at].sentence is not none)
  shown = order.map(sentence => starts[sentence])
  leaders = leaders_for(places, links, shown)
  earlier = cut_order(places.map(place => Candidate { words: 0, rank: place.rank }))
  turns = merged(earlier.filter(at => leaders.has(at)), shown, moved.map(it => starts[it]))
  numbers = leaders.map(leader => Rank.of(1 + try turns.find(try leader)))

  var written = List<Mark>()
  for from, place in places {
    if leaders[from] is not none {
      written.push(Mark { at: place.at, kind: :optional(numbers[from]) })
    }

    var needs = List<Int>()
    if place.sentence is some(sentence) { needs = candidates[sentence].needs.map(it => starts[it]) }
    for link in links {
      if link.from != from { continue }
      if link.now is some(needed) and shown.has(needed) {
        if place.sentence is none { needs.push(needed) }
      } else if link.hidden.first() is some(needed) {
        needs.push(needed)
      }
    }

    // A [with] that names nothing optional is left out, or it might latch on to a new number.
    for needed in needs {
      written.push_unique(Mark { at: place.at, kind: :depends(numbers[needed] else continue) })
    }
  }

  other_marks(read, places) + written
}

// A stray [round] or [year] at a place is left out, since it would otherwise take the space between
// two sentences. If there's no space, it belongs to the words before.
fn other_marks(read: Bulletin, places: [Place]) -> List<Mark> {
  taken = Set.of(places.map(place => place.at))
  read.marked.marks.filter(mark => {
    follows_word = Cursor { text: read.marked.text, at: mark.at }.follows(c => not is_blank(c))
    not taken.has(mark.at) or (follows_word and not mark.kind.is_about_cuts())
  })
}

fn places_in(read: Bulletin) -> List<Place> {
  var sentence_at = Map<Size, Int?>()
  for mark in read.marked.marks {
    may_start = Cursor { text: read.marked.text, at: mark.at }.sees(c => not is_blank(c))
    if mark.kind.is_about_cuts() and may_start { sentence_at[mark.at] = none }
  }

  for position, sentence in read.sentences { sentence_at[sentence.span.start] = position }
  sentence_at
    .map((at, sentence) => Place { at, sentence, rank: bulletin.rank_at(read.marked, at) })
    .sorted_by(place => place.at)
}

fn links_in(read: Bulletin, places: [Place]) -> List<Link> {
  var ranks = places.map(place => if place.sentence is none { none } else { place.rank })
  var links = List<Link>()
  for from, place in places {
    for mark in read.marked.between(place.at, place.at) {
      :depends(rank) = mark.kind else continue
      var link = Link { from, now: find_rank(ranks, rank, from), hidden: [] }
      for at, other in places {
        if other.sentence is not none or other.rank != rank { continue }
        ranks[at] = rank
        if find_rank(ranks, rank, from) == at { link.hidden.push(at) }
        ranks[at] = none
      }

      links.push(link)
    }
  }

  links
}

// The place whose number each [opt] is to have. That's its own, unless the answer to a stop decides
// which of several a [with] names. Those have to go on sharing a number, and so move together.
fn leaders_for(places: [Place], links: [Link], shown: [Int]) -> List<Int?> {
  var leaders = List<Int?>()
  for at, place in places {
    is_optional = if place.sentence is none { place.rank is not none } else { shown.has(at) }
    leaders.push(if is_optional { at } else { none })
  }

  for link in links {
    for at in link.hidden {
      leaders[at] = if link.now is none { leaders[link.hidden[0]] } else { link.now }
    }
  }

  leaders
}

// Each turn that isn't shown stays just before the next one that she didn't move. One that she has
// moved to the end goes after them all.
fn merged(earlier: [Int], shown: [Int], moved: Int?) -> List<Int> {
  moved_to_end = if shown.last() == moved { moved } else { none }
  var turns: List<Int> = shown
  for step, at in reverse earlier {
    if shown.has(at) { continue }
    next = earlier[step + 1..].first_where(it => it != moved) else moved_to_end
    turns.insert(turns.find_where(it => it == next) else turns.size, at)
  }

  turns
}
