// Numbers the cut marks afresh, so that each [with] still names the same sentence. That includes
// the hidden marks, which aren't at a sentence's start now, but may be once a stop has its answer.
import ../recognisers/cursor { Cursor, is_blank }
import ./bulletin { Bulletin, find_rank }
import ./cuts { Candidate, cut_order }
import ./marks { Mark, Rank }

// A place has a type of its own, so that it can't be taken for a sentence, which is known by an
// Int.
type PlaceId = distinct Int

// A sentence's start, or cut marks where one could start. `id` is its position among the places.
data Place { id: PlaceId, at: Size, sentence: Int?, rank: Int? }

// A [with] at the place `from`. It names `now` as things stand, but would name any of `hidden`
// instead if a sentence started there.
data Link { from: PlaceId, now: PlaceId?, hidden: List<PlaceId> }

// Each place that's to have an [opt], and its number. Past 999, it has none.
type Numbers = Map<PlaceId, Rank?>

// Each place that's to have a [with], and the places that it depends on.
type Needs = Map<PlaceId, List<PlaceId>>

// Returns all the marks. `candidates` has what each sentence is to depend on, and `order` has those
// that are to be optional. Of those, `moved` is the one that she has moved or added.
pub fn renumbered(
  read: Bulletin,
  candidates: [Candidate],
  order: [Int],
  moved: Int?,
) -> List<Mark> {
  places = places_in(read)
  links = links_in(read, places)
  place_of = places.filter(place => place.sentence is not none).map(place => place.id)
  shown = order.map(sentence => place_of[sentence])
  numbers = numbers_for(places, links, shown, moved.map(sentence => place_of[sentence]))

  var needs = Needs()
  for sentence, candidate in candidates {
    if candidate.needs.is_empty() { continue }
    needs[place_of[sentence]] = candidate.needs.map(needed => place_of[needed])
  }

  add_hidden_needs(edit needs, places, links, shown)
  other_marks(read, places)
    + optional_marks(places, numbers)
    + depends_marks(places, needs, numbers)
}

// Puts the turns in order. `shown` has the optional sentences, as she has ordered them.
fn numbers_for(places: [Place], links: [Link], shown: [PlaceId], moved: PlaceId?) -> Numbers {
  leaders = leaders_for(places, links, shown)
  leading = Set.of(leaders.values())
  earlier = cut_order(places.map(place => Candidate { words: 0, rank: place.rank }))
    .map(position => places[position].id)
  turns = merged(earlier.filter(id => leading.has(id)), shown, moved)

  var numbers = Numbers()
  for id, leader in leaders {
    numbers[id] = Rank.of(1 + (turns.find(leader) else panic("each leader has a turn")))
  }

  numbers
}

fn optional_marks(places: [Place], numbers: Numbers) -> List<Mark> {
  numbers.map((id, number) => Mark { at: places[Int(id)].at, kind: :optional(number) })
}

// A [with] that names nothing optional is left out, or it might latch on to a new number.
fn depends_marks(places: [Place], needs: Needs, numbers: Numbers) -> List<Mark> {
  var written = List<Mark>()
  for id, all_needed in needs {
    for needed in all_needed {
      some(some(number)) = numbers.get(needed) else continue
      written.push_unique(Mark { at: places[Int(id)].at, kind: :depends(number) })
    }
  }

  written
}

// Adds what each [with] names, where one end of the link is hidden. Links between two sentences are
// left to `candidates`, since she may just have changed them.
fn add_hidden_needs(edit needs: Needs, places: [Place], links: [Link], shown: [PlaceId]) {
  for link in links {
    if link.now is some(needed) and shown.has(needed) {
      if places[Int(link.from)].sentence is none { needs.get_or_insert(link.from, []).push(needed) }
    } else if link.hidden.first() is some(needed) {
      needs.get_or_insert(link.from, []).push(needed)
    }
  }
}

// A stray [round] or [year] at a place is left out, since it would otherwise take the space between
// two sentences. If there's no space, it belongs to the words before.
fn other_marks(read: Bulletin, places: [Place]) -> List<Mark> {
  taken = Set.of(places.map(place => place.at))
  read.marked.marks.filter(mark => {
    follows_word = Cursor { text: read.marked.text, at: mark.at }.follows(c => not is_blank(c))
    not taken.has(mark.at) or (follows_word and not mark.kind.is_about_cuts())
  })
}

fn places_in(read: Bulletin) -> List<Place> {
  var sentence_at = Map<Size, Int?>()
  for mark in read.marked.marks {
    may_start = Cursor { text: read.marked.text, at: mark.at }.sees(c => not is_blank(c))
    if mark.kind.is_about_cuts() and may_start { sentence_at[mark.at] = none }
  }

  for position, sentence in read.sentences { sentence_at[sentence.span.start] = position }

  var places = List<Place>()
  for (at, sentence) in sentence_at.map((at, sentence) => (at, sentence)).sorted_by(it => it.0) {
    rank = bulletin.rank_at(read.marked, at)
    places.push(Place { id: PlaceId(places.size), at, sentence, rank })
  }

  places
}

fn links_in(read: Bulletin, places: [Place]) -> List<Link> {
  var ranks = places.map(place => if place.sentence is none { none } else { place.rank })
  var links = List<Link>()
  for place in places {
    for mark in read.marked.between(place.at, place.at) {
      :depends(rank) = mark.kind else continue
      var link = Link { from: place.id, now: named(ranks, rank, place.id), hidden: [] }
      for other in places {
        if other.sentence is not none or other.rank != rank { continue }

        // Would the [with] name this one, if a sentence started here?
        ranks[Int(other.id)] = rank
        if named(ranks, rank, place.id) == other.id { link.hidden.push(other.id) }
        ranks[Int(other.id)] = none
      }

      links.push(link)
    }
  }

  links
}

// The place that a [with] at `from` names, if each place has the [opt] that `ranks` gives it.
fn named(ranks: [Int?], rank: Int, from: PlaceId) -> PlaceId? {
  PlaceId(try find_rank(ranks, rank, Int(from)))
}

// The place whose number each [opt] is to have. That's its own, unless the answer to a stop decides
// which of several a [with] names. Those have to go on sharing a number, and so move together.
fn leaders_for(places: [Place], links: [Link], shown: [PlaceId]) -> Map<PlaceId, PlaceId> {
  var leaders = Map<PlaceId, PlaceId>()
  for place in places {
    is_optional = if place.sentence is none { place.rank is not none } else { shown.has(place.id) }
    if is_optional { leaders[place.id] = place.id }
  }

  for link in links {
    for id in link.hidden {
      leaders[id] = link.now
        else (leaders.get(link.hidden[0]) else panic("a link's hidden places all have an [opt]"))
    }
  }

  leaders
}

// Each turn that isn't shown stays just before the next one that she didn't move. One that she has
// moved to the end goes after them all.
fn merged(earlier: [PlaceId], shown: [PlaceId], moved: PlaceId?) -> List<PlaceId> {
  moved_to_end = if shown.last() == moved { moved } else { none }
  var turns: List<PlaceId> = shown
  for step, id in reverse earlier {
    if shown.has(id) { continue }
    next = earlier[step + 1..].first_where(it => it != moved) else moved_to_end
    turns.insert(turns.find_where(it => it == next) else turns.size, id)
  }

  turns
}
