// Drawn stories of sentences and clips, and a plain model of their cues and cuts. It's written from
// README.md's rules, shares nothing with the page, and tries each cut to see what it takes.

pub type Number = Int where 1 <= it <= 3
pub type Length = Int where 1 <= it <= 9
pub type Numbers = List<Number> where it.size <= 2
pub type Kind = words | titled_words | clip | untimed_clip | signs
pub type Gap = line | blank | heading
pub data Drawn { kind: Kind, length: Length, rank: Number?, goes_with: Numbers, gap_above: Gap }
pub type Story = List<Drawn> where it.size <= 7

// The first three end in a stop.
const signs: List<Text> = [". . .", "…", "(?)", "***", ">>", "---", "* * *", "–", "“”"]

pub fn copy_of(story: Story) -> Text {
  var text = ""
  for item in story {
    text.add(match item.gap_above {
      :line => "\n"
      :blank => "\n\n"
      :heading => "\n# Next\n"
    })

    if item.rank is some(rank) { text.add("[opt {rank}] ") }
    for number in item.goes_with { text.add("[with {number}] ") }
    text.add(match item.kind {
      :words => "Ask Jo Li{" now".repeat(item.length)}."
      :titled_words => "Ask Mr. Li{" now".repeat(item.length)}."
      :clip => "[clip {item.length}s Dr. Li | in 1984]"
      :untimed_clip => "[clip Li]"
      :signs => signs[item.length - 1]
    })
  }

  text
}

pub fn model_cue(story: Story, clip: Int) -> Int? {
  if story[clip].kind is not :clip | :untimed_clip { return none }
  cue = try story[..clip].find_last_where(it => it.kind is :words | :titled_words)
  if story[cue + 1..clip + 1].any(it => it.gap_above is :heading) { none } else { cue }
}

fn model_needs(story: Story, at: Int) -> List<Int> {
  nearest_first =
    List.filled_by(at, it => at - 1 - it) + List.filled_by(story.size - at - 1, it => at + 1 + it)
  story[at].goes_with.filter_map(
    number => nearest_first.first_where(it => story[it].rank == number)
  )
}

pub fn model_cut(story: Story, first: Int) -> List<Int> {
  var taken: List<Int> = if story[first].rank is none { [] } else { [first] }
  for _ in story {
    for at in 0..story.size {
      if model_needs(story, at).any(it => taken.has(it)) { taken.push_unique(at) }
    }
  }

  taken
}

pub fn model_flags(story: Story) -> List<(Int, Int)> {
  all_cuts = List.filled_by(story.size, at => model_cut(story, at))
  List.filled_by(story.size, at => at).filter_map(clip => {
    cue = try model_cue(story, clip)
    if all_cuts.any(taken => taken.has(cue) and not taken.has(clip)) { (cue, clip) } else { none }
  })
}

// A title's stop is flagged, and so is a line with no stop above an unmarked one.
fn model_has_doubt(story: Story, at: Int) -> Bool {
  if story[at].kind is :titled_words { return true }
  next = story.get(at + 1) else return false
  is_unmarked = next.rank is none and model_needs(story, at + 1).is_empty()
  story[at].kind is :signs
    and story[at].length > 3
    and next.gap_above is :line
    and next.kind is not :clip | :untimed_clip
    and is_unmarked
}

pub fn model_time(story: Story, kept: [Int], pace: Int) -> Int {
  words =
    kept.sum(at => if story[at].kind is :words | :titled_words { story[at].length + 3 } else { 0 })
  (words * 60 + pace - 1) / pace
    + kept.sum(at => if story[at].kind is :clip { story[at].length } else { 0 })
}

pub fn model_left(story: Story, made: [Int]) -> List<Int> {
  taken = made.flat_map(cut => model_cut(story, cut))
  List.filled_by(story.size, at => at).filter(at => not taken.has(at))
}

// The optional sentences that go in their own turns, in order.
pub fn model_made(story: Story, slot: Int, pace: Int) -> List<Int> {
  flagged = model_flags(story).map(pair => pair.0)
  var made = List<Int>()
  for turn in 1..=3 {
    for at in reverse 0..story.size {
      kept = model_left(story, made)
      if story[at].rank != turn or model_time(story, kept, pace) <= slot { continue }
      taken = model_cut(story, at)
      if taken.any(it => flagged.has(it) or model_has_doubt(story, it)) { continue }
      if kept.has(at) { made.push(at) }
    }
  }

  made
}
