import ./helpers { read }
import ./marking
import ./problems
import ./script
import ./timing { Pace }

fn flags(text: Str) -> List<(Int, Int)> { at_risk(read(text)).map(it => (it.cue, it.clip)) }

test "a cue is the nearest sentence above, past blank lines and clips but not past a heading" {
  expect flags("[opt] One. [opt] Two.\n\n[clip 5s]\n\n\n[clip]\nThree.") == [(1, 2), (1, 3)]
  expect flags("[opt] One.\n" + each("# Sport\n", "# Sport\n\n", "# \n") + "[clip 5s]").is_empty()
  expect flags("[opt] One.\n[with 1] [clip 5s]\n# Sport\n[clip 5s]") == [(0, 1)]
  expect flags("[opt] [clip 5s]\n[clip 5s]\n[opt] One.").is_empty()
}

test "a stray clip has a cue too, and is no cue itself" {
  stray = each(" [clip 5s]", "\n[clip 5s", "\n- [clip 5s]")
  expect flags("[opt] One.{stray}\n[clip 5s]") == [(0, 1), (0, 2)]
  expect flags("[opt] One.\n[clip 5s] Two.") == [(0, 1)]
}

test "signs are no cue even if they're spoken, but a digit is" {
  sign = each("+++", "&", "▶\u{fe0f}")
  expect flags("[opt] One.\n[opt] {sign}\n[clip 5s]") == [(0, 2)]
  expect flags("[opt] One.\n{sign} [clip 5s]\n[clip 5s]") == [(0, 1), (0, 2)]
  expect flags("[opt] One.\n[opt] {sign} 2\n[clip 5s]") == [(1, 2)]
}

test "a clip that's earlier in the order still has to go with its cue" {
  before = read("[opt 2] One.\n[opt 1] [clip 5s]")
  expect marking.cut_clip_too(before, at_risk(before)[0])
    == "[opt 2] One.\n[opt 1] [with 2] [clip 5s]"
}

type Number = Int where 1 <= it <= 3
type Length = Int where 1 <= it <= 9
type Numbers = List<Number> where it.size <= 2
type Kind = words | titled_words | clip | untimed_clip | signs
type Gap = line | blank | heading
data Drawn { kind: Kind, length: Length, rank: Number?, goes_with: Numbers, gap_above: Gap }
type Story = List<Drawn> where it.size <= 7
type ShortSlot = Int where 5 <= it <= 25

// The first three end in a stop.
const signs: List<Text> = [". . .", "…", "(?)", "***", ">>", "---", "* * *", "–", "“”"]

fn copy_of(story: Story) -> Text {
  var text = ""
  for item in story {
    text.add(match item.gap_above {
      :line => "\n"
      :blank => "\n\n"
      :heading => "\n# Next\n"
    })

    if item.rank is some(rank) { text.add("[opt {rank}] ") }
    for number in item.goes_with { text.add("[with {number}] ") }
    text.add(match item.kind {
      :words => "Ask Jo Li{" now".repeat(item.length)}."
      :titled_words => "Ask Mr. Li{" now".repeat(item.length)}."
      :clip => "[clip {item.length}s Dr. Li | in 1984]"
      :untimed_clip => "[clip Li]"
      :signs => signs[item.length - 1]
    })
  }

  text
}

// The model is written from the ticket's words, and tries each cut to see what it takes.
fn model_cue(story: Story, clip: Int) -> Int? {
  if story[clip].kind is not :clip | :untimed_clip { return none }
  cue = try story[..clip].find_last_where(it => it.kind is :words | :titled_words)
  if story[cue + 1..clip + 1].any(it => it.gap_above is :heading) { none } else { cue }
}

fn model_needs(story: Story, at: Int) -> List<Int> {
  nearest_first =
    List.filled_by(at, it => at - 1 - it) + List.filled_by(story.size - at - 1, it => at + 1 + it)
  story[at].goes_with.filter_map(
    number => nearest_first.first_where(it => story[it].rank == number)
  )
}

fn model_cut(story: Story, first: Int) -> List<Int> {
  var taken: List<Int> = if story[first].rank is none { [] } else { [first] }
  for _ in story {
    for at in 0..story.size {
      if model_needs(story, at).any(it => taken.has(it)) { taken.push_unique(at) }
    }
  }

  taken
}

fn model_flags(story: Story) -> List<(Int, Int)> {
  all_cuts = List.filled_by(story.size, at => model_cut(story, at))
  List.filled_by(story.size, at => at).filter_map(clip => {
    cue = try model_cue(story, clip)
    if all_cuts.any(taken => taken.has(cue) and not taken.has(clip)) { (cue, clip) } else { none }
  })
}

// A title's stop is flagged, and so is a line with no stop above an unmarked one.
fn model_has_doubt(story: Story, at: Int) -> Bool {
  if story[at].kind is :titled_words { return true }
  next = story.get(at + 1) else return false
  is_unmarked = next.rank is none and model_needs(story, at + 1).is_empty()
  story[at].kind is :signs
    and story[at].length > 3
    and next.gap_above is :line
    and next.kind is not :clip | :untimed_clip
    and is_unmarked
}

fn model_time(story: Story, kept: [Int], pace: Int) -> Int {
  words =
    kept.sum(at => if story[at].kind is :words | :titled_words { story[at].length + 3 } else { 0 })
  (words * 60 + pace - 1) / pace
    + kept.sum(at => if story[at].kind is :clip { story[at].length } else { 0 })
}

fn model_left(story: Story, made: [Int]) -> List<Int> {
  taken = made.flat_map(cut => model_cut(story, cut))
  List.filled_by(story.size, at => at).filter(at => not taken.has(at))
}

fn model_fits(story: Story, made: [Int], slot: Int, pace: Int) -> Bool {
  kept = model_left(story, made)
  model_time(story, kept, pace) <= slot and kept.all(at => story[at].kind is not :untimed_clip)
}

fn model_kept(story: Story, slot: Int, pace: Int, uses_spare_time: Bool = false) -> List<Int> {
  flagged = model_flags(story).map(pair => pair.0)
  var made = List<Int>()
  for turn in 1..=3 {
    for at in reverse 0..story.size {
      kept = model_left(story, made)
      if story[at].rank != turn or model_time(story, kept, pace) <= slot { continue }
      taken = model_cut(story, at)
      if taken.any(it => flagged.has(it) or model_has_doubt(story, it)) { continue }
      if kept.has(at) { made.push(at) }
    }
  }

  if uses_spare_time and model_fits(story, made, slot, pace) {
    for step in reverse 0..made.size {
      cut = made.remove(step)
      if not model_fits(story, made, slot, pace) { made.insert(step, cut) }
    }
  }

  model_left(story, made)
}

test "the flags, the cuts and the time are those of a plain model" (
  story: Story,
  slot: ShortSlot,
  pace: Pace,
) {
  drawn = read(copy_of(story))
  listed = problems.find(drawn).filter_map(it => it.cued).map(it => (it.cue, it.clip))
  expect listed == model_flags(story)

  made = script.fit(drawn, slot, pace)
  kept = made.on_air().map(line => line.position)
  expect kept == model_kept(story, slot, pace) and made.seconds == model_time(story, kept, pace)
  expect kept.all(at => kept.has(model_cue(story, at) else at))
  expect made.fits(slot)
    == (made.seconds <= slot and kept.all(at => story[at].kind is not :untimed_clip))
}

// Few drawn stories leave any time spare, so each is also tried with no flags and a long last cut.
fn with_long_cut(story: Story) -> Story {
  long = Drawn { kind: :clip, length: 9, rank: 3, goes_with: [], gap_above: :heading }
  [long] + story[..min(story.size, 6)].map(item => Drawn {
    ..item,
    kind: if item.kind is :titled_words { :words } else { item.kind },
    length: 1 + item.length / 3,
    rank: item.rank else 2,
    gap_above: :heading,
  })
}

test "in every slot, spare time brings back what a plain model does, and harms nothing" (
  first: Story,
  pace: Pace,
) {
  for story in [first, with_long_cut(first)] {
    drawn = read(copy_of(story))
    for slot in 5..=25 {
      (off, on) =
        (script.fit(drawn, slot, pace), script.fit(drawn, slot, pace, uses_spare_time: true))
      kept = on.on_air().map(line => line.position)
      expect kept == model_kept(story, slot, pace, uses_spare_time: true)
      expect on.seconds == model_time(story, kept, pace) and on.fits(slot) == off.fits(slot)
      expect kept.all(at => kept.has(model_cue(story, at) else at))
      for at, line in on.lines {
        expect off.lines[at].is_cut == (line.is_cut or line.is_put_back)
        expect line.is_waiting == off.lines[at].is_waiting
          and not (line.is_cut and line.is_put_back)
      }
    }
  }
}

test "Cut the clip too settles its flag, raises none, and changes only what the clip depends on" (
  story: Story,
) {
  before = read(copy_of(story))
  for pair in at_risk(before) {
    after = read(marking.cut_clip_too(before, pair))
    expect at_risk(after).all(it => it != pair and at_risk(before).has(it))
    expect after.marked.text == before.marked.text
    expect cuts.cut_order(after.candidates()) == cuts.cut_order(before.candidates())
    for at, was in before.candidates() {
      needs = after.sentences[at].cut.needs
      expect if at == pair.clip { needs[..was.needs.size] == was.needs } else { needs == was.needs }
    }

    // The clip goes with nothing that wouldn't have taken it or its cue.
    for needed in after.sentences[pair.clip].cut.needs {
      expect model_cut(story, needed).any(it => it == pair.cue or it == pair.clip)
    }
  }
}
