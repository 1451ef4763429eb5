import ./helpers { read }
import ./marking
import ./problems
import ./script
import ./story_model {
  Story, copy_of, model_cue, model_cut, model_flags, model_left, model_made, model_time,
}
import ./timing { Pace }

fn flags(text: Str) -> List<(Int, Int)> { at_risk(read(text)).map(it => (it.cue, it.clip)) }

test "a cue is the nearest sentence above, past blank lines and clips but not past a heading" {
  expect flags("[opt] One. [opt] Two.\n\n[clip 5s]\n\n\n[clip]\nThree.") == [(1, 2), (1, 3)]
  expect flags("[opt] One.\n" + each("# Sport\n", "# Sport\n\n", "# \n") + "[clip 5s]").is_empty()
  expect flags("[opt] One.\n[with 1] [clip 5s]\n# Sport\n[clip 5s]") == [(0, 1)]
  expect flags("[opt] [clip 5s]\n[clip 5s]\n[opt] One.").is_empty()
}

test "a stray clip has a cue too, and is no cue itself" {
  stray = each(" [clip 5s]", "\n[clip 5s", "\n- [clip 5s]")
  expect flags("[opt] One.{stray}\n[clip 5s]") == [(0, 1), (0, 2)]
  expect flags("[opt] One.\n[clip 5s] Two.") == [(0, 1)]
}

test "signs are no cue even if they're spoken, but a digit is" {
  sign = each("+++", "&", "▶\u{fe0f}")
  expect flags("[opt] One.\n[opt] {sign}\n[clip 5s]") == [(0, 2)]
  expect flags("[opt] One.\n{sign} [clip 5s]\n[clip 5s]") == [(0, 1), (0, 2)]
  expect flags("[opt] One.\n[opt] {sign} 2\n[clip 5s]") == [(1, 2)]
}

test "a clip that's earlier in the order still has to go with its cue" {
  before = read("[opt 2] One.\n[opt 1] [clip 5s]")
  expect marking.cut_clip_too(before, at_risk(before)[0])
    == "[opt 2] One.\n[opt 1] [with 2] [clip 5s]"
}

type ShortSlot = Int where 5 <= it <= 25

test "the flags, the cuts and the time are those of a plain model" (
  story: Story,
  slot: ShortSlot,
  pace: Pace,
) {
  drawn = read(copy_of(story))
  listed = problems.find(drawn).filter_map(it => it.cued).map(it => (it.cue, it.clip))
  expect listed == model_flags(story)

  made = script.fit(drawn, slot, pace)
  kept = made.on_air().map(line => line.position)
  expect kept == model_left(story, model_made(story, slot, pace))
  expect made.seconds == model_time(story, kept, pace)
  expect kept.all(at => kept.has(model_cue(story, at) else at))
  expect made.fits(slot)
    == (made.seconds <= slot and kept.all(at => story[at].kind is not :untimed_clip))
}

test "Cut the clip too settles its flag, raises none, and changes only what the clip depends on" (
  story: Story,
) {
  before = read(copy_of(story))
  for pair in at_risk(before) {
    after = read(marking.cut_clip_too(before, pair))
    expect at_risk(after).all(it => it != pair and at_risk(before).has(it))
    expect after.marked.text == before.marked.text
    expect cuts.cut_order(after.candidates()) == cuts.cut_order(before.candidates())
    for at, was in before.candidates() {
      needs = after.sentences[at].cut.needs
      expect if at == pair.clip { needs[..was.needs.size] == was.needs } else { needs == was.needs }
    }

    // The clip goes with nothing that wouldn't have taken it or its cue.
    for needed in after.sentences[pair.clip].cut.needs {
      expect model_cut(story, needed).any(it => it == pair.cue or it == pair.clip)
    }
  }
}
