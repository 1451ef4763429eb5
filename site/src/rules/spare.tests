import ./helpers { read }
import ./script { Script }
import ./story_model { Drawn, Story, copy_of, model_cue, model_left, model_made, model_time }
import ./timing { Pace, Slot }

// Two words take a second.
fn ticked(text: Str, slot: Slot) -> Script {
  script.fit(read(text), slot, 120, uses_spare_time: true)
}

// What becomes of each line, and then the running time.
fn outcome(text: Str, slot: Slot) -> Text {
  made = ticked(text, slot)
  states = made.lines.map(line => {
    if line.is_cut { return "cut" }
    if line.is_put_back { "back" } else if line.is_waiting { "waiting" } else { "in" }
  })

  "{states.join(" ")} {timing.clock(made.seconds)}"
}

test "the last cut is tried first, and one that's too long is passed over" {
  text = """
    Rain is due today.
    [opt 3] [clip 0:20 Li]
    [opt 1] Roads are very busy.
    [opt 2] Trains to London are running an hour late.
    """
  expect outcome(text, 8) == "in cut back back 0:08" and ticked(text, 8).fits(8)
  expect outcome(text, 7) == "in cut cut back 0:06"
  expect outcome(text, 5) == "in cut back cut 0:04"
}

test "a cut comes back whole or not at all, even if a part of it is optional too" {
  marks = each("[with 1]", "[opt 3] [with 1]")
  text = """
    Rain is due today.
    [opt 2] [clip 0:20 Li]
    [opt 1] The mayor has resigned. {marks} She leaves in the spring.
    """
  expect outcome(text, 7) == "in cut back back 0:07"
  expect outcome(text, 6) == "in cut cut cut 0:02"
}

test "nothing else is cut to make room, and nothing is put back that wasn't cut" {
  text =
    "Rain is due today. [opt 1] Roads are busy. [opt 2] Trains to London are running an hour late."
  expect outcome(text, 5) == "in back cut 0:04"
  expect outcome(text, 6) == "in cut in 0:06" and ticked(text, 6) == script.fit(read(text), 6, 120)
  expect outcome(text, 8) == "in in in 0:08"
}

test "a cut comes back with its clip, unless that's untimed" {
  lead = "Rain is due today.\n[opt 2] [clip 0:40 Li]\n[opt 1] The mayor has resigned.\n[with 1]"
  expect outcome("{lead} [clip 0:10 Reeve]", 20) == "in cut back back 0:14"
  untimed = "{lead} {each("[clip Reeve]", "[clip 0:10 Reeve", "Here [clip 0:10 Reeve] he is.")}"
  expect ticked(untimed, 20).on_air().map(line => line.position) == [0]
  expect ticked(untimed, 20).seconds == 2 and ticked(untimed, 20).fits(20)
}

test "the cut before one with an untimed clip is still tried" {
  text = "Rain.\n[opt 3] [clip 0:40 Li]\n[opt 2] [clip Reeve]\n[opt 1] Roads are busy."
  expect outcome(text, 20) == "in cut cut back 0:02"
}

test "a sentence that depends on two cuts comes back only if both do" {
  text = """
    Rain is due today.
    [opt 3] [clip 0:20 Li]
    [opt 1] Roads are busy.
    [opt 2] Trains to London are running an hour late.
    [with 1] [with 2] Stay home.
    """
  expect outcome(text, 9) == "in cut back back back 0:09"
  expect outcome(text, 8) == "in cut cut back cut 0:06"
  expect outcome(text, 5) == "in cut back cut cut 0:04"
}

test "a clip that went before its cue comes back only after it" {
  text = """
    Rain is due today.
    [opt 3] [clip 0:20 Li]
    [opt 2] Trains to London are running an hour late.
    [opt 1] [with 2] [clip 0:02 Reeve]
    """
  expect outcome(text, 8) == "in cut back back 0:08"
  expect outcome(text, 7) == "in cut back cut 0:06"
  expect outcome(text, 5) == "in cut cut cut 0:02"
}

test "two sentences that depend on each other come back together" {
  text = "Rain.\n[opt 3] [clip 0:20 Li]\n[opt 1] [with 2] Fog too.\n[opt 2] [with 1] And snow."
  expect outcome(text, 5) == "in cut back back 0:03"
}

expect outcome("", 5) == " 0:00"
expect outcome("[clip 0:06]\n[opt 1] Rain.", 5) == "in cut 0:06"

fn model_fits(story: Story, made: [Int], slot: Int, pace: Int) -> Bool {
  kept = model_left(story, made)
  model_time(story, kept, pace) <= slot and kept.all(at => story[at].kind is not :untimed_clip)
}

// The cuts are made as they are with the box off, and then each is tried once, the last one first.
fn model_kept(story: Story, slot: Int, pace: Int) -> List<Int> {
  var made = model_made(story, slot, pace)
  if model_fits(story, made, slot, pace) {
    for step in reverse 0..made.size {
      cut = made.remove(step)
      if not model_fits(story, made, slot, pace) { made.insert(step, cut) }
    }
  }

  model_left(story, made)
}

// Few drawn stories leave any time spare, so each is also tried with no flags and a long last cut.
fn with_long_cut(story: Story) -> Story {
  long = Drawn { kind: :clip, length: 9, rank: 3, goes_with: [], gap_above: :heading }
  [long] + story[..min(story.size, 6)].map(item => Drawn {
    ..item,
    kind: if item.kind is :titled_words { :words } else { item.kind },
    length: 1 + item.length / 3,
    rank: item.rank else 2,
    gap_above: :heading,
  })
}

test "in every slot, spare time brings back what a plain model does, and harms nothing" (
  first: Story,
  pace: Pace,
) {
  for story in [first, with_long_cut(first)] {
    drawn = read(copy_of(story))
    for slot in 5..=25 {
      (off, on) =
        (script.fit(drawn, slot, pace), script.fit(drawn, slot, pace, uses_spare_time: true))
      kept = on.on_air().map(line => line.position)
      expect kept == model_kept(story, slot, pace)
      expect on.seconds == model_time(story, kept, pace) and on.fits(slot) == off.fits(slot)
      expect kept.all(at => kept.has(model_cue(story, at) else at))
      for at, line in on.lines {
        expect off.lines[at].is_cut == (line.is_cut or line.is_put_back)
        expect line.is_waiting == off.lines[at].is_waiting
          and not (line.is_cut and line.is_put_back)
      }
    }
  }
}
