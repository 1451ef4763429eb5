// A bulletin that's been cut to fit its slot, and timed.
import ./bulletin { Bulletin, Sentence }
import ./cues
import ./cuts
import ./endings
import ./spare
import ./timing { Pace, Slot, clock }

pub const not_timed = "Clip not timed"

// `place` is where an optional sentence stands in the cut order, from 1. `starts_at` is in seconds.
// A line is waiting if it would have been cut in its turn, but for a flag. One that's put back
// was cut, but is read in spare time. Sentences and clips are numbered separately, from 1.
pub data Line {
  key position: Int,
  number: Int,
  sentence: Sentence,
  place: Int?,
  is_cut: Bool,
  is_waiting: Bool,
  is_put_back: Bool,
  starts_at: Int,
}

pub fn Line.label(self) -> Text {
  "{if @sentence.is_clip() { "clip" } else { "sentence" }} {@number}"
}

// `seconds` includes `clip_seconds`.
pub data Script {
  lines: List<Line>,
  order: List<Int>,
  words: Size,
  clip_seconds: Size,
  seconds: Int,
  uncut_seconds: Int,
}

pub fn fit(read: Bulletin, slot: Slot, pace: Pace, uses_spare_time: Bool = false) -> Script {
  claim result.lines.size == read.sentences.size
  claim every at, line in result.lines {
    line.sentence == read.sentences[at] and (not line.is_cut or line.sentence.cut.is_marked())
  }

  // Nothing is read without a sentence that it depends on.
  claim every line in result.lines {
    line.is_cut
      or every needed in line.sentence.cut.needs { result.lines.get(needed)?.is_cut != true }
  }

  // No sentence is cut while a stop in it, or its end, is in doubt.
  claim every at, line in result.lines { not line.is_cut or endings.in_doubt(read, at).is_empty() }

  // No clip is played after its cue has been cut.
  claim every cue, above in result.lines {
    every clip, below in result.lines {
      if cues.is_cue(read.sentences, cue, clip) and above.is_cut { below.is_cut }
    }
  }

  // The script is shown as overrunning only once every optional sentence has gone or is waiting.
  claim result.seconds <= slot or every line in result.lines {
    line.is_cut or line.is_waiting or line.sentence.cut.rank is none
  }

  // The time that's shown is the time of the lines that are kept.
  claim result.words
    == result.lines.sum(line => if line.is_cut { 0 } else { line.sentence.cut.words })
  claim result.clip_seconds
    == result.lines.sum(line => if line.is_cut { 0 } else { line.sentence.cut.clip_seconds })
  spec speaking = result.seconds - result.clip_seconds
  claim (speaking - 1) * pace < result.words * 60 <= speaking * pace

  // A bulletin that's shown as fitting does fit, with every kept clip played in full.
  claim if result.fits(slot) { result.words * 60 <= (slot - result.clip_seconds) * pace }

  // The cuts are those that cuts.stet chooses for all of the slot, less any that are put back.
  spec chosen = cuts.fit(read.candidates(), slot, pace, flagged: flagged(read))
  claim every at, line in result.lines {
    line.is_cut == (chosen.gone.has(at) and not line.is_put_back)
      and line.is_waiting == chosen.waiting.has(at)
  }

  // Only what was cut is put back, and only if she asks. So `chosen` is what goes with the box off.
  claim every at, line in result.lines {
    if line.is_put_back { uses_spare_time and chosen.gone.has(at) }
  }

  // Ticking the box never makes a bulletin overrun, and nothing is put back beside an untimed clip.
  claim (result.seconds <= slot) == cuts.fits(read.candidates(), chosen.gone, slot, pace)
  claim every line in result.lines { not line.is_put_back or result.fits(slot) }

  // A cut isn't trimmed: what went with another stays out only while one that it depends on does.
  claim every step, at in chosen.gone {
    if result.lines[at].is_cut and cuts.is_orphan(read.sentences[at].cut, chosen.gone[..step]) {
      any needed in read.sentences[at].cut.needs { result.lines.get(needed)?.is_cut == true }
    }
  }

  candidates = read.candidates()
  first = cuts.fit(candidates, slot, pace, flagged: flagged(read))
  gone = if uses_spare_time {
    spare.put_back(candidates, first.gone, untimed(read), slot, pace)
  } else {
    copy first.gone
  }

  order = cuts.cut_order(candidates)
  var lines = List<Line>(), ticks_before = 0, clips_before = 0
  for position, sentence in read.sentences {
    invariant lines.size == position and every at, line in lines {
      line.sentence == read.sentences[at]
        and line.is_cut == gone.has(at)
        and line.is_waiting == first.waiting.has(at)
        and line.is_put_back == (first.gone.has(at) and not gone.has(at))
    }

    is_cut = gone.has(position)
    place = order.find(position).map(at => at + 1)
    lines.push(Line {
      position,
      number: 1 + if sentence.is_clip() { clips_before } else { position - clips_before },
      sentence,
      place,
      is_cut,
      is_waiting: first.waiting.has(position),
      is_put_back: not is_cut and first.gone.has(position),
      starts_at: ticks_before / pace,
    })

    if sentence.is_clip() { clips_before += 1 }
    if not is_cut { ticks_before += sentence.cut.ticks(pace) }
  }

  // spare.stet says that no cut is trimmed by positions, and the claim says it by lines.
  prove every at in gone { lines.get(at)?.is_cut == true }
  prove every step, at in first.gone {
    if lines[at].is_cut and cuts.is_orphan(candidates[at], first.gone[..step]) {
      cuts.is_orphan(read.sentences[at].cut, gone)
    }
  }

  Script {
    lines,
    order,
    words: cuts.count_words(candidates, gone),
    clip_seconds: cuts.count_clip_seconds(candidates, gone),
    seconds: cuts.running_time(candidates, gone, pace),
    uncut_seconds: cuts.running_time(candidates, [], pace),
  }
}

// The sentences whose cuts have to wait for the producer: those with a stop or an end in doubt, and
// the cues that a cut could part from their clips.
fn flagged(read: Bulletin) -> List<Int> {
  claim every at in 0..read.sentences.size {
    result.has(at) or endings.in_doubt(read, at).is_empty()
  }

  claim every pair: cues.Cued {
    if cues.is_cue(read.sentences, pair.cue, pair.clip) {
      result.has(pair.cue) or cues.go_together(read.candidates(), pair)
    }
  }

  endings.sentences_in_doubt(read) + cues.at_risk(read).map(pair => pair.cue)
}

fn untimed(read: Bulletin) -> List<Int> {
  claim every at: Int {
    result.has(at) == (read.sentences.get(at)?.has_untimed_clip() == true)
  }

  var found = List<Int>()
  for at, sentence in read.sentences {
    if sentence.has_untimed_clip() { found.push(at) }
  }

  found
}

pub fn Script.is_silent(self) -> Bool { @seconds == 0 and not @has_untimed_clip() }

pub fn Script.has_untimed_clip(self) -> Bool {
  @lines.any(line => not line.is_cut and line.sentence.has_untimed_clip())
}

// The page says "Fits" only if this is true.
pub fn Script.fits(self, slot: Slot) -> Bool {
  claim result
    == (@seconds <= slot and every line in @lines {
      line.is_cut or every phrase in line.sentence.phrases {
        phrase.meaning is not :stray_clip
          and (if phrase.meaning is :clip(clip) { clip.length is not none })
      }
    })

  @seconds <= slot and not @has_untimed_clip()
}

// The lines that are read. If a story's first sentence is cut, the next one takes its heading.
pub fn Script.on_air(self) -> List<Line> {
  claim result.map(line => line.sentence.phrases)
    == @lines.filter(line => not line.is_cut).map(line => line.sentence.phrases)

  var kept = List<Line>(), heading: Text? = none
  for line in @lines {
    if line.sentence.heading is not none { heading = line.sentence.heading }
    if line.is_cut { continue }
    kept.push(Line { ..line, sentence: Sentence { ..line.sentence, heading: heading.take() } })
  }

  kept
}

// The line that's on air, and the time until it ends, rounded up.
pub data Marker { position: Int, seconds_left: Int }

pub fn Script.marker_at(self, elapsed_ms: Int, pace: Pace) -> Marker? {
  var ticks = 0
  for line in @lines {
    if line.is_cut { continue }
    ticks += line.sentence.cut.ticks(pace)
    seconds_left = (ticks * 1000 - elapsed_ms * pace).ceil_div(1000 * pace)
    if seconds_left > 0 { return Marker { position: line.position, seconds_left } }
  }

  none
}

// The places in the cut order of the sentences that this one goes with.
pub fn Script.places_needed(self, line: Line) -> List<Int> {
  line.sentence.cut.needs.filter_map(at => @lines[at].place)
}

// This line and all that depend on it, however indirectly.
pub fn Script.cut_with(self, line: Line) -> List<Line> {
  require 0 <= line.position < @lines.size

  cuts.taken_by(@lines.map(it => it.sentence.cut), [line.position]).map(at => @lines[at])
}

pub fn Script.as_text(self) -> Text {
  var text = ""
  for line in @on_air() {
    if line.sentence.heading is some(heading) {
      text.add(if heading.is_empty() { "\n" } else { "\n[{heading}]\n" })
    }

    if line.sentence.clip() is some(clip) { text.add(clip.as_text()) }
    for phrase in line.sentence.phrases {
      text.add(phrase.spoken)
      if phrase.guide() is some(guide) { text.add(" ({guide.entry.sounds_like})") }
    }

    text.add("\n")
  }

  warning = if @has_untimed_clip() { " [{not_timed}]" } else { "" }
  "{text.trim_start()}\n[Runs {clock(@seconds)}]{warning}\n"
}
