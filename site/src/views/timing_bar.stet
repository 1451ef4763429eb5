// How long the bulletin runs, against its slot and at the presenter's pace.
import ../desk
import ../rules/script { Line, not_timed }
import ../rules/timing { Pace, Slot, clock }

pub view TimingBar() {
  live spare = desk.slot - desk.fitted.seconds

  <section class="timing" aria-label="Timing" class.over={not desk.fitted.fits(desk.slot)}>
    <div class="estimate">
      <strong id="runs">{clock(desk.fitted.seconds)}</strong>
      <div role="status">
        <b id="verdict">{verdict(@spare)}</b>
        if @spare < 0 and desk.fitted.has_untimed_clip() { <b>{not_timed}</b> }
        <small id="summary">{summary(@spare)}</small>
      </div>
    </div>
    <Timeline/>
    <SlotField/>
    <PaceField/>
  </section>
}

fn verdict(spare: Int) -> Text {
  if desk.fitted.lines.is_empty() { return "Nothing to read yet" }
  if desk.fitted.fits(desk.slot) {
    return if spare == 0 { "Fits exactly" } else { "Fits, {clock(spare)} to spare" }
  }

  if spare < 0 { "Over by {clock(-spare)}" } else { not_timed }
}

fn summary(spare: Int) -> Text {
  words = desk.fitted.words.with_noun("word", "words")
  cut = desk.fitted.lines.count(line => line.is_cut)
  waiting = desk.fitted.lines.count(line => line.is_waiting)
  if spare < 0 and waiting > 0 { return "{words}, {waiting.with_noun("cut", "cuts")} waiting" }
  if spare < 0 { return "{words}, nothing optional left" }
  if cut == 0 { return "{words}, no cuts" }
  made = "{words}, {cut.with_noun("cut", "cuts")} from {clock(desk.fitted.uncut_seconds)}"
  if waiting > 0 { "{made}, {waiting} waiting" } else { made }
}

// Each sentence or clip is a block as wide as it is long. Those that were cut are at the end.
view Timeline() {
  live room = F64(desk.slot * desk.pace)
  live total = max(@room, F64(desk.fitted.lines.sum(line => line.sentence.cut.ticks(desk.pace))))

  <div class="timeline" role="img" aria-label="The sentences against a slot of {clock(desk.slot)}">
    <div class="track">
      for line in desk.fitted.lines.sorted_by(line => line.is_cut) {
        <div
          class="block"
          role="presentation"
          class.clip={line.sentence.is_clip()}
          class.optional={line.sentence.cut.is_marked()}
          class.cut={line.is_cut}
          style.width="{percent(F64(line.sentence.cut.ticks(desk.pace)), @total)}%"
          data-tip={line.sentence.opening()}
          on.click={desk.show_line(line)}
        >
          if line.place is some(place) { "{place}" }
        </div>
      }
    </div>
    <div class="slot-line" style.width="{percent(@room, @total)}%">
      <span>{clock(desk.slot)}</span>
    </div>
  </div>
}

fn percent(part: F64, whole: F64) -> F64 { (10_000.0 * part / whole).round() / 100.0 }

view SlotField() {
  <Setting
    name="Slot"
    unit="min:sec"
    shown={clock(desk.slot)}
    advice="Give a time from 0:05 to 60:00."
    accepts={typed => timing.read_slot(typed) is not none}
    on.set={desk.set_slot(timing.read_slot(value) else return)}
  >
    <input
      type="range"
      aria-label="Slot in seconds"
      min="5"
      max={(2 * desk.fitted.uncut_seconds).clamp(120, 3600)}
      value={Int(desk.slot)}
      on.input={desk.set_slot(Slot.of(value) else return)}
    />
  </Setting>
}

view PaceField() {
  <Setting
    name="Pace"
    unit="words a min"
    shown="{desk.pace}"
    advice="Give a pace from 80 to 260."
    accepts={typed => timing.read_pace(typed) is not none}
    on.set={desk.set_pace(timing.read_pace(value) else return)}
  >
    <input
      type="range"
      aria-label="Pace in words a minute"
      min="80"
      max="260"
      value={Int(desk.pace)}
      on.input={desk.set_pace(Pace.of(value) else return)}
    />
  </Setting>
}

// What's typed takes effect as soon as it makes sense. If it never does, the field goes back.
view Setting(
  name: Str,
  unit: Str,
  shown: Str,
  advice: Str,
  accepts: fn(Str) -> Bool,
  on.set: Text,
  children: view(),
) {
  var typed: Text? = none
  var before_typing = ""
  live is_wrong = @typed is some(text) and not accepts(text)

  <div class="setting">
    <label>
      <b>{name}</b>
      <input
        aria-label={name}
        aria-invalid={@is_wrong}
        value={@typed else Text(shown)}
        on.input={
          if @typed is none { @before_typing = shown }
          @typed = value
          on.set(if accepts(value) { value } else { @before_typing })
        }
        on.blur={@typed = none}
        on.keydown.enter={if not @is_wrong { @typed = none }}
      />
      <small>{unit}</small>
    </label>
    if @is_wrong { <small class="danger" role="alert">{advice}</small> } else { children() }
  </div>
}
