// The script in large type, with a clock. A timed read also measures the presenter's pace.
import icons { Icon }
import widgets/dialog
import ../desk
import ../rules/script { Script, not_timed }
import ../rules/timing { Pace, clock }
import ./reading_script { ReadingScript }

type Stage = ready | reading | finished

pub view Prompter(on.close) {
  // These are held as they were, so that nothing moves under the presenter's eyes.
  var script = desk.fitted
  var pace = desk.pace
  var slot = desk.slot

  var stage = Stage.ready
  var started = Clock.monotonic()
  var elapsed_ms = 0

  live marker = if @stage is :reading { @script.marker_at(@elapsed_ms, @pace) } else { none }
  live current = @marker?.position

  task tick {
    run while @stage is :reading

    loop {
      await sleep(100ms)
      @elapsed_ms = (Clock.monotonic() - @started).ms()
    }
  }

  task follow {
    restart on @current

    Window.scroll_into_view("current-line")
  }

  fn start_or_finish() {
    if @stage is :reading {
      (@stage, @elapsed_ms) = (:finished, (Clock.monotonic() - @started).ms())
    } else {
      (@stage, @elapsed_ms, @started) = (:reading, 0, Clock.monotonic())
    }
  }

  <dialog.Dialog class="prompter dark" aria-label="Read-through" on.close={on.close()}>
    <header>
      <span class="lamp" class.lit={@stage is :reading}>"Reading"</span>
      <div class="clock" role="timer" class.over={@elapsed_ms > 1000 * @slot}>
        <b>{clock(@elapsed_ms / 1000)}</b> " of {clock(@slot)}"
      </div>
      <button class="primary" autofocus on.click={start_or_finish()}>{button_label(@stage)}</button>
      <button class="ghost icon" aria-label="Close" on.click={on.close()}>
        <Icon name={icons.x}/>
      </button>
    </header>
    <div class="progress">
      <div style.width="{min(100.0, F64(@elapsed_ms) / F64(10 * @slot))}%"></div>
    </div>
    <div class="notice" role="status">
      match @stage {
        :ready => <p>{briefing()}</p>
        :reading => <p>
          "The marker in the margin keeps to {@pace} words a minute. Press Finish {finish_at(@script)}."
        </p>
        :finished => <Outcome
          script={@script}
          elapsed_ms={@elapsed_ms}
          on.use={
            desk.set_pace(value)
            on.close()
          }
        />
      }
    </div>
    <div class="text" tabindex="0"><ReadingScript script={@script} marker={@marker}/></div>
  </dialog.Dialog>
}

table button_label(stage: Stage) -> Str {
  :ready    => "Start"
  :reading  => "Finish"
  :finished => "Start again"
}

// Every clip's time is taken off the read, so one that comes last has to play out too.
fn finish_at(script: Script) -> Text {
  ends_with_clip = script.on_air().last() is some(last) and last.sentence.is_clip()
  if ends_with_clip { "when the last clip ends" } else { "on your last word" }
}

fn briefing() -> Text {
  if desk.open_checks == 0 {
    return "Press Start and read aloud, to time it and measure your pace."
  }

  "Press Start and read aloud. You still have {desk.open_checks.with_noun("thing", "things")} to check."
}

view Outcome(script: Script, elapsed_ms: Int, on.use: Pace) {
  clips = if script.clip_seconds > 0 { ", less {clock(script.clip_seconds)} of clips," } else { "" }
  took = "{script.words.with_noun("word", "words")} in {clock(elapsed_ms / 1000)}{clips}"

  if script.has_untimed_clip() {
    <p>"{not_timed}, so your pace can't be measured."</p>
  } else if timing.measure_pace(script.words, elapsed_ms - 1000 * script.clip_seconds)
      is some(measured) {
    <p>"{took} is {measured} words a minute."</p>
    <button class="small" on.click={on.use(measured)}>"Use this pace"</button>
  } else {
    <p>"{took} isn't a pace that anyone reads at. Try reading it right through."</p>
  }
}
