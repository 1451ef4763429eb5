// What opens under a phrase in the script: its original, and the other ways to read it.
import icons { Icon }
import widgets/floating
import ../desk
import ../recognisers/readings { Readings }
import ../rules/faults { fault_in }
import ../rules/phrases { Phrase }
import ./station_dialog

pub view PhraseCard(phrase: Phrase, on.close) {
  task close_on_press_outside {
    await Window.wait_for_press_outside("#phrase-card, .phrase")
    await on.close()
  }

  <floating.Panel
    id="phrase-card"
    anchor={:element("#open-phrase")}
    placement={floating.Placement { gap: 8 }}
    on.placed={Window.focus("phrase-card-body")}
  >
    <div id="phrase-card-body" class="body" role="dialog" aria-label="Phrase" tabindex="-1">
      <header>
        <div><small>"In the copy"</small><code id="original">{phrase.written}</code></div>
        <button
          class="ghost small"
          on.click={
            on.close()
            desk.edit_at(desk.read.marked.in_copy(phrase.span).end)
          }
        >
          <Icon name={icons.pencil}/>"Edit"
        </button>
      </header>
      match phrase.meaning {
        :spelled(readings) => {
          if phrase.is_unsettled() {
            <p>"Which is right? The script uses the first until you choose."</p>
          }
          <Choices phrase={phrase} readings={readings}/>
          <Rounding phrase={phrase}/>
        }
        :named(guide) => {
          <p>"The station list says " <span class="guide">{guide.entry.sounds_like}</span></p>
          <button
            class="small"
            on.click={
              on.close()
              station_dialog.open_to_edit(guide.entry)
            }
          >
            "Change it"
          </button>
        }
        else => if fault_in(phrase) is some(fault) { <p>{fault.reason()}</p> }
      }
    </div>
  </floating.Panel>
}

// While a phrase is in doubt, no reading shows as chosen, though the script has the best guess.
pub view Choices(phrase: Phrase, readings: Readings) {
  <div class="choices" role="group" aria-label="Readings of {phrase.written}">
    for reading in readings.all {
      is_used = phrase.reading()?.sense == reading.sense
      <button
        class="plain choice"
        class.guess={is_used and phrase.is_unsettled()}
        aria-pressed={is_used and not phrase.is_unsettled()}
        on.click={if readings.all.size > 1 { desk.choose(phrase, reading.sense) }}
      >
        <span>{reading.words}</span>
        if readings.all.size > 1 {
          <small>{reading.sense.label}</small>
        }
      </button>
    }
  </div>
}

view Rounding(phrase: Phrase) {
  rounded = phrase.reading()?.rounded else return

  <label class="rounding">
    <input
      type="checkbox"
      role="switch"
      aria-label="Round it"
      checked={phrase.is_rounded}
      on.change={desk.set_rounding(phrase, checked)}
    />
    <span>"Round it to “{rounded}”"</span>
  </label>
}
