import icons { Icon }
import extra/panes { Pane, Panes }
import widgets/toasts
import widgets/tooltips
import ./checks { Checks }
import ./copy_pane { CopyPane }
import ./cut_order { CutOrder }
import ./desk
import ./handout { Printout }
import ./prompter { Prompter }
import ./script_pane { ScriptPane }
import ./station_dialog { StationDialog }
import ./timing_bar { TimingBar }
import ./unlisted { Unlisted }

const layout = [
  Pane { label: "Copy", size: 380, least: 240 },
  Pane { label: "Script", least: 340 },
  Pane { label: "Decisions", size: 330, least: 260, collapses: true },
]

view Page() {
  var is_reading = false

  <div class="app">
    <header class="masthead">
      <h1><Icon name={icons.mic_vocal}/>"Read Aloud"</h1>
      <button class="ghost" aria-label="Station list" on.click={station_dialog.open()}>
        <Icon name={icons.book_a}/><span class="wide-only">"Station list"</span>
      </button>
      <button class="on-air" disabled={desk.fitted.words == 0} on.click={@is_reading = true}>
        <Icon name={icons.play}/>"Read through"
      </button>
    </header>
    <TimingBar/>
    <main>
      <Panes panes={layout}>
        view pane(index) {
          match index {
            0 => <CopyPane/>
            1 => <ScriptPane/>
            else => <Decisions/>
          }
        }
      </Panes>
    </main>
    if @is_reading { <Prompter on.close={@is_reading = false}/> }
    <Printout/>
    <StationDialog/>
    <toasts.ToastList/>
    <tooltips.Tooltips/>
  </div>
}

view Decisions() {
  <aside class="pane side" aria-label="Decisions">
    <div class="scroller">
      <Checks/>
      <CutOrder/>
      <Unlisted/>
    </div>
  </aside>
}
