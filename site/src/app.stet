import icons { Icon }
import widgets/toasts
import widgets/tooltips
import ./desk
import ./views/handout { Printout }
import ./views/prompter { Prompter }
import ./views/station_dialog { StationDialog }
import ./views/timing_bar { TimingBar }
import ./views/workspace { Workspace }

view Page() {
  var is_reading = false

  <div class="app">
    <header class="masthead">
      <h1><Icon name={icons.mic_vocal}/>"Read Aloud"</h1>
      <button class="ghost" aria-label="Station list" on.click={station_dialog.open()}>
        <Icon name={icons.book_a}/><span class="wide-only">"Station list"</span>
      </button>
      <button class="on-air" disabled={desk.fitted.is_silent()} on.click={@is_reading = true}>
        <Icon name={icons.play}/>"Read through"
      </button>
    </header>
    <TimingBar/>
    <Workspace/>
    if @is_reading { <Prompter on.close={@is_reading = false}/> }
    <Printout/>
    <StationDialog/>
    <toasts.ToastList/>
    <tooltips.Tooltips/>
  </div>
}
