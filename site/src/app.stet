import icons { Icon }
import extra/panes { Pane, Panes }
import widgets/tooltips
import ./copy_pane { CopyPane }
import ./script_pane { ScriptPane }
import ./timing_bar { TimingBar }

const layout = [Pane { label: "Copy", size: 420, least: 240 }, Pane { label: "Script", least: 340 }]

view Page() {
  <div class="app">
    <header class="masthead">
      <h1><Icon name={icons.mic_vocal}/>"Read Aloud"</h1>
    </header>
    <TimingBar/>
    <main>
      <Panes panes={layout}>
        view pane(index) {
          if index == 0 { <CopyPane/> } else { <ScriptPane/> }
        }
      </Panes>
    </main>
    <tooltips.Tooltips/>
  </div>
}
