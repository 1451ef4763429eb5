// The three panes. They're side by side if there's room, and otherwise behind tabs.
import extra/panes { Pane, Panes }
import widgets/tabs
import ../desk { Part }
import ./checks { Checks }
import ./copy_pane { CopyPane }
import ./cut_order { CutOrder }
import ./script_pane { ScriptPane }
import ./unlisted { Unlisted }

const narrow = "(max-width: 1000px)"

const layout = [
  Pane { label: "Copy", size: 380, least: 330 },
  Pane { label: "Script", least: 380 },
  Pane { label: "Decisions", size: 340, least: 260, collapses: true },
]

pub view Workspace() {
  var is_narrow = Window.matches_media(narrow)

  task watch_width {
    loop {
      await Window.wait_for(["resize"])
      @is_narrow = Window.matches_media(narrow)
    }
  }

  <main>
    if @is_narrow {
      <tabs.Tabs
        id="parts"
        aria-label="Parts"
        items={Part.all}
        selected={desk.front}
        on.select={desk.bring_forward(value)}
      >
        view label(part) {
          {part.title}
          if part is :decisions and desk.open_checks > 0 {
            <span class="badge warning">"{desk.open_checks}"</span>
          }
        }
      </tabs.Tabs>
      <tabs.Panel id="parts" class="front"><PartPane part={desk.front}/></tabs.Panel>
    } else {
      <Panes panes={layout}>
        view pane(index) { <PartPane part={Part.all[index]}/> }
      </Panes>
    }
  </main>
}

view PartPane(part: Part) {
  match part {
    :news_copy => <CopyPane/>
    :script => <ScriptPane/>
    :decisions => {
      <aside class="pane side" aria-label="Decisions">
        <div class="scroller">
          <Checks/>
          <CutOrder/>
          <Unlisted/>
        </div>
      </aside>
    }
  }
}
