// The ways that a script leaves the page: on the clipboard, or on paper.
import icons
import widgets/toasts
import ../desk
import ../rules/script { not_timed }
import ../rules/timing { clock }
import ./reading_script { ReadingScript }
import ./tool { Tool }

action copy_script() {
  skip if running

  if not await Clipboard.write(desk.fitted.as_text()) {
    toasts.show("This browser wouldn't copy the script.", kind: :error)
  } else if desk.open_checks > 0 {
    toasts.show("Copied, with {desk.open_checks} still to check.", kind: :warning)
  } else {
    toasts.show("Copied the script.", kind: :success)
  }
}

pub view HandoutTools() {
  live is_empty = desk.fitted.is_silent()

  <div class="tools">
    <Tool
      label="Copy the script"
      icon={icons.copy_icon}
      disabled={@is_empty}
      on.click={copy_script()}
    />
    <Tool
      label="Print the script"
      icon={icons.printer}
      disabled={@is_empty}
      on.click={Window.print()}
    />
  </div>
}

// This shows only on paper, where it takes the place of the rest of the page.
pub view Printout() {
  <article class="printout">
    <p>
      "Runs {clock(desk.fitted.seconds)} at {desk.pace} words a minute, in a slot of {clock(desk.slot)}."
      if desk.fitted.has_untimed_clip() { " " <b>{not_timed}</b> "." }
      if desk.open_checks > 0 { " {desk.open_checks} still to check." }
    </p>
    <ReadingScript script={desk.fitted}/>
  </article>
}
