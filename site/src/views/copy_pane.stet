// Where the producer types. The field's own text is clear, and lies over a coloured copy of itself.
import icons
import widgets/toasts
import ../desk
import ../rules/highlighting { Tone }
import ../rules/marks { Span }
import ./clip_dialog { ClipDialog }
import ./marks_help { MarksHelp }
import ./tool { Tool }

pub view CopyPane() {
  var is_adding_clip = false
  live tones = highlighting.tones(desk.text, desk.read)

  <section class="pane" aria-labelledby="copy-title">
    <header>
      <h2 id="copy-title">"Copy"</h2>
      <MarksHelp/>
      <div class="tools">
        <Tool label="Add clip" icon={icons.audio_lines} on.click={@is_adding_clip = true}/>
        <Tool label="Undo" icon={icons.undo_2} disabled={not desk.can_undo} on.click={desk.undo()}/>
        <Tool label="Redo" icon={icons.redo_2} disabled={not desk.can_redo} on.click={desk.redo()}/>
        <Tool
          label="New bulletin"
          icon={icons.file_plus}
          disabled={desk.text.is_empty()}
          on.click={start_afresh()}
        />
        <Tool
          label="Restore last bulletin"
          icon={icons.archive_restore}
          disabled={not desk.can_restore}
          on.click={desk.restore_last()}
        />
      </div>
    </header>
    <div class="scroller">
      <div class="editor">
        <div class="backdrop" aria-hidden="true">
          if desk.found is some(span) {
            found = desk.read.marked.in_copy(span)
            <Coloured tones={@tones} span={Span { start: 0, end: found.start }}/>
            <mark id="found"><Coloured tones={@tones} span={found}/></mark>
            <Coloured tones={@tones} span={Span { start: found.end, end: desk.text.size }}/>
          } else {
            <Coloured tones={@tones} span={Span { start: 0, end: desk.text.size }}/>
          }

          // A last line that's empty would otherwise have no height.
          "\n"
        </div>
        <textarea
          id="copy"
          aria-label="News copy"
          placeholder="Type or paste your bulletin here."
          spellcheck="false"
          value={desk.text}
          on.input={desk.type_in(value)}
          on.keydown={handle_history_keys(event)}
        ></textarea>
      </div>
    </div>

    // If another tab changes the copy, the dialog starts again and finds the caret afresh.
    if @is_adding_clip {
      <ClipDialog key={desk.text} on.close={@is_adding_clip = false}/>
    }
  </section>
}

fn start_afresh() {
  desk.start_with("")
  desk.edit_at(0)
  toasts.show("Started a new bulletin. Restore last bulletin brings the last one back.")
}

// The browser's own history knows nothing of the marks that the page writes.
fn handle_history_keys(key: KeyEvent) {
  letter = key.key.lower_ascii()
  if not (key.ctrl or key.meta) or key.alt or letter is not "z" | "y" { return }
  key.prevent_default()
  before = copy desk.text
  if letter == "y" or key.shift { desk.redo() } else { desk.undo() }
  if desk.text != before { desk.edit_at(end_of_change(before, desk.text)) }
}

fn end_of_change(before: Str, after: Str) -> Size {
  same = before.common_prefix(after).size
  after.size - before[same..].common_suffix(after[same..]).size
}

view Coloured(tones: [Tone], span: Span) {
  for at, run in highlighting.runs(desk.text, tones, span) key at {
    <span class="tone-{run.tone.name}">{run.text}</span>
  }
}
