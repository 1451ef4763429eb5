// Where the producer types. The field's own text is clear, and lies over a coloured copy of itself.
import ./desk
import ./highlighting { Tone }
import ./marks { Span }

pub view CopyPane() {
  live tones = highlighting.tones(desk.text, desk.read)

  <section class="pane" aria-labelledby="copy-title">
    <header>
      <h2 id="copy-title">"Copy"</h2>
      <p>"As it arrives"</p>
    </header>
    <div class="scroller">
      <div class="editor">
        <div class="backdrop" aria-hidden="true">
          if desk.found is some(span) {
            found = desk.read.marked.in_copy(span)
            <Coloured tones={@tones} span={Span { start: 0, end: found.start }}/>
            <mark id="found"><Coloured tones={@tones} span={found}/></mark>
            <Coloured tones={@tones} span={Span { start: found.end, end: desk.text.size }}/>
          } else {
            <Coloured tones={@tones} span={Span { start: 0, end: desk.text.size }}/>
          }

          // A last line that's empty would otherwise have no height.
          "\n"
        </div>
        <textarea
          id="copy"
          aria-label="News copy"
          placeholder="Type or paste your bulletin here."
          spellcheck="false"
          value={desk.text}
          on.input={desk.type_in(value)}
        ></textarea>
      </div>
    </div>
  </section>
}

view Coloured(tones: [Tone], span: Span) {
  for at, run in highlighting.runs(desk.text, tones, span) key at {
    <span class="tone-{run.tone.name}">{run.text}</span>
  }
}
