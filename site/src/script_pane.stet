// The presenter's script, with the sentences that were cut still showing.
import ./desk
import ./highlighting { tone_of }
import ./phrases { Phrase }
import ./script { Line }
import ./timing { clock }
import ./words { Words }

pub view ScriptPane() {
  <section class="pane" aria-labelledby="script-title">
    <header>
      <h2 id="script-title">"Script"</h2>
      <p>"As it's spoken. Click any phrase to find its original."</p>
    </header>
    <div class="scroller">
      <div class="paper">
        for line in desk.fitted.lines {
          if line.sentence.heading is some(heading) {
            if heading.is_empty() { <hr/> } else { <h3>{heading}</h3> }
          }

          <ScriptLine line={line}/>
        }

        if desk.fitted.lines.is_empty() {
          <p class="empty">"The script will appear here as you type."</p>
        }
      </div>
    </div>
  </section>
}

view ScriptLine(line: Line) {
  <div
    class="line"
    id="line-{line.position}"
    class.cut={line.is_cut}
    class.found={desk.found == line.sentence.span}
  >
    <button
      class="plain time"
      aria-label="Find sentence {line.position + 1} in the copy"
      on.click={desk.find(line.sentence.span)}
    >
      if line.is_cut { "cut" } else { {clock(line.starts_at)} }
    </button>
    <p>
      for at, phrase in line.sentence.phrases key at {
        if phrase.meaning is :plain {
          <span on.click={desk.find(phrase.span)}>{phrase.spoken}</span>
        } else {
          <PhraseButton phrase={phrase}/>
        }
      }
    </p>
  </div>
}

// This isn't a <button>, because a long number has to wrap with the words around it.
view PhraseButton(phrase: Phrase) {
  <span
    class="phrase tone-{tone_of(phrase).name}"
    class.found={desk.found == phrase.span}
    role="button"
    tabindex="0"
    on.click={desk.find(phrase.span)}
    on.keydown.enter.prevent={desk.find(phrase.span)}
    on.keydown.space.prevent={desk.find(phrase.span)}
  >
    <Words phrase={phrase}/>
  </span>
}
