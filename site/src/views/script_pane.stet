// The presenter's script, with the sentences that were cut still showing.
import ../desk
import ../rules/highlighting { tone_of }
import ../rules/marks { Span }
import ../rules/phrases { Phrase }
import ../rules/script { Line }
import ../rules/timing { clock }
import ../sample
import ./clip_block { ClipBlock }
import ./cut_menu { CutMenu }
import ./handout { HandoutTools }
import ./phrase_card { PhraseCard }
import ./words { Words }

var wants_card = false

live open_phrase = if @wants_card {
  desk.read.phrases().first_where(it => it.span == desk.found and it.meaning is not :clip(_))
} else {
  none
}

fn open_card(phrase: Phrase) {
  @wants_card = @open_phrase?.span != phrase.span
  desk.find(phrase.span)
}

fn find_words(span: Span) {
  @wants_card = false
  desk.bring_forward(:news_copy)
  desk.find(span)
}

fn close_card() {
  if @open_phrase is none { return }
  @wants_card = false
  Window.focus("open-phrase")
}

pub view ScriptPane() {
  <section class="pane" aria-labelledby="script-title" on.keydown.escape={close_card()}>
    <header>
      <h2 id="script-title">"Script"</h2>
      <p>"Click a phrase to find its original."</p>
      <HandoutTools/>
    </header>
    <div class="scroller">
      <div class="paper">
        for line in desk.fitted.lines {
          if line.sentence.heading is some(heading) {
            if heading.is_empty() { <hr/> } else { <h3>{heading}</h3> }
          }

          <ScriptLine line={line}/>
        }

        if desk.fitted.lines.is_empty() {
          <div class="empty">
            <p>"The script will appear here as you type."</p>
            if desk.text.is_blank() {
              <button on.click={desk.start_with(sample.bulletin)}>"Load the sample"</button>
            }
          </div>
        }
      </div>
    </div>
    if @open_phrase is some(phrase) {
      <PhraseCard key={phrase.span.start} phrase={phrase} on.close={@wants_card = false}/>
    }
  </section>
}

view ScriptLine(line: Line) {
  <div
    class="line"
    id="line-{line.position}"
    class.cut={line.is_cut}
    class.waiting={line.is_waiting}
    class.found={desk.found == line.sentence.span}
  >
    <button
      class="plain time"
      aria-label="Find {line.label()} in the copy"
      on.click={find_words(line.sentence.span)}
    >
      if line.is_cut { "cut" } else { {clock(line.starts_at)} }
    </button>
    <p>
      for at, phrase in line.sentence.phrases key at {
        if phrase.meaning is :plain {
          // From the keyboard, the time beside the sentence finds these words.
          <span role="presentation" on.click={find_words(phrase.span)}>{phrase.spoken}</span>
        } else if phrase.meaning is :clip(clip) {
          <button class="plain clip" on.click={find_words(phrase.span)}>
            <ClipBlock clip={clip}/>
          </button>
        } else {
          <PhraseButton phrase={phrase}/>
        }
      }
    </p>
    <CutMenu line={line}/>
    if line.is_waiting {
      <small class="held">"Cut waiting for an answer under To check"</small>
    }
  </div>
}

// This isn't a <button>, because a long number has to wrap with the words around it.
view PhraseButton(phrase: Phrase) {
  <span
    class="phrase tone-{tone_of(phrase).name}"
    class.found={desk.found == phrase.span}
    id={if desk.found == phrase.span { some("open-phrase") } else { none }}
    role="button"
    aria-haspopup="dialog"
    tabindex="0"
    on.click={open_card(phrase)}
    on.keydown.enter.prevent={open_card(phrase)}
    on.keydown.space.prevent={open_card(phrase)}
  >
    <Words phrase={phrase}/>
  </span>
}
