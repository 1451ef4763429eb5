// The doubtful readings and other problems, gathered in one list.
import icons { Icon }
import ../desk
import ../rules/cues { Cued }
import ../rules/marks { Answer }
import ../rules/phrases { Phrase }
import ./phrase_card { Choices }

pub view Checks() {
  <section aria-labelledby="checks-title" tabindex="-1">
    <h2 id="checks-title">
      "To check"
      if desk.open_checks > 0 {
        <span class="badge warning" id="open-checks">"{desk.open_checks}"</span>
      }
    </h2>
    if desk.open_checks == 0 {
      <p class="hint"><Icon name={icons.check}/>" Nothing is in doubt."</p>
    }

    for at, problem in desk.problems key at {
      <div class="check problem">
        <button class="link" on.click={desk.edit_at(problem.span.end)}>
          <code>{problem.written}</code>
        </button>
        <p>{problem.advice}</p>
        if problem.answer_at is some(stop) {
          // With a key, a double click can't answer the flag that moves up to this place.
          <Answers key={stop} at={stop} written={problem.written}/>
        }
        if problem.cued is some(pair) { <CueAnswer key={pair.clip} pair={pair}/> }
      </div>
    }

    if not desk.doubts.is_empty() {
      <p class="hint">"Pick a reading. Until then, the first is used."</p>
    }

    for phrase in desk.doubts key phrase.span.start { <Doubt phrase={phrase}/> }
  </section>
}

view Answers(at: Size, written: Str) {
  <div class="answers" role="group" aria-label="The sentence at {written}">
    for answer in Answer.all {
      <button class="small" on.click={desk.answer_stop(at, answer)}>{answer.label}</button>
    }
  </div>
}

view CueAnswer(pair: Cued) {
  <div class="answers">
    <button class="small" on.click={desk.cut_clip_too(pair)}>"Cut the clip too"</button>
  </div>
}

view Doubt(phrase: Phrase) {
  :spelled(readings) = phrase.meaning else return
  (before, after) = desk.read.context(phrase.span)

  <div class="check">
    <button
      class="plain context"
      aria-label="Find {phrase.written}"
      on.click={desk.show_phrase(phrase)}
    >
      {before} <code>{phrase.written}</code> {after}
    </button>
    <Choices phrase={phrase} readings={readings}/>
  </div>
}
