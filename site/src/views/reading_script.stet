import ../rules/highlighting { is_highlighted_on_air }
import ../rules/script { Marker, Script }
import ./clip_block { ClipBlock }
import ./words { Words }

// Only what's to be read, for the prompter and for paper.
pub view ReadingScript(script: Script, marker: Marker? = none) {
  <div class="reading">
    for line in script.on_air() {
      if line.sentence.heading is some(heading) { <h3>{heading}</h3> }
      is_current = marker?.position == line.position
      <p id={if is_current { some("current-line") } else { none }}>
        if line.sentence.clip() is some(clip) {
          <ClipBlock
            clip={clip}
            seconds_left={if is_current { marker?.seconds_left } else { none }}
          />
        } else {
          for at, phrase in line.sentence.phrases key at {
            <span class.unchecked={is_highlighted_on_air(phrase)}><Words phrase={phrase}/></span>
          }
        }
      </p>
    }
  </div>
}
