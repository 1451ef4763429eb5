// Asks for a clip's three parts, and adds it after the sentence at the caret.
import browser
import widgets/dialog
import ../desk
import ../recognisers/clips
import ../rules/placing

pub view ClipDialog(on.close) {
  var caret = find_caret()
  var length = ""
  var name = ""
  var out_words = ""
  var refusal: Text? = none

  fn add() {
    seconds = clips.read_length(@length.trim()) else {
      @refusal = "Give a length as 0:18 or 18s, from one second to 60:00."
      return
    }

    clip = clips.from_parts(seconds, @name, @out_words) else {
      @refusal = "Leave out square brackets, and any bar in the name."
      return
    }

    if desk.add_clip(@caret, clip) {
      on.close()
    } else {
      @refusal = "A clip here would change how the words beside it are read. "
        + "Start a new line after the sentence, check the script, and then add it."
    }
  }

  <dialog.Dialog class="clip-dialog" aria-labelledby="clip-title" on.close={on.close()}>
    <h2 id="clip-title">"Add a clip"</h2>
    <p class="hint">{describe_place(@caret)}</p>
    <form on.submit={add()} on.input={@refusal = none}>
      <label>
        "Length" <input autofocus autocomplete="off" placeholder="0:18" value={edit @length}/>
      </label>
      <label>"Name" <input autocomplete="off" placeholder="Optional" value={edit @name}/></label>
      <label>
        "Out words"
        <input
          autocomplete="off"
          placeholder="The last that's heard, if you know it"
          value={edit @out_words}
        />
      </label>
      if @refusal is some(reason) { <small class="danger" role="alert">{reason}</small> }
      <footer>
        <button type="button" on.click={on.close()}>"Cancel"</button>
        <button class="primary">"Add"</button>
      </footer>
    </form>
  </dialog.Dialog>
}

// The browser counts in UTF-16 units, and the copy in bytes.
fn find_caret() -> Size {
  field = document.get_element_by_id("copy")?.as<HTMLTextAreaElement>()
    else panic("the dialog is drawn beside the copy")
  String.slice(desk.text, 0, field.selection_start).size
}

// The caret can't be seen while the dialog is open.
fn describe_place(caret: Size) -> Text {
  at = placing.place_for(desk.read, caret)
  if at == 0 { return "It goes at the top." }
  above = desk.read.sentences.first_where(it => it.span.end == at)
    else return "It goes under the heading."
  "It goes after “{above.opening()}”"
}
