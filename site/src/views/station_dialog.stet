// Where the station's pronunciations are added, corrected and removed.
import icons { Icon }
import extra/data_table
import widgets/dialog
import widgets/toasts
import ../rules/names { Entry }
import ../station
import ./list_transfer { ListTransfer }

var is_open = false
var name = ""
var sounds_like = ""

// The entry that the form is correcting, which goes even if its name is changed.
var replacing: Entry? = none

pub fn open() {
  @is_open = true
  clear_form()
}

// The pronunciation starts blank, as only the station can say what it is.
pub fn open_to_add(new_name: Str) {
  open()
  @name = new_name
  Window.focus("sounds-like")
}

pub fn open_to_edit(entry: Entry) {
  (@is_open, @name, @sounds_like, @replacing) = (true, entry.name, entry.sounds_like, entry)
  Window.focus("sounds-like")
}

fn clear_form() { (@name, @sounds_like, @replacing) = ("", "", none) }

fn save() {
  entry = names.entry_from(@name, @sounds_like) else return
  if @replacing is some(earlier) { station.remove(earlier) }
  station.put_all([entry])
  toasts.show("Saved {entry.name}.", kind: :success, duration: 3s)
  clear_form()
  Window.focus("name")
}

action remove(entry: Entry) {
  overlap if running

  station.remove(entry)
  if @replacing == entry { clear_form() }
  if await toasts.show_with_button("Removed {entry.name}.", "Put it back") {
    station.put_all([entry])
  }
}

pub view StationDialog() {
  if not @is_open { return }
  <dialog.Dialog class="station" aria-labelledby="station-title" on.close={@is_open = false}>
    <header>
      <h2 id="station-title">"Station list"</h2>
      <button class="ghost icon" aria-label="Close" on.click={@is_open = false}>
        <Icon name={icons.x}/>
      </button>
    </header>
    <p class="hint">
      "A name gets a pronunciation only if it's here. Write the stressed part in capitals."
    </p>
    <EntryForm/>
    <Entries/>
  </dialog.Dialog>
}

view EntryForm() {
  live is_valid = names.entry_from(@name, @sounds_like) is not none
  live clash = station.entries.first_where(
    it => names.key_for(it.name) == names.key_for(@name) and it != @replacing
  )

  <form on.submit={save()}>
    <label>"Name" <input id="name" autofocus autocomplete="off" value={edit @name}/></label>
    <label>
      "Sounds like" <input id="sounds-like" autocomplete="off" value={edit @sounds_like}/>
    </label>
    <button class="primary" disabled={not @is_valid}>
      if @replacing is none { "Add" } else { "Save" }
    </button>
    if @replacing is not none {
      <button type="button" on.click={clear_form()}>"Cancel"</button>
    }
    if @clash is some(entry) {
      <small role="status">"This will replace {entry.sounds_like} for {entry.name}."</small>
    } else if not @is_valid and not @name.is_blank() and not @sounds_like.is_blank() {
      <small role="status">
        "A name needs a letter, and can't start with a sign or be very long."
      </small>
    }
  </form>
}

view Entries() {
  live columns = [
    data_table.column("name", "Name", width: 110),
    data_table.column("sounds_like", "Sounds like", sortable: false),
    data_table.actions_column("Actions", width: 96),
  ]
  live table = data_table.table(
    station.entries,
    entry => entry.name,
    @columns,
    default_sort: "name",
    is_paged: false,
  )

  <div class="tools">
    <data_table.Search table={@table} label="Search the list"/>
    <ListTransfer/>
  </div>
  <data_table.Table
    table={@table}
    label="Pronunciations"
    empty="The list is empty."
    cards={false}
    class="entries"
  >
    view cell(entry, field) {
      match field {
        "name" => "{entry.name}"
        "sounds_like" => <span class="guide">{entry.sounds_like}</span>
        else => {
          <button
            class="ghost icon small"
            aria-label="Edit {entry.name}"
            on.click={open_to_edit(entry)}
          >
            <Icon name={icons.pencil}/>
          </button>
          <button
            class="ghost icon small"
            aria-label="Remove {entry.name}"
            on.click={remove(entry)}
          >
            <Icon name={icons.trash_2}/>
          </button>
        }
      }
    }
  </data_table.Table>
}
