// The buttons that import and export the station list.
import browser
import icons { Icon }
import unicode
import uploads
import widgets/toasts
import ../rules/list_file
import ../rules/names { Entry }
import ../station

action import_list(file: File) {
  queue if running

  text = await Files.read_text(file)
  imported = list_file.read(text else "") else {
    toasts.show("That isn't a UTF-8 CSV file of names and how they sound.", kind: :error)
    return
  }

  earlier = copy station.entries
  station.put_all(imported.entries)
  count = imported.entries.size.with_noun("name", "names")
  skipped = if imported.skipped > 0 {
    ", and skipped {imported.skipped.with_noun("row", "rows")}"
  } else {
    ""
  }

  toasts.show("Imported {count}{skipped}.", kind: :success)
  replaced = station.list.lacking(earlier)
  if not replaced.is_empty() { offer_to_restore(replaced) }
}

// The notice stays until it's answered, since it holds the only copy of these entries.
action offer_to_restore(replaced: List<Entry>) {
  overlap if running

  count = replaced.size.with_noun("pronunciation", "pronunciations")
  which = unicode.truncate(replaced.map(entry => entry.name).join(", "), 80)
  notice = "The file replaced {count}: {which}"
  if await toasts.show_with_button(notice, "Keep what I had", kind: :warning, duration: 0s) {
    station.put_all(replaced)
  }
}

pub view ListTransfer() {
  <uploads.FileButton
    class="ghost"
    accept=".csv,text/csv"
    multiple={false}
    on.files={for file in value { import_list(file) }}
  >
    <Icon name={icons.upload}/>"Import"
  </uploads.FileButton>
  <button
    class="ghost"
    on.click={Files.download(File([list_file.write(station.entries)], "station-list.csv"))}
  >
    <Icon name={icons.download}/>"Export"
  </button>
}
