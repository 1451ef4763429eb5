// The buttons that import and export the station list.
import browser
import icons { Icon }
import uploads
import widgets/toasts
import ../rules/list_file
import ../station

action import_list(file: File) {
  queue if running

  text = await Files.read_text(file)
  imported = list_file.read(text else "") else {
    toasts.show("That isn't a UTF-8 CSV file of names and how they sound.", kind: :error)
    return
  }

  station.put_all(imported.entries)
  count = imported.entries.size.with_noun("name", "names")
  skipped = if imported.skipped > 0 {
    ", and skipped {imported.skipped.with_noun("row", "rows")}"
  } else {
    ""
  }

  toasts.show("Imported {count}{skipped}.", kind: :success)
}

pub view ListTransfer() {
  <uploads.FileButton
    class="ghost"
    accept=".csv,text/csv"
    multiple={false}
    on.files={for file in value { import_list(file) }}
  >
    <Icon name={icons.upload}/>"Import"
  </uploads.FileButton>
  <button
    class="ghost"
    on.click={Files.download(File([list_file.write(station.entries)], "station-list.csv"))}
  >
    <Icon name={icons.download}/>"Export"
  </button>
}
