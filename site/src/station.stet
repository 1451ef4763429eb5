// The station's pronunciation list, as it's kept in this browser.
import json { Json }
import storage
import ./rules/names { Entry, StationList }
import ./sample

data Saved { entries: List<Entry> }
Saved is Json

live saved = storage.slot("station-list", Saved { entries: sample.station_list })

pub live entries = @saved.value.entries
pub live list = StationList(@entries)

pub fn put_all(added: [Entry]) {
  @saved.change(it => for entry in added { names.put(edit it.entries, entry) })
}

pub fn remove(entry: Entry) {
  @saved.change(it => it.entries.retain(other => other.name != entry.name))
}
