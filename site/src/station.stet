// The station's pronunciation list, as it's kept in this browser.
import json { Json }
import storage
import ./names { Entry, StationList }
import ./sample

data Saved { entries: List<Entry> }
Saved is Json

live saved = storage.slot("station-list", Saved { entries: sample.station_list })

pub live entries = @saved.value.entries
pub live list = StationList(@entries)
