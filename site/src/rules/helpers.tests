import ./bulletin { Bulletin }
import ./names { Entry, StationList }
import ./problems

pub fn station_list() -> StationList {
  StationList([
    Entry { name: "Cley", sounds_like: "KLY" },
    Entry { name: "Neill", sounds_like: "NEEL" },
    Entry { name: "St John", sounds_like: "SIN-jun" },
    Entry { name: "St John Ambulance", sounds_like: "sunt-JON AM-byuh-luns" },
  ])
}

pub fn read(text: Str) -> Bulletin { bulletin.read(text, station_list()) }

// The sentences as they're spoken, with a bar between each two.
pub fn spoken(text: Str) -> Text { read(text).sentences.map(it => it.spoken()).join(" | ") }

// The same for copy in the middle of a sentence.
pub fn said(text: Str) -> Text { spoken("x {text}").trim_prefix("x ") }

// The readings that are offered for each doubtful phrase, with the guess first.
pub fn doubts(text: Str) -> List<Text> {
  read(text).phrases().filter_map(phrase => match phrase.meaning {
    :spelled(readings) if readings.is_doubtful => readings.all.map(it => it.words).join(" / ")
    else => none
  })
}

// The problems that are listed under To check, as they're written.
pub fn flags(text: Str) -> List<Text> { problems.find(read(text)).map(problem => problem.written) }

// All that's listed there: the problems, and then the doubts.
pub fn to_check(text: Str) -> List<Text> { flags(text) + doubts(text) }

// Where each stop or line break ends that's waiting for an answer.
pub fn open_stops(now: Bulletin) -> List<Size> { problems.find(now).filter_map(it => it.answer_at) }

// Every reading of the first phrase that has any, whether it's in doubt or not.
pub fn offered(text: Str) -> List<Text> {
  for phrase in read(text).phrases() {
    if phrase.meaning is :spelled(readings) { return readings.all.map(it => it.words) }
  }

  []
}

pub fn ordinal_of(value: Int) -> Text {
  ending = match value % 10 {
    _ if 11 <= value % 100 <= 13 => "th"
    1 => "st"
    2 => "nd"
    3 => "rd"
    else => "th"
  }

  "{value}{ending}"
}
