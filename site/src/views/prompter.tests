import test_tabs { BrowserTab, css, role, wait }
import ../pages { open_timed }

with test_tabs

// Eight words and then four, once the optional sentence has gone.
fn open_prompter() -> BrowserTab {
  tab = open_timed(
    "One two three four five six seven eight. [opt] Not this. Rain in Cley today.",
    "0:06",
  )
  tab.click("Read through")
  tab
}

test "the prompter has only what's read, and keeps to the presenter's pace" {
  tab = open_prompter()
  expect tab.texts(css("dialog .reading p"))
    == ["One two three four five six seven eight.", "Rain in Cley KLY today."]
  tab.click("Start")
  wait(3800ms)
  expect tab.texts(css("#current-line")) == ["One two three four five six seven eight."]
  wait(400ms)
  expect tab.texts(css("#current-line")) == ["Rain in Cley KLY today."]
  expect tab.texts(role(:timer)) == ["0:04 of 0:06"]
  tab.click("Finish")
  expect tab.attribute(css(".progress div"), "style")?.contains("width: 70%") == true
}

test "a timed read measures the pace, and the cuts follow it" {
  tab = open_prompter()
  tab.click("Start")
  wait(4s)
  tab.click("Finish")
  wait(10s)
  expect tab.is_visible("12 words in 0:04 is 180 words a minute.")
  tab.click("Use this pace")
  expect tab.value("Pace") == "180" and tab.texts(css("#summary")) == ["14 words, no cuts"]
}

test "a read that's cut short gives no pace, and one that's abandoned is forgotten" {
  tab = open_prompter()
  tab.click("Start")
  tab.click("Finish")
  expect not tab.is_visible("Use this pace")
  tab.click("Start again")
  wait(3s)
  tab.click("Close")
  tab.click("Read through")
  expect tab.texts(role(:timer)) == ["0:00 of 0:06"] and tab.value("Pace") == "120"
}

fn start_with_clip(clip: Str) -> BrowserTab {
  text = "The mayor has resigned.\n{clip}\nHeavy rain is due across the county tonight."
  tab = open_timed(text, "1:00")
  tab.click("Read through")
  tab.click("Start")
  tab
}

test "the marker rests on a clip and counts it down, and the pace leaves it out" {
  tab = start_with_clip("[clip 0:10 Reeve]")
  var now = 0
  for (at, marked) in [
    (1950, "The mayor has resigned."),
    (2050, "CLIP 0:10 Reeve 10 seconds left"),
    (5050, "CLIP 0:10 Reeve 7 seconds left"),
    (11950, "CLIP 0:10 Reeve 1 second left"),
    (12150, "Heavy rain is due across the county tonight."),
  ] {
    wait(Duration.from_ms(at - now))
    now = at
    expect tab.texts(css("#current-line")) == [marked]
  }

  expect tab.texts(css("dialog .clip-block")) == ["CLIP 0:10 Reeve"]
  wait(Duration.from_ms(14000 - now))
  tab.click("Finish")
  expect tab.is_visible("12 words in 0:14, less 0:10 of clips, is 180 words a minute.")
  tab.click("Use this pace")
  expect tab.value("Pace") == "180"
}

test "no pace is offered with an untimed clip, or for a read that's shorter than the clips" {
  tab = start_with_clip(each("[clip Reeve]", "[clip 0:10 Reeve", "[clip 0:10 Reeve]"))
  wait(4s)
  tab.click("Finish")
  expect not tab.is_visible("Use this pace")
}

test "a read that ends with a clip is finished when that ends" {
  (mark, moment) = each(("", "when the last clip ends."), ("[opt] ", "on your last word."))
  tab = open_timed("Rain is due.\n{mark}[clip 0:10]", "0:05")
  tab.click("Read through")
  tab.click("Start")
  expect tab.texts(css("dialog .notice"))[0].ends_with("Press Finish {moment}")
}
