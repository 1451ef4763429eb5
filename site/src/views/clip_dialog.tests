import test_tabs { BrowserTab, css, role }
import ../pages { figures, kept, open_timed }

with test_tabs

fn put_caret(tab: BrowserTab, characters: Int) {
  tab.press_in("News copy", "ctrl+home")
  for _ in 0..characters { tab.press("right") }
}

fn add_clip(tab: BrowserTab, length: Str, name: Str, out_words: Str) {
  tab.type("Length", length)
  tab.type("Name", name)
  tab.type("Out words", out_words)
  tab.click("Add")
}

test "a clip is added after the sentence at the caret, and one Undo takes it out" {
  text = "The mayor has resigned. [opt 1] Rain is due."
  tab = open_timed(text, "1:00")
  put_caret(tab, 6)
  tab.click("Add clip")
  expect tab.is_visible("It goes after “The mayor has resigned.”")
  add_clip(tab, "0:18", "Reeve", "")
  expect kept(tab) == ["The mayor has resigned.", "CLIP 0:18 Reeve", "Rain is due."]
  expect tab.texts(css(".entry span")) == ["Rain is due."] and figures(tab)[0] == "0:22"
  expect tab.is_focused("News copy") and tab.count(css("dialog")) == 0
  tab.click("Undo")
  expect tab.value("News copy") == text
}

test "the caret is found past wide characters, and is left at the new clip" {
  tab = open_timed("“££££££££££” 😀😀😀. Fog. Rain.", "1:00")
  put_caret(tab, 19)
  tab.click("Add clip")
  add_clip(tab, " 90s ", "", " long overdue ")
  tab.click("Add clip")
  add_clip(tab, "5s", "Li", "")
  expect tab.value("News copy")
    .ends_with("Fog. \n[clip 1:30 | long overdue]\n[clip 0:05 Li]\nRain.")
}

test "a bare number is seconds in the slot, but a clip's length needs its s" {
  tab = open_timed("Rain is due.", "1:00")
  tab.type("Slot", "90")
  tab.press("enter")
  expect tab.value("Slot") == "1:30"
  tab.type("Slot", "45s")
  expect tab.texts(role(:alert)) == ["Give a time from 0:05 to 60:00."]
  tab.focus("Pace")
  expect tab.value("Slot") == "1:30"

  tab.click("Add clip")
  add_clip(tab, "90", "", "")
  expect tab.texts(css("dialog [role=alert]"))[0].starts_with("Give a length")
  add_clip(tab, "90s", "", "")
  expect tab.value("News copy") == "Rain is due.\n[clip 1:30]" and figures(tab)[0] == "1:32"
}

test "a clip that can't be written, or would change the words, is refused with the copy as it was" {
  (text, length, name, out_words, reason) = each(
    ("Rain.", "", "Li", "", "Give a length"),
    ("Rain.", "0:75", "Li", "", "Give a length"),
    ("Rain.", "0:18", "Li | Reeve", "", "Leave out"),
    ("Rain.", "0:18", "Li] Reeve", "", "Leave out"),
    ("Rain.", "0:18", "Li", "[opt 1]", "Leave out"),
    ("It fell. -5 was the low.", "0:18", "Li", "", "A clip here"),
  )
  tab = open_timed(text, "1:00")
  put_caret(tab, 0)
  tab.click("Add clip")
  add_clip(tab, length, name, out_words)
  expect tab.texts(css("dialog [role=alert]"))[0].starts_with(reason)
  tab.click("Cancel")
  expect tab.value("News copy") == text and tab.count(role(:dialog)) == 0
}

test "if another tab changes the copy, the clip goes into that" {
  first = open_timed("Rain is due across the county tonight.", "1:00")
  first.click("Add clip")
  test_tabs.open_tab("/").type("News copy", "Été.")
  add_clip(first, "5s", "", "")
  expect first.value("News copy") == "Été.\n[clip 0:05]"
}
