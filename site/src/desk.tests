import test_tabs { css, open_tab, wait }
import ./pages { choice, kept, open_with }

with test_tabs

test "a burst of typing is one step to undo, and a decision is another" {
  tab = open_with("In")
  wait(5s)
  for key in ["space", "1", "9", "9", "backspace", "8", "4"] { tab.press_in("News copy", key) }
  tab.click(choice("nineteen eighty-four"))
  tab.click("Undo")
  expect tab.value("News copy") == "In 1984"
  tab.press_in("News copy", "ctrl+z")
  expect kept(tab) == ["In"]
  tab.press_in("News copy", "ctrl+shift+z")
  tab.click("Redo")
  expect tab.value("News copy") == "In 1984[year]" and tab.is_disabled("Redo")
}

test "copy that's typed over by mistake comes back, however lately it was typed" {
  tab = open_with("Rain.")
  wait(5s)
  tab.type("News copy", "Rain. A long new story.")
  tab.type("News copy", "x")
  tab.click("Undo")
  expect tab.value("News copy") == "Rain. A long new story."
}

type Edit = letter | backspace | paste | type_over
type Edits = List<Edit> where it.size <= 6

test "undo passes through all copy that was typed over, in any quick run of edits" (edits: Edits) {
  tab = open_with("Rain")
  var needed = List<Text>()
  for at, step in edits {
    match step {
      :letter => tab.press_in("News copy", "a")
      :backspace => tab.press_in("News copy", "backspace")
      :paste => tab.paste("News copy", " fell é")
      :type_over => {
        if tab.value("News copy").size > 1 { needed.push(tab.value("News copy")) }
        tab.type("News copy", "{at}")
      }
    }
  }

  var seen = List<Text>()
  while not tab.is_disabled("Undo") {
    tab.press_in("News copy", "ctrl+z")
    seen.push(tab.value("News copy"))
  }

  expect needed.all(it => seen.has(it))
}

test "a new bulletin is blank, and the old one is an undo away" {
  tab = open_with("Rain.")
  tab.click("New bulletin")
  expect tab.value("News copy") == ""
    and tab.is_focused("News copy")
    and tab.is_disabled("New bulletin")
  tab.click("Load the sample")
  expect kept(tab).size == 10
  tab.click("Undo")
  tab.click("Undo")
  expect kept(tab) == ["Rain."]
}

test "the last bulletin outlasts a reload, marks and all, and swaps with the present one" {
  tab = open_with("[opt 1] Old news.")
  tab.click("New bulletin")
  tab.reload()
  expect tab.is_disabled("New bulletin") and tab.is_visible("Restore last bulletin")
  tab.type("News copy", "Fresh news.")
  tab.click("Restore last bulletin")
  expect tab.value("News copy") == "[opt 1] Old news."
  tab.click("Restore last bulletin")
  expect tab.value("News copy") == "Fresh news."
}

test "two tabs share the bulletin, and undo in one can't erase the other's work" {
  first = open_with("It cost £149 in all, they said.")
  first.click(css(".line .time"))
  second = open_tab("/")
  second.type("News copy", "Fog.")
  first.type("Slot", "0:30")
  expect kept(first) == ["Fog."] and first.is_disabled("Undo")
  expect second.value("Slot") == "0:30" and second.value("News copy") == "Fog."
}

test "typing goes on when the browser has no room to save it" {
  tab = open_with("Rain.")
  tab.set_storage_full(true)
  tab.type("News copy", "Rain at 9.")
  expect kept(tab) == ["Rain at nine."]
}
