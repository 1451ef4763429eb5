import test_tabs { css, open_tab, wait }
import ./pages { choice, kept, open_with }

with test_tabs

test "a burst of typing is one step to undo, and a decision is another" {
  tab = open_with("In")
  wait(5s)
  for key in ["space", "1", "9", "9", "backspace", "8", "4"] { tab.press_in("News copy", key) }
  tab.click(choice("nineteen eighty-four"))
  tab.click("Undo")
  expect tab.value("News copy") == "In 1984"
  tab.press_in("News copy", "ctrl+z")
  expect kept(tab) == ["In"]
  tab.press_in("News copy", "ctrl+shift+z")
  tab.click("Redo")
  expect tab.value("News copy") == "In 1984[year]" and tab.is_disabled("Redo")
}

test "copy that's typed over by mistake comes back, however lately it was typed" {
  tab = open_with("Rain.")
  wait(5s)
  tab.type("News copy", "Rain. A long new story.")
  tab.type("News copy", "x")
  tab.click("Undo")
  expect tab.value("News copy") == "Rain. A long new story."
}

type Edit = letter | backspace | paste | type_over
type Edits = List<Edit> where it.size <= 6

test "undo passes through all copy that was typed over, in any quick run of edits" (edits: Edits) {
  tab = open_with("Rain")
  var needed = List<Text>()
  for at, step in edits {
    match step {
      :letter => tab.press_in("News copy", "a")
      :backspace => tab.press_in("News copy", "backspace")
      :paste => tab.paste("News copy", " fell é")
      :type_over => {
        if tab.value("News copy").size > 1 { needed.push(tab.value("News copy")) }
        tab.type("News copy", "{at}")
      }
    }
  }

  var seen = List<Text>()
  while not tab.is_disabled("Undo") {
    tab.press_in("News copy", "ctrl+z")
    seen.push(tab.value("News copy"))
  }

  expect needed.all(it => seen.has(it))
}

test "a new bulletin is blank, and the old one is an undo away" {
  tab = open_with("Rain.")
  tab.click("New bulletin")
  expect tab.value("News copy") == ""
    and tab.is_focused("News copy")
    and tab.is_disabled("New bulletin")
  tab.click("Load the sample")
  expect kept(tab).size == 11
  tab.click("Undo")
  tab.click("Undo")
  expect kept(tab) == ["Rain."]
}

test "the last bulletin outlasts a reload, marks and all, and swaps with the present one" {
  tab = open_with("[opt 1] Old news.")
  tab.click("New bulletin")
  tab.reload()
  expect tab.is_disabled("New bulletin") and tab.is_visible("Restore last bulletin")
  tab.type("News copy", "Fresh news.")
  tab.click("Restore last bulletin")
  expect tab.value("News copy") == "[opt 1] Old news."
  tab.click("Restore last bulletin")
  expect tab.value("News copy") == "Fresh news."
}

type Press = new | restore
type Step = write | leave_blank | press(Press) | press_and_undo(Press) | reload | change_tab
type Steps = List<Step> where it.size <= 8

fn is_blank(typed: Str) -> Bool { typed is "" | " \n\u{a0}" }

test "whatever was last replaced can be restored, after any run of steps in two tabs" (
  steps: Steps,
) {
  set_time_limit(120s)
  tabs = [open_with("First."), open_tab("/")]
  var present = "First.", last = "", active = 0
  for at, step in [Step.press(:new)] + steps[..] {
    tab = tabs[active]
    match step {
      :write | :leave_blank => {
        present = if step is :write { "[opt 1] Story {at}." } else { " \n\u{a0}" }
        tab.type("News copy", present)
      }
      :press(press) | :press_and_undo(press) => {
        next = if press is :new { "" } else { copy last }
        if next == present { continue }
        tab.click(if press is :new { "New bulletin" } else { "Restore last bulletin" })
        if step is :press_and_undo(_) {
          tab.click("Undo")
        } else {
          if not is_blank(present) { last = present }
          present = next
        }
      }
      :reload => tab.reload()
      :change_tab => active = 1 - active
    }

    expect tabs[active].value("News copy") == present
  }

  tabs[active].reload()
  expect tabs[active].is_visible("Restore last bulletin")
  tabs[active].click("Restore last bulletin")
  expect tabs[active].value("News copy") == last
}

test "a bulletin that was saved before any was kept still opens, with nothing to restore" {
  tab = open_tab("/")
  tab.store(:local, "bulletin", `{"text":"Old news.","slot":30,"pace":120}`)
  tab.reload()
  expect kept(tab) == ["Old news."] and tab.is_disabled("Restore last bulletin")
}

test "two tabs share the bulletin, and undo in one can't erase the other's work" {
  first = open_with("It cost £149 in all, they said.")
  first.click(css(".line .time"))
  second = open_tab("/")
  second.type("News copy", "Fog.")
  first.type("Slot", "0:30")
  expect kept(first) == ["Fog."] and first.is_disabled("Undo")
  expect second.value("Slot") == "0:30" and second.value("News copy") == "Fog."
}

test "typing goes on when the browser has no room to save it" {
  tab = open_with("Rain.")
  tab.set_storage_full(true)
  tab.type("News copy", "Rain at 9.")
  expect kept(tab) == ["Rain at nine."]
}
