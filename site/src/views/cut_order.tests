import test_tabs { BrowserTab, css, role }
import ../pages { dropped, figures, open_timed }

with test_tabs

const lead = "One two three four five six seven eight nine ten."

fn pick(tab: BrowserTab, sentence: Int, item: Str) {
  tab.click("Cut marks for sentence {sentence}")
  tab.click(role(:menuitemcheckbox, item))
}

test "an overrun is mended by marking sentences from their menus" {
  tab = open_timed("{lead} Rain is due today. Take coats.", "0:07")
  expect tab.texts(css("#verdict")) == ["Over by 0:01"] and dropped(tab).is_empty()
  pick(tab, 2, "Optional")
  expect dropped(tab) == ["Rain is due today."]
  pick(tab, 3, "1. Rain is due today.")
  expect dropped(tab) == ["Rain is due today.", "Take coats."]
  expect tab.value("News copy") == "{lead} [opt 1] Rain is due today. [with 1] Take coats."
  expect tab.texts(css(".cut-tag.marked")) == ["opt 1", "with 1"]
  expect tab.texts(css(".entry small")) == ["Cut · 3.0 s for 2 sentences"]

  pick(tab, 2, "Optional")
  expect dropped(tab).is_empty()
    and tab.value("News copy") == "{lead} Rain is due today. Take coats."
}

test "a new order changes what's cut" {
  tab = open_timed("{lead} [opt 7] Rain is due. [with 7] Sorry. [opt 3] Fog too.", "0:07")
  expect tab.texts(css(".entry span")) == ["Fog too.", "Rain is due."]
  expect tab.texts(css(".entry small")) == ["Cut · 1.0 s", "Still in · 2.0 s for 2 sentences"]
  expect tab.texts(css(".entry b")) == ["1", "2"]
  tab.press_in(css(".order li:first-child button"), "space")
  tab.press("down")
  tab.press("space")
  expect tab.texts(css(".entry span")) == ["Rain is due.", "Fog too."]
  expect dropped(tab) == ["Rain is due.", "Sorry."]
}

test "clips and sentences share one cut order" {
  tab = open_timed(
    "The mayor has resigned.\n[opt 1] [clip 0:18 Reeve]\n[opt 2] Roads are busy.\nRain is due.",
    "0:23",
  )
  expect figures(tab) == ["0:23", "Fits exactly", "10 words, no cuts"]
  tab.type("Slot", "0:22")
  expect figures(tab) == ["0:05", "Fits, 0:17 to spare", "10 words, 1 cut from 0:23"]
  expect tab.texts(css(".entry span")) == ["[clip 0:18 Reeve]", "Roads are busy."]
  expect tab.texts(css(".entry small")) == ["Cut · 18.0 s", "Still in · 1.5 s"]
  tab.press_in(css(".order li:last-child button"), "space")
  tab.press("up")
  tab.press("space")
  expect dropped(tab) == ["Roads are busy."] and figures(tab)[0] == "0:22"
}
