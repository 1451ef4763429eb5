import test_tabs { BrowserTab, css, open_tab, role }
import ../pages { dropped, figures, kept, open_timed }

with test_tabs

const lead = "One two three four five six seven eight nine ten."

fn pick(tab: BrowserTab, sentence: Int, item: Str) {
  tab.click("Cut marks for sentence {sentence}")
  tab.click(role(:menuitemcheckbox, item))
}

test "an overrun is mended by marking sentences from their menus" {
  tab = open_timed("{lead} Rain is due today. Take coats.", "0:07")
  expect tab.texts(css("#verdict")) == ["Over by 0:01"] and dropped(tab).is_empty()
  pick(tab, 2, "Optional")
  expect dropped(tab) == ["Rain is due today."]
  pick(tab, 3, "1. Rain is due today.")
  expect dropped(tab) == ["Rain is due today.", "Take coats."]
  expect tab.value("News copy") == "{lead} [opt 1] Rain is due today. [with 1] Take coats."
  expect tab.texts(css(".cut-tag.marked")) == ["opt 1", "with 1"]
  expect tab.texts(css(".entry small")) == ["Cut · 3.0 s for 2 sentences"]

  pick(tab, 2, "Optional")
  expect dropped(tab).is_empty()
    and tab.value("News copy") == "{lead} Rain is due today. Take coats."
}

test "a new order changes what's cut" {
  tab = open_timed("{lead} [opt 7] Rain is due. [with 7] Sorry. [opt 3] Fog too.", "0:07")
  expect tab.texts(css(".entry span")) == ["Fog too.", "Rain is due."]
  expect tab.texts(css(".entry small")) == ["Cut · 1.0 s", "Still in · 2.0 s for 2 sentences"]
  expect tab.texts(css(".entry b")) == ["1", "2"]
  tab.press_in(css(".order li:first-child button"), "space")
  tab.press("down")
  tab.press("space")
  expect tab.texts(css(".entry span")) == ["Rain is due.", "Fog too."]
  expect dropped(tab) == ["Rain is due.", "Sorry."]
}

test "clips and sentences share one cut order" {
  tab = open_timed(
    "The mayor has resigned.\n[opt 1] [clip 0:18 Reeve]\n[opt 2] Roads are busy.\nRain is due.",
    "0:23",
  )
  expect figures(tab) == ["0:23", "Fits exactly", "10 words, no cuts"]
  tab.type("Slot", "0:22")
  expect figures(tab) == ["0:05", "Fits, 0:17 to spare", "10 words, 1 cut from 0:23"]
  expect tab.texts(css(".entry span")) == ["[clip 0:18 Reeve]", "Roads are busy."]
  expect tab.texts(css(".entry small")) == ["Cut · 18.0 s", "Still in · 1.5 s"]
  tab.press_in(css(".order li:last-child button"), "space")
  tab.press("up")
  tab.press("space")
  expect dropped(tab) == ["Roads are busy."] and figures(tab)[0] == "0:22"
}

const box = "Use spare time"

const long_clip = """
  The mayor has resigned.
  [opt 2] [clip 0:18 Reeve]
  [opt 1] Roads are busy.
  Rain is due.
  """

fn rows(tab: BrowserTab) -> List<Text> { tab.texts(css(".entry small")) }

test "a cut that's put back counts as kept everywhere, in its own place" {
  read_out: List<Text> = ["The mayor has resigned.", "Roads are busy.", "Rain is due."]
  tab = open_timed(long_clip, "0:10")
  expect dropped(tab) == ["CLIP 0:18 Reeve", "Roads are busy."] and figures(tab)[0] == "0:04"
  tab.click(box)
  expect dropped(tab) == ["CLIP 0:18 Reeve"] and tab.value("News copy") == long_clip
  expect figures(tab) == ["0:05", "Fits, 0:05 to spare", "10 words, 1 cut from 0:23"]
  expect rows(tab) == ["Put back · 1.5 s", "Cut · 18.0 s"]
  expect tab.texts(css(".line .time")) == ["0:00", "cut", "0:02", "0:03"]
  expect tab.texts(css(".block:not(.cut)")) == ["", "1", ""]
  tab.click("Copy the script")
  expect tab.copied() == "{read_out.join("\n")}\n\n[Runs 0:05]\n"
  tab.click("Read through")
  expect tab.texts(css("dialog .reading p")) == read_out
  tab.click("Close")
  tab.set_printing(true)
  expect tab.texts(css(".printout .reading p")) == read_out
}

test "a cut that's put back is timed by its spoken words" {
  tab = open_timed(
    "Rain is due today.\n[opt 2] [clip 0:20 Li]\n[opt 1] Text 85258 at 2130 hrs.",
    "0:10",
  )
  expect figures(tab)[0] == "0:02"
  tab.click(box)
  expect figures(tab)[0] == "0:08"
  expect kept(tab).last() == "Text eight five two five eight at nine thirty P-M."
  expect rows(tab) == ["Put back · 5.5 s", "Cut · 20.0 s"]
}

test "no row says Put back unless its cut was made and then undone" {
  tab = open_timed(
    "Rain is due today. [opt 1] Roads are busy. [opt 2] Trains to London are running an hour late.",
    "0:05",
  )
  tab.click(box)
  expect rows(tab) == ["Put back · 1.5 s", "Cut · 4.0 s"] and figures(tab)[0] == "0:04"
  tab.type("Slot", "0:06")
  expect rows(tab) == ["Cut · 1.5 s", "Still in · 4.0 s"]
  tab.type("Slot", "0:08")
  expect rows(tab) == ["Still in · 1.5 s", "Still in · 4.0 s"]
}

test "nothing is put back while the script keeps an untimed clip" {
  tab = open_timed("{long_clip}\n[clip Okafor]", "0:10")
  tab.click(box)
  expect figures(tab) == ["0:04", "Clip not timed", "7 words, 2 cuts from 0:23"]
  expect rows(tab) == ["Cut · 1.5 s", "Cut · 18.0 s"]
}

test "a waiting cut is shown as before, beside one that's put back" {
  tab = open_timed("[opt 1] Ask Mr. Li.\n[opt 3] [clip 0:18 Li]\n[opt 2] Roads are busy.", "0:10")
  tab.click(box)
  expect rows(tab) == ["Waiting · 1.5 s", "Put back · 1.5 s", "Cut · 18.0 s"]
  expect figures(tab)[2] == "6 words, 1 cut from 0:21, 1 waiting"
}

test "the box is off on a first visit, and is remembered after a reload" {
  tab = open_tab("/")
  tab.type("Slot", "0:59")
  typed = tab.value("News copy")
  drop = "It's the third drop in a row, according to Doctor Okafor."
  expect not tab.is_checked(box) and figures(tab)[0] == "0:43" and not kept(tab).has(drop)
  tab.click(box)
  expect figures(tab)[0] == "0:47" and kept(tab).has(drop) and tab.value("News copy") == typed
  tab.reload()
  expect tab.is_checked(box) and figures(tab)[0] == "0:47" and kept(tab).has(drop)
  tab.click(box)
  expect figures(tab)[0] == "0:43" and tab.value("News copy") == typed
}

test "the box stays ticked for a new bulletin, after Undo and in another tab" {
  (tab, other) = (open_timed(long_clip, "0:10"), open_tab("/"))
  tab.click(box)
  tab.click("New bulletin")
  expect tab.is_checked(box) and other.is_checked(box)
  tab.click("Undo")
  expect figures(tab)[0] == "0:05" and figures(other)[0] == "0:05"
}

test "a bulletin that was saved before there was a box opens with it off" {
  tab = open_tab("/")
  tab.store(:local, "bulletin", `{"text":"Old news.","slot":30,"pace":120,"last_text":"Older."}`)
  tab.reload()
  expect kept(tab) == ["Old news."] and not tab.is_checked(box)
}

const rain = "Rain is due today."

test "a [with] after a flagged stop names the same sentence after a move" {
  mayor = "The mayor has resigned after ten long years in office."
  storms = "Storms have hit the U.S. [with 2] Flights there are off."
  tab = open_timed("{rain}\n[opt 1] {mayor}\n[opt 2] {storms}", "1:00")
  answers_first = each(false, true)
  if answers_first { tab.click("Ends here") }
  tab.press_in(css(".order li:last-child button"), "space")
  tab.press("up")
  tab.press("space")
  if not answers_first { tab.click("Ends here") }
  tab.type("Slot", "0:10")
  expect kept(tab) == [rain, mayor] and figures(tab)[0] == "0:07"
}

test "an [opt] after a flagged stop keeps its turn and its [with] when a cut is added" {
  governor = "[opt 1] Governor Li has resigned. [with 1] She leaves in May."
  tab = open_timed("{rain}\n[opt 2] Storms have hit the U.S. {governor}\nRoads are busy.", "1:00")
  pick(tab, 4, "Optional")
  tab.click("Ends here")
  tab.type("Slot", "0:09")
  expect kept(tab) == [rain, "Storms have hit the U-S.", "Roads are busy."]
  expect figures(tab)[0] == "0:07"
}

test "the marks after a flagged stop stay when their sentence is no longer optional" {
  rest = "Storms have hit the U.S. [opt 1] Governor Li has resigned. [with 1] She leaves in May."
  tab = open_timed("[opt 2] {rest}", "1:00")
  pick(tab, 1, "Optional")
  expect tab.value("News copy") == rest
  expect tab.texts(css(".problem code")) == ["[opt 1]", "[with 1]"]
  expect tab.texts(css(".problem p")).all(advice => advice.ends_with("ignored."))
}
