import test_tabs { BrowserTab, css, role }
import ../pages { dropped, figures, kept, open_tight, open_timed, paste_over }

with test_tabs

// These have 12, 4, 2 and 6 spoken words, and each word takes half a second.
const text = """
  Some 1,250 homes were flooded last night.
  [opt 2] The river is falling. [with 2] Very slowly.
  [opt 1] It peaked at 7pm.
  """

test "sentences drop out in order as the slot shrinks, and come back as it grows" {
  tab = open_timed(text, "0:20")
  expect figures(tab) == ["0:12", "Fits, 0:08 to spare", "24 words, no cuts"]
  tab.type("Slot", "12")
  expect figures(tab) == ["0:12", "Fits exactly", "24 words, no cuts"]
  tab.type("Slot in seconds", "11")
  expect figures(tab) == ["0:09", "Fits, 0:02 to spare", "18 words, 1 cut from 0:12"]
  expect dropped(tab) == ["It peaked at seven P-M."]
  expect tab.texts(css(".line .time")) == ["0:00", "0:06", "0:08", "cut"]
  tab.type("Slot in seconds", "8")
  expect dropped(tab) == ["The river is falling.", "Very slowly.", "It peaked at seven P-M."]
  tab.type("Slot in seconds", "5")
  expect figures(tab) == ["0:06", "Over by 0:01", "12 words, nothing optional left"]
  expect kept(tab) == ["Some one thousand two hundred and fifty homes were flooded last night."]
  tab.type("Slot", "1:00")
  expect dropped(tab).is_empty()
}

test "a faster presenter needs fewer cuts" {
  tab = open_timed(text, "0:06")
  expect dropped(tab).size == 3
  tab.type("Pace", "240")
  expect figures(tab) == ["0:06", "Fits exactly", "24 words, no cuts"]
}

test "the timeline is drawn to scale, with the cuts at the end" {
  tab = open_timed("[opt 1] One two three four five. " + "Word ".repeat(15), "0:08")
  expect tab.attribute(css(".block:nth-child(1)"), "style")?.contains("width: 75%") == true
  expect tab.attribute(css(".block.cut:nth-child(2)"), "style")?.contains("width: 25%") == true
  expect tab.attribute(css(".slot-line"), "style")?.contains("width: 80%") == true
  tab.click(css(".block.cut"))
  expect tab.texts(css("#found")) == ["One two three four five."]
}

test "a slot that makes no sense is refused, and the field goes back" {
  tab = open_timed(text, "0:20")
  tab.type("Slot", "1:75")
  expect tab.count(role(:alert)) == 1

  // On the way to this, "90" is a slot that does make sense.
  tab.type("Slot", "90:00")
  expect tab.texts(css("#verdict")) == ["Fits, 0:08 to spare"]
  expect tab.texts(role(:alert)) == ["Give a time from 0:05 to 60:00."]
  tab.focus("Pace")
  expect tab.value("Slot") == "0:20" and tab.count(role(:alert)) == 0
}

test "a slot may be longer than its slider goes" {
  tab = open_timed(text, "10:00")
  expect figures(tab) == ["0:12", "Fits, 9:48 to spare", "24 words, no cuts"]
}

test "the timeline shows which sentences could go, and their places in the order" {
  tab = open_timed(text, "0:20")
  expect tab.texts(css(".block")) == ["", "2", "", "1"]
  expect tab.count(css(".block.optional")) == 3 and tab.count(css(".block.cut")) == 0
}

fn waiting(tab: BrowserTab) -> List<Text> { tab.texts(css(".line:has(.held) > p")) }

test "a cut that's waiting shows beside the time, in the script and in the cut order" {
  tab = open_tight("Rain is due. [opt 1] It's untrue that Maj. Smith lied. [opt 2] Roads are busy.")
  expect dropped(tab) == ["Roads are busy."] and waiting(tab) == ["It's untrue that Maj."]
  expect figures(tab) == ["0:07", "Over by 0:02", "9 words, 1 cut waiting"]
  expect tab.texts(css(".entry small")) == ["Waiting · 3.0 s", "Cut · 2.3 s"]

  // It's still passed over when a later cut is enough, but not when none is needed.
  tab.type("Slot", "0:07")
  expect figures(tab) == ["0:07", "Fits exactly", "9 words, 1 cut from 0:09, 1 waiting"]
  tab.type("Slot", "0:09")
  expect figures(tab) == ["0:09", "Fits exactly", "12 words, no cuts"] and waiting(tab).is_empty()
  expect tab.texts(css(".entry small")) == ["Still in · 3.0 s", "Still in · 2.3 s"]
}

test "each optional sentence in a chain that ends at a flag is one waiting cut" {
  tab = open_tight("[opt 1] It rained. [opt 2] [with 1] It flooded. [with 2] Ask Mr. Smith.")
  expect waiting(tab) == ["It rained.", "It flooded."] and dropped(tab).is_empty()
  expect figures(tab) == ["0:06", "Over by 0:01", "7 words, 2 cuts waiting"]
}

fn margin(tab: BrowserTab) -> List<Text> { tab.texts(css(".line .time")) }

test "a clip counts in the running time, the margin and the timeline, whatever the pace" {
  clip = each("[clip 0:18 Reeve | long overdue]", "[CLIP: 18s Reeve]")
  tab = open_timed("The mayor has resigned.\n{clip}\nRain is due.", "1:00")
  expect figures(tab) == ["0:22", "Fits, 0:38 to spare", "7 words, no cuts"]
  expect margin(tab) == ["0:00", "0:02", "0:20"]
  tab.type("Pace", "80")
  expect figures(tab)[0] == "0:24" and margin(tab) == ["0:00", "0:03", "0:21"]
  expect tab.attribute(css(".block.clip"), "style")?.contains("width: 30%") == true
}

test "a clip that can't be timed is flagged, and the page doesn't say that the bulletin fits" {
  clip = each(
    "\n[clip Reeve]",
    "\n[clip 0:75 Reeve]",
    "\n[clip 0:00 Reeve]",
    " [clip 0:18 Reeve]",
    "\n[clip 0:18",
  )
  tab = open_timed("Rain is due.{clip}", "1:00")
  expect figures(tab) == ["0:02", "Clip not timed", "3 words, no cuts"]
  expect tab.texts(css("#open-checks, .problem code")) == ["1", clip.trim()]
}

test "an overrun is still shown beside a clip that isn't timed, and one that's cut doesn't matter" {
  tab = open_timed("[clip 0:06]\n[clip Reeve]", "0:05")
  expect tab.texts(css(".estimate b")) == ["Over by 0:01", "Clip not timed"]
  paste_over(tab, "[clip 0:05]\n[opt 1] [clip 0:01]\n[with 1] [clip Reeve]")
  expect tab.texts(css(".estimate b")) == ["Fits exactly"]
}

test "a word that only starts like a clip is ordinary copy" {
  tab = open_timed("He took the [clipboard].", "1:00")
  expect figures(tab) == ["0:02", "Fits, 0:58 to spare", "4 words, no cuts"]
  expect tab.is_visible("Nothing is in doubt.")
}
