import test_tabs { css }
import ../pages { open_timed }

with test_tabs

const text = "# Top\nCley had 25mm of rain in 1984. [opt] It was very wet."

test "the copied script has what's read and nothing that was cut" {
  tab = open_timed(text, "0:06")
  tab.click("Copy the script")
  expect tab.copied()
    == "[Top]\nCley (KLY) had twenty-five millimetres of rain in nineteen eighty-four.\n\n[Runs 0:06]\n"
  expect tab.is_visible("Copied, with 1 still to check.")
}

test "a printout has the script alone" {
  tab = open_timed(text, "0:06")
  expect tab.is_visible("News copy") and not tab.is_visible(css(".printout"))
  tab.set_printing(true)
  expect not tab.is_visible("News copy")
  expect tab.texts(css(".printout .unchecked")) == ["nineteen eighty-four"]
  expect tab.texts(css(".printout p")) == [
    "Runs 0:06 at 120 words a minute, in a slot of 0:06. 1 still to check.",
    "Cley KLY had twenty-five millimetres of rain in nineteen eighty-four.",
  ]
}

test "a printout counts an editor's word as still to check, but doesn't highlight it" {
  tab = open_timed("It cost £5 [million]. It cost 1,23. Then 1984 went.", "1:00")
  tab.set_printing(true)
  expect tab.texts(css(".printout > p"))[0].ends_with(" 3 still to check.")
  expect tab.texts(css(".printout .unchecked")) == ["1,23", "nineteen eighty-four"]
}

test "a clip is copied with its three parts, or those that it has" {
  (typed, copied) = each(
    ("[clip 0:18 Reeve | long overdue]", "[CLIP 0:18 Reeve, OUT: long overdue]"),
    ("[CLIP: 18s Reeve]", "[CLIP 0:18 Reeve]"),
    ("[clip 18s | long overdue]", "[CLIP 0:18, OUT: long overdue]"),
  )
  tab = open_timed("The mayor has resigned.\n{typed}\nRain is due.", "1:00")
  tab.click("Copy the script")
  expect tab.copied() == "The mayor has resigned.\n{copied}\nRain is due.\n\n[Runs 0:22]\n"
}

test "the clipboard and the printout say beside the time that a clip isn't timed" {
  (typed, copied) = each(
    ("\n[clip Reeve]", "[CLIP (not timed) Reeve]"),
    (" [clip 0:18 Reeve]", "[clip 0:18 Reeve]"),
  )
  tab = open_timed("Rain is due.{typed}", "1:00")
  tab.click("Copy the script")
  expect tab.copied() == "Rain is due.\n{copied}\n\n[Runs 0:02] [Clip not timed]\n"
  tab.set_printing(true)
  expect tab.texts(css(".printout > p"))
    == ["Runs 0:02 at 120 words a minute, in a slot of 1:00. Clip not timed. 1 still to check."]
}

test "a printout highlights a stray clip, and draws an untimed one as a block" {
  tab = open_timed("Rain is due. [clip 0:18 Li]\n[clip Reeve]", "1:00")
  tab.set_printing(true)
  expect tab.texts(css(".printout .unchecked")) == ["[clip 0:18 Li]"]
  expect tab.texts(css(".printout .untimed")) == ["CLIP (not timed) Reeve"]
}

test "a bulletin of clips alone can be handed out, with just those that are kept" {
  tab = open_timed("[clip 90s Reeve | long overdue]\n[opt] [clip 0:05 Li]", "1:30")
  expect tab.is_enabled("Print the script") and tab.is_enabled("Read through")
  tab.set_printing(true)
  expect tab.texts(css(".printout .clip-block")) == ["CLIP 1:30 Reeve OUT: long overdue"]
}
