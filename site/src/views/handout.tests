import test_tabs { css }
import ../pages { open_timed }

with test_tabs

const text = "# Top\nCley had 25mm of rain in 1984. [opt] It was very wet."

test "the copied script has what's read and nothing that was cut" {
  tab = open_timed(text, "0:06")
  tab.click("Copy the script")
  expect tab.copied()
    == "[Top]\nCley (KLY) had twenty-five millimetres of rain in nineteen eighty-four.\n\n[Runs 0:06]\n"
  expect tab.is_visible("Copied, with 1 still to check.")
}

test "a printout has the script alone" {
  tab = open_timed(text, "0:06")
  expect tab.is_visible("News copy") and not tab.is_visible(css(".printout"))
  tab.set_printing(true)
  expect not tab.is_visible("News copy")
  expect tab.texts(css(".printout .unchecked")) == ["nineteen eighty-four"]
  expect tab.texts(css(".printout p")) == [
    "Runs 0:06 at 120 words a minute, in a slot of 0:06. 1 still to check.",
    "Cley KLY had twenty-five millimetres of rain in nineteen eighty-four.",
  ]
}
