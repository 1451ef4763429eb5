import test_tabs { css, open_tab, role }
import ../pages { open_with, phrase }

with test_tabs

test "on a phone, every part fits, and finding an original brings the copy forward" {
  tab = open_tab("/")
  tab.resize(360, 740)
  for part in ["Copy", "Decisions 3", "Script"] {
    tab.click(role(:tab, part))
    expect not tab.overflows_horizontally(css("html"))
  }

  tab.click("Find sentence 9 in the copy")
  expect tab.texts(css("#found")) == ["Norwich beat Leeds 3-0 last night."]
  expect tab.bounding_box(css("#found")).y < 740.0
}

test "in a long bulletin, each pane scrolls to what's being worked on in the other" {
  filler = "It rained all day.\n".repeat(80)
  tab = open_with("{filler}It cost £")
  tab.resize(1400, 800)
  tab.press_in("News copy", "8")
  expect 0.0 < tab.bounding_box(phrase("eight pounds")).y < 800.0
  tab.click("Find sentence 1 in the copy")
  expect 0.0 < tab.bounding_box(css("#found")).y < 800.0
  tab.click(phrase("eight pounds"))
  expect 0.0 < tab.bounding_box(css("#found")).y < 800.0

  // The field is exactly as tall as the coloured text behind it.
  expect tab.bounding_box("News copy").height == tab.bounding_box(css(".backdrop")).height
}
