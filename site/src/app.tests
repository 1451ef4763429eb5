import test_tabs { css, open_tab }
import ./pages { kept, open_with, phrase }

with test_tabs

test "the script follows the copy, with pronunciations from the list alone" {
  tab = open_with("# Top\nDr Okafor paid £3.5m in Cley. 12 came.")
  expect kept(tab)
    == ["Doctor Okafor paid three point five million pounds in Cley KLY.", "Twelve came."]
  expect tab.texts(css(".paper h3")) == ["Top"]
  tab.reload()
  expect kept(tab).size == 2
}

test "clicking a phrase finds its own original, past accents and marks" {
  tab = open_with("[opt 1] Café 12 took £12. Then 1984[year] came.")
  tab.click(phrase("twelve pounds"))
  expect tab.count(css("#found", showing: "£12")) == 1
  tab.press_in(phrase("nineteen eighty-four"), "enter")
  expect tab.texts(css("#found")) == ["1984"]
  tab.click("Find sentence 2 in the copy")
  expect tab.texts(css("#found")) == ["Then 1984[year] came."]
  tab.type("News copy", "Short.")
  expect tab.count(css("#found")) == 0
}

test "an empty bulletin says what to do" {
  expect open_with("").is_visible("The script will appear here as you type.")
}

test "the sample opens with one cut made and three readings to check" {
  tab = open_tab("/")
  expect tab.texts(css(".line.cut > p"))
    == ["It's the third drop in a row, according to Doctor Okafor."]
  expect tab.texts(css(".context code")) == ["140m", "1200", "2019"]
}

test "no run of clicks and keys breaks the page" {
  set_time_limit(120s)
  open_tab("/").run_random_steps(80)
}
