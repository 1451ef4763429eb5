import test_tabs { css, open_tab, role }
import ./pages { choice, dropped, figures, kept, open_timed, open_with, phrase }

with test_tabs

test "README.md's example works as it's shown" {
  typed = """
    # Coast
    Repairs to the sea wall at Cley will cost £2.5m.
    [opt 1] The wall was built in 1953.
    [with 1] It has been mended twice since.
    The coast road shuts at 7.30pm.
    """
  tab = open_tab("/")
  tab.click("New bulletin")
  tab.paste("News copy", typed)
  tab.type("Pace", "120")
  expect figures(tab)[0] == "0:19" and tab.texts(css("#open-checks")) == ["1"]
  tab.click(choice("nineteen fifty-three"))
  expect tab.value("News copy") == typed.replace("1953", "1953[year]")
  tab.type("Slot", "0:15")
  expect dropped(tab).size == 2 and figures(tab)[1] == "Fits, 0:03 to spare"
  tab.click("Copy the script")
  expect tab.copied() == """
    [Coast]
    Repairs to the sea wall at Cley (KLY) will cost two point five million pounds.
    The coast road shuts at seven thirty P-M.

    [Runs 0:12]

    """
}

test "the script follows the copy, with pronunciations from the list alone" {
  tab = open_with("# Top\nDr Okafor paid £3.5m in Cley. 12 came.")
  expect kept(tab)
    == ["Doctor Okafor paid three point five million pounds in Cley KLY.", "Twelve came."]
  expect tab.texts(css(".paper h3")) == ["Top"]
  tab.reload()
  expect kept(tab).size == 2
}

test "clicking a phrase finds its own original, past accents and marks" {
  tab = open_with("[opt 1] Café 12 took £12. Then 1984[year] came.")
  tab.click(phrase("twelve pounds"))
  expect tab.count(css("#found", showing: "£12")) == 1
  tab.press_in(phrase("nineteen eighty-four"), "enter")
  expect tab.texts(css("#found")) == ["1984"]
  tab.click("Find sentence 2 in the copy")
  expect tab.texts(css("#found")) == ["Then 1984[year] came."]
  tab.type("News copy", "Short.")
  expect tab.count(css("#found")) == 0
}

test "everyday figures find their originals, and their words are timed" {
  // These have 11, 17, 11 and 8 spoken words, and each word takes half a second.
  text = """
    She won in 1:56.72. Ring 0345 988 1188 24 hours a day.
    He was 18st 1lb and 6ft 2in. Over-65s get a 5p rise.
    """
  tab = open_timed(text, "1:00")
  expect tab.texts(css("#runs, #summary")) == ["0:24", "47 words, no cuts"]
  expect tab.is_visible("Nothing is in doubt.")
  for (words, original) in [
    ("one minute fifty-six point seven two seconds", "1:56.72"),
    ("oh three four five, nine eight eight, one one eight eight", "0345 988 1188"),
    ("twenty-four", "24"),
    ("eighteen stone", "18st"),
    ("one pound", "1lb"),
    ("two inches", "2in"),
    ("sixty-fives", "65s"),
    ("five pence", "5p"),
  ] {
    tab.click(phrase(words))
    expect tab.texts(css("#found")) == [original]
    tab.press("escape")
  }
}

test "a clip is shown as it was typed, and clicking it finds its original" {
  clip = "[clip 0:10 Okafor at Cley, 1984. Pt 2 | by 5m]"
  tab = open_timed("Dr Li told us\n{clip}", "1:00")
  expect kept(tab) == ["Doctor Li told us", "CLIP 0:10 Okafor at Cley, 1984. Pt 2 OUT: by 5m"]
  expect tab.texts(css("#runs, #summary")) == ["0:12", "4 words, no cuts"]
  expect tab.is_visible("Nothing is in doubt.") and not tab.is_visible("Add Okafor to the list")
  tab.click(css(".paper .clip-block"))
  expect tab.texts(css("#found")) == [clip] and tab.texts(css(".tone-clip")) == [clip]
}

test "a clip's scissors make it optional, and its cue can depend on it" {
  tab = open_timed("Rain is due. Jo Li reports.\n[clip 0:20 Li]\nFog too.", "0:10")
  tab.click("Cut marks for clip 1")
  tab.click(role(:menuitemcheckbox, "Optional"))
  expect kept(tab) == ["Rain is due.", "Jo Li reports.", "Fog too."]
  tab.click("Cut marks for sentence 2")
  tab.click(role(:menuitemcheckbox, "1. [clip 0:20 Li]"))
  expect kept(tab) == ["Rain is due.", "Fog too."]
  tab.click("Find sentence 3 in the copy")
  expect tab.texts(css("#found")) == ["Fog too."]
}

test "an empty bulletin says what to do" {
  expect open_with("").is_visible("The script will appear here as you type.")
}

test "the sample opens with a clip, one cut made and three readings to check" {
  tab = open_tab("/")
  expect tab.texts(css(".line.cut > p"))
    == ["It's the third drop in a row, according to Doctor Okafor."]
  expect tab.texts(css(".context code")) == ["140m", "1200", "2019"]
  expect tab.texts(css(".paper .clip-block")) == ["CLIP 0:10 Reeve OUT: not a day too soon"]
  expect tab.texts(css("#open-checks")) == ["3"]
  tab.click("Marks")
  expect tab.is_visible("[clip 0:18 Reeve | long overdue]")
}

test "no run of clicks and keys breaks the page" {
  set_time_limit(120s)
  open_tab("/").run_random_steps(80)
}
