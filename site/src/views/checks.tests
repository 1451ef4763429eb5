import test_tabs { BrowserTab, css, wait }
import ../pages {
  choice, dropped, figures, kept, open_tight, open_timed, open_with, paste_over, phrase,
}

with test_tabs

test "a number that might be a year offers both readings, and the choice goes into the copy" {
  tab = open_timed("Then 1984 went.", "1:00")
  expect tab.texts(css(".choice span"))
    == ["nineteen eighty-four", "one thousand nine hundred and eighty-four"]
  expect tab.texts(css("#open-checks, #summary")) == ["5 words, no cuts", "1"]
  tab.click(choice("one thousand nine hundred and eighty-four"))
  expect tab.value("News copy") == "Then 1984[number] went."
  expect kept(tab) == ["Then one thousand nine hundred and eighty-four went."]
  expect tab.texts(css("#open-checks, #summary")) == ["9 words, no cuts"]
  expect tab.is_visible("Nothing is in doubt.")
}

test "a small number with an s offers its plural and then its seconds" {
  tab = open_with("Over-50s won by 12s.")
  expect tab.texts(css(".choice span")) == ["twelves", "twelve seconds"]
  tab.click(choice("twelve seconds"))
  expect tab.value("News copy") == "Over-50s won by 12s[duration]."
  expect kept(tab) == ["Over-fifties won by twelve seconds."]
  expect tab.is_visible("Nothing is in doubt.")
}

test "a range that may be times is one doubt, which one mark settles" {
  tab = open_timed("Rates rose from 3.25 to 3.50.", "1:00")
  decimals = "three point two five to three point five zero"
  expect tab.texts(css("#open-checks")) == ["1"]
  expect tab.texts(css(".choice span")) == ["three twenty-five to three fifty", decimals]
  tab.click(choice(decimals))
  expect tab.value("News copy") == "Rates rose from 3.25 to 3.50[number]."
  expect tab.is_visible("Nothing is in doubt.")
}

test "a choice can be changed from the script, and touches only its own phrase" {
  tab = open_with("It was 5m[metres] and 6m[metres].")
  tab.click(phrase("six metres"))
  expect tab.texts(css("#original")) == ["6m"]
  tab.click(choice("six million"))
  tab.click(choice("six million"))
  expect tab.value("News copy") == "It was 5m[metres] and 6m[million]."
  expect tab.texts(css(".choice[aria-pressed=true] span")) == ["six million"]
  tab.press("escape")
  expect tab.count(css("#original")) == 0 and tab.is_focused(phrase("six million"))
}

test "a figure is exact until rounding is switched on, and again once it's off" {
  tab = open_with("It cost £149.")
  tab.click(phrase("one hundred and forty-nine pounds"))
  tab.click("Round it")
  expect kept(tab) == ["It cost nearly one hundred and fifty pounds."]
  tab.click("Round it")
  expect kept(tab) == ["It cost one hundred and forty-nine pounds."]
  expect tab.value("News copy") == "It cost £149."
}

test "the card goes when the copy is edited" {
  tab = open_with("It cost £149.")
  tab.click(css(".phrase"))
  tab.click("Edit")
  expect tab.is_focused("News copy") and tab.count(css("#original")) == 0
  tab.click(css(".phrase"))
  tab.type("News copy", "It cost £150.")
  expect tab.count(css("#original")) == 0
}

test "a figure that can't be read and a mark that does nothing are both listed" {
  tab = open_with("It cost 1,23 [opt 1] in all.")
  expect tab.texts(css(".problem code")) == ["1,23", "[opt 1]"]
  expect tab.texts(css("#open-checks")) == ["2"]
}

test "a stop that hides a sentence from the cuts is listed, until a new line settles it" {
  tab = open_tight("[opt 1] He said \"no.\" eBay shares fell. The end is here.")
  expect kept(tab) == ["He said \"no.\" eBay shares fell.", "The end is here."]
  expect tab.texts(css("#open-checks, .problem code")) == ["1", "\"no.\""]
  paste_over(tab, "[opt 1] He said \"no.\"\neBay shares fell. The end is here.")
  expect kept(tab) == ["eBay shares fell.", "The end is here."]
  expect tab.is_visible("Nothing is in doubt.")
}

test "a double click settles one doubt, and not the one that moves up under the pointer" {
  tab = open_with("In 1984 it rained. In 1985 it rained.")
  expect tab.texts(css(".context")) == ["In 1984 it rained.", "In 1985 it rained."]
  tab.double_click(choice("nineteen eighty-four"))
  expect tab.value("News copy") == "In 1984[year] it rained. In 1985 it rained."
}

test "the copy and the script both pick out just the doubts that are open" {
  tab = open_with("# Top\nCley had 12 in 1984[year] and 1985, not 1,23.")
  expect tab.texts(css(".tone-doubt")) == ["1985", "nineteen eighty-five"]
  expect tab.texts(css(".tone-unreadable")) == ["1,23", "1,23"]
  expect tab.texts(css(".backdrop .tone-spelled")) == ["12", "1984"]
  expect tab.texts(css(".backdrop :is(.tone-heading, .tone-name, .tone-mark)"))
    == ["# Top", "Cley", "[year]"]
}

fn runs(tab: BrowserTab) -> Text { tab.texts(css("#runs"))[0] }

test "Goes on keeps a sentence whole, and the cuts are worked out afresh" {
  tab = open_tight("Rain is due. [opt 1] It's untrue that Maj. Smith lied. [opt 2] Roads are busy.")
  expect tab.texts(css(".problem p")) == [
    "Does the sentence end at this stop, or go on with “Smith lied.”? It isn't cut until you say.",
  ]
  tab.click("Goes on")
  expect kept(tab) == ["Rain is due.", "Roads are busy."] and runs(tab) == "0:05"
  expect dropped(tab) == ["It's untrue that Maj. Smith lied."]
  expect tab.is_visible("Nothing is in doubt.")
}

test "Ends here splits off unmarked words, and an answer can be undone and outlasts a reload" {
  tab = open_tight("Rain is due. [opt 1] They flew to the U.S. Prices rose.")
  expect dropped(tab).is_empty()
  tab.click("Ends here")
  expect tab.value("News copy")
    == "Rain is due. [opt 1] They flew to the U.S.[ends-here] Prices rose."
  expect kept(tab) == ["Rain is due.", "Prices rose."] and runs(tab) == "0:04"
  tab.click("Undo")
  expect kept(tab) == ["Rain is due.", "They flew to the U-S Prices rose."]
  expect tab.texts(css(".problem code")) == ["U.S."]
  tab.click("Goes on")
  expect kept(tab) == ["Rain is due."] and runs(tab) == "0:03"
  tab.reload()
  expect kept(tab) == ["Rain is due."] and runs(tab) == "0:03"
}

test "an answer in a dependent sentence lets the one that it depends on go" {
  tab = open_tight("Rain is due. [opt 1] The mayor has resigned. [with 1] She thanked Mr. Smith.")
  expect dropped(tab).is_empty() and tab.texts(css(".problem code")) == ["Mr."]
  tab.click("Goes on")
  expect kept(tab) == ["Rain is due."]
}

test "a double click answers one stop, and not the one that moves up under the pointer" {
  tab = open_with("[opt 1] Ask Mr. Li. [opt 2] Ask Mr. Li.")
  tab.double_click(css(".problem:first-of-type .answers button:last-child"))
  expect tab.value("News copy") == "[opt 1] Ask Mr.[goes-on] Li. [opt 2] Ask Mr. Li."
}

test "an editor's word stands in the script with its figure, and is listed" {
  tab = open_with("It cost £5 [million].")
  expect kept(tab) == ["It cost £5 [million]."]
  expect tab.texts(css("#open-checks, .problem code")) == ["1", "£5 [million]"]
  tab.click(phrase("£5 [million]"))
  expect tab.texts(css("#found")) == ["£5 [million]"]
}

test "a phrase that's left as written says why, on its card and under To check" {
  (written, reason, advice) = each(
    (
      "1,23",
      "This figure can't be read with certainty, so it's left as written.",
      "This figure can't be read with certainty, so it's left as written. Please retype it.",
    ),
    (
      "£5 [million]",
      "The word in brackets is taken as the editor's, so this is left as written.",
      "The word in brackets is taken as the editor's and not as a mark, so this is left as written. "
        + "Please retype it as it should be read.",
    ),
    (
      "[clip 5s]",
      "A clip needs a line to itself and a closing bracket, so this is left as written.",
      "This clip isn't timed, and is left as written. It needs a line to itself and a closing bracket.",
    ),
  )
  tab = open_with("It was {written} in all.")
  expect tab.texts(css(".problem p")) == [advice]
  tab.click(phrase(written))
  expect tab.texts(css("#phrase-card p")) == [reason]
}

test "a cue waits until its clip is cut too, and that can be undone" {
  text = "Rain is due. [opt 1] Jo Li reports.\n\n[clip 0:20 Li]"
  tab = open_timed(text, "1:00")
  expect tab.texts(css("#open-checks, .problem code")) == ["1", "Jo Li reports."]
  tab.type("Slot", "0:10")
  expect figures(tab) == ["0:23", "Over by 0:13", "6 words, 1 cut waiting"]
  tab.click("Cut the clip too")
  expect tab.value("News copy") == text.replace("[clip", "[with 1] [clip")
  expect kept(tab) == ["Rain is due."] and runs(tab) == "0:02"
  expect tab.texts(css(".entry small")) == ["Cut · 21.5 s for 1 sentence and 1 clip"]
  tab.click("Undo")
  expect tab.is_visible("Cut the clip too") and dropped(tab).is_empty() and runs(tab) == "0:23"
}

test "a sentence above a heading is no cue, and a cue may depend on its clip" {
  tab = open_timed("Rain is due. [opt 1] Jo Li reports.\n# Sport\n[clip 0:20 Li]", "0:10")
  expect dropped(tab) == ["Jo Li reports."] and runs(tab) == "0:22"
  expect tab.is_visible("Nothing is in doubt.")
  paste_over(tab, "Rain is due. [with 1] Jo Li reports.\n\n[opt 1] [clip 0:20 Li]")
  expect kept(tab) == ["Rain is due."] and tab.count(css(".line.cut")) == 2
  expect tab.is_visible("Nothing is in doubt.")
}

test "a cut that would take a cue waits for each of its clips, and a double click marks only one" {
  tab = open_timed(
    "Rain is due. [opt 1] The mayor has resigned. [with 1] Jo Li reports.\n[clip 0:20 Li]\n[clip 0:05 Reeve]",
    "0:10",
  )
  expect runs(tab) == "0:30" and tab.texts(css("#open-checks")) == ["2"]
  tab.double_click(css(".problem:first-of-type .answers button"))
  expect runs(tab) == "0:30" and tab.texts(css("#open-checks")) == ["1"]
  wait(1s)
  tab.click("Cut the clip too")
  expect kept(tab) == ["Rain is due."] and runs(tab) == "0:02"
  tab.reload()
  expect kept(tab) == ["Rain is due."] and runs(tab) == "0:02"
}

const rain = "Rain is due today."

test "a cut waits at a spaced ellipsis, and at a stop before a dash and a small letter" {
  sentence = each(
    "The judge said that the mayor was not . . . guilty of fraud.",
    "Fans of the band Wham! – who split in May – are sad.",
  )
  tab = open_timed("{rain}\n[opt 1] {sentence}", "0:05")
  expect dropped(tab).is_empty() and not kept(tab).has(".")
  expect runs(tab) == "0:08" and figures(tab)[2].ends_with("1 cut waiting")
  expect tab.texts(css("#open-checks")) == ["1"]
  tab.click("Goes on")
  expect kept(tab) == [rain] and runs(tab) == "0:02"
}

test "a cut waits at a title that ends its line, and Goes on joins it to its name" {
  tab = open_timed("{rain}\n[opt 1] On his way home he met Mr.\nSmith today.", "0:05")
  expect dropped(tab).is_empty() and runs(tab) == "0:07"
  expect figures(tab)[2].ends_with("1 cut waiting")
  tab.click("Goes on")
  expect kept(tab) == [rain]
  tab.type("Slot", "1:00")
  expect kept(tab) == [rain, "On his way home he met Mister Smith today."]
}

test "Sen. at the end of a line may be a title, but Co. isn't" {
  tab = open_timed("[opt 1] He met Sen.\nWarren today.", "1:00")
  expect tab.texts(css(".problem code")) == ["Sen."]
  tab.click("Goes on")
  expect kept(tab) == ["He met Senator Warren today."]
  expect tab.texts(css(".choice span")) == ["Senator", "Sen"]
  paste_over(tab, "[opt 1] He sued Smith & Co.\nPrices rose.")
  expect kept(tab) == ["He sued Smith and Company.", "Prices rose."]
  expect tab.is_visible("Nothing is in doubt.")
}

test "any other stop that ends its line ends its sentence" {
  tab = open_timed("{rain}\n[opt 1] They flew to the U.S.\nPrices rose.", "0:05")
  expect kept(tab) == [rain, "Prices rose."] and tab.is_visible("Nothing is in doubt.")
}

test "a cue waits for its clip, whatever signs come between" {
  ending = each(".\n***", " . . .", ". >>")
  cue = "Our reporter Jo Reeve has been to see the damage"
  tab = open_timed("{rain}\n[opt 1] {cue}{ending}\n[clip 0:05 Reeve]", "0:08")
  expect figures(tab) == ["0:12", "Over by 0:04", "14 words, 1 cut waiting"]
  expect tab.texts(css("#open-checks")) == ["1"]
    and tab.texts(css(".problem code"))[0].starts_with(cue)
  tab.click("Cut the clip too")
  expect dropped(tab).size == 2 and dropped(tab)[0].starts_with(cue) and runs(tab) == "0:02"
}
