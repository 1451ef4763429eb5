import test_tabs { becomes_true, css, wait }
import ../pages { kept, open_with }

with test_tabs

test "a name has no pronunciation until the producer gives it one" {
  tab = open_with("Ask Dr Okafor in Cley.")
  expect kept(tab) == ["Ask Doctor Okafor in Cley KLY."]
  expect tab.texts(css(".names button")) == ["Okafor"]
  tab.click("Add Okafor to the list")
  expect tab.value("Sounds like") == "" and tab.is_disabled("Add")
  tab.type("Sounds like", "oh-KAH-for")
  tab.click("Add")
  tab.reload()
  expect kept(tab) == ["Ask Doctor Okafor oh-KAH-for in Cley KLY."]
  expect tab.count(css(".names button")) == 0
}

test "a pronunciation leaves the script with its entry, and can be put back" {
  tab = open_with("Rain in Cley.")
  tab.click("Station list")
  tab.click("Remove Cley")
  expect kept(tab) == ["Rain in Cley."]
  tab.click("Put it back")
  expect kept(tab) == ["Rain in Cley KLY."]
}

test "correcting an entry's name doesn't leave the old one behind" {
  tab = open_with("Cley or Clee.")
  tab.click(css(".phrase"))
  tab.click("Change it")
  tab.type(css("#name"), "Clee")
  tab.click("Save")
  expect kept(tab) == ["Cley or Clee KLY."]
}

test "a correction that's abandoned doesn't affect the next entry" {
  tab = open_with("Cley or Acle.")
  tab.click("Station list")
  tab.click("Edit Cley")
  tab.click("Close")
  tab.click("Station list")
  tab.type(css("#name"), "cley")
  expect tab.is_visible("This will replace KLY for Cley.")
  tab.type(css("#name"), "Acle")
  tab.type("Sounds like", "AY-kul")
  tab.click("Add")
  expect kept(tab) == ["Cley KLY or Acle AY-kul."]
}

test "a list is imported from a file, and exported again" {
  tab = open_with("Acle and Cley.")
  tab.click("Station list")
  tab.add_file("list.csv", "text/csv", "Acle,AY-kul\nCley,KLAY\nAylsham,\n".bytes)
  tab.type(css("input[type=file]"), "list.csv")
  expect becomes_true(5s, () => tab.is_visible("Imported 2 names, and skipped 1 row."))
  expect kept(tab) == ["Acle AY-kul and Cley KLAY."]
  tab.click("Export")
  expect tab.downloads()[0].text().ends_with("Wymondham,WIN-dum\r\nAcle,AY-kul\r\nCley,KLAY\r\n")
}

test "an import says what it replaced, which can be put back" {
  tab = open_with("Acle and Cley.")
  tab.click("Station list")
  tab.add_file("list.csv", "text/csv", "Acle,AY-kul\nCley,KLAY\nNiamh,NEEV\n".bytes)
  tab.type(css("input[type=file]"), "list.csv")
  expect becomes_true(5s, () => tab.is_visible("The file replaced 1 pronunciation: Cley"))
  tab.click("Keep what I had")
  expect kept(tab) == ["Acle AY-kul and Cley KLY."]
}

test "whatever a file does to a listed name, its pronunciation is kept or can be put back" {
  set_time_limit(120s)
  rows = each("Cley,KLY\n", " CLEY ,KLAY\n") + each("", "cley,KLY\n", "Niamh,NEE-av\n")
  tab = open_with("Niamh of Cley.")
  tab.click("Station list")
  tab.add_file("list.csv", "text/csv", rows.bytes)
  tab.type(css("input[type=file]"), "list.csv")
  expect becomes_true(5s, () => tab.has_text(css("body"), "Imported"))
  wait(1m)
  if kept(tab) != ["Niamh NEEV of Cley KLY."] { tab.click("Keep what I had") }
  expect kept(tab) == ["Niamh NEEV of Cley KLY."] and not tab.is_visible("Keep what I had")
}
