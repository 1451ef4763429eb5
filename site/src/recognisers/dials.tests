fn dial_in(text: Str) -> Dial? {
  var cursor = Cursor { text }
  eat_dial(edit cursor)
}

test "a time is the same however its hour and minutes are parted" {
  dial = dial_in("09" + each(":", ".", "") + "05") else panic("each is a dial")
  expect (dial.hour, dial.minutes) == (9, 5) and dial.is_padded()
  expect dial.as_time() == "nine oh five A-M"
}

expect dial_in(each("", "930", "9:5", "9.300", "9:60", "2160", "123:45", ".30", "9,30")) is none
expect dial_in(each("0.50", "10:00"))?.is_padded() == false

test "each form has its own introducing words, in any case" {
  (form, words) = each(
    (Form.with_colon, "At from until TILL to"),
    (Form.with_stop, "At until TILL"),
    (Form.before_hours, "At"),
  )
  for word in "At from until TILL to by between".words() {
    start = Cursor { text: "{word} 7", at: word.size + 1 }
    expect is_introduced(start, form) == words.words().list().has(word)
  }
}
