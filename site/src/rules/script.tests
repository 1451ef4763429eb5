import ./helpers { read }

// At 120 words a minute, each word takes half a second.
const text = """
  # Coast
  [opt 1] It rained all day. Cley had 25mm of it. [with 1] Then it stopped.

  [opt 2] Fog is due by 7pm.
  """

test "an uncut script has the time that each sentence starts" {
  script = fit(read(text), 11, 120)
  expect script.lines.map(line => (line.starts_at, line.is_cut))
    == [(0, false), (2, false), (5, false), (7, false)]
  expect (script.words, script.seconds, script.uncut_seconds) == (21, 11, 11)
}

test "the text has only what's read, with its pronunciations and headings" {
  expect fit(read(text), 10, 120).as_text() == """
    [Coast]
    Cley (KLY) had twenty-five millimetres of it.

    Fog is due by seven P-M.

    [Runs 0:07]

    """
}

test "a script overruns only when no optional sentence is left" (slot: Slot, pace: Pace) {
  script = fit(read("{text}\n".repeat(6)), slot, pace)
  expect script.seconds <= slot or script.on_air().all(line => line.place is none)
}

test "a cut takes all that depend on it, however indirectly, and each just once" {
  chain = "[with 2] One. [opt 1] [with 2] Two. [opt 2] [with 1] Three. [opt 3] Four."
  script = fit(read(chain), 60, 120)
  taken = script.lines.map(line => script.cut_with(line).map(it => it.position).sorted())
  expect taken == [[0], [0, 1, 2], [0, 1, 2], [3]]
}
