# Read Aloud

A web page that turns news copy into a radio presenter's script. Figures and abbreviations are
spelled as they're spoken, in British English. Names get the station's pronunciations, and optional
sentences drop out until the bulletin fits its slot. There's no server: the bulletin and the list
are kept in your browser.

It's written in Stet, whose pages are experimental. It has been tried only in Chromium.

    stet run --watch    # serves it at http://127.0.0.1:8080
    stet test
    stet prove
    stet release        # writes the site to site/dist

## Using it

1. Type or paste the copy, and set the **slot** and the presenter's **pace**.
2. Click any phrase in the script to find its original, choose another reading or round a figure.
   Doubtful ones, such as `1984` or `5m`, wait under **To check** with both readings.
3. Press the scissors beside a sentence to make it optional, or dependent on one that is. Drag the
   **cut order** to say which goes first.
4. Keep names in the **station list**, which can be imported and exported as CSV. It starts with
   eight samples.
5. Copy or print the script, or **read through** it on the prompter, which can measure your pace.

Each decision is written into the copy as a mark, so it moves with its words. You can type them too.

| Mark | Where | Meaning |
|-|-|-|
| `[opt 1]` | before a sentence | Optional. The lowest number goes first, a bare `[opt]` goes last, and of a tie the later sentence goes first. The page renumbers them from 1. |
| `[with 1]` | before a sentence | Cut whenever the nearest `[opt 1]` above is, or failing that the first below. |
| `[round]` | after a count, price or measure | Two significant digits, with "nearly" or "just over". Not for a range, a negative figure or one that's already hedged. |
| `[year]`, `[number]`, `[score]`… | after a phrase | Which reading to use. |
| `# Weather` | at the start of a line | A story's heading, which isn't read out. |

A line break ends a sentence, unless the line has no stop and the next begins with a small letter.
The time is spoken words divided by pace, rounded up, with nothing added for pauses. Each part of
"twenty-four" or "B-B-C" counts as a word.

## How some figures are read

- **Race times.** Minutes, a colon, two digits from 00 to 59 and decimal places are always a length
  of time, as in `1:56.72`, and every place is spoken. Hours may come first, as in `2:03:59.5`.
  `3:1` and `1:2.5` are ratios.
- **Phone numbers.** One that starts with a single 0 takes in the next group of digits only if it
  then has eleven digits at most, or ten after +44, where a 0 that's left in doesn't count. What
  follows is a figure in its own right. That can't settle a short number, so `0800 1111 24 hours`
  still takes in the 24, as does a number that starts with 00 or another country's code. **A comma
  ends the number:** write `0800 1111, 24 hours`. So does a bracket, and the rest of
  `(020) 7946 0000` is read as ordinary figures.
- **Weights and heights.** A figure with "st" is in stone when pounds follow it, as in `21st 3lb`,
  or when its ordinal doesn't end in "st", as in `11st`. That holds beside a month too, so write
  `May 1st, 7lb` with a comma. "In" or "ins" is inches only when it touches its figure.
  Either may have a half or quarters, as in `12st 3½lb` or `6ft 2 1/2in`.
- **Age groups.** After "over-" or "under-", and in `U21s`, a figure with "s" is a plural. Any other
  whole number below 100 with "s" joined to it, as in `under 18s` or `F35s`, goes under To check,
  with the plural first and seconds second. `in her 80s` and `the 1990s` are decades.
- **Clock times.** `24:00` is midnight. `00:45` is a time of day, but `0:45` may be a length of
  time, and goes under To check unless a word such as "at" comes before it.
- **Two figures in a row** get a pause if they'd be heard as one, as in `20 5-year-olds` or
  `20 1st-class stamps`.
- **Pence.** Only 1p is a penny, so it's "a five pence rise".

## Its rules

The proofs are about the script's data, and hold whenever the code finishes. That it always does,
without a panic, is only tested, and so is all that the page draws, copies, prints and saves.

**Spelling out a number never changes its value, unless rounding was requested.**

- Proved: the number words chosen for any whole number below a thousand trillion, any decimal of
  that size, any year from 1000 to 2099 and any string of digits are understood as that same number
  by a strict listener (`numbers/listener.stet`). A figure is spoken in the unrounded words of one
  of its readings, unless a `[round]` comes straight after it. When digits are rounded, they move by
  a twentieth at most, and "nearly" or "just over" is true of them.
- Only tested: reading digits from the copy, putting each reading together from number words,
  writing those as text, using the reading that was chosen, placing a rounded figure's decimal point,
  and the pause between two figures. Tests read figures back from the final text with a separate
  English parser, `rules/english.tests`:

  | In `rules/` | Reads back |
  |-|-|
  | `values.tests` | counts, decimals, years, ordinals, plurals, fractions, ratios, ranges, money, units, race times, weights, heights, British phone numbers written in full, and rounded figures |
  | `calendar.tests` | every day of the year, and drawn dates in words and in figures, in both orders |
  | `clock.tests` | every minute on the 12-hour and 24-hour clocks, and lengths of time |
  | `scores.tests` | every score up to 40-40 and drawn larger ones, in each reading that's offered |

- A figure that makes no sense, such as `1,23`, is left as written. It's proved that each one that's
  found is listed under To check. Finding them is only tested.

**Only optional sentences are cut, along with any marked as depending on them.**

- Proved: a sentence is optional just when there's an `[opt]` at its start, and depends on just
  those that a `[with]` there names. One that's neither is never cut, and none is kept without one
  that it depends on. A sentence goes only if it has lost one that it depends on, or if it's the
  next in priority order and the bulletin is still too long. The script overruns only when every
  optional sentence has gone. The lines that go to the prompter, the printout and the clipboard are
  just those that were kept, in order, and the running time comes from their word counts.
- Only tested: finding the marks in the copy, where sentences begin and end, and counting their
  words. `rules/losses.tests` builds copy from known sentences, and compares the final text with a
  plain model of the marks.
- Only tested: a decision that's made on the page changes that decision, and no other decision or
  word. `rules/marking.tests` tries cuts, readings and rounding on drawn copy.

English is ambiguous about stops, as in "the U.S. Prices rose" or "He met the Rev. Police came", and
a cut would take both halves. So in a sentence that may be cut, **every stop and line break that has
words on both sides is flagged**, apart from those below. The cut is still made until you settle it.
It's proved that each doubt that's found is listed under To check. Finding them is only tested.

| Not flagged | Example |
|-|-|
| A stop inside a figure, initials or a common web address | `2.5`, the first in `U.S.`, `example.co.uk` |
| A stop before a comma, a colon or a semicolon | `etc., and` |
| A stop or a line break before a common word in small letters, if the sentence began with a capital | `“Why?” she asked` |
| A line break after a comma, "a", "an", "the", "and" or "or" | |
| `e.g.`, `i.e.`, `vs.`, `v.`, and a title that opens the sentence | `Rev. Li said` |
| `Mr.`, `Mrs.`, `Ms.` or `Dr.`, unless the words before make it look like a noun | `She met Dr. Li`, but not `She saw the Dr.` |

A sentence that really does end in one of those ways, or with neither a stop nor a line break, is
joined to the next with no flag. A stop and then a new line always end one.

**Pronunciations of names come only from the station's list, and are never invented.**

- Proved: each pronunciation in a script is what the list gives for the very words that it follows.
  Looking up a name gives either nothing, or an entry of the list that has the same name. The
  compiler lets only that look-up make a pronunciation.
- Only tested: that "the same name" overlooks just case and how an accent or an apostrophe was
  typed, and that each listed name in the copy is found. `rules/names.tests` draws copy from names
  and their look-alikes. A listed Reading doesn't match "reading".
- The page has no synthetic voice, since one would guess at names.

## The code

In site/src, `numbers/` spells and rounds, `recognisers/` works out what a piece of copy is, and
`rules/` builds the script from those. None of them has a var or a view. `desk.stet` and
`station.stet` hold the state, and `views/` draws it.

The page uses Stet's panes, tabs, menus, dialogs, toasts, tooltips, floating panel, sortable list,
data table, file button, icons and undo. It leaves two parts that might have fitted. `CodeField`
doesn't wrap lines, so the copy has a field of its own. widgets/shortcuts leaves Ctrl+Z to a text
field, and that's where this page needs it.
