# Read Aloud

A web page that turns news copy into a radio presenter's script. Figures and abbreviations are
spelled as they're spoken, in British English. Names get the station's pronunciations, and optional
sentences drop out until the bulletin fits its slot. There's no server: the bulletin and the list
are kept in your browser.

It's written in Stet, whose pages are experimental. It has been tried only in Chromium.

    stet run --watch    # serves it at http://127.0.0.1:8080
    stet test
    stet prove
    stet release        # writes the site to site/dist

## Open questions for the owner

- **Should a cut wait while its sentence has a flagged stop?** Today it's made, so unmarked words can
  go, or half a sentence can stay, until the producer settles the flag. If it waited, the bulletin
  could overrun.
- **Should she be able to turn a pronunciation off in one place?** A listed Reading, Lee or Jan
  is also given in "Reading is fun", "Lee-on-Solent" and "Jan 8".
- **Should a mark that suits nothing be read as words?** An editor's `£5 [million]` is spoken as
  "five pounds", and listed under To check as a mark that's ignored.
- **Should more units be in doubt?** `5tn`, `2pt` and `5g` are always trillion, points and grams, and
  `14:30:15` is always a length of time.
- **Should a replaced bulletin outlast the page?** Undo is the only way back from New bulletin, and a
  reload or any change to the bulletin in another tab clears it.

## Using it

1. Type or paste the copy, and set the **slot** and the presenter's **pace**.
2. Click any phrase in the script to find its original, choose another reading or round a figure.
   Doubtful ones, such as `1984` or `5m`, wait under **To check** with both readings.
3. Press the scissors beside a sentence to make it optional, or dependent on one that is. Drag the
   **cut order** to say which goes first.
4. Keep names in the **station list**, which can be imported and exported as CSV. It starts with
   eight samples. An import says which pronunciations it replaced, and offers to put them back.
5. Copy or print the script, or **read through** it on the prompter, which can measure your pace.

Each decision is written into the copy as a mark, so it moves with its words. You can type them too.

| Mark | Where | Meaning |
|-|-|-|
| `[opt 1]` | before a sentence | Optional. The lowest number goes first, a bare `[opt]` goes last, and of a tie the later sentence goes first. The page renumbers them from 1. |
| `[with 1]` | before a sentence | Cut whenever the nearest `[opt 1]` above is, or failing that the first below. |
| `[round]` | after a count, price or measure | Two significant digits, with "nearly" or "just over". Not for a range, a negative figure or one that's already hedged. |
| `[year]`, `[number]`, `[score]`… | after a phrase | Which reading to use. |
| `# Weather` | at the start of a line | A story's heading, which isn't read out. |

A line break ends a sentence, unless the line has no stop and the next begins with a small letter.
The time is spoken words divided by pace, rounded up, with nothing added for pauses. Each part of
"twenty-four" or "B-B-C" counts as a word.

## How some figures are read

- **Race times.** Minutes, a colon, two digits from 00 to 59 and decimal places are always a length
  of time, as in `1:56.72`, and every place is spoken. Hours may come first, as in `2:03:59.5`.
  `3:1` and `1:2.5` are ratios. `50:50` and `1:25` may be, and offer that reading.
- **Phone numbers.** One that starts with a single 0 takes in the next group of digits only if it
  then has eleven digits at most, or ten after +44, where a 0 that's left in doesn't count. What
  follows is a figure in its own right. That can't settle a short number, so `0800 1111 24 hours`
  still takes in the 24, as does a number that starts with 00 or another country's code. **A comma
  ends the number:** write `0800 1111, 24 hours`. A code may be in brackets, as in
  `(020) 7946 0000` or `+44 (0)20 7946 0000`. A number with no 0 or + in front, such as `116 123`, is
  read as an ordinary figure unless it's an emergency number, so type it in words.
- **Weights and heights.** A figure with "st" is in stone when pounds follow it, as in `21st 3lb`,
  or when its ordinal doesn't end in "st", as in `11st`. Beside a month, as in `May 1st 7lb`, it
  goes under To check with the date second. "In" or "ins" is inches only when it touches its figure.
  Either may have a half or quarters, as in `12st 3½lb` or `6ft 2 1/2in`.
- **Age groups.** After "over-" or "under-", and in `U21s`, a figure with "s" is a plural. Any other
  whole number below 100 with "s" joined to it, as in `under 18s` or `F35s`, goes under To check,
  with the plural first and seconds second. `in her 80s` and `the 1990s` are decades.
- **Clock times.** `24:00` is midnight. `00:45` is a time of day, but `0:45` may be a length of
  time, and goes under To check unless a word such as "at" comes before it.
- **Two figures in a row** get a pause if they'd be heard as one, as in `20 5-year-olds` or
  `20 1st-class stamps`. So do those in `between 200 and 50,000`.
- **Prices.** The `£5` of `£5 to 10 million` goes under To check, with and without the million. One
  whose scale can't be read, as in `₹5 crore` or `£5+ million`, is left as written.
- **Minus signs.** A dash that starts a word is one. It goes under To check after another figure, as
  in `5 -10`. Unless it's on a temperature, so does an en dash, or any dash that starts a line.
- **A year after a month** goes under To check if it may count the next word, as in
  `On 3 May 1250 police came`. Before a word such as "the", "he" or "at", it's a year.
- **Pence.** Only 1p is a penny, so it's "a five pence rise".

## Its rules

The proofs are about the script's data, and hold whenever the code finishes. That it always does,
without a panic, is only tested, and so is all that the page draws, copies, prints and saves.

**Spelling out a number never changes its value, unless rounding was requested.**

- Proved: the number words chosen for any whole number below a thousand trillion, any decimal of
  that size, any year from 1000 to 2099 and any string of digits are understood as that same number
  by a strict listener (`numbers/listener.stet`). A figure is spoken in the reading that a mark
  after it chose, or else in its first, and unrounded unless a `[round]` comes straight after it.
  When digits are rounded, they move by a twentieth at most, and "nearly" or "just over" is true of
  them.
- Only tested: reading digits from the copy, putting each reading together from number words,
  writing those as text, offering the right readings, placing a rounded figure's decimal point,
  and the pause between two figures. Tests read figures back from the final text with a separate
  English parser, `rules/english.tests`:

  | In `rules/` | Reads back |
  |-|-|
  | `values.tests` | counts, decimals, years, ordinals, plurals, fractions, ratios, ranges, money, units, race times, weights, heights, British phone numbers written in full, and rounded figures |
  | `calendar.tests` | every day of the year, and drawn dates in words and in figures, in both orders |
  | `clock.tests` | every minute on the 12-hour and 24-hour clocks, and lengths of time |
  | `scores.tests` | every score up to 40-40 and drawn larger ones, in each reading that's offered |
  | `signs.tests` | figures beside some 3,500 signs and letters, mixed fractions, and each kind of dash |

- A figure that makes no sense, such as `1,23`, is left as written. So is one that could only be
  read in pieces, such as `3/4in`, `10²` or `HK$5m`. It's proved that each one that's found is listed
  under To check. Finding them is only tested.

**Only optional sentences are cut, along with any marked as depending on them.**

- Proved: a sentence is optional just when there's an `[opt]` at its start, and depends on just
  those that a `[with]` there names. One that's neither is never cut, and none is kept without one
  that it depends on. A sentence goes only if it has lost one that it depends on, or if it's the
  next in priority order and the bulletin is still too long. The script overruns only when every
  optional sentence has gone. The lines that go to the prompter, the printout and the clipboard are
  just those that were kept, in order, and the running time comes from their word counts.
- Only tested: finding the marks in the copy, where sentences begin and end, and counting their
  words. `rules/losses.tests` builds copy from known sentences, and compares the final text with a
  plain model of the marks.
- Only tested: a decision that's made on the page changes that decision, and no other decision or
  word. `rules/marking.tests` tries cuts, readings and rounding on drawn copy.

English is ambiguous about stops, as in "the U.S. Prices rose" or "He met the Rev. Police came", and
a cut would take both halves. So in a sentence that may be cut, **every stop and line break that has
words on both sides is flagged**, apart from those below. The cut is still made until you settle it.
It's proved that each doubt that's found is listed under To check. Finding them is only tested.

| Not flagged | Example |
|-|-|
| A stop inside a figure, initials or a common web address | `2.5`, the first in `U.S.`, `example.co.uk` |
| A stop before a comma, a colon or a semicolon | `etc., and` |
| A stop or a line break before a common word in small letters, if the sentence began with a capital | `“Why?” she asked` |
| A line break after a comma, "a", "an", "the", "and" or "or" | |
| `e.g.`, `i.e.`, `vs.`, `v.`, and a title that opens the sentence | `Rev. Li said` |

A sentence that really does end in one of those ways, or with neither a stop nor a line break, is
joined to the next with no flag. A stop and then a new line always end one.

A sentence can also be ended too soon, as in "At 6 p.m. Monday it shut", and a cut would leave the
rest to be read. So **its end is flagged if what follows is unmarked and may belong to it:** after an
initial or a known abbreviation, before a small letter, inside double quotation marks, or where a
line has no stop. An abbreviation that the page doesn't know, or one before a word such as "The" or
"I", ends the sentence with no flag. Here too, listing is proved and finding is only tested.

**Pronunciations of names come only from the station's list, and are never invented.**

- Proved: each pronunciation in a script is what the list gives for the very words that it follows.
  Looking up a name gives either nothing, or an entry of the list that has the same name. The
  compiler lets only that look-up make a pronunciation.
- Only tested: that "the same name" overlooks just case and how an accent, an apostrophe or a space
  was typed, and that each listed name in the copy is found. `rules/names.tests` draws copy from
  names and their look-alikes. A listed Reading doesn't match "reading", but it does match "Reading
  is fun".
- The page has no synthetic voice, since one would guess at names.

## The code

In site/src, `numbers/` spells and rounds, `recognisers/` works out what a piece of copy is, and
`rules/` builds the script from those. None of them has a var or a view. `desk.stet` and
`station.stet` hold the state, and `views/` draws it.

The page uses Stet's panes, tabs, menus, dialogs, toasts, tooltips, floating panel, sortable list,
data table, file button, icons and undo. It leaves two parts that might have fitted. `CodeField`
doesn't wrap lines, so the copy has a field of its own. widgets/shortcuts leaves Ctrl+Z to a text
field, and that's where this page needs it.
