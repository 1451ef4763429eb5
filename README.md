# Read Aloud

A web page that turns news copy into a radio presenter's script. Figures and abbreviations are
spelled as they're spoken, in British English. Names get the station's pronunciations, and optional
sentences drop out until the bulletin fits its slot. There's no server: the bulletin and the list
are kept in your browser.

It's written in Stet, whose pages are experimental. It has been tried only in Chromium.

    stet run --watch    # serves it at http://127.0.0.1:8080
    stet test
    stet prove
    stet release        # writes the site to site/dist

## Using it

1. Type or paste the copy, and set the **slot** and the presenter's **pace**.
2. Click any phrase in the script to find its original, choose another reading or round a figure.
   Doubtful ones, such as `1984` or `5m`, wait under **To check** with both readings.
3. Press the scissors beside a sentence to make it optional, or dependent on one that is. Drag the
   **cut order** to say which goes first.
4. Keep names in the **station list**, which can be imported and exported as CSV. It starts with
   eight samples.
5. Copy or print the script, or **read through** it on the prompter, which can measure your pace.

Each decision is written into the copy as a mark, so it moves with its words. You can type them too.

| Mark | Where | Meaning |
|-|-|-|
| `[opt 1]` | before a sentence | Optional. The lowest number goes first, a bare `[opt]` goes last, and of a tie the later sentence goes first. The page renumbers them from 1. |
| `[with 1]` | before a sentence | Cut whenever the nearest `[opt 1]` above is, or failing that the first below. |
| `[round]` | after a count, price or measure | Two significant digits, with "nearly" or "just over". Not for a range, a negative figure or one that's already hedged. |
| `[year]`, `[number]`, `[score]`… | after a phrase | Which reading to use. |
| `# Weather` | at the start of a line | A story's heading, which isn't read out. |

A line break ends a sentence, unless the line has no stop and the next begins with a small letter.
The time is spoken words divided by pace, rounded up, with nothing added for pauses. Each part of
"twenty-four" or "B-B-C" counts as a word.

## How some figures are read

- **Race times.** Minutes, a colon, two digits from 00 to 59 and decimal places are always a length
  of time, as in `1:56.72`, and every place is spoken. Hours may come first, as in `2:03:59.5`.
  `3:1` and `1:2.5` are ratios.
- **Phone numbers.** One that starts with a single 0 takes in the next group of digits only if it
  then has eleven digits at most, or ten after +44, where a 0 that's left in doesn't count. What
  follows is a figure in its own right. That can't settle a short number, so `0800 1111 24 hours`
  still takes in the 24, as does a number that starts with 00 or another country's code. **A comma
  ends the number:** write `0800 1111, 24 hours`. So does a bracket, and the rest of
  `(020) 7946 0000` is read as ordinary figures.
- **Weights and heights.** A figure with "st" is in stone when pounds follow it, as in `21st 3lb`,
  or when its ordinal doesn't end in "st", as in `11st`. That holds beside a month too, so write
  `May 1st, 7lb` with a comma. "In" or "ins" is inches only when it touches its figure.
  Either may have a half or quarters, as in `12st 3½lb` or `6ft 2 1/2in`.
- **Age groups.** After "over-" or "under-", and in `U21s`, a figure with "s" is a plural. Any other
  whole number below 100 with "s" joined to it, as in `under 18s` or `F35s`, goes under To check,
  with the plural first and seconds second. `in her 80s` and `the 1990s` are decades.
- **Pence.** Only 1p is a penny, so it's "a five pence rise".

## Its rules

**Spelling out a number never changes its value, unless rounding was requested.**

- Proved: the number words chosen for any whole number below a thousand trillion, any decimal of
  that size, any year from 1000 to 2099 and any string of digits are understood as that same number
  by a strict listener (`numbers/listener.stet`). When digits are rounded, they move by a twentieth
  at most, and "nearly" or "just over" is true of them.
- Only tested: reading digits from the copy, writing the number words as text, rounding only where
  there's a mark, placing a rounded figure's decimal point, and everything about money, units,
  ordinals, plurals, dates, times, scores and where a phone number ends. `rules/values.tests` reads
  generated figures back from the final text with a separate English parser. It checks that a race
  time, a weight or a height keeps each figure and its unit, and that a British phone number written
  in full has just its own digits.
- A figure that makes no sense, such as `1,23`, is left as written and flagged.

**Only optional sentences are cut, along with any marked as depending on them.**

- Proved: a sentence that's neither optional nor dependent is never cut, and none is kept without
  one that it depends on. A sentence goes only if it has lost one that it depends on, or if it's the
  next in priority order and the bulletin is still too long. The script overruns only when every
  optional sentence has gone.
- Only tested: where sentences begin and end, which marks belong to each, counting their words, and
  drawing, copying and printing the result. English is ambiguous about stops, as in "the U.S. Prices
  rose", so a doubtful one in a sentence that may be cut is flagged.

**Pronunciations of names come only from the station's list, and are never invented.**

- Proved: looking up a name gives either nothing, or an entry of the list that has the same name.
  The compiler lets only that look-up make the guide that a script shows.
- Only tested: that "the same name" overlooks just case and how an accent or an apostrophe was
  typed, and finding names in the copy. A listed Reading doesn't match "reading".
- The page has no synthetic voice, since one would guess at names.

## The code

In site/src, `numbers/` spells and rounds, `recognisers/` works out what a piece of copy is, and
`rules/` builds the script from those. None of them has a var or a view. `desk.stet` and
`station.stet` hold the state, and `views/` draws it.

The page uses Stet's panes, tabs, menus, dialogs, toasts, tooltips, floating panel, sortable list,
data table, file button, icons and undo. It leaves two parts that might have fitted. `CodeField`
doesn't wrap lines, so the copy has a field of its own. widgets/shortcuts leaves Ctrl+Z to a text
field, and that's where this page needs it.
