# Read Aloud

A web page that turns news copy into a radio presenter's script. Figures and abbreviations are
spelled as they're spoken, in British English. Names get the station's pronunciations, and optional
sentences and clips drop out until the bulletin fits its slot. There's no server: the bulletin and
the list are kept in your browser.

It's written in Stet, whose pages are experimental. It has been tried only in Chromium.

    stet run --watch    # serves it at http://127.0.0.1:8080
    stet test
    stet prove
    stet release        # writes the site to site/dist

## Limits

Few of these get a flag, so read the script through. REVIEWS.md has the reviews that found most.

**Figures and words that can be misread.** Where no way round is given, write it out in words.

| Copy | What goes wrong | Way round |
|-|-|-|
| `500m-1km` | "five hundred million" | `500m to 1km` offers metres |
| `£5 million`, with a pasted zero-width or hair space | "five pounds million" | Retype the space |
| `£2 and a half million` | "two pounds and a half million" | `£2.5m` |
| `£5`, a new line and `Million` | "five pounds Million", even after Goes on | Keep them on one line |
| `£5 rising to £10m`, or another unusual link | The `£5` isn't offered as millions | `£5m` |
| `£2 30 years ago` | Heard as £2.30 | A comma between them |
| `The £5m comes` | "five million pound comes" | |
| `€1.500` | Taken as a decimal | `€1,500` |
| `In 2023 billion-dollar storms` | The year joins the billion | A comma after the year |
| `by 2100`, `2050-2100`, `2026-7` | Not offered as years | `2026-27` is |
| `from 13:05 to 12:51`, in a race | Read as times of day | Click each, and choose Length of time |
| `from 3 to 5 May`, `3, 4 and 5 May` | Only the last day is an ordinal | `3-5 May` |
| `28 Feb-3 Mar`, `7 a.m.–10 p.m.` | No "to", and the second is two sentences | Write "to" |
| Odds of `100-1` or `100/1` | Not offered as odds | `100 to 1` |
| `NR1 4TH`, `call 105`, cricket's `312/7` or `45-3`, `Aged 21 Jan Smith` | No right reading is offered | |
| `a 50-50 chance of victory`, `Flat 21C`, `Sr Mary`, `Ave Maria`, `Gov.UK` | The first reading is wrong | Click it, and choose another |
| `Dr.Okafor` | "DoctorOkafor" | A space after the stop |
| `texting 85258`, `Samaritans are on 116 123` | A count, as only five words mark a helpline | Add `[digits]` |
| `0800 1111 24 hours`, `At 0600 250 police` | The second figure joins the first | A comma between them |
| `Ten died -12 were hurt`, `Growth was - 0.3%` | The first gains a minus, and the second loses one | Move the space |
| `1250[number][round]`, `4.25[number][round] per cent` | Can't be rounded | `1,250` or `4.25%` |
| `Approx. 2,487[round]`, `Up to 2,487[round]`, `–12.4%[round]` | Rounded, though hedged or negative | Leave out `[round]` |

**Cuts and clips.**

- A cut can leave half a sentence at an unknown abbreviation, inside single quotation marks, or
  where a line ends at a stop that isn't a title's. Type `[goes-on]` after that stop.
- A sentence that ends in `v.` takes the next one with it. Start a new line after it.
- A mistyped cut mark, such as `[with 1, 2]`, `[with]` or `[optional 1]`, is read out as copy. Write
  `[with 1] [with 2]` or `[opt 1]`.
- If an `[opt]` after a flagged stop shares its number with another, answer the stop before you
  change the cuts. Otherwise it may move with the other, or be named by a dependency that you add.
  Beside a sentence marked `[opt 1] [with 1]`, it may lose its turn or a `[with]` too.
- Cuts are numbered only as far as 999. Changing them drops any `[with]` that names a later one.
- A heading is lost if its first paragraph is cut and a blank line follows, so leave that line out.
  Of two headings in a row, only the second is printed.
- Add clip refuses, and says why, in the rare places where a line break would change the words, as
  before a sentence that starts with `-5` or `# 1`, after `Dr.[place][ends-here]`, or beside a clip
  that shares its line.

**The station list.**

- A listed name gets its pronunciation wherever it matches, even in "Reading is fun", and Nice's
  goes to NICE too. Reword the copy, or take the name off the list.
- An import keeps the last of two rows for a name, without a word, and takes any title row but
  "Name" as an entry. It refuses a file with a third column, or a comma at the end of each row, as
  if it weren't CSV. Tidy the file first.
- After two imports, press **Keep what I had** on the later one first, or your own pronunciation can
  be lost.
- Importing 1,000 names takes about 2 seconds, and 10,000 about 50.

## Using it

1. Type or paste the copy, and set the **slot** and the presenter's **pace**. Type in any recorded
   clips, or press **Add clip**.
2. Click any phrase in the script to find its original, choose another reading or round a figure.
   Doubtful ones, such as `1984` or `5m`, wait under **To check** with both readings.
3. Press the scissors beside a sentence to make it optional, or dependent on one that is. Drag the
   **cut order** to say which goes first. If a stop in it is flagged, its cut waits until you
   answer **Ends here** or **Goes on** under To check. Tick **Use spare time** to get back earlier
   cuts that a long one has left room for.
4. Keep names in the **station list**, which can be imported and exported as CSV. It starts with
   eight samples. An import says which pronunciations it replaced, and offers to put them back.
5. Copy or print the script, or **read through** it on the prompter, which can measure your pace.
6. **New bulletin** keeps the copy that it replaces, marks included, even after a reload. **Restore
   last bulletin** swaps that with the present copy, and Undo swaps them back. Blank copy never
   replaces the kept one.

Each decision is written into the copy as a mark, so it moves with its words. You can type them too.

| Mark | Where | Meaning |
|-|-|-|
| `[opt 1]` | before a sentence or clip | Optional. The lowest number goes first, a bare `[opt]` goes last, and of a tie the later sentence goes first. The page renumbers them from 1. |
| `[with 1]` | before a sentence or clip | Cut whenever the nearest `[opt 1]` above is, or failing that the first below. |
| `[round]` | after a count, price or measure | Two significant digits, with "nearly" or "just over". Not for a range, a negative figure or one that's already hedged. |
| `[year]`, `[number]`, `[score]`… | after a phrase | Which reading to use. |
| `[ends-here]`, `[goes-on]` | after a stop, or a line's last word | Whether the sentence ends there. None goes on past a blank line, or into a heading or a clip. |
| `# Weather` | at the start of a line | A story's heading, which isn't read out. |
| `[clip 0:18 Reeve \| long overdue]` | on a line of its own, after any cut marks | A recorded clip: its length, its name and its out words. See Clips. |

A mark that does nothing is ignored and flagged. But a reading mark that suits nothing, and has a
space before it or starts a line, is **the editor's word**, as in `£5 [million]`. It stays in the
script, a figure just before it is left as written, and the two are flagged. In a heading it just
stays. `[round]` is always a mark.

An `[opt]` or a `[with]` inside a sentence, as after a flagged stop, does nothing yet. But it's
renumbered with the rest, so a `[with]` goes on naming the same sentence, and an `[opt]` keeps its
turn among those that you didn't move. A new cut goes after it. If it shares its number with another
`[opt]`, so that your answer decides which of them a `[with]` names, the two keep one number and
move together. Not changing a dependency counts for more than keeping a turn.

A line break ends a sentence, unless the line has no stop and the next begins with a small letter.
The time is spoken words divided by pace, rounded up, plus the clips, with nothing added for pauses.
Each part of "twenty-four" or "B-B-C" counts as a word.

## Clips

- **Writing one.** "Clip" may be in any case, with or without a colon. The length comes first, as
  `0:18` or `18s`, from one second to 60:00. The name and the out words may be left out. Nothing in
  a clip is spoken, counted, doubted or pronounced, though a mark in one is ignored and flagged. It
  ends the sentence before it, and none goes on past it. `[clipboard]` and `[clip-on]` are copy.
- **Add clip** puts one after the sentence at the caret, or after the heading if the caret is in
  one. It changes no word or decision, and can be undone. Its name and out words can't have square
  brackets, nor its name a bar. When it parts a line it leaves a space at the break, and a line that
  ends in a space above a clip still gives hints to the words below it. So the `3-0` of
  `Norwich won. It was 3-0.` stays a score.
- **Clip not timed.** A clip with no valid length is flagged. One that shares its line with anything
  else, or has no closing bracket, is left as written and flagged, and in that last case it runs to
  the end of its line. None of them takes any time. While the script keeps one, the page never says
  "Fits", the clipboard and printout say **Clip not timed** too, and no pace is measured. One that's
  typed after some of a sentence's words is part of that sentence, and stays or goes with it. One on
  a heading's line ends the heading.
- **Cuts.** A clip is optional or dependent just as a sentence is, in the same cut order. It goes
  whole or not at all, and cutting it leaves its cue.
- **Cues.** A clip's cue is the nearest sentence above it with a letter or a digit, unless a heading
  comes between. So signs alone, such as `***` or `>>`, are never one. If some cut would take the
  cue but not the clip, the cue is flagged and waits, whatever the slot, and even if the clip is
  earlier in the order. Each such clip has its own flag, with **Cut the clip too**.
- **On air** a clip is a block with its three parts, and is copied as
  `[CLIP 0:18 Reeve, OUT: long overdue]`. The prompter's marker rests on it and counts it down, and
  a measured pace leaves out its time. If a clip comes last, press Finish when it ends.

## Spare time

**Use spare time** is off at first, and is remembered after a reload and for a new bulletin. It
changes nothing in the copy, so Undo leaves it alone.

- Cuts are first made as they are without it. If the bulletin then fits, each is tried once, the
  last one made first, and is put back if the bulletin still fits, even exactly. One that's too long
  is passed over, and nothing else is cut to make room. Waiting cuts still show as waiting.
- **A cut** is an optional sentence or clip whose turn came, with all that depends on it. It comes
  back whole or not at all, so an optional sentence that went with another isn't tried by itself.
- **Nothing comes back without all that it depends on.** So a sentence marked `[with 1] [with 2]`
  stays out while either cut stands, and the other cut can come back without it. A clip marked
  `[opt 1] [with 2]` stays out while its cue does, however short it is.
- A cut that would bring back an untimed clip is passed over, and nothing is put back while the
  script keeps one.
- What's put back is read in its own place and counts as kept everywhere. If it has a row in the cut
  order, that says **Put back**.

## How some figures are read

- **Race times.** Minutes, a colon, two digits from 00 to 59 and decimal places are always a length
  of time, as in `1:56.72`, and every place is spoken. Hours may come first, as in `2:03:59.5`.
  `3:1` and `1:2.5` are ratios. `50:50` and `1:25` may be, and offer that reading.
- **Phone numbers.** One that starts with a single 0 takes in the next group of digits only if it
  then has eleven digits at most, or ten after +44, where a 0 that's left in doesn't count. What
  follows is a figure in its own right. That can't settle a short number, so `0800 1111 24 hours`
  still takes in the 24, as does a number that starts with 00 or another country's code. **A comma
  ends the number:** write `0800 1111, 24 hours`. A code may be in brackets, as in
  `(020) 7946 0000` or `+44 (0)20 7946 0000`.
- **Short phone numbers.** Five or six digits with no 0 or + in front, whole or in two groups with a
  space or a hyphen between, go under To check anywhere after "call", "ring", "phone", "dial" or
  "text" in their sentence. Digit by digit comes first, even in `call for 100-200 homes`. A comma, a
  currency or a unit rules that out, as in `50,000`, `50000 pounds` or `999 24 hours`. A mark counts
  for more than the word, so `85258[digits]` is dialled in any sentence, and `52345[round]` in none.
- **Weights and heights.** A figure with "st" is in stone when pounds follow it, as in `21st 3lb`,
  or when its ordinal doesn't end in "st", as in `11st`. Beside a month, as in `May 1st 7lb`, it
  goes under To check with the date second. "In" or "ins" is inches only when it touches its figure.
  Either may have a half or quarters, as in `12st 3½lb` or `6ft 2 1/2in`.
- **Age groups.** After "over-" or "under-", and in `U21s`, a figure with "s" is a plural. Any other
  whole number below 100 with "s" joined to it, as in `under 18s` or `F35s`, goes under To check,
  with the plural first and seconds second. `in her 80s` and `the 1990s` are decades.
- **Clock times.** `24:00` is midnight. `00:45` is a time of day, but `0:45` may be a length of
  time, and goes under To check unless a word such as "at" comes before it. `14:30:15`, with a
  two-digit hour below 24, goes there too, as a length of time and then a time of day.
- **Ranges of times.** Two possible times with stops, as in `9.30-11.30` or `9.30 to 11.30`, go
  under To check with the times first and the decimals second, unless they have a currency or a
  unit. A space before "am" or "pm" makes no difference to a range, as in `7.30-9.30 pm` or
  `7-9 pm`.
- **Times before "hrs" or "hours".** One from 0000 to 2359, with or without a stop, goes under To
  check. It's spoken as `21:30` is, without "hours". That reading comes first after "at" or with a
  leading 0, as in `0600 hrs` but not `0.50 hours`. The first time of `2130-2300 hrs` is offered
  too. `21:30 hrs` just drops its "hrs", but `2:30 hours` keeps its word unless "at" comes before
  it. A figure with a mark of its own, as in `1500[number] hours`, is read by itself.
- **Units in doubt.** `5tn` with no currency or unit is trillion or tonnes, `2pt` is points or
  pints, and `2g` to `6g` are grams or a network. `3pts` is always points.
- **Two figures in a row** get a pause if they'd be heard as one, as in `20 5-year-olds` or
  `20 1st-class stamps`. So do those in `between 200 and 50,000`.
- **Prices.** The `£5` of `£5 to 10 million` goes under To check, with and without the million. One
  whose scale can't be read, as in `₹5 crore`, `£5+ million` or `£5 [billion]`, is left as written.
  So is one joined to a currency in letters, such as `Rs500` or `GBP500`. A price is singular before
  "note", "banknote" or "coin" and their plurals, and `£3 million pounds` says "pounds" once.
- **Ranges of prices.** Where a hyphen or a dash joins two prices, only the second has a scale and
  the first is below 1,000, the first goes under To check with and without that scale. The shared
  scale comes first if the first figure is the smaller, as in `£5-£10m`, and second in `£500-£1m`.
  After words or a short dash with a space, as in `£5 to about £10m` or `£5 - £10m`, it's always
  second. `£5-10m` is "five to ten million pounds", with no doubt.
- **Grand.** `£5 grand` is five thousand pounds. Before a word that "grand" may describe, as in
  `£500 grand prize`, it goes under To check with both readings. After a figure of 1,000 or more, or
  in a name such as `Grand National`, it's only a word.
- **Stray spaces.** `1, 000` is left as written, since a group that starts with 0 is no figure by
  itself. `1, 500` is two figures.
- **Minus signs.** A dash that starts a word is one. It goes under To check after another figure, as
  in `5 -10`. Unless it's on a temperature, so does an en dash, or any dash that starts a line.
- **A year after a month** goes under To check if it may count the next word, as in
  `On 3 May 1250 police came`. Before a word such as "the", "he" or "at", it's a year.
- **Pence.** Only 1p is a penny, so it's "a five pence rise".

## Its rules

The proofs start from what the page has made of the copy. For every rule, these are only tested:

- **Reading the copy:** finding its sentences, marks, figures, clips, names and doubts, counting its
  words, and that every word reaches the script. So where a doubt is proved to be listed under To
  check, that means one that the page has found. A misreading that it misses gets no flag.
- All that the page draws, copies, prints and saves.
- That the code always finishes, without a panic. The proofs hold whenever it does.

Limits, above, has the known cases where the parts that are only tested go wrong.

**Spelling out a number never changes its value, unless rounding was requested.**

- Proved: a strict listener (`numbers/listener.stet`) hears the same number in the words chosen for
  any whole number or decimal below a thousand trillion, any year from 1000 to 2099 and any string
  of digits.
- Proved: a figure is spoken in the reading that its mark chose, or else in its first. It's rounded
  only if a `[round]` comes straight after it. Rounding moves its digits by a twentieth at most, and
  "nearly" or "just over" is true of them.
- Only tested: **that a figure is taken to mean what was written,** with the right digits, sign,
  scale, currency and unit, and that the right readings are offered. So are writing the words as
  text, placing a rounded figure's decimal point, and the pause between two figures. Tests read
  figures back from the final text with a separate English parser, `rules/english.tests`:

  | In `rules/` | Reads back |
  |-|-|
  | `values.tests` | counts, decimals, years, ordinals, plurals, fractions, ratios, ranges, money, ranges of prices with each kind of dash, units, race times, weights, heights, British phone numbers written in full, short ones, and rounded figures |
  | `calendar.tests` | every day of the year, and drawn dates in words and in figures, in both orders |
  | `clock.tests` | every minute on the 12-hour and 24-hour clocks and before "hrs", ranges of times, and lengths of time |
  | `scores.tests` | every score up to 40-40 and drawn larger ones, in each reading that's offered |
  | `signs.tests` | figures beside some 3,500 signs and letters, mixed fractions, and each kind of dash |
  | `insertions.tests` | each reading mark as an editor's word, after figures and words |

- A figure that makes no sense, such as `1,23`, is left as written. So is one that could only be
  read in pieces, such as `3/4in`, `10²` or `HK$5m`. It's proved that each is listed under To
  check, as is each editor's word.

**A range of prices never loses its scale without a flag.**

- Only tested, for ranges that are joined by a dash, "&", "to", "or" or "and", with or without a
  hedge such as "about".

**Only optional sentences are cut, along with any marked as depending on them.**

What follows holds for clips as it does for sentences, but a stop in a clip is never in doubt.

- Proved: a sentence is optional just when there's an `[opt]` at its start, and depends on just
  those that a `[with]` there names. One that's neither is never cut, and none is kept without one
  that it depends on. A mark counts only where the page takes a sentence to start.
- Proved: a sentence goes only with one that it depends on, or when the bulletin is still too long
  and it's next in priority order, passing over those that wait. Spare time may then put it back.
- Proved: no sentence is cut while a stop in it, or its end, is in doubt and has no answer. The
  script overruns only when every optional sentence has gone or is waiting.
- Proved: the lines that are handed to the prompter, the printout and the clipboard are just those
  that were kept, in order. The running time comes from their word counts and their clips' lengths.
- Only tested: that a cut waits only for a flagged stop or cue, that an answer lets it go ahead, and
  that it isn't shown as waiting before its turn.
- Only tested: that the right sentences are left in the final text. `rules/losses.tests` builds copy
  from known sentences, and compares that text with a plain model of the marks.
- Only tested: a decision that's made on the page changes that decision, and no other decision or
  word. `rules/marking.tests` tries cuts, readings, rounding and answers on drawn copy.

English is ambiguous about stops, as in "the U.S. Prices rose" or "He met the Rev. Police came", and
a cut would take both halves. So in a sentence that may be cut, **every stop and line break that has
words on both sides is flagged**, apart from those below. It's proved that each doubt is listed
under To check until it has an answer.

| Not flagged | Example |
|-|-|
| A stop inside a figure, initials or a common web address | `2.5`, the first in `U.S.`, `example.co.uk` |
| A stop before a comma, a colon or a semicolon | `etc., and` |
| A stop or a line break before a common word in small letters, if the sentence began with a capital | `“Why?” she asked` |
| A line break after a comma, "a", "an", "the", "and" or "or" | |
| `e.g.`, `i.e.`, `vs.`, `v.`, and a title that opens the sentence | `Rev. Li said` |

A sentence that really does end in one of those ways, or with neither a stop nor a line break, is
joined to the next with no flag. A stop and then a new line always end one, until you say Goes on. A
spaced ellipsis, `. . .`, counts just as `...` does, but is never parted from the words on its line.

A sentence can also be ended too soon, as in "At 6 p.m. Monday it shut", and a cut would leave the
rest to be read. So **its end is flagged if what follows is unmarked and may belong to it:** after
an initial or a known abbreviation, inside double quotation marks, where a line has no stop, or
before a small letter, even with signs between, as in `Wham! – who split`. It's proved that these
doubts are listed too. An abbreviation that the page doesn't know, or one before a word such as
"The" or "I", ends the sentence with no flag. So does a plain stop in a sentence that's all in small
letters.

Of the stops that end a line, only a title's is flagged, as in `Mr.`, `St.` or `Maj.`, and not if a
blank line follows. Goes on then reads it as it would within a line, as in "Mister Smith".

**A flagged sentence isn't cut,** and nor is any whose cut would take it. The others still go in
order. An optional sentence that's passed over shows as waiting in the script and the cut order, and
is counted beside the time, even if later cuts made the bulletin fit.

**Ends here** splits the sentence, and the words after the stop are unmarked unless you've typed a
mark before them. **Goes on** keeps it whole, and an abbreviation that's spelled out there loses its
stop, as in "six P-M Monday". A reading that you chose stays, unless the answer parts its phrase:
the halves of `Jan. 20` are read afresh, and a mark that no longer suits is flagged. An editor's
word that now suits is taken as a mark.

**Reordering cuts or adding one never changes what another sentence depends on.**

- Only tested: `rules/marking.tests` tries every move and every new cut in drawn copy, and compares
  the dependencies and the turns, both at once and after its stops are answered. Limits has the
  exceptions.

**No clip is played after the words that introduce it have been cut.**

- Proved: if a sentence is cut, so is every clip whose cue it is, whatever signs come between. Each
  cue that a cut could take without its clip is listed under To check.
- Only tested: telling words from signs.
- Only tested: that no other cue is flagged, and that Cut the clip too settles its flag and changes
  nothing else. `rules/cues.tests` compares drawn bulletins with a plain model that tries every cut.

**A bulletin that's shown as fitting does fit, with every kept clip played in full.**

- Proved: a script counts as fitting only if its kept words can be read at the pace, with no pauses,
  in the time that its kept clips leave. It never does while it keeps an untimed clip, and each of
  those is listed under To check.
- Only tested: reading a clip's length, the margin's times and the prompter.
- Checked on every call: Add clip reads the new copy, and changes nothing unless each sentence is
  spoken as before. That it's placed rightly and keeps the cut marks is only tested.

**Ticking Use spare time never makes a bulletin overrun, and whatever is read with the box off is
also read with it on.**

- Proved: both of those, and that the same cuts wait. Nothing is put back with the box off. If
  anything is put back, the script counts as fitting.
- Proved: nothing comes back without its cue or a sentence that it depends on. A sentence that went
  with another stays out only while one that it depends on does.
- Only tested: that the cuts are tried last first, and that each one that can come back does.
  `rules/cues.tests` compares drawn bulletins with a plain model, in each slot from 0:05 to 0:25.

**Pronunciations of names come only from the station's list, and are never invented.**

- Proved: each pronunciation in a script is what the list gives for the very words that it follows.
  Looking up a name gives either nothing, or an entry of the list that has the same name. The
  compiler lets only that look-up make a pronunciation.
- Only tested: that "the same name" overlooks just case and how an accent, an apostrophe or a space
  was typed, that each listed name in the copy is found, and importing the list. `rules/names.tests`
  draws copy from names and their look-alikes. A listed Reading doesn't match "reading", but it does
  match "Reading is fun".
- The page has no synthetic voice, since one would guess at names.

## The code

In site/src, `numbers/` spells and rounds, `recognisers/` works out what a piece of copy is, and
`rules/` builds the script from those. None of them has a var or a view. `desk.stet` and
`station.stet` hold the state, and `views/` draws it.

The page uses Stet's panes, tabs, menus, dialogs, toasts, tooltips, floating panel, sortable list,
data table, file button, icons and undo. It leaves two parts that might have fitted. `CodeField`
doesn't wrap lines, so the copy has a field of its own. widgets/shortcuts leaves Ctrl+Z to a text
field, and that's where this page needs it.
