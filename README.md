# Read Aloud

Read Aloud is a web page that turns news copy into a radio presenter's script. It spells out figures
and abbreviations as they're spoken in British English, and gives names the station's own
pronunciations. It times the bulletin, and drops the sentences and clips that you've made optional
until it fits its slot. There's no server, so the bulletin and the station's list of names stay in
your browser.

## From copy to script

Run `stet run --watch` in this folder, and open http://127.0.0.1:8080. The page is written in Stet,
whose pages are experimental, and it has been tried only in Chromium. It opens with a sample.

1. Press **New bulletin**, and type or paste this copy. The line with `#` is a heading. The words in
   square brackets are marks: `[opt 1]` makes a sentence the first to be cut, and `[with 1]` cuts
   another along with it.

   ```
   # Coast
   Repairs to the sea wall at Cley will cost £2.5m.
   [opt 1] The wall was built in 1953.
   [with 1] It has been mended twice since.
   The coast road shuts at 7.30pm.
   ```

2. Set the presenter's **Pace** to `120` words a minute. The page says that the bulletin runs 0:19.
3. Look under **To check**, where the page flags whatever it's unsure of. `1953` might be a year or
   a count, so it offers both. Choose "nineteen fifty-three", and the copy now says `1953[year]`.
4. Set the **Slot** to `0:15`. The two marked sentences are cut, and the bulletin fits.
5. Press **Copy the script**. The clipboard now has this, with Cley's sound from the station list.

   ```
   [Coast]
   Repairs to the sea wall at Cley (KLY) will cost two point five million pounds.
   The coast road shuts at seven thirty P-M.

   [Runs 0:12]
   ```

You can also print the script, or **Read through** it on the prompter, which can measure your pace.
Always read it before it goes out, and see [Limits](#limits) for the copy that's known to go wrong.

You needn't type any marks. Click a phrase in the script to find its original, choose another
reading or round a figure. Press the scissors beside a sentence to make it optional, or dependent on
one that is, and drag the **Cut order** to say which goes first. Press **Add clip** for a recorded
clip.

## What's proved, and what's only tested

A rule that's proved holds for every bulletin. One that's only tested has been tried on examples and
on randomly drawn copy. The proofs start from what the page has made of the copy, so these three
things are only tested, for every rule below:

- The page finds the copy's sentences, marks, figures, clips, names and doubts, counts its words,
  and gets every word into the script. A misreading that it doesn't notice gets no flag.
- It draws, copies, prints and saves what it has worked out.
- The code always finishes, without a panic. The proofs hold whenever it does.

**Spelling out a number never changes its value, unless rounding was requested.**

- It's proved that a strict listener hears the same number in the words chosen for any whole number
  or decimal below a thousand trillion, any year from 1000 to 2099 and any string of digits.
- It's proved that a figure is spoken in the reading that its mark chose, or else in its first, and
  is rounded only if a `[round]` comes straight after it. Rounding moves its digits by a twentieth
  at most, and "nearly" or "just over" is true of them.
- It's only tested **that a figure is taken to mean what was written,** with the right digits, sign,
  scale, currency and unit, and that the right readings are offered. So are writing the words as
  text, placing a rounded figure's decimal point, and the pause between two figures.
- It's only tested that a range of prices never loses its scale without a flag, where a dash, "&",
  "to", "or" or "and" joins it, with or without a hedge such as "about".

**Only optional sentences and clips are cut, along with any marked as depending on them.**

- It's proved that a sentence or a clip is optional just when there's an `[opt]` at its start, and
  depends on just those that a `[with]` there names. One that's neither is never cut, and none is
  kept without one that it depends on.
- It's proved that one goes only with one that it depends on, or when the bulletin is still too long
  and it's next in the order, passing over those that wait for an answer. The script overruns only
  when every optional one has gone or is waiting.
- It's proved that no sentence is cut while a stop in it, or its end, is in doubt and has no answer.
- It's proved that the lines that are handed to the prompter, the printout and the clipboard are
  just those that were kept, in order. It's only tested that the final text has the right sentences.
- It's only tested that a cut waits only for a flagged stop or cue, that an answer lets it go ahead,
  and that it isn't shown as waiting before its turn.

**A decision that's made on the page changes no other decision or word.**

- This is only tested. It includes that reordering cuts or adding one never changes what another
  sentence depends on, at once or after its stops are answered. Limits has the exceptions.
- Add clip checks on every call that each sentence is spoken as before, and otherwise changes
  nothing. It's only tested that the clip is placed rightly and keeps the cut marks.

**No clip is played after its cue, the sentence that introduces it, has been cut.**

- This is proved, whatever signs come between them. Telling words from signs is only tested.

**A bulletin that's shown as fitting does fit, with every kept clip played in full.**

- It's proved that the running time comes from the kept lines' word counts and clips' lengths. A
  script counts as fitting only if its words can be read at the pace, with no pauses, in the time
  that its clips leave. It never does while it keeps an untimed clip.
- Reading a clip's length, the margin's times and the prompter are only tested.

**Ticking Use spare time never makes a bulletin overrun, and whatever is read with the box off is
also read with it on.**

- Both are proved, and so is that the same cuts wait. Nothing is put back with the box off, and if
  anything is put back, the script counts as fitting.
- It's proved that nothing comes back without its cue or a sentence that it depends on, and that a
  sentence that went with another stays out only while one that it depends on does.
- It's only tested that the cuts are tried last first, and that each one that can come back does.

**Pronunciations of names come only from the station's list, and are never invented.**

- It's proved that each pronunciation in a script is what the list gives for the very words that it
  follows, and that looking up a name gives either nothing or an entry with the same name. The
  compiler lets only that look-up make a pronunciation. The page has no synthetic voice, since one
  would guess at names.
- Telling which names are the same, finding them in the copy and importing a list are only tested.

**The problems that the page finds are listed under To check.**

- This is proved of each figure that's left as written, each editor's word, each untimed clip, each
  doubtful and unanswered stop or end in a sentence that may be cut, and each cue that a cut could
  take without its clip.
- It's only tested that doubtful readings are listed, that no other cue is flagged, and that **Cut
  the clip too** settles its flag and changes nothing else.

## Marks

Each decision is written into the copy as a mark, so it moves with its words.

| Mark | Where | Meaning |
|-|-|-|
| `[opt 1]` | at the start of a sentence or clip | Optional. The lowest number goes first, a bare `[opt]` goes last, and of a tie the later sentence goes first. The page renumbers them from 1. |
| `[with 1]` | at the start of a sentence or clip | Cut whenever the nearest `[opt 1]` above is, or failing that the first below. |
| `[round]` | after a count, price or measure | Two significant digits, with "nearly" or "just over". Not for a range, a negative figure or one that's already hedged. |
| `[year]`, `[number]`, `[score]`… | after a phrase | Which reading to use. |
| `[ends-here]`, `[goes-on]` | after a stop, or a line's last word | Whether the sentence ends there. |
| `# Weather` | at the start of a line | A story's heading, which isn't read out. |
| `[clip 0:18 Reeve \| long overdue]` | on a line of its own, after any cut marks | A recorded clip, with its length, its name and its out words. |

A mark that does nothing is ignored and flagged. But a reading mark that suits nothing, and has a
space before it or starts a line, is **the editor's word**, as in `£5 [million]`. It stays in the
script, a figure just before it is left as written, and the two are flagged. In a heading it just
stays. `[round]` is always a mark.

An `[opt]` or a `[with]` inside a sentence, as after a flagged stop, does nothing yet. But it's
renumbered with the rest, so a `[with]` goes on naming the same sentence, and an `[opt]` keeps its
turn among those that you didn't move. A new cut goes after it. If it shares its number with another
`[opt]`, so that your answer decides which of them a `[with]` names, the two keep one number and
move together. Not changing a dependency counts for more than keeping a turn.

## Where a sentence ends

A line break ends a sentence, unless the line has no stop and the next begins with a small letter. A
spaced ellipsis, `. . .`, counts just as `...` does, but is never parted from the words on its line.

English is ambiguous about stops, so the page looks twice at any sentence that may be cut. It may
really be two, as in "the U.S. Prices rose", and a cut would take both. So **every stop and line
break that has words on both sides is flagged,** apart from those in a proper clip and these:

| Not flagged | Example |
|-|-|
| A stop inside a figure, initials or a common web address | `2.5`, the first in `U.S.`, `example.co.uk` |
| A stop before a comma, a colon or a semicolon | `etc., and` |
| A stop or a line break before a common word in small letters, if the sentence began with a capital | `“Why?” she asked` |
| A line break after a comma, "a", "an", "the", "and" or "or" | |
| `e.g.`, `i.e.`, `vs.`, `v.`, and a title that opens the sentence | `Rev. Li said` |

A sentence that really does end in one of those ways, or with neither a stop nor a line break, is
joined to the next with no flag.

It may also have been ended too soon, as in "At 6 p.m. Monday it shut", and a cut would leave the
rest to be read. So **its end is flagged if what follows is unmarked and may belong to it.** That's
after an initial or a known abbreviation, inside double quotation marks, where a line has no stop,
or before a small letter, even with signs between, as in `Wham! – who split`. There's no flag after
an abbreviation that the page doesn't know, or one before a word such as "The" or "I", or after a
plain stop in a sentence that's all in small letters. Of the stops that end a line, only a title's
is flagged, as in `Mr.`, `St.` or `Maj.` but not `Co.`, and not if a blank line follows.

**Any cut that would take a flagged sentence waits** until you answer under To check. It shows as
waiting in the script and the cut order, and is counted beside the time, even if later cuts made the
bulletin fit.

- **Ends here** splits the sentence, and the words after the stop are unmarked unless you've typed a
  mark before them.
- **Goes on** keeps it whole, though never past a blank line, or into a heading or a clip. An
  abbreviation that's spelled out there loses its stop, as in "six P-M Monday", and a title that
  ends its line is read as it would be within one, as in "Mister Smith".
- A reading that you chose stays, unless the answer parts its phrase. The halves of `Jan. 20` are
  read afresh, and a mark that no longer suits is flagged. An editor's word that now suits is taken
  as a mark.

## Time, and spare time

The running time is the spoken words divided by the pace, rounded up, plus the clips. Nothing is
added for pauses. Each part of "twenty-four" or "B-B-C" counts as a word. A slot is from 0:05 to
60:00, and may be typed as bare seconds, so `90` is 1:30.

**Use spare time** gets back earlier cuts that a long one has left room for. It's off at first, and
is remembered after a reload and for a new bulletin. It changes nothing in the copy, so Undo leaves
it alone.

- If the bulletin fits after its usual cuts, each is tried once, the last one made first, and is put
  back if the bulletin still fits, even exactly. One that's too long is passed over, and so is one
  that would bring back an untimed clip. Nothing else is cut to make room.
- A cut is an optional sentence or clip whose turn came, with all that depends on it. It comes back
  whole or not at all, so an optional sentence that went with another isn't tried by itself.
- A sentence marked `[with 1] [with 2]` stays out while either cut stands, and the other cut can
  come back without it. A clip marked `[opt 1] [with 2]` stays out while its cue does, however short
  it is.
- What's put back is read in its own place and counts as kept everywhere. If it has a row in the cut
  order, that says **Put back**.

## Clips

- **Writing one.** "Clip" may be in any case, with or without a colon. The length comes first, as
  `0:18` or `18s`, from one second to 60:00. The name and the out words may be left out. Nothing in
  a clip is spoken, counted, doubted or pronounced, though a mark in one is ignored and flagged. It
  ends the sentence before it. `[clipboard]` and `[clip-on]` are copy.
- **Add clip** puts one after the sentence at the caret, or after the heading if the caret is in
  one, and can be undone. Its name and out words can't have square brackets, nor its name a bar.
  When it parts a line it leaves a space at the break, and a line that ends in a space above a clip
  still gives hints to the words below it. So the `3-0` of `Norwich won. It was 3-0.` stays a score.
- **Clip not timed.** A clip with no valid length is flagged. One that shares its line with anything
  else, or has no closing bracket, is left as written and flagged, and in that last case it runs to
  the end of its line. None of them takes any time. While the script keeps one, the page, the
  clipboard and the printout say **Clip not timed**, nothing is put back, and no pace is measured.
  One that's typed after some of a sentence's words is part of that sentence, and stays or goes with
  it. One on a heading's line ends the heading.
- **Cuts.** Clips and sentences share one cut order. A clip goes whole, and leaves its cue.
- **Cues.** A clip's cue is the nearest sentence above it with a letter or a digit, unless a heading
  comes between. So signs alone, such as `***` or `>>`, are never one. If some cut would take the
  cue but not the clip, the cue is flagged and waits, whatever the slot, and even if the clip is
  earlier in the order. Each such clip has its own flag, with **Cut the clip too**.
- **On air** a clip is a block with its three parts, and is copied as
  `[CLIP 0:18 Reeve, OUT: long overdue]`. The prompter's marker rests on it and counts it down, and
  a measured pace leaves out its time. If a clip comes last, press Finish when it ends.

## Names, and earlier bulletins

The **Station list** starts with eight samples, and can be imported and exported as CSV. An import
says which pronunciations it replaced, and offers to put them back. Two names are the same if they
differ only in case, or in how an accent, an apostrophe or a space was typed. But a listed Reading
doesn't match "reading".

**New bulletin** keeps the copy that it replaces, marks included, even after a reload. **Restore
last bulletin** swaps that with the present copy, and Undo swaps them back. Blank copy never
replaces the kept one.

## How some figures are read

A figure that's in doubt, such as `1984` or `5m`, goes under To check with its readings.

**Times and dates**

- **Clock times.** `24:00` is midnight. `00:45` is a time of day, but `0:45` may be a length of
  time, and is in doubt unless "at", "from", "until", "till" or "to" comes before it. `7.30` is
  always in doubt, and "at", "until" or "till" puts the time before the decimal. `14:30:15`, with a
  two-digit hour below 24, is offered as a length of time and then as a time of day.
- **Ranges of times.** Two possible times with stops, as in `9.30-11.30` or `3.25 to 3.50`, are in
  doubt, with the times first and the decimals second, unless they have a currency or a unit. A
  space before "am" or "pm" makes no difference to a range, as in `7.30-9.30 pm` or `7-9 pm`.
- **Times before "hrs" or "hours".** One from 0000 to 2359, with or without a stop, is in doubt.
  It's spoken as `21:30` is, without "hours". That reading comes first after "at" or with a leading
  0, as in `0600 hrs` but not `0.50 hours`. The first time of `2130-2300 hrs` is offered too.
  `21:30 hrs` just drops its "hrs", but `2:30 hours` keeps its word unless "at" comes before it. A
  figure with a mark of its own, as in `1500[number] hours`, is read by itself.
- **Race times.** Minutes, a colon, two digits from 00 to 59 and decimal places are always a length
  of time, as in `1:56.72`, and every place is spoken. Hours may come first, as in `2:03:59.5`.
  `3:1` and `1:2.5` are ratios. `50:50` and `1:25` may be, and offer that reading.
- **A year after a month** is in doubt if it may count the next word, as in
  `On 3 May 1250 police came`. Before a word such as "the", "he" or "at", it's a year.

**Money**

- **Prices.** A price is singular before "note", "banknote" or "coin" and their plurals, and
  `£3 million pounds` says "pounds" once. Only 1p is a penny, so it's "a five pence rise".
- **Ranges of prices.** If only the end of a range has a scale and its start is below 1,000, the
  start is offered with and without that scale, as in `£5 to 10 million`. With a sign on each price
  and a hyphen or a dash between, the shared scale comes first if the first figure is the smaller,
  as in `£5-£10m`, and second in `£500-£1m`. With a sign on each and words or a spaced short dash
  between, as in `£5 to about £10m` or `£5 - £10m`, it's always second. But a dash or "&" that ends
  its line counts as the dash of `£5-£10m` does. `£5-10m` is "five to ten million pounds", with no
  doubt.
- **Grand.** `£5 grand` is five thousand pounds. Before a word that "grand" may describe, as in
  `£500 grand prize`, both readings are offered. After a figure of 1,000 or more, or in a name such
  as `Grand National`, it's only a word.

**Phone numbers**

- **In full.** One that starts with a single 0 takes in the next group of digits only if it then has
  eleven digits at most, or ten after +44, where a 0 that's left in doesn't count. What follows is a
  figure in its own right. A comma always ends the number. A code may be in brackets, as in
  `(020) 7946 0000` or `+44 (0)20 7946 0000`.
- **Short ones.** Five or six digits with no 0 or + in front, whole or in two groups with a space or
  a hyphen between, are in doubt anywhere after "call", "ring", "phone", "dial" or "text" in their
  sentence. Digit by digit comes first, even in `call for 100-200 homes`. A comma, a currency or a
  unit rules that out, as in `50,000`, `50000 pounds` or `999 24 hours`. A mark counts for more than
  the word, so `85258[digits]` is dialled in any sentence, and `52345[round]` in none.

**Other figures**

- **Weights and heights.** A figure with "st" is in stone when pounds follow it, as in `21st 3lb`,
  or when its ordinal doesn't end in "st", as in `11st`. Beside a month, as in `May 1st 7lb`, it's
  in doubt, with the date second. "In" or "ins" is inches only when it touches its figure. Either
  may have a half or quarters, as in `12st 3½lb` or `6ft 2 1/2in`.
- **Units in doubt.** `5tn` with no currency or unit is trillion or tonnes, `2pt` is points or
  pints, and `2g` to `6g` are grams or a network. `3pts` is always points.
- **Age groups.** After "over-" or "under-", and in `U21s`, a figure with "s" is a plural. Any other
  whole number below 100 with "s" joined to it, as in `under 18s` or `F35s`, is in doubt, with the
  plural first and seconds second. `in her 80s` and `the 1990s` are decades.
- **Minus signs.** A dash that starts a word is one. It's in doubt after another figure, as in
  `5 -10`. Unless it's on a temperature, so is an en dash, or any dash that starts a line.
- **Two figures in a row** get a pause if they'd be heard as one, as in `20 5-year-olds` or
  `20 1st-class stamps`. So do those in `between 200 and 50,000`.

**A figure is left as written, and flagged,** if it makes no sense, as with `1,23`, or could only be
read in pieces, as with `3/4in`, `10²` or `HK$5m`. So is `1, 000`, since a group that starts with 0
is no figure by itself, though `1, 500` is two figures. So is a price whose scale can't be read, as
in `₹5 crore`, `£5+ million` or `£5 [billion]`, or one that's joined to a currency in letters, such
as `Rs500` or `GBP500`.

## Limits

Few of these get a flag.

**Figures and words that can be misread.** Where no way round is given, write it out in words.

| Copy | What goes wrong | Way round |
|-|-|-|
| `500m-1km` | "five hundred million" | `500m to 1km` offers metres |
| `£5 million`, with a pasted zero-width or hair space | "five pounds million" | Retype the space |
| `£2 and a half million` | "two pounds and a half million" | `£2.5m` |
| `£5`, a new line and `Million` | "five pounds Million", even after Goes on | Keep them on one line |
| `£5 rising to £10m`, `£5 to at least £10m`, or another unusual link | The `£5` isn't offered as millions | `£5m` |
| `£2 30 years ago` | Heard as £2.30 | A comma between them |
| `The £5m comes` | "five million pound comes" | |
| `€1.500` | Taken as a decimal | `€1,500` |
| `In 2023 billion-dollar storms` | The year joins the billion | A comma after the year |
| `by 2100`, `2050-2100`, `2026-7` | Not offered as years | `2026-27` is |
| `from 13:05 to 12:51` or `in 04:12`, in a race | Read as times of day | Click each, and choose Length of time |
| `from 3 to 5 May`, `3, 4 and 5 May` | Only the last day is an ordinal | `3-5 May` |
| `28 Feb-3 Mar`, `7 a.m.–10 p.m.` | No "to", and the second is two sentences | Write "to" |
| `21:30to22:30hrs` | The second time is lost | Spaces round "to" |
| Odds of `100-1` or `100/1` | Not offered as odds | `100 to 1` |
| `NR1 4TH`, `NR1 2GW`, `call 105`, cricket's `312/7` or `45-3`, `Aged 21 Jan Smith` | No right reading is offered | |
| `a 50-50 chance of victory`, `Flat 21C`, `Sr Mary`, `Ave Maria`, `Gov.UK` | The first reading is wrong | Click it, and choose another |
| `Dr.Okafor` | "DoctorOkafor", timed as one word | A space after the stop |
| `texting 85258`, `calling 116 123`, `Samaritans are on 116 123` | A count, as only five words mark a helpline | Add `[digits]` |
| `0800 1111 24 hours`, `At 0600 250 police`, or a figure after a number that starts with 00 or another country's code | The second figure joins the first | A comma between them |
| `Ten died -12 were hurt`, `Growth was - 0.3%` | The first gains a minus, and the second loses one | Move the space |
| `±3`, `<5%` | They keep their signs, as "±three" and "<five per cent" | |
| `1250[number][round]`, `4.25[number][round] per cent` | Can't be rounded | `1,250` or `4.25%` |
| `Approx. 2,487[round]`, `Up to 2,487[round]`, `–12.4%[round]` | Rounded, though hedged or negative | Leave out `[round]` |

**Cuts and clips.**

- A cut can leave half a sentence at an unknown abbreviation, inside single quotation marks, or
  where a line ends at a stop that isn't a title's. Type `[goes-on]` after that stop.
- A sentence that ends in `v.` takes the next one with it. Start a new line after it.
- A mistyped cut mark, such as `[with 1, 2]`, `[with]` or `[optional 1]`, is read out as copy, and
  makes no cut. Write `[with 1] [with 2]` or `[opt 1]`.
- If an `[opt]` after a flagged stop shares its number with another, answer the stop before you
  change the cuts. Otherwise it may move with the other, or be named by a dependency that you add.
  Beside a sentence marked `[opt 1] [with 1]`, it may lose its turn or a `[with]` too.
- Cuts are numbered only as far as 999. Changing them drops any `[with]` that names a later one.
- `[audio 0:18 Reeve]` is no clip. It's read out as copy, and its 18 seconds aren't counted. Write
  `[clip 0:18 Reeve]`.
- Add clip refuses, and says why, in the rare places where a line break would change the words. That
  can be before a sentence that starts with `-5` or `# 1`, after `Dr.[place][ends-here]`, beside a
  clip that shares its line, or between two sentences with no space between them in a long line.

**The prompter and the printout.**

- They don't highlight an editor's word, such as `£5 [million]`, as they do `1,23` or a doubtful
  reading. They do count it as still to check, so clear To check first.
- A heading is lost if its first paragraph is cut and a blank line follows, so leave that line out.
  Of two headings in a row, only the second is printed.

**The station list.**

- A listed name gets its pronunciation wherever it matches, even in "Reading is fun", and Nice's
  goes to NICE too. Reword the copy, or take the name off the list.
- An import keeps the last of two rows for a name, without a word, and takes any title row but
  "Name" as an entry. It refuses a file with a third column, or a comma at the end of each row, as
  if it weren't CSV. Tidy the file first.
- After two imports, press **Keep what I had** on the later one first, or your own pronunciation can
  be lost.

**Speed.** Importing 1,000 names takes about 2 seconds, and 10,000 about 50. A key takes about 0.2
seconds in a bulletin of 100 stories.

## The code

    stet test
    stet prove
    stet release        # writes the site to site/dist

In site/src, `numbers/` spells and rounds, `recognisers/` works out what a piece of copy is, and
`rules/` builds the script from those. None of them has a var or a view. `desk.stet` and
`station.stet` hold the state, and `views/` draws it. `recognisers/recognising.stet` has the whole
order of recognisers, and says where a new one belongs. The proofs' strict listener is
`numbers/listener.stet`.

Examples are tested beside the code that they're about. In `rules/`, each kind of figure has tests
that read it back from the final text with a separate parser, `english.tests`. They try every day of
the year, every minute on the clock, every score up to 40-40, some 3,500 signs beside a figure, and
drawn figures of the other kinds. The tests named `losses`, `marking`, `numbering`, `cues`, `spare`
and `names` compare drawn copy with plain models.

The page uses Stet's panes, tabs, menus, dialogs, toasts, tooltips, floating panel, sortable list,
data table, file button, icons and undo. It leaves two parts that might have fitted. `CodeField`
doesn't wrap lines, so the copy has a field of its own. widgets/shortcuts leaves Ctrl+Z to a text
field, and that's where this page needs it.
