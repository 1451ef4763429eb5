# Reviews

## 9 January 2027, at 4750ec2

I tried some 240 lines of odd but likely copy, and saw each bug below on the page in Chromium. I
also tried reordering cuts beside a flag, two tabs, a reload, full storage, New bulletin with Restore
and Undo, imports of up to 10,000 names, and a 73-minute bulletin in the longest slot.

I found no fault in spare time, cues or the keeping of copy. Of 20,000 drawn bulletins, none overran
or lost a line when the box was ticked, or played a clip without its cue. 40,000 drawn jumbles of
marks and figures gave no panic in the rules.

### Bugs, worst first

In 1 to 5 the page says "Nothing is in doubt".

1. **A range of prices loses its millions.** `Repairs will cost £5-£10m.` is read as "five pounds to
   ten million pounds", and no other reading is offered. `£5–£10 million` and `between £2-£3bn` go
   the same way. It means five million, and spelling must never change a value. It should say so, or
   offer both readings, as `£5 to £10m` and `£5 - £10m` do.

2. **Metres become millions in a range.** `The cordon is 500m-1km wide.` is read as "five hundred
   million to one kilometre", and no other reading is offered. So is `200m–2km`. It's five hundred
   metres, which `500m to 1km` does offer.

3. **Changing the cuts breaks a `[with]` that follows a flagged stop, and a sentence is read without
   the one that it depends on.** README.md says that a decision changes no other, and SPEC.md that a
   dependent sentence goes with its own. The pace is 120 in both cases.

   ```
   Rain is due today.
   [opt 1] The mayor has resigned after ten long years in office.
   [opt 2] Storms have hit the U.S. [with 2] Flights there are off.
   ```

   Move the storms to the top of the cut order, answer Ends here, and set 0:10. The storms are cut,
   and "Flights there are off" is read after the mayor, since `[with 2]` now names that sentence.
   Both should go, as they do if Ends here is answered before the move.

   ```
   Rain is due today.
   [opt 2] Storms have hit the U.S. [opt 1] Governor Li has resigned. [with 1] She leaves in May.
   Roads are busy.
   ```

   Make "Roads are busy" optional with its scissors. The `[with 1]` is deleted from the copy, and its
   flag goes too. Answer Ends here and set 0:09: the governor is cut, and "She leaves in May" is
   read. The mark should have stayed, and both should go.

4. **A price runs into the next figure.** `A pint was £2 30 years ago.` is read as "two pounds thirty
   years ago", which is how the page says £2.30. README.md gives two figures a pause if they'd be
   heard as one, so it should be "two pounds, thirty years ago".

5. **Clock times are read as decimals or counts, and the time isn't offered.** `from 7.30-9.30 pm` is
   "seven point three zero to nine point three zero pm", and `9.30-11.30` is the like. `at 21.30 hrs`
   is "twenty-one point three zero hours", and `at 2130 hrs` is "two thousand one hundred and thirty
   hours". These are times of day, and should be read or offered as such, as `7.30-9.30pm` and
   `at 9.30` are.

6. **Odds can't be read as odds.** `The 100-1 outsider came first.` is flagged, but offers only "one
   hundred for one" and "one hundred, one". `100/1` is "one hundred, one", with no flag and no other
   reading. Both are "one hundred to one".

7. **Doubtful words get a wrong reading with no flag,** though SPEC.md has doubtful cases offer both.
   `a 50-50 chance of victory` is "a fifty all chance", `The fire was in Flat 21C` is "Flat
   twenty-one degrees Celsius", `Sr Mary sang Ave Maria` is "Senior Mary sang Avenue Maria", and
   `See Gov.UK` is "See GovernorU-K". Each should be right or under To check. A click on the phrase
   does show another reading.

8. **A count that could be a year or a time can't be rounded.** In `1250[number][round] residents`
   and `4.25[number][round] per cent`, the `[round]` is flagged and ignored, and the phrase has no
   Round it switch. README.md allows it after any count, and `1,250` and `4.75` are rounded.

### For the owner to decide

README.md gives the first five as limits or rules. I tried each, and none is flagged unless I say so.

- **Should more words mark a helpline?** `get help by texting 85258` is "eighty-five thousand two
  hundred and fifty-eight". `Samaritans are on 116 123` and `by calling 116 123` are flagged, but
  digit by digit isn't offered. Only "call", "ring", "phone", "dial" and "text" count.
- **Should a figure that joins a short number be flagged?** `Call 0800 1111 24 hours a day` gives
  listeners "…one one one one, two four". It happens to times too: `At 0600 250 police came` is "oh
  six oh oh, two five oh police".
- **Should a scale on the next line be flagged?** `£5`, a new line and `Million` is "five pounds".
- **Should a cut wait at more stops?** Cutting `[opt 1] ‘We lost the match badly. It hurts,’ she
  said.` leaves "It hurts,’ she said" on air, since only double quotation marks count. Cutting
  `[opt 1] Police went to Acme Hldgs. Europe to ask why.` leaves "Europe to ask why". And
  `[opt 1] It is a win for Team v. The King has died.` loses the unmarked sentence too.
- **Should a name that's also a word be flagged?** With the town listed, `Reading is fun` gets RED-ing.
- **Should an import say more?** A file with `Acle,AY-kul` and `Acle,AK-lee` counts both as imported,
  and keeps the second without a word. A title row of `Place,Pronunciation` becomes an entry, so
  "Portland Place" is given "Pronunciation". Only a title of "Name" is passed over.
- **How long may the list be?** Importing 1,000 names took about 2 seconds, 4,000 took 10, and 10,000
  took 50.

## 9 January 2027, a second look, at 43b9df8

The code is as it was for the review above, so those bugs stand and aren't repeated. I tried some 500
more lines of copy, on ellipses, years, runs of dates, race times, postcodes, pasted spaces and
mistyped marks, and saw each bug below on the page in Chromium. I also tried the page's controls with
real clicks and keys, double clicks, repeated imports, and a phone's width.

I found no fault in printing five pages in dark mode, the prompter's scrolling, finding an original
in long copy, or Add clip after emoji. A key takes about 0.2 seconds in a bulletin of 100 stories.

### Bugs, worst first

In 1 to 8 the page says "Nothing is in doubt".

1. **A spaced ellipsis lets a cut take half a sentence, and reverse its meaning.** At a pace of 120
   and a slot of 0:05, the prompter has "Rain is due today", two lone stops, and "guilty of fraud."

   ```
   Rain is due today.
   [opt 1] The judge said that the mayor was not . . . guilty of fraud.
   ```

   The sentence should go whole or wait. README.md flags an end that comes before a small letter,
   and `not... guilty` does wait. In the same way, cutting `[opt 1] Fans of the band Wham! – who
   split in May – are sad.` leaves "– who split in May – are sad" on air.

2. **A clip is played after its cue has been cut.** At a pace of 120 and a slot of 0:08, this loses
   the cue, keeps the clip and two lone stops, and says "Fits".

   ```
   Rain is due today.
   [opt 1] Our reporter Jo Reeve has been to see the damage . . .
   [clip 0:05 Reeve]
   ```

   So does a cue that ends `damage. >>`, or has a line of `***` below it. README.md says that no clip
   is played without its cue. The cue should wait and offer Cut the clip too, as `damage...` does.

3. **A year joins the next word's million or billion.** `In 2023 billion-dollar storms hit America.`
   is read as "two thousand and twenty-three billion-dollar storms", and `In 2019 million-pound homes
   doubled.` goes the same way. No other reading is offered. SPEC.md has a number that might be a
   year offer both.

4. **A price is parted from its million.** `£5 million` is read as "five pounds million" if a
   zero-width space (U+200B) follows its space, or the space is a hair space (U+200A). Pasted copy
   can have either, and she can't see them. `£2 and a half million` is "two pounds and a half
   million". Each should be read in millions or, as README.md says, left as written and flagged.

5. **Race times become times of day.** `The record fell from 13:05 to 12:51.` is "from one oh five
   P-M to twelve fifty-one". `She cut her best time to 14:30.` is "two thirty P-M", and `She ran the
   mile in 04:12.` is "four twelve A-M". These are minutes and seconds, so they should go under To
   check, as `in 4:12` does. A click on the phrase does show the right reading.

6. **Some years can't be read as years.** `Seas will rise a metre by 2100.` is "by two thousand one
   hundred", and `[year]` is refused. It should offer "twenty-one hundred", since SPEC.md names this
   very doubt and `2099` gets both. `2050-2100` is "two thousand and fifty to two thousand one
   hundred". `The 2026-7 season` is "two thousand and twenty-six to seven", unlike `2026-27`.

7. **Runs of days and hours are misread,** and no other reading is offered.
   - `from 3 to 5 May` is "from three to the fifth of May", and `on 3, 4 and 5 May` is "on three,
     four and the fifth of May". Each day should be an ordinal, as in `3-5 May`.
   - `28 Feb-3 Mar` is "the twenty-eighth of February-the third of March", with no "to".
   - `Polls are open 7 a.m.–10 p.m. today.` becomes two sentences, "Polls are open seven A-M." and
     "–ten P-M today." It should be one, with "to", as `7am–10pm` is.

8. **More figures get a wrong reading, with no right one to choose.**

   | Copy | Read as | Should be or offer |
   |-|-|-|
   | `Write to us at NR1 4TH` | N-R one fourth | N-R one, four T-H |
   | `Write to us at NR1 2GW` | N-R one, two gigawatts | N-R one, two G-W |
   | `If the power goes, call 105` | one hundred and five | one oh five |
   | `England made 312/7` | three hundred and twelve, seven | three hundred and twelve for seven |
   | `England are 45-3 and lead by 20` | forty-five, three | forty-five for three |
   | `Aged 21 Jan Smith won` | the twenty-first of January Smith | twenty-one Jan Smith |
   | `The £5m comes from tax` | the five million pound comes | the five million pounds comes |

9. **Keep what I had can lose what she had.** Import a file of `Cley,KLAY`, and then one of
   `Cley,KLEE`. Two notices show, with the same words. Press Keep what I had on the lower and then
   on the upper. Cley is left as KLAY, and its KLY is gone for good. She has refused both files, so
   it should be KLY, as it is if she presses them the other way round.

10. **A title runs into its name if no space follows the stop.** `Dr.Okafor met Mr.Li in St.Ives.` is
    "DoctorOkafor met MisterLi in SaintIves", and each pair is timed as one word. They should be
    apart.

11. **Figures that README.md says aren't rounded are.** `Approx. 2,487[round] jobs` is "Approximately
    nearly two thousand five hundred jobs", and `Up to 2,487[round]` is "Up to nearly…". With an en
    dash, `–12.4%[round]` is "minus just over twelve per cent". They're hedged or negative, so the
    mark should be flagged and ignored, as it is in `About 2,487[round]`.

### For the owner to decide

- **Should a mistyped cut mark be flagged?** `[with 1, 2]`, `[with]` and `[optional 1]` are taken as
  copy, with no flag. So "[with one, two] She leaves in May" stays on air when `[opt 1]` is cut.
- **Should a continental price be flagged?** `€1.500 a month` is "one point five zero zero euros".
- **Should more dashes be in doubt?** By README.md's rule, `Ten died -12 were hurt` is "minus
  twelve", and `Growth was - 0.3%` has no "minus". Neither is flagged.
- **Should capitals tell names apart?** With Nice listed as NEESS, the health body NICE gets it too.
- **Should an import allow a third column?** A sound UTF-8 file with a column of notes, or with a
  comma ending each row, is refused as "That isn't a UTF-8 CSV file of names and how they sound."
- **Should a heading outlive its first paragraph?** If that's cut and a blank line follows, the rest
  of the story is printed with no heading. Of two headings in a row, only the second is printed.
