# Reviews

## 9 January 2027, at 4750ec2

I tried some 240 lines of odd but likely copy, and saw each bug below on the page in Chromium. I
also tried reordering cuts beside a flag, two tabs, a reload, full storage, New bulletin with Restore
and Undo, imports of up to 10,000 names, and a 73-minute bulletin in the longest slot.

I found no fault in spare time, cues or the keeping of copy. Of 20,000 drawn bulletins, none overran
or lost a line when the box was ticked, or played a clip without its cue. 40,000 drawn jumbles of
marks and figures gave no panic in the rules.

### Bugs, worst first

In 1 to 5 the page says "Nothing is in doubt".

1. **A range of prices loses its millions.** `Repairs will cost £5-£10m.` is read as "five pounds to
   ten million pounds", and no other reading is offered. `£5–£10 million` and `between £2-£3bn` go
   the same way. It means five million, and spelling must never change a value. It should say so, or
   offer both readings, as `£5 to £10m` and `£5 - £10m` do.

2. **Metres become millions in a range.** `The cordon is 500m-1km wide.` is read as "five hundred
   million to one kilometre", and no other reading is offered. So is `200m–2km`. It's five hundred
   metres, which `500m to 1km` does offer.

3. **Changing the cuts breaks a `[with]` that follows a flagged stop, and a sentence is read without
   the one that it depends on.** README.md says that a decision changes no other, and SPEC.md that a
   dependent sentence goes with its own. The pace is 120 in both cases.

   ```
   Rain is due today.
   [opt 1] The mayor has resigned after ten long years in office.
   [opt 2] Storms have hit the U.S. [with 2] Flights there are off.
   ```

   Move the storms to the top of the cut order, answer Ends here, and set 0:10. The storms are cut,
   and "Flights there are off" is read after the mayor, since `[with 2]` now names that sentence.
   Both should go, as they do if Ends here is answered before the move.

   ```
   Rain is due today.
   [opt 2] Storms have hit the U.S. [opt 1] Governor Li has resigned. [with 1] She leaves in May.
   Roads are busy.
   ```

   Make "Roads are busy" optional with its scissors. The `[with 1]` is deleted from the copy, and its
   flag goes too. Answer Ends here and set 0:09: the governor is cut, and "She leaves in May" is
   read. The mark should have stayed, and both should go.

4. **A price runs into the next figure.** `A pint was £2 30 years ago.` is read as "two pounds thirty
   years ago", which is how the page says £2.30. README.md gives two figures a pause if they'd be
   heard as one, so it should be "two pounds, thirty years ago".

5. **Clock times are read as decimals or counts, and the time isn't offered.** `from 7.30-9.30 pm` is
   "seven point three zero to nine point three zero pm", and `9.30-11.30` is the like. `at 21.30 hrs`
   is "twenty-one point three zero hours", and `at 2130 hrs` is "two thousand one hundred and thirty
   hours". These are times of day, and should be read or offered as such, as `7.30-9.30pm` and
   `at 9.30` are.

6. **Odds can't be read as odds.** `The 100-1 outsider came first.` is flagged, but offers only "one
   hundred for one" and "one hundred, one". `100/1` is "one hundred, one", with no flag and no other
   reading. Both are "one hundred to one".

7. **Doubtful words get a wrong reading with no flag,** though SPEC.md has doubtful cases offer both.
   `a 50-50 chance of victory` is "a fifty all chance", `The fire was in Flat 21C` is "Flat
   twenty-one degrees Celsius", `Sr Mary sang Ave Maria` is "Senior Mary sang Avenue Maria", and
   `See Gov.UK` is "See GovernorU-K". Each should be right or under To check. A click on the phrase
   does show another reading.

8. **A count that could be a year or a time can't be rounded.** In `1250[number][round] residents`
   and `4.25[number][round] per cent`, the `[round]` is flagged and ignored, and the phrase has no
   Round it switch. README.md allows it after any count, and `1,250` and `4.75` are rounded.

### For the owner to decide

README.md gives the first five as limits or rules. I tried each, and none is flagged unless I say so.

- **Should more words mark a helpline?** `get help by texting 85258` is "eighty-five thousand two
  hundred and fifty-eight". `Samaritans are on 116 123` and `by calling 116 123` are flagged, but
  digit by digit isn't offered. Only "call", "ring", "phone", "dial" and "text" count.
- **Should a figure that joins a short number be flagged?** `Call 0800 1111 24 hours a day` gives
  listeners "…one one one one, two four". It happens to times too: `At 0600 250 police came` is "oh
  six oh oh, two five oh police".
- **Should a scale on the next line be flagged?** `£5`, a new line and `Million` is "five pounds".
- **Should a cut wait at more stops?** Cutting `[opt 1] ‘We lost the match badly. It hurts,’ she
  said.` leaves "It hurts,’ she said" on air, since only double quotation marks count. Cutting
  `[opt 1] Police went to Acme Hldgs. Europe to ask why.` leaves "Europe to ask why". And
  `[opt 1] It is a win for Team v. The King has died.` loses the unmarked sentence too.
- **Should a name that's also a word be flagged?** With the town listed, `Reading is fun` gets RED-ing.
- **Should an import say more?** A file with `Acle,AY-kul` and `Acle,AK-lee` counts both as imported,
  and keeps the second without a word. A title row of `Place,Pronunciation` becomes an entry, so
  "Portland Place" is given "Pronunciation". Only a title of "Name" is passed over.
- **How long may the list be?** Importing 1,000 names took about 2 seconds, 4,000 took 10, and 10,000
  took 50.
