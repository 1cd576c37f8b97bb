# Reviews

## 8 January 2027, at 83a3ceb

I tried the released page in Chromium, with real keys and touches, and a clock that I could move.

- **Figures.** 150 random links, each with a random period and settings, matched a separate model that
  goes minute by minute. That covered the totals, weekdays, cuts, 730 flickers, the longest cut, each
  size's saving, the four reasons, fuel and the highest load.
- **The diary.** Making, shortening, erasing and undoing a flicker; the 12 and 72 hours; a form that's
  open as its tap lapses; dates typed key by key; double taps; a phone that says 1970 or 2000.
- **Settings.** Commas, decimals and letters in the number fields; blank, long and Yoruba names; two
  tabs changing or removing one appliance.
- **Storage.** A full device, a frozen tab, restoring a link and undoing that, and opening offline.
  A year of 7,300 entries opened and took 30 appliances in 3 s, and a tap then took under 0.2 s.

I found nothing wrong in the flickers or the battery's figures. Both bugs are in the diary's form.

### Bugs

**1. Erasing or ending an entry that was just saved as still going leaves it recording a cut.**
- *Input.* In a new diary at 9:00 am, press *Fill in missed time*, choose *No power*, tick *It's still
  like this* and save. Entries has one row, 8:00 to 9:00 am. In the same minute, open that row and press
  *Erase*. Look at Pattern at noon.
- *Right answer.* No cut, and a card that asks "What's on right now?". README.md says that erasing the
  running entry, or saving it unticked, stops the recording. This is the diary's only entry, it reaches
  the present, and it was saved as still going. The same row does stop when it came from *Light off*.
- *What it did.* The form opened unticked. The page said "Erased. That time is now unknown.", and Entries
  was empty, but the card still said "Light is off". At noon there was 1 cut of 3 h, from 9:00 am.
- *Also.* Ending that row at 8:30 am, in place of erasing it, gave 2 cuts of 3 h 30 min in all, and not
  one of 30 min. And after *Light off* at 6 pm, a mistaken *Yes, the whole time* at 8 am, and erasing
  its row at once, there was a cut of 10 h by 6 pm.

**2. A form that was left in one diary reopens on the diary that replaces it.** This one is small.
- *Input.* Tap *Light off* at 9 am. At noon, open a link that has No power from 6 am until noon that
  day, and press *Back to my diary*. Open your 9 am entry, and go back with the browser's Back. Press
  *Make it my diary*, and *Replace mine*.
- *Right answer.* The restored diary, with no form open, since the 9 am entry went with the old one.
- *What it did.* *Change this entry* opened by itself, for 9 am to noon. Its *Erase* took 3 h out of the
  restored diary's 6 h entry.

### For the owner to decide

README.md names each of these gaps, and some are already decided. I tried them, and each could hurt.

- **A wrong date can still invent a cut.** *Light off*, tapped while the date was a day ahead, showed as
  a 6 h cut at 3 pm the next day. The card had asked about it, but there was no notice. A tap that was
  dated two days early, and then a yes, made a cut of 49 h.
- **A date that's behind can lose real entries.** With the phone at 1 January 2000, *Erase those entries*
  took the whole diary, and after a reload there was no Undo. A link that was made first, as a backup,
  was empty. With the clock 7 h behind, one *Light on* went on to write over a real 6 h cut.
- **A long cut can vanish.** A cut that showed as 12 h was all unknown a minute later. Filling in just
  the generator's 3 h, 22 h after such a tap, dropped the question and left 19 h unknown. So the
  longest cuts are the likeliest to be missing from what sizes the battery.
- **A full device turns a cut into grid time.** After *Light on*, two more taps couldn't be stored, and
  the page warned. After a reload their 2 h cut read as Grid, and the warning had gone.
- **The battery starts empty in each period.** A day of grid and then 6 h of generator is all saved by
  3.5 kWh. If *7 days* begins as that generator starts, it says "No battery here would have saved any of
  that", and gives all 6 h to *Battery was flat*.
- **One unknown minute splits a cut,** though the ticket's words would join it. Shortening a flicker from
  10 min to 5 leaves 5 unknown, so one cut of 12 h 1 min became two.
- **With charging from the generator, a larger battery can save less.** After 10 h of Grid, 215 min of
  Generator, 1 of No power and 300 of Generator, 1.5 kWh saves 4 h 48 min, and 2 kWh 3 h 35 min.
- **A link has no checksum.** A day's link with `n` in place of its `g` reads as a 24 h cut.
