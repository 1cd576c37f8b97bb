# Reviews

## 8 January 2027, at 83a3ceb

I tried the released page in Chromium, with real keys and touches, and a clock that I could move.

- **Figures.** 150 random links, each with a random period and settings, matched a separate model that
  goes minute by minute. That covered the totals, weekdays, cuts, 730 flickers, the longest cut, each
  size's saving, the four reasons, fuel and the highest load.
- **The diary.** Making, shortening, erasing and undoing a flicker; the 12 and 72 hours; a form that's
  open as its tap lapses; dates typed key by key; double taps; a phone that says 1970 or 2000.
- **Settings.** Commas, decimals and letters in the number fields; blank, long and Yoruba names; two
  tabs changing or removing one appliance.
- **Storage.** A full device, a frozen tab, restoring a link and undoing that, and opening offline.
  A year of 7,300 entries opened and took 30 appliances in 3 s, and a tap then took under 0.2 s.

I found nothing wrong in the flickers or the battery's figures. Both bugs are in the diary's form.

### Bugs

**1. Erasing or ending an entry that was just saved as still going leaves it recording a cut.**
- *Input.* In a new diary at 9:00 am, press *Fill in missed time*, choose *No power*, tick *It's still
  like this* and save. Entries has one row, 8:00 to 9:00 am. In the same minute, open that row and press
  *Erase*. Look at Pattern at noon.
- *Right answer.* No cut, and a card that asks "What's on right now?". README.md says that erasing the
  running entry, or saving it unticked, stops the recording. This is the diary's only entry, it reaches
  the present, and it was saved as still going. The same row does stop when it came from *Light off*.
- *What it did.* The form opened unticked. The page said "Erased. That time is now unknown.", and Entries
  was empty, but the card still said "Light is off". At noon there was 1 cut of 3 h, from 9:00 am.
- *Also.* Ending that row at 8:30 am, in place of erasing it, gave 2 cuts of 3 h 30 min in all, and not
  one of 30 min. And after *Light off* at 6 pm, a mistaken *Yes, the whole time* at 8 am, and erasing
  its row at once, there was a cut of 10 h by 6 pm.

**2. A form that was left in one diary reopens on the diary that replaces it.** This one is small.
- *Input.* Tap *Light off* at 9 am. At noon, open a link that has No power from 6 am until noon that
  day, and press *Back to my diary*. Open your 9 am entry, and go back with the browser's Back. Press
  *Make it my diary*, and *Replace mine*.
- *Right answer.* The restored diary, with no form open, since the 9 am entry went with the old one.
- *What it did.* *Change this entry* opened by itself, for 9 am to noon. Its *Erase* took 3 h out of the
  restored diary's 6 h entry.

### For the owner to decide

README.md names each of these gaps, and some are already decided. I tried them, and each could hurt.

- **A wrong date can still invent a cut.** *Light off*, tapped while the date was a day ahead, showed as
  a 6 h cut at 3 pm the next day. The card had asked about it, but there was no notice. A tap that was
  dated two days early, and then a yes, made a cut of 49 h.
- **A date that's behind can lose real entries.** With the phone at 1 January 2000, *Erase those entries*
  took the whole diary, and after a reload there was no Undo. A link that was made first, as a backup,
  was empty. With the clock 7 h behind, one *Light on* went on to write over a real 6 h cut.
- **A long cut can vanish.** A cut that showed as 12 h was all unknown a minute later. Filling in just
  the generator's 3 h, 22 h after such a tap, dropped the question and left 19 h unknown. So the
  longest cuts are the likeliest to be missing from what sizes the battery.
- **A full device turns a cut into grid time.** After *Light on*, two more taps couldn't be stored, and
  the page warned. After a reload their 2 h cut read as Grid, and the warning had gone.
- **The battery starts empty in each period.** A day of grid and then 6 h of generator is all saved by
  3.5 kWh. If *7 days* begins as that generator starts, it says "No battery here would have saved any of
  that", and gives all 6 h to *Battery was flat*.
- **One unknown minute splits a cut,** though the ticket's words would join it. Shortening a flicker from
  10 min to 5 leaves 5 unknown, so one cut of 12 h 1 min became two.
- **With charging from the generator, a larger battery can save less.** After 10 h of Grid, 215 min of
  Generator, 1 of No power and 300 of Generator, 1.5 kWh saves 4 h 48 min, and 2 kWh 3 h 35 min.
- **A link has no checksum.** A day's link with `n` in place of its `g` reads as a 24 h cut.

## 8 January 2027, a second look, at d944474

The code is the same as above, so those two bugs are still open. I tried the released page in Chromium,
where that review hadn't looked.

- **Storage.** Killing the browser after a tap, a new diary and a change of settings; restarting with the
  date at 2000; a saved diary that's cut short; blocked storage; a page that Back brings out of the
  browser's cache after another tab has tapped.
- **Links.** Trailing punctuation, escapes, `?fbclid=`, opening one offline and over plain HTTP; the
  WhatsApp text; names with emoji or markup; reading one in another time zone; Back during *Make it my
  diary*; a link that spans 57 years.
- **Screens.** The earlier weeks of the replay's chart; editing from a sorted second page of Entries;
  cancelling an appliance's form; a five-digit year; repeated taps, off a button's centre and on dialogs;
  Enter twice; 320 px, landscape and dark mode; odd time zones, and changing zone with the page open.

I found two small bugs. Neither loses any of the diary. Nothing was tried on a real phone.

### Bugs

**3. Appliances and the inverter's size are lost, with no warning, if the browser dies soon after.**
- *Input.* In a new browser profile, tap *Light off* at 9 am. At 10 am, on Battery, choose *Appliances*,
  add Bulb, Fan, TV, Fridge and AC two seconds apart, and give the inverter 1500. Tap *Generator on*.
  Wait 30 s, and kill the browser (SIGKILL), as a flat phone or a power cut would. Open the page at 11 am.
- *Right answer.* Five appliances, 1500 W, and a highest load of 180 W, as before. README.md says that the
  list and the inverter are kept on the device, and that a change that can't be stored gets a warning.
- *What it did.* The list had only Bulb and Fan, the inverter had no limit, and the highest load was 0 W.
  The later tap was kept, so nothing suggested a loss. Waiting 10 s gave the same, and 70 s lost nothing.

**4. The replay's chart shows recorded days as unknown.**
- *Input.* Open a link that runs from Monday 15 February 2027 until 3 pm on Sunday 28 February, in which
  each day is Grid until 6 pm, Generator until 10 pm, and No power until midnight. On Battery, choose
  *7 days*, and press *Earlier week* under *The same days, with that battery*.
- *Right answer.* Time before the period is left bare, or marked as outside it, as Pattern does with "This
  hour isn't in the period". Each minute is just one of the four kinds, and this diary has no unknown one.
- *What it did.* It hatched 15 to 20 February, and the 21st until 3 pm, and labelled them "Unknown". That's
  159 h that the Diary screen shows as recorded, so the customer seems to have kept no diary that week.

### For the owner to decide

I tried each of these, and each could hurt. README.md gives the first four as rules.

- **Pausing for work inflates the monthly saving.** Take 28 days with the generator on from 6 to 11 pm, and
  Grid otherwise. *Fuel saved* is ₦140,000, "About ₦150,000 a month". With the diary paused from 8 am to
  6 pm each day, it's the same ₦140,000, but "About ₦257,150 a month", and Band B becomes Band C. Nothing
  beside that sum says that it's scaled up from the known hours.
- **A form that's left open can drop hours of a cut.** Tap *Light off* at 8 am, and open *Fill in missed
  time* at 9. At 7 pm, use that form to save Generator from 9:30 to 10 am. It warns only that it "writes
  over 30 min", but the 9 h of No power since 10 am become unknown.
- **Rounding an end time can invent a cut.** Tap *Light off* at 6 pm. At 9:02 pm, fill in Grid from 7 until
  9 pm. The old tap carries on, and by 6 am there's a second cut, of 9 h.
- **One customer's load is used for the next.** After *+ one AC* on one link, another customer's link
  opened with a best fit of 7.5 kWh. With *Lights and fans*, it was 1 kWh.
- **A tap in another tab ends Undo,** though README.md says that it lasts until the page is closed. After
  *Replace mine* in a link's tab, and one tap in the first tab, neither could bring the old diary back.
- **The four buttons move up 23 px at the tap that starts a recording,** on a 390 px screen. A quick double
  tap is safe. But two taps 0.6 s apart, near the bottom of *Light on*, also pressed *Generator on*, and
  8 h of grid was recorded as generator time. The card did say "Light and generator on".
