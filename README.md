# Light On, Light Off

A diary of power cuts and generator runs. It builds a weekly picture of the supply, and replays that
history to show how many generator hours a battery of each size would have saved. It runs in the
browser with no server, and keeps the diary on the device. It's written in Stet, whose pages are
experimental.

## Using it

- **Diary.** Tap *Light on*, *Light off*, *Generator on* or *Generator off* at each change, and pause
  when you go out. Tap any part of a day to fill it in roughly, or to correct it.
- **Pattern** has the totals, the cuts, and the supply by hour and weekday.
- **Battery** compares seven sizes, and one of your own, for the load that you give it.
- **Send** makes a link that holds the whole diary. The electrician can read it without touching his
  own, and it's also the only backup. *See an example* shows three made-up weeks.

To work on it, with Node 22.15 or later and Chromium:

    stet run --watch                                           # serves it, and prints its address
    stet prove --thorough && stet test --thorough --scripts    # checks it
    stet release                                               # writes the site to site/dist

In site/src, rules/ has the rules, with no vars or views. store.stet, shown.stet and wall_clock.stet
have the shared state, and views/ draws it.

## Where the brief was silent

- **A forgotten tap.** A tap is believed for 12 hours. After that, the time since it is unknown, and
  the page asks whether things stayed the same. Only the four buttons, *Yes, the whole time* and saving
  with *It's still like this* ticked start a fresh 12 hours. A change that's missed within those hours
  can't be noticed, and has to be filled in.
- **Correcting time since a tap that's still believed** shows that you've looked at it, so what the
  diary shows up to that moment stays. The tap carries on until its own 12 hours are up. Then just the
  time since the correction is unknown, and *Yes, the whole time* fills that.
- **Filling in part of a lapsed tap's time** drops the question, even if the entry agrees with the tap.
  The rest of that time stays unknown until it's filled in too. An entry from before that time leaves
  the question standing.
- ***It's still like this* opens ticked** only on the entry that's running. On unknown time it opens
  unticked, after a lapsed tap as after a pause.
- **Filling in something else up to the present** stops the recording at the entry's end, unless *It's
  still like this* is ticked. That's an entry that differs from the running tap, and ends at or after
  the minute when the form was opened. The time from there is unknown, except what another tab has
  filled in. **An entry that ends any earlier, even by a minute, is taken as an interruption,** and the
  tap carries on after it. The page can't know better, so if the change lasted, tap what's on now.
- **An entry that ends in the very minute of the tap** says what came before it, so the tap carries on.
- **Erasing the running entry,** or saving it with *It's still like this* unticked, stops the recording.
- **The generator running while the grid is on** counts as generator time, since it burns fuel. It's
  no part of a cut, it's included in "Grid on, per day", and no battery is credited with saving it.
- **A power cut** is time when the grid is known to have been off, with or without the generator.
  Unknown time in the middle makes it two cuts. When recording starts, *Generator on* implies that
  the grid is off, and *Light on* or *Light off* implies that the generator is off.
- **"Power was available"** means the grid, unless you tick the box for charging from the generator.
- **A battery** starts empty, and neither charges nor drains in unknown time. It carries a steady
  load through every cut, unless you keep it for the generator's hours. Once it's flat, the generator
  runs for as long as it really did. The default load, charger and fuel cost are guesses to replace.
- **Daily and monthly figures** are for 24 hours and 30 days of known time.
- **Times are the wall clock's,** so a link reads the same anywhere. Lagos never changes its clocks.
  Where they do change, that night is an hour out.

## The rules, and what's proved

**Every minute is counted as exactly one of grid, generator, no power or unknown.** It's proved that:
- a history has no gaps or overlaps, and leaves out no known minute up to now;
- each of the four totals is the number of minutes of its kind, and they add up to the whole period;
- the weekly pattern holds just as many minutes of each kind;
- filling in changes the minutes that it names, and none before them. It changes none after them
  either, unless it stops the recording or is still going.

**Unknown time is never reported as a power cut.** It's proved that:
- every minute in a cut is known to have had no grid, and the cuts' lengths add up to the number of
  such minutes;
- once the latest tap is over 12 hours old it covers no time, beyond what a correction kept, and a new
  tap never changes the past;
- filling in, changing and erasing never start a tap or move its time, unless *It's still like this* is
  ticked;
- what's shown when a tap's time is filled in stays, however much later it's read;
- after something else is filled in up to the present, the old tap is gone, and a new entry records
  nothing for the minutes between its end and saving it;
- answering "Yes, the whole time" changes no past minute that was known.

**A battery charges only while power was available, and never beyond its capacity.** It's proved, for
every stretch of every replay, that:
- the charge starts at nothing, carries over exactly, and stays between empty and a capacity that's
  no more than the battery's size;
- it rises only on the grid, or on the generator if that was chosen, and no faster than the charger;
- the battery carries the house only in a cut, and gives up at least the load and its losses to do so;
- it never takes over more generator time than there was.

It's also proved that *Start a new diary* and *Make it my diary* act only after a yes.

**Only tested:** which hour and weekday a minute lands in, just how much each battery saves, and how
a run of taps, entries, erasures and answers adds up (all against slow, plain models); the best fit,
averages and money; where one cut ends and the next begins; what each button means; the form, and when
it was opened; which minutes are touched by a yes, a late tap, erasing, or changing an entry; Undo, a
second tab, saving and links; and all that the page draws, which tests read back and compare with
figures worked out by hand. Opening offline and a year-long diary were tried by hand, in Chromium.
Nothing has been tried on a real phone, including waking from sleep and sending by WhatsApp.

## Stet's parts

The page uses the starter's look, data_table, undo, icons, dialog, toasts, tabs, menus and tooltips.
The strips, the grid of hours and the battery bars are charts, for which there's no part here. It
leaves out zoomable, since a day fits the screen and the table reaches its shortest entries;
range_slider, since an entry may span days; uploads, since a diary travels as a link; and shortcuts,
since it's mostly used on a phone, and a stray key would record a cut.
