# Light On, Light Off

This page is a diary of power cuts and generator runs. An electrician in Lagos asks his customers to keep
it on their phones before he recommends any backup equipment. It shows him their supply by hour and
weekday, and replays it to show how many generator hours a battery of each size would have saved.

It runs in the browser with no server, opens offline, and keeps the diary on the device. It's written in
Stet, whose pages are experimental.

## Running it

You need Stet and Node 22.15 or later. The tests need Chromium too.

    stet run --watch                                           # serves it, and prints its address
    stet prove --thorough && stet test --thorough --scripts    # checks it
    stet release                                               # writes the site to site/dist

## From the first tap to a battery's size

1. On **Diary**, the customer taps *Light on*, *Light off*, *Generator on* or *Generator off* at each
   change, and pauses when going out. Tapping any part of a day opens a form to fill it in or correct it.
2. After a week or more, the customer presses **Send**, and sends the electrician the link.
3. The electrician opens it. **Pattern** has the totals, the cuts, and the supply by hour and weekday.
4. On **Battery**, he gives the house's load. The page marks the size that fits best, gives the highest
   load in a cut to size the inverter by, and says why any generator time is left.

For example, a customer taps *Light on* at noon, taps *Light off* and *Generator on* at 5 pm, and presses
*Send* at midnight. To see that diary, put this after the page's address, and choose Battery:

    #diary..30054960.g300e420.30055680

With the default settings, the page says that the generator ran for 7 h, and gives these savings.

| Battery | Generator time saved |
|-|-|
| 1 kWh | 1 h 48 min |
| 2 kWh | 3 h 36 min |
| 3.5 kWh, the best fit | 6 h 18 min |
| Each larger size | 7 h |

*See an example* shows three made-up weeks, whose figures change with the weekday.

## What's proved, and what's only tested

**The rules that [must always hold](#what-must-always-hold) are proved,** and so are these parts of the
other rules:

- For taps, the proofs cover what each button sets, the 12 and 72 hours, what a correction keeps, when
  the question is asked or dropped, what a yes fills, and *Tapped late by*.
- For the form, they cover which entry is running, and that the recording stops when that's erased or
  ended, or something else is filled in up to the present. They show that the form gives the times that were
  typed and accepts any stretch of the past year, and that a part of today never ends later than now.
- For time that's still to come, they cover finding it, measuring it and erasing it.
- For Pattern, they cover the four totals, each minute's hour and weekday, which cuts join, and the number
  and length of each cut's flickers.
- For Battery, they cover each minute's load, the capacity, just how the battery charges and drains, the
  four reasons, the highest load, the best fit, and the minutes behind both monthly sums. A larger battery
  is proved never to save less, unless the generator charges it. Putting an appliance on the list is proved
  to touch no other setting, and to be refused only if it would be the 31st.
- For what's kept, they cover the link's format, and that the diary and the settings are given the area of
  storage that's meant to outlast a crash.

**The proofs take the diary's word, and the phone's clock, as right.** Apart from asking for a yes and the
area of storage, they're about the functions in site/src/rules, one call at a time, and say nothing of a
call that panics. The form's warning is checked on every save, against the latest diary and the clock. The
proof is of that check, and takes it that an entry which is still going ends now.

**Everything else is only tested,** and that includes:

- all that the page draws, and which diary, period, entry, minute or warning it gives to the rules, such
  as that the totals and the batteries get the diary's own minutes and not the joined cuts. The tests read
  the page back, and compare it with figures that were worked out by hand;
- how a run of taps and corrections adds up, and the graph of the charge, each against a slow, plain model;
- how the form opens, what it says an entry writes over, and the exact hours of a part of the day;
- the daily figures, the bands, the cuts' time "in all", the longest cut, and all sums of money;
- ticking and removing an appliance, keeping its tick as it's changed, and refusing bad values;
- writing the diary as JSON, storing it, older settings, links that are cut short, Undo and a second tab;
- a phone that has just woken, which the tests imitate with a clock that moves while the timers don't.

**Three things were only tried by hand,** in Chromium: opening offline, killing the browser, and speed.
With a year of 7,300 entries and 30 appliances, a change took about 0.1 s, and 0.3 s at a quarter of the
speed. Nothing has been tried on a real phone, including sending by WhatsApp.

## The rules

### What must always hold

1. Every minute is counted as exactly one of grid, generator, no power or unknown.
2. Unknown time is never reported as a power cut.
3. Every minute in which the grid is known to have been off is in exactly one cut.
4. Joining cuts never changes the four totals, or what any battery saves.
5. A tap never changes the past, and a correction touches only its own minutes. An entry that stops the
   recording, or is still going, may also change the minutes from its end until now.
6. Saving the form never stops the recording without having said so.
7. Entries that are dated later than now go only when you say so, until their time comes.
8. *Start a new diary*, *Make it my diary* and *Erase those entries* act only after a yes.
9. A diary that's saved, sent or restored keeps each minute as it was.
10. A battery charges only while power was available, and never beyond its capacity.
11. A minute counts as saved or lit only if something was on, its whole load was within the inverter's
    size, and the battery paid for all of it.
12. The time saved and the four reasons for what's left add up to exactly the generator's time.
13. "About … a month" never credits a saving to unknown time.

### Taps

- **Each button sets its own switch,** and leaves the other as it was, or off if that was unknown. A
  recording can't start with *Generator off*, which says nothing about the grid. After *Pause the diary*,
  the time is unknown until the next tap.
- ***Tapped late by*** moves the latest change back by 10 minutes, 30 minutes or an hour. It's refused if
  that would leave none of what came before.
- **A tap is believed for 12 hours.** Only the four buttons, *Yes, the whole time* and saving with *It's
  still like this* ticked start a fresh 12 hours.
- **After that the tap has lapsed,** and its time is unknown. The page asks whether things stayed the same,
  and *Yes, the whole time* fills the gap with what the tap said.
- **Correcting some of a tap's time while it's believed** shows that you've looked at it. So what the diary
  shows up to that moment stays. If the tap lapses, just the time since is unknown, and a yes fills that.
- **Filling in any of a lapsed tap's time drops the question,** even if the entry agrees with the tap, and
  the rest of that time stays unknown. An entry from before that time leaves the question standing.

### The form

- **An entry** can be any stretch of the past year. It writes over what was there, and is marked as rough.
  Changing an entry makes the minutes that it gives up unknown, and erasing one makes them all unknown.
  Both spare any minute that another tab has given a different state since the form was opened.
- **A part of the day** is on the form's day. If that's today and the part hasn't begun, it's yesterday's,
  so *Night* at 9 am is last night. The next part that's pressed starts again from today, unless you've
  changed *Day it began* yourself. A part that isn't over ends at the present.
- **The running entry** is the one that matches the tap and reaches the present when its form opens, rough
  or not. It stops being so if the tap lapses, or another tab taps or corrects. A minute after a rough entry
  is saved as still going, the tap has a row of its own, which is then the running one.
- ***It's still like this*** makes an entry end now and carry on like a tap. It opens ticked only on the
  running entry, and that tick goes if the entry stops running, while one that you make yourself stays.
  Choosing a part of the day that's over, such as *Morning* at 3 pm, unticks it.

### When the form stops the recording

- **It stops in two cases.** One is that you erase the running entry, or save it unticked. The other is that
  you save, unticked, an entry that differs from the tap and ends at or after the minute when the form was
  opened. The time after the entry is then unknown, except what another tab has filled in.
- **Otherwise the tap carries on.** An entry that ends even a minute earlier is taken as an interruption, so
  if the change lasted, tap what's on now. One that ends in the very minute of the tap says what came before.
- **The warning is "Saving stops the recording",** with how much known time would become unknown, and it
  follows the clock and what's typed. If the form was behind, as on a phone that has just woken, *Save* shows
  the new warning and has to be pressed again. Ending a lapsed tap is warned of only if known time goes too.

### Clocks and wrong dates

- **Times are the wall clock's,** so a link reads the same anywhere.
- **A yes fills nothing if the tap's date is in doubt,** and just records from now. That's when the tap is
  over 72 hours old, or the diary has an entry from over 12 hours after the tap or its latest correction.
  After 72 hours the page stops asking, and says "What's on right now?". It does ask about a tap that's
  dated over 12 hours ahead.
- **Known time that's still to come** gets a notice on your own Diary screen, with how much there is and
  when it ends. *Erase those entries* makes all time from now on unknown, and drops the tap only if that's
  dated later than now too. Entries that you leave count when their time comes, unless a tap covers them.

### Pattern

- **The period** is the diary's last *7 days*, its last *4 weeks*, or the *Whole diary*. It applies to
  Pattern and Battery.
- **The generator running while the grid is on** counts as generator time, since it burns fuel. It's also
  in "Grid on, per day". It's no part of a cut unless it's in a flicker, and no battery saves it.
- **A power cut** is time when the grid is known to have been off, with or without the generator. Cuts that
  are 10 minutes or less apart count as one, and the break is a *flicker*. Any number can join in a row, since
  the 10 minutes apply to each break by itself.
- **A flicker** needs a cut on each side within the period, and the generator may be running in it. A break
  with any unknown time in it is never one, however short it is.
- ***Power cuts*, the time "in all" and *Longest cut*** include the flickers, and a line says how many
  there were, such as "Includes 2 flickers, 16 min". Everywhere else a flicker is time with the grid on. So
  a battery charges in it, and on Battery "in a cut" means just the minutes with the grid off.
- **The daily figures** are for 24 hours of known time, and need that many.
- **The band** compares "Grid on, per day" with Nigeria's tariff bands. It's like Band A from 20 hours, B
  from 16, C from 12, D from 8 and E from 4, and any less is below Band E.

### The load and the inverter

- **The load** is *One steady load*, or a list of *Appliances*. With the list, a minute's load is the total
  of the ticked ones that are on.
- **The list** holds up to 30. Each has a name, 1 to 10,000 W, a number from 1 to 50, whole hours, days and a
  tick. The same hour twice means 24 hours, and hours past midnight belong to the day when they began. A
  name can't be blank, but two may be the same. A bad value is refused with a reason, and changes nothing.
- **A common appliance** is added with one press, as a new line, and the pencil changes or removes a line.
  If another tab changes an appliance while its form is open, *Save* stops to show that, and asks which
  value to keep if you both changed the same one.
- **The inverter** is 1 to 100,000 W, or blank for no limit, and applies to either kind of load. It's 90%
  efficient, and its size is compared with the load before those losses are added.
- **The defaults are guesses to replace.** They're a steady 450 W, a 1,200 W charger, a lithium battery and
  fuel at ₦1,000 an hour. The common appliances' watts and hours are guesses too.

### The replay

- **A battery's capacity** is 90% of its size for lithium, and 50% for lead-acid. It starts each period
  empty, and neither charges nor drains in unknown time.
- **It charges** at the charger's rate from the grid, and from a running generator if you tick that box.
- **It carries the load** in every cut, unless you keep it for the generator's hours. While nothing is on,
  or the load is over the inverter's size, it carries nothing and keeps its charge until the load allows.
- **It goes flat** when it can't pay for a whole minute that it should carry, and loses the remainder. The
  generator then finishes its run, which ends at any minute that isn't plain *Generator*.
- **A larger battery can save less,** but only with charging from the generator, since a generator that's
  kept off charges nothing.

### Battery's figures

- **The best fit** is the smallest size that saves at least 90% of what the best one does. There are seven
  sizes, from 1 to 15 kWh, and you can add one. The page warns until a whole week of time is known.
- **Each minute of generator time that's left** goes to the first reason that fits: the grid was on, nothing
  on the list was on, it was too much for the inverter, or the battery was flat. A flat battery may never
  have been charged, so that reason doesn't always mean that a larger one would help.
- **The highest load in a cut** covers all the period's cuts, whether or not the battery would be used in
  them. It's 0 W if nothing was on in any, and a dash if there were none.
- **"About … a month"** spreads the saving over the whole period, and gives 30 days of that. Under it, "Or …,
  if the unknown time was like the rest" is for 30 days of known time, and is left out if it's the same sum.
  Both need 24 known hours, and round to the minute, then to the naira.
- **The replay's chart** leaves time outside the period bare, with no charge drawn, and hatches only unknown
  time inside it. The Diary screen's chart has no period, and hatches the time before the diary.

### Links

- **A link holds the whole diary up to now,** with its rough marks and the sender's name, but no settings and
  no entries that are still to come. Reading one doesn't touch your own diary. Its format never changes, so
  links that were sent stay readable. One that can't be read is refused, and the page says so.
- **A link is the only backup.** *Make it my diary* restores it with no tap running, and all later time
  unknown.

### What's kept, and for how long

- **The diary and Battery's settings** stay on the device, and outlast a browser that's killed. The settings
  apply to any diary that the device shows.
- **The period** lasts until the page is closed or reloaded. **The size that's picked** lasts until you
  leave Battery.
- ***Undo*** takes back the diary's last 50 changes, one at a time, and never a setting or an appliance.
  *Redo*, in the menu, puts one back without asking again. Both last until the page is closed or reloaded, or
  another tab changes the diary.
- **A saved diary that can't be read** is reported, and the next tap starts a new one.
- **An earlier version's settings** are used, with no warning, whenever this version has none that it can
  read, and failing those the defaults are. Ones from before appliances open as a steady load with no limit.
- **A change that can't be stored,** as when the device is full, isn't called "Saved" or "Erased". A warning
  stays in view until a later change is stored, which stores this one too. The diary and the settings are
  stored apart, so each needs a later change of its own. If the page is closed first, or another tab saves
  first, the change is lost.

## Limits

- **A missed tap** can't be noticed within the 12 hours. It can show a cut that never happened, or hide one
  that did, until it's filled in. A real cut that goes for over 72 hours with no tap or yes has to be filled
  in too.
- **The page can't know that a date is wrong.** A yes can still fill up to 72 hours after a tap that was
  dated early. A tap that's dated ahead gets no notice, and records when its time comes unless another
  replaces it. The notice shows only while its entries are still to come, so they count if nobody sees it.
  And erasing them while the phone's date is behind takes real entries, which only Undo brings back.
- **Where the clocks change,** that night is an hour out. Lagos never changes them.
- **The daily figures lean toward the hours that were recorded.** Pausing each day while the grid is on
  makes the supply look worse than it is.
- **The highest load is a running load,** so it leaves out the surge as a motor starts.
- **A link has no checksum,** so one altered letter can turn grid time into a cut, unnoticed.
- **A form that's left by the browser's Back** reopens on a diary that's then restored.
- **On a phone, the four buttons move up about 23 px** at the tap that starts a recording, so a slow second
  tap can land on another.

## The code

It's all in site/src.

- rules/ has the rules and their claims, with no vars or views. diary.stet has a part in rules/diary/ for
  each of its jobs, and the longer lemmas are in rules/proofs/.
- store.stet, settings.stet, shown.stet and wall_clock.stet have the shared state.
- views/ draws the page, and has each view's tests beside it. stopping.tests, waking.tests and sizing.tests
  are for subjects that cross several views, and pages.tests has the helpers that the page tests share.

Of Stet's parts, the page uses the starter's look, data_table, undo, icons, dialog, toasts, tabs, menus and
tooltips. The strips, the grid of hours, the week's load and the battery bars are charts, for which there's
no part here. The appliances are the look's list and not a data_table, since they're a checklist with nothing
to sort, and 30 cards would be too tall for a phone. The page leaves out zoomable, since a day fits the
screen and the table reaches its shortest entries; range_slider, since an entry may span days; uploads, since
a diary travels as a link; and shortcuts, since it's mostly used on a phone, and a stray key would record a
cut.
