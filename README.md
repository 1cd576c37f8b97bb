# Light On, Light Off

A diary of power cuts and generator runs. It builds a weekly picture of the supply, and replays that
history to show how many generator hours a battery of each size would have saved. It runs in the
browser with no server, and keeps the diary on the device. It's written in Stet, whose pages are
experimental.

## Using it

- **Diary.** Tap *Light on*, *Light off*, *Generator on* or *Generator off* at each change, and pause
  when you go out. Tap any part of a day to fill it in roughly, or to correct it. *Undo* takes back
  the diary's last change, and *Redo*, in the menu, puts it back. Both last until the page is closed,
  or another tab changes the diary.
- **Pattern** has the totals, the cuts, and the supply by hour and weekday.
- **Battery** compares seven sizes, and one of your own, for *One steady load* or a list of *Appliances*.
  It gives the highest load in a cut, to size the inverter by, and says why any generator time is left.
- **Send** makes a link that holds the whole diary. The electrician can read it without touching his
  own, and it's also the only backup. *See an example* shows three made-up weeks.

To work on it, with Node 22.15 or later and Chromium:

    stet run --watch                                           # serves it, and prints its address
    stet prove --thorough && stet test --thorough --scripts    # checks it
    stet release                                               # writes the site to site/dist

In site/src, rules/ has the rules, with no vars or views, and rules/proofs/ their longer lemmas.
store.stet, settings.stet, shown.stet and wall_clock.stet have the shared state, and views/ draws it.

## Cuts and flickers

- **Cuts that are 10 minutes or less apart count as one** on Pattern, and the break between them is a
  *flicker*. The joined cut runs from the start of the first to the end of the last. Any number can join
  in a row, since the 10 minutes apply to each break by itself. There's no setting for them.
- ***Power cuts*, the time "in all" and *Longest cut*** use the joined cuts, so their times include the
  flickers. If the period has any, a line says so, such as "Includes 2 flickers, 16 min".
- **A flicker needs a cut on each side,** within the period that's shown. The generator may be running
  during it.
- **A break with any unknown time in it is never a flicker,** however short it is, and the cuts stay
  apart. Joining them would report unknown time as a power cut, which the brief forbids.
- **Everywhere else, a flicker is time with the grid on:** in the diary, its links, the four totals, the
  daily figures, the charts and all of Battery. So a battery charges in it, and wherever the Battery
  screen or its rules below say "in a cut", they mean just the minutes with the grid off.

## Appliances and the inverter

- **The list** has up to 30 appliances. Each has a name, 1 to 10,000 W, a number from 1 to 50, whole
  hours, days and a tick. The same hour twice means 24 hours, and hours past midnight belong to the day
  when they began. A minute's load is the total of the ticked ones that are on. A bad value is refused
  with a reason, and changes nothing. A name can't be blank, but two may be the same.
- **A common appliance** is added with one press, as a new line, with watts and hours that are guesses.
  The pencil changes or removes a line. *Undo* is only for the diary, so it doesn't bring one back. If
  another tab changes an appliance while its form is open, *Save* stops to show that, and asks which
  value to keep if you both changed the same one.
- **The inverter** is 1 to 100,000 W, or blank for no limit, and applies to a steady load too. It's
  compared with the load before losses are added.
- **When the load is over the inverter's size, or nothing is on,** the battery carries nothing and keeps
  its charge. A running generator charges it, if that's ticked. It takes over again when the load
  allows, unless it has gone flat during that run of the generator.
- **It goes flat** when it can't pay for a whole minute that it should carry, and loses the remainder.
- **Each minute of generator time that's left** goes to the first reason that fits: the grid was on,
  nothing on the list was on, too much for the inverter, or the battery was flat.
- **The highest load in a cut** covers all the period's cuts, whether or not the battery would be used
  in them. It's 0 W if nothing was on in any, and a dash if there were none. It's a running load, so it
  leaves out the surge as a motor starts.
- **The list, the steady load and the inverter** are kept on the device, and apply to any diary that it
  shows. They aren't in a link. Older settings open as one steady load with no limit.
- **Every setting on Battery outlasts a browser that's killed,** as the diary does. Settings that an
  earlier version stored still open. The period and the size that's picked last only for the visit.

## Where the brief was silent

- **A forgotten tap.** A tap is believed for 12 hours. After that, the time since it is unknown, and
  the page asks whether things stayed the same. Only the four buttons, *Yes, the whole time* and saving
  with *It's still like this* ticked start a fresh 12 hours. A change that's missed within those hours
  can't be noticed, and has to be filled in.
- **The page asks only until the tap itself is 72 hours old,** since its date may have been wrong. After
  that the card asks "What's on right now?", and the gap stays unknown unless it's filled in. A later
  yes, on a card that hadn't caught up, fills nothing and records from now.
- **Correcting time since a tap that's still believed** shows that you've looked at it, so what the
  diary shows up to that moment stays. The tap carries on until its own 12 hours are up. Then just the
  time since the correction is unknown, and *Yes, the whole time* fills that.
- **Filling in part of a lapsed tap's time** drops the question, even if the entry agrees with the tap.
  The rest of that time stays unknown until it's filled in too. An entry from before that time leaves
  the question standing.
- **The running entry** is the one that matches the running tap, and reaches the present when its form
  opens, whether it's rough or not. A minute after a rough one is saved as still going, the tap has a row
  of its own, which is then the running one.
- ***It's still like this* opens ticked** only on the entry that's running. On unknown time it opens
  unticked, after a lapsed tap as after a pause. If the entry stops running while the form is open,
  because the tap lapses or through another tab, that tick goes. One that you make yourself stays.
  Choosing a part of the day that's over, such as *Morning* at 3 pm, unticks the box.
- **A part of the day** is on the form's day. If that's today and the part hasn't begun, it's
  yesterday's, so *Night* at 9 am is last night. The next part that's pressed starts again from today,
  unless you've changed *Day it began* yourself. A part that isn't over ends at the present.
- **Filling in something else up to the present** stops the recording at the entry's end, unless *It's
  still like this* is ticked. That's an entry that differs from the running tap, and ends at or after
  the minute when the form was opened. The time from there is unknown, except what another tab has
  filled in. **An entry that ends any earlier, even by a minute, is taken as an interruption,** and the
  tap carries on after it. The page can't know better, so if the change lasted, tap what's on now.
- **An entry that ends in the very minute of the tap** says what came before it, so the tap carries on.
- **Erasing the running entry,** or saving it with *It's still like this* unticked, stops the recording.
- **The form says "Saving stops the recording"** whenever it would, and how much known time after the
  entry would become unknown. That follows the clock and what's typed. If the form was behind, as on a
  phone that has just woken, *Save* shows the new warning and has to be pressed again. Ending a tap that
  has lapsed gets the warning only if known time would go too.
- **The generator running while the grid is on** counts as generator time, since it burns fuel. It's
  no part of a cut unless it's in a flicker, it's included in "Grid on, per day", and no battery is
  credited with saving it.
- **A power cut** is time when the grid is known to have been off, with or without the generator, along
  with its flickers. Unknown time in the middle makes it two cuts. When recording starts, *Generator on*
  implies that the grid is off, and *Light on* or *Light off* implies that the generator is off.
- **"Power was available"** means the grid, unless you tick the box for charging from the generator.
  With that ticked, a larger battery can save less, since a generator that's kept off charges nothing.
- **A battery** starts empty, and neither charges nor drains in unknown time. It carries the load
  in every cut, unless you keep it for the generator's hours. Once it's flat, the generator runs for as
  long as it really did. The default load, charger and fuel cost are guesses to replace.
- **The replay's chart** leaves all time outside the period bare, with no charge drawn, and hatches only
  unknown time inside it. The Diary screen's chart has no period, and hatches the time before the diary.
- **A run of the generator** ends at any minute that isn't plain *Generator*. So after *Generator and
  grid*, a battery that was flat can take over again, as it did before there were appliances.
- **Pattern's daily figures** are for 24 hours of known time, so they lean toward the hours that were
  recorded. Pausing each day while the grid is on makes the supply look worse than it is.
- **"About … a month"** spreads the time saved over the whole period, unknown time included, and gives 30
  days of that. Under it, "Or …, if the unknown time was like the rest" is for 30 days of known time, and
  is left out if it's the same sum. Both need 24 known hours, and round to the minute, then to the naira.
- **Times are the wall clock's,** so a link reads the same anywhere. Lagos never changes its clocks.
  Where they do change, that night is an hour out.
- **A tap that's dated over 12 hours before the diary's last entry ends** was made by a wrong clock.
  *Yes, the whole time* then carries on from now, and leaves the gap to be filled in.
- **Known time that's still to come** means that a date was or is wrong. Your own Diary screen says how
  much there is and when it ends, and offers *Erase those entries*. That asks first, then makes all time
  from now on unknown, and drops a tap that's dated later than now. An earlier tap carries on. Nothing
  is erased by itself, so entries that you leave count when their time comes, unless a tap covers it.
- **A change that can't be stored,** as when the device is full, isn't called "Saved" or "Erased". A
  warning stays in view until a later change is stored, which stores this one too. If the page is closed
  first, or another tab saves first, it can't be kept. The Battery screen's settings get the same warning.
  They're stored apart from the diary, so it takes a later change of a setting to store them.

## Decided

- **Links have no checksum, and keep their format.** So one altered letter can turn grid time into a cut.
- **With charging from the generator, a larger battery may save less.**
- **The choices above stand.**

The page can't know a wrong date, so both of its safeguards have limits:
- **A yes can still fill up to 72 hours** after a tap whose date was early by less than that. And a real
  cut that goes for longer with no tap or yes has to be filled in.
- **The notice shows only while the entries are still to come.** If nobody sees the Diary screen by
  then, they count. It can't tell which date is the wrong one, so erasing while the phone's date is
  behind takes real entries, and only Undo brings them back. A tap that's dated ahead holds no time by
  itself, so it gets no notice, and records when its time comes unless another replaces it.

## The rules, and what's proved

The proofs take the diary's word, and the phone's clock, as right. So a missed tap or a wrong date can
still show a cut that never happened, or hide one that did.

**Every minute is counted as exactly one of grid, generator, no power or unknown.** It's proved that:
- the diary gives each minute one state, and leaves out no known minute up to now;
- each of the four totals is the number of minutes of its kind, and they add up to the whole period;
- each minute goes into the pattern once, in its own hour of its own weekday, and the totals for a
  weekday or an hour are the sums of those boxes.

**Unknown time is never reported as a power cut.** It's proved that:
- no cut has an unknown minute in it, even in a flicker;
- each button sets its own switch, and leaves the other as it was, or off if that was unknown;
- once the latest tap is over 12 hours old it covers no time, beyond what a correction kept, and a new
  tap never changes the past;
- filling in, changing, erasing and *Tapped late by* never start a fresh 12 hours, unless *It's still
  like this* is ticked;
- unknown time never counts as the running entry, and nothing does once the tap has lapsed. That the
  form opens ticked on just the running entry is only tested;
- an entry that matches the tap and reached the present is the running one, rough or not, until the tap
  lapses, or is replaced or corrected. A rough one that ended any earlier isn't;
- erasing the running entry, or saving it unticked, stops the recording, and nothing more is recorded.
  Entries that were already dated later than now stay;
- once you correct some of a tap's time, what the diary shows up to then stays, even if the tap lapses;
- filling in something else up to the present ends an earlier tap, which records nothing after that
  entry's end. A tap that was made in the very minute when the entry ends isn't covered, and carries on;
- filling in any of a lapsed tap's time drops the question;
- *Yes, the whole time* fills the gap that runs up to now with what the tap said, and changes no other
  minute. It goes back no further than the tap, or its latest correction;
- a yes fills nothing if the tap is over 72 hours old, or if the diary has an entry from over 12 hours
  after the tap or that correction;
- the question is due just when the tap is over 12 hours old and at most 72, or is over 12 hours ahead.

**Every minute in which the grid is known to have been off is in exactly one cut.** That's proved, and so
is that:
- a cut begins and ends with the grid off, and the grid is never on in it for over 10 minutes in a row;
- no two cuts overlap or touch, and between any two there's over 10 minutes or some unknown time;
- a cut has one flicker for each time that the grid came back in it, and their time is exactly the
  minutes when the grid was on;
- without their flickers, the cuts add up to exactly the time when the grid was off.

Adding up the time "in all" and the flickers for the page, and picking the longest cut, are only tested.

**Joining cuts never changes the four totals, or what any battery saves.** It's proved that the totals and
the savings follow from the minutes that they're given. That the page gives them the diary's own minutes,
and not the joined cuts, is only tested.

**A correction touches only its own minutes.** It's proved that:
- the form gives the times and the state that were typed, and accepts any stretch of the past year;
- a part of the day that starts from today begins in the last 24 hours, and ends no later than now;
- filling in sets just the minutes that it names, and erasing makes just the entry's minutes unknown.
  Changing an entry fills its new minutes, and erases the rest of its old ones;
- none of those touches any other past minute, unless it stops the recording or is still going. Then it
  may also change the minutes from the entry's end until now;
- erasing spares any minute that another tab has given a different state since the form was opened;
- *Tapped late by* gives the present state to just that many minutes before it began, and always
  leaves some of what came before. It's refused only when there's no room for that, or no tap is running.

**Saving the form never stops the recording without having said so.** That's checked on every save,
against the latest diary and the clock. It's proved that:
- a save stops the recording only if it's given a warning, so long as an entry that's still going ends now;
- any rise in unknown time after the entry is then just what that warning names;
- a save with the right warning is never refused, and one that's refused changes nothing.

That the form shows the warning which it passes in, and none when the recording goes on, is only tested.

**Entries that are dated later than now go only when you say so, until their time comes.** Then a tap
that's running writes over them, without asking. It's proved that:
- they're found whenever there are any, with their number of minutes and their end;
- tapping, pausing, a yes, *Tapped late by*, and filling in, changing or erasing past time all leave them;
- erasing them changes no earlier minute, and drops the tap only if that's dated later than now too.
  What's erased doesn't come back by itself.

**A diary keeps each minute as it was.** It's proved that:
- a link reads back with the same name, start and end, and with each minute's state and whether it was
  filled in from memory. The claims fix the link's format too, so links that were sent stay readable;
- a diary that's restored from its link has each minute as it stood when the link was made. It has no
  running tap, and all later time is unknown. So a link doesn't back up entries that are still to come;
- a diary's saved form reads back with the same tap, the same state for each minute, and the same
  known minutes marked as rough. Writing that form as JSON, and storing it, are only tested.

**A battery charges only while power was available, and never beyond its capacity.** It's proved, for
every stretch of every replay, that:
- the capacity is 90% of the rated size for lithium, and 50% for lead-acid;
- the charge starts at nothing as the period begins, carries over exactly, and stays between empty and
  that capacity;
- it rises only on the grid, or on the generator if that was chosen, and then at just the charger's
  rate until it's full. It doesn't move in unknown time;
- the saving is the generator minutes that it carried, which are never more than there were;
- a larger battery never saves less, unless the generator charges it.

**A minute counts as saved or lit only if something was on, its whole load was within the inverter's
size, and the battery paid for all of it.** It's proved that:
- the replay follows the diary's minutes, and uses the right load for each one in a cut. That's the steady
  load, or the total of the ticked appliances that are on then, by their hours and days;
- the battery carries the house only in a cut, with a load that's above nothing and within the inverter's
  size, and gives up just the load and its losses to do so. At other times it loses no charge;
- when it can't pay for a whole minute it loses the remainder, and that minute isn't counted;
- it does carry every such load until it's flat, in the generator's place and, if that was chosen, in
  the dark. Once it's flat, the generator runs for as long as it really did.

**The time saved and the four reasons add up to exactly the generator's time.** That's proved, and so
is that:
- each minute that's left goes to the first reason that fits, and to *Battery was flat* only once the
  battery has failed to pay for a minute in that run of the generator. It may never have been charged,
  as at the start of a period, so that reason doesn't always mean that a larger one would help;
- the highest load in a cut is the most that was on in any minute with the grid off. There's none only
  if there were no cuts;
- the week's load gives each hour the load that the replay uses. Drawing it is only tested;
- adding or changing a valid appliance touches no other setting, and is refused only if it would be the
  31st.

**"About … a month" never credits a saving to unknown time.** It's proved that its minutes are those
that were saved, spread over the whole period, to the nearest minute, and that there's a figure just when
24 hours are known. Turning those minutes into naira, and the second sum, are only tested.

It's also proved that the best fit is the smallest listed size that saves at least 90% of what the best
one does, and that *Start a new diary*, *Make it my diary* and *Erase those entries* act only after a yes.
*Redo* repeats one that was undone without asking again.

It's proved too that the diary and the settings are both given the area of storage that's meant to outlast
a crash. That the browser really keeps them was only tried by hand, by killing Chromium.

**Where the proofs stop.** Apart from asking before those three, and the area of storage, they're about
the functions in rules/, one call at a time, and say nothing of a call that panics. They don't cover which
diary, period, entry or minute the page passes in, or what it draws from the answer.

**Checked at run time:** a link or a saved diary that can't be read is refused, and the page says so.
A link has no checksum, so one that's been altered into another valid link can't be noticed. Saved
settings that can't be read give way to an earlier version's, or else the defaults, with no warning.

**Only tested:** how a run of taps, entries, changes, erasures and answers adds up (against a slow,
plain model); the charge graph and its strips (against a replay that goes minute by minute); removing
and ticking appliances, refusing bad values, and opening older settings; the period, averages and money;
how and when the form opens, and a part of the day's exact hours; that a link that's cut short is
refused; Undo and Redo, a second tab, the browser's storage and address; what the page says when storing
fails; where the notice of time still to come shows, and its words; taps, forms and links just after the
phone wakes, with a fake clock that moves while the timers don't; and all that the page draws, which
tests read back and compare with figures worked out by hand. Opening offline and a year-long diary were
tried by hand, in Chromium. With a year of 7,300 entries and 30 appliances, a change took about 0.1 s
there, and 0.3 s at a quarter of the speed. Nothing has been tried on a real phone, including waking
from sleep and sending by WhatsApp.

## Stet's parts

The page uses the starter's look, data_table, undo, icons, dialog, toasts, tabs, menus and tooltips. The
strips, the grid of hours, the week's load and the battery bars are charts, for which there's no part
here. The appliances are the look's list and not a data_table, since they're a checklist with nothing to
sort, and 30 cards would be too tall for a phone. The page leaves out zoomable, since a day fits the
screen and the table reaches its shortest entries; range_slider, since an entry may span days; uploads,
since a diary travels as a link; and shortcuts, since it's mostly used on a phone, and a stray key would
record a cut.
