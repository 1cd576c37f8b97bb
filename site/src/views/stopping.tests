// When the form stops the recording, and the warning that it gives first.
import json
import test_tabs { BrowserTab, css, open_tab, role, wait }
import ../rules/clock { Minute, hour }
import ../rules/diary { Diary }
import ../rules/helpers { each_minute }
import ../rules/supply { State }
import ../rules/timeline { Stretch }
import ../rules/words
import ../wall_clock { Phone }
import ./pages {
  FakePhone, come_back_after, cuts, fill_in, read_pattern, saved_diary, sleep_for, start, status,
  stop_warning, totals, type_entry, wake_up,
}

with test_tabs

test "an entry that agrees with the tap neither stops nor renews it" {
  var tab = wake_up()
  fill_in(tab, "No power", "06:00", "07:00")
  tab = come_back_after(tab, 4h)
  expect status(tab)[0] == "Light is off"
  expect totals(tab) == ["0 min", "0 min", "12 h", "0 min"]
  tab = come_back_after(tab, 7h)
  expect status(tab)[0] == "Has it stayed the same?"
  expect totals(tab) == ["0 min", "0 min", "8 h", "11 h"]
}

test "something else that's filled in up to the present stops the recording, however slowly" {
  delay = each(0m, 3m)
  var tab = wake_up()
  tab.click("Fill in missed time")
  type_entry(tab, "Grid", "03:00")
  wait(delay)
  tab.click("Save")
  expect status(tab)[0] == "What’s on right now?"
  tab = come_back_after(tab, 11h - delay)
  expect totals(tab) == ["4 h", "0 min", "4 h", "11 h"]
  expect cuts(tab) == ["1", "4 h"]
}

test "Undo brings back the tap that an entry stopped, with its own twelve hours" {
  var tab = wake_up()
  fill_in(tab, "Grid", "03:00", "07:00")
  tab.click("Undo")
  expect status(tab) == ["Light is off", "Since Mon 1 Mar, 11:00 pm · 8 h"]
  tab = come_back_after(tab, 4h + 1m)
  expect status(tab)[0] == "Has it stayed the same?"
  expect tab.is_visible("Unknown, 12:00 am to 11:01 am")
}

test "an entry that's changed to reach the present stops the recording too" {
  tab = wake_up()
  fill_in(tab, "Generator", "02:00", "04:00")
  tab.click("Generator, 2:00 am to 4:00 am")
  tab.type("Until about", "07:00")
  wait(3m)
  tab.click("Save")
  expect status(tab)[0] == "What’s on right now?"
  expect totals(tab) == ["0 min", "5 h", "3 h", "3 min"]
}

test "an entry that ends a minute before the form was opened is an interruption" {
  tab = wake_up()
  fill_in(tab, "Grid", "03:00", "06:59")
  expect status(tab) == ["Light is off", "Since 6:59 am · 1 min"]
}

test "filling in the time before a tap that was just made leaves it running" {
  tab = wake_up()
  tab.click("Light on")
  fill_in(tab, "Generator", "03:00", "07:00")
  expect status(tab) == ["Light is on", "Since 7:00 am · 0 min"]
}

test "giving the running entry an end stops the recording" {
  tab = wake_up()
  tab.click("No power, 12:00 am to 7:00 am")
  tab.click("It’s still like this")
  tab.type("Until about", "03:00")
  tab.click("Save")
  expect status(tab)[0] == "What’s on right now?"
  expect totals(tab) == ["0 min", "0 min", "4 h", "4 h"]
}

test "stopping the recording keeps what another tab filled in while the form was open" {
  (first, second) = (wake_up(), open_tab("/"))
  first.click("Fill in missed time")
  type_entry(first, "Grid", "03:00")
  wait(30m)
  fill_in(second, "Generator", "07:10", "07:20")
  first.click("Save")
  expect status(second)[0] == "What’s on right now?"
  expect totals(second) == ["4 h", "10 min", "4 h", "20 min"]
}

// In a new diary at 9 am, saves No power from 8 am as still going.
fn start_with_rough_cut() -> BrowserTab {
  tab = open_tab("/")
  tab.click("Fill in missed time")
  tab.click(role(:radio, "No power"))
  tab.click("It’s still like this")
  tab.click("Save")
  tab
}

fn has_nothing_recorded(tab: BrowserTab) -> Bool {
  read_pattern(tab, ".empty h3") == ["Nothing is recorded for this period"]
}

test "erasing an entry that was just saved as still going stops the recording" {
  delay = each(0m, 2m)
  tab = start_with_rough_cut()
  tab.click("Change Mon 1 Mar, 8:00 am")
  wait(delay)
  expect tab.is_checked("It’s still like this")
  tab.click("Erase")
  expect status(tab)[0] == "What’s on right now?"
  expect has_nothing_recorded(come_back_after(tab, 3h - delay))
}

test "giving that entry an end stops the recording" {
  var tab = start_with_rough_cut()
  tab.click("Change Mon 1 Mar, 8:00 am")
  tab.click("It’s still like this")
  tab.type("Until about", "08:30")
  expect stop_warning(tab)
    == "Saving stops the recording, and 30 min after this entry becomes unknown."
  tab.click("Save")
  tab = come_back_after(tab, 3h)
  expect cuts(tab) == ["1", "30 min"]
  expect totals(tab) == ["0 min", "0 min", "30 min", "3 h 30 min"]
}

test "erasing a mistaken yes stops the recording" {
  var tab = come_back_after(open_tab("/"), 9h)
  tab.click("Light off")
  tab = come_back_after(tab, 14h)
  tab.click("Yes, the whole time")
  tab.click("Change Mon 1 Mar, 6:00 pm")
  tab.click("Erase")
  expect has_nothing_recorded(come_back_after(tab, 10h))
}

test "once the tap has a row of its own, erasing the rough one takes just that hour" {
  var tab = start_with_rough_cut()
  wait(5m)
  expect tab.count(css(".entries tbody tr")) == 2
  tab.click("Change Mon 1 Mar, 8:00 am")
  expect not tab.is_checked("It’s still like this")
  tab.click("Erase")
  tab = come_back_after(tab, 2h + 55m)
  expect cuts(tab) == ["1", "3 h"]
}

// Taps Light off at 8 am, opens the form at 9, and types half an hour of Generator at 7 pm.
fn leave_form_open_all_day() -> BrowserTab {
  var tab = come_back_after(open_tab("/"), 23h)
  tab.click("Light off")
  tab = come_back_after(tab, 1h)
  tab.click("Fill in missed time")
  wait(10h)
  type_entry(tab, "Generator", "09:30", until: "10:00")
  tab
}

test "a form that was left open says how much of the cut would go, as the clock moves" {
  tab = leave_form_open_all_day()
  expect tab.has_text(css(".preview"), "It writes over 30 min of other entries.")
  expect stop_warning(tab)
    == "Saving stops the recording, and 9 h after this entry becomes unknown."
  wait(1m)
  expect stop_warning(tab)
    == "Saving stops the recording, and 9 h 1 min after this entry becomes unknown."
  tab.click("Cancel")
  expect status(tab) == ["Light is off", "Since 8:00 am · 11 h 1 min"]
}

test "saving that form takes just the time that it named" {
  tab = leave_form_open_all_day()
  tab.click("Save")
  expect status(tab)[0] == "What’s on right now?"
  expect totals(tab) == ["0 min", "30 min", "1 h 30 min", "9 h"]
}

test "the form says that saving stops the recording only while it would" {
  (change, headline) = each(
    ("nothing", "What’s on right now?"),
    ("the end", "Light is off"),
    ("the box", "Light is on"),
    ("the state", "Light is off"),
  )
  var tab = open_tab("/")
  tab.click("Light off")
  tab = come_back_after(tab, 3h)
  tab.click("Fill in missed time")
  tab.click(role(:radio, "Grid"))
  expect stop_warning(tab) == "Saving stops the recording."
  if change == "the end" { tab.type("Until about", "11:30") }
  if change == "the box" { tab.click("It’s still like this") }
  if change == "the state" { tab.click(role(:radio, "No power")) }
  expect (stop_warning(tab) is none) == (change != "nothing")
  tab.click("Save")
  expect status(tab)[0] == headline
}

test "ending a tap that has lapsed gets no warning, if no known time goes with it" {
  var tab = open_tab("/")
  tab.click("Light off")
  tab = come_back_after(tab, 13h)
  tab.click("Fill in missed time")
  tab.click(role(:radio, "Grid"))
  expect tab.value("From about") == "21:00" and tab.value("Until about") == "22:00"
  expect tab.texts(css("dialog .alert")) == ["That’s 1 h."] and stop_warning(tab) is none
  tab.click("Save")
  expect status(tab)[0] == "What’s on right now?"
  expect totals(tab) == ["1 h", "0 min", "0 min", "0 min"]
}

type Hours = Int where 0 <= it <= 6
type Known = State where it != :unknown
type InOtherTab = nothing | tap(State) | correct(Known)

// Some hours pass, and then another tab may save. A page that's asleep notices neither.
data Spell { hours: Hours, in_other_tab: InOtherTab, is_asleep: Bool }

fn pass(tab: BrowserTab, spell: Spell, edit now: Minute) {
  now += spell.hours * hour
  sleep_for(1h * spell.hours)
  var diary = saved_diary(tab)
  match spell.in_other_tab {
    :nothing => {}
    :tap(state) => diary.tap(state, now)
    :correct(state) =>
      diary.fill_in(Stretch { from: now - 20, to: now - 10, state, is_rough: true }, now)
  }

  tab.store(:unsent, "diary", json.encode(diary), is_heard: not spell.is_asleep)
  if not spell.is_asleep { wait(1m) }
}

test "Save first warns of a tap that another tab made while this one was frozen"
    with Phone = FakePhone { time: Clock.now() } {
  tab = open_tab("/")
  tab.click("Light on")
  var now: Minute = start
  pass(tab, Spell { hours: 1, in_other_tab: :nothing, is_asleep: false }, edit now)
  tab.click("Fill in missed time")
  tab.click(role(:radio, "Grid"))
  pass(tab, Spell { hours: 0, in_other_tab: :tap(:no_power), is_asleep: true }, edit now)
  pass(tab, Spell { hours: 2, in_other_tab: :nothing, is_asleep: true }, edit now)
  tab.type("Until about", "11:00")
  wait(1m)
  expect stop_warning(tab) is none
  tab.click("Save")
  expect tab.texts(role(:alert)) == [
    "Saving stops the recording, and 1 h after this entry becomes unknown. Nothing is saved yet. Press Save again to go ahead.",
  ]
  expect saved_diary(tab).state_now(now) == :no_power
}

// Works out the warning that a save called for, from the diary on each side of it.
fn warning_due(before: Diary, after: Diary, end: Minute, now: Minute) -> Text? {
  was = each_minute(before.history(now).window(end, now))
  is_now = each_minute(after.history(now).window(end, now))
  var lost = 0
  for at, state in was {
    if state != :unknown and is_now[at] == :unknown { lost += 1 }
  }

  if before.last_tap is none or after.last_tap is not none { return none }
  if lost > 0 {
    return "Saving stops the recording, and {words.length(lost)} after this entry becomes unknown."
  }

  if before.state_now(now) == :unknown { none } else { "Saving stops the recording." }
}

test "a save stops the recording only after the form has said just what would go" (
  is_change: Bool,
  spells: [Spell; 2],
  state: Known,
  ago: Hours,
  presses_box: Bool,
) with Phone = FakePhone { time: Clock.now() } {
  set_time_limit(3m)
  tab = open_tab("/")
  tab.click("Light off")
  var now: Minute = start
  pass(tab, Spell { hours: 2, in_other_tab: :nothing, is_asleep: false }, edit now)
  tab.click(if is_change { "Change Mon 1 Mar, 9:00 am" } else { "Fill in missed time" })
  for spell in spells { pass(tab, spell, edit now) }

  type_entry(tab, state.label, "09:30")
  if presses_box { tab.click("It’s still like this") }
  var end = start + 2 * hour  // The form opens with this, which counts if its tick goes.
  if not tab.is_checked("It’s still like this") {
    end = max(start + hour, now - ago * hour)
    tab.type("Until about", "{end / hour % 24}:00")
  }

  // A page that has slept may need one press to catch up.
  is_behind = spells[1].is_asleep
  before = saved_diary(tab)
  var said = stop_warning(tab)
  tab.click("Save")
  if is_behind and tab.count(css("dialog")) > 0 {
    expect saved_diary(tab) == before
    said = stop_warning(tab)
    tab.click("Save")
  }

  expect tab.count(css("dialog")) == 0
  due = warning_due(before, saved_diary(tab), end, now)
  expect said == due or (is_behind and due is none)
}
