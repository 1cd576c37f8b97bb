// Stopping the recording from the form.
import test_tabs { BrowserTab, css, open_tab, role, wait }
import ./pages { come_back_after, cuts, read_pattern, status, stop_warning, totals, type_entry }

with test_tabs

// In a new diary at 9 am, saves No power from 8 am as still going.
fn start_with_rough_cut() -> BrowserTab {
  tab = open_tab("/")
  tab.click("Fill in missed time")
  tab.click(role(:radio, "No power"))
  tab.click("It’s still like this")
  tab.click("Save")
  tab
}

fn has_nothing_recorded(tab: BrowserTab) -> Bool {
  read_pattern(tab, ".empty h3") == ["Nothing is recorded for this period"]
}

test "erasing an entry that was just saved as still going stops the recording" {
  delay = each(0m, 2m)
  tab = start_with_rough_cut()
  tab.click("Change Mon 1 Mar, 8:00 am")
  wait(delay)
  expect tab.is_checked("It’s still like this")
  tab.click("Erase")
  expect status(tab)[0] == "What’s on right now?"
  expect has_nothing_recorded(come_back_after(tab, 3h - delay))
}

test "giving that entry an end stops the recording" {
  var tab = start_with_rough_cut()
  tab.click("Change Mon 1 Mar, 8:00 am")
  tab.click("It’s still like this")
  tab.type("Until about", "08:30")
  expect stop_warning(tab)
    == "Saving stops the recording, and 30 min after this entry becomes unknown."
  tab.click("Save")
  tab = come_back_after(tab, 3h)
  expect cuts(tab) == ["1", "30 min"]
  expect totals(tab) == ["0 min", "0 min", "30 min", "3 h 30 min"]
}

test "erasing a mistaken yes stops the recording" {
  var tab = come_back_after(open_tab("/"), 9h)
  tab.click("Light off")
  tab = come_back_after(tab, 14h)
  tab.click("Yes, the whole time")
  tab.click("Change Mon 1 Mar, 6:00 pm")
  tab.click("Erase")
  expect has_nothing_recorded(come_back_after(tab, 10h))
}

test "once the tap has a row of its own, erasing the rough one takes just that hour" {
  var tab = start_with_rough_cut()
  wait(5m)
  expect tab.count(css(".entries tbody tr")) == 2
  tab.click("Change Mon 1 Mar, 8:00 am")
  expect not tab.is_checked("It’s still like this")
  tab.click("Erase")
  tab = come_back_after(tab, 2h + 55m)
  expect cuts(tab) == ["1", "3 h"]
}

// Taps Light off at 8 am, opens the form at 9, and types half an hour of Generator at 7 pm.
fn leave_form_open_all_day() -> BrowserTab {
  var tab = come_back_after(open_tab("/"), 23h)
  tab.click("Light off")
  tab = come_back_after(tab, 1h)
  tab.click("Fill in missed time")
  wait(10h)
  type_entry(tab, "Generator", "09:30", until: "10:00")
  tab
}

test "a form that was left open says how much of the cut would go, as the clock moves" {
  tab = leave_form_open_all_day()
  expect tab.has_text(css(".preview"), "It writes over 30 min of other entries.")
  expect stop_warning(tab)
    == "Saving stops the recording, and 9 h after this entry becomes unknown."
  wait(1m)
  expect stop_warning(tab)
    == "Saving stops the recording, and 9 h 1 min after this entry becomes unknown."
  tab.click("Cancel")
  expect status(tab) == ["Light is off", "Since 8:00 am · 11 h 1 min"]
}

test "saving that form takes just the time that it named" {
  tab = leave_form_open_all_day()
  tab.click("Save")
  expect status(tab)[0] == "What’s on right now?"
  expect totals(tab) == ["0 min", "30 min", "1 h 30 min", "9 h"]
}

test "the form says that saving stops the recording only while it would" {
  (change, headline) = each(
    ("nothing", "What’s on right now?"),
    ("the end", "Light is off"),
    ("the box", "Light is on"),
    ("the state", "Light is off"),
  )
  var tab = open_tab("/")
  tab.click("Light off")
  tab = come_back_after(tab, 3h)
  tab.click("Fill in missed time")
  tab.click(role(:radio, "Grid"))
  expect stop_warning(tab) == "Saving stops the recording."
  if change == "the end" { tab.type("Until about", "11:30") }
  if change == "the box" { tab.click("It’s still like this") }
  if change == "the state" { tab.click(role(:radio, "No power")) }
  expect (stop_warning(tab) is none) == (change != "nothing")
  tab.click("Save")
  expect status(tab)[0] == headline
}

test "ending a tap that has lapsed gets no warning, if no known time goes with it" {
  var tab = open_tab("/")
  tab.click("Light off")
  tab = come_back_after(tab, 13h)
  tab.click("Fill in missed time")
  tab.click(role(:radio, "Grid"))
  expect tab.value("From about") == "21:00" and tab.value("Until about") == "22:00"
  expect tab.texts(css("dialog .alert")) == ["That’s 1 h."] and stop_warning(tab) is none
  tab.click("Save")
  expect status(tab)[0] == "What’s on right now?"
  expect totals(tab) == ["1 h", "0 min", "0 min", "0 min"]
}
