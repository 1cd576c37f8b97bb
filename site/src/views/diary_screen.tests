// A night is filled in the next morning, after a tap the evening before.
import test_tabs { BrowserTab, css, open_tab, role, wait }
import ./pages { come_back_after, cuts, fill_in, status, totals, type_entry }

with test_tabs

// Taps Light off at 11 pm on Monday, and comes back at 7 am.
fn wake_up() -> BrowserTab {
  tab = come_back_after(open_tab("/"), 14h)
  tab.click("Light off")
  come_back_after(tab, 8h)
}

test "a tap lapses after its own twelve hours, and what was shown at a correction stays" {
  var tab = wake_up()
  fill_in(tab, "Generator", "02:00", "04:00")
  tab = come_back_after(tab, 4h)
  expect status(tab) == ["Light is off", "Since 4:00 am · 7 h"]
  expect totals(tab) == ["0 min", "2 h", "10 h", "0 min"]
  wait(1m)
  expect status(tab)
    == ["Has it stayed the same?", "Your last tap said “Light is off”, on Mon 1 Mar, 11:00 pm."]
  expect totals(tab) == ["0 min", "2 h", "6 h", "4 h 1 min"]
}

test "a yes fills the time since the correction" {
  var tab = wake_up()
  fill_in(tab, "Generator", "02:00", "04:00")
  tab = come_back_after(tab, 11h)
  expect totals(tab) == ["0 min", "2 h", "6 h", "11 h"]
  expect cuts(tab) == ["1", "8 h"]
  tab.click("Yes, the whole time")
  expect totals(tab) == ["0 min", "2 h", "17 h", "0 min"]
  expect cuts(tab) == ["1", "19 h"]
}

test "tapping again after a correction starts a fresh twelve hours" {
  var tab = wake_up()
  fill_in(tab, "Generator", "02:00", "04:00")
  tab.click("Light off")
  tab = come_back_after(tab, 11h)
  expect status(tab)[0] == "Light is off"
  expect totals(tab) == ["0 min", "2 h", "17 h", "0 min"]
}

test "an entry that agrees with the tap neither stops nor renews it" {
  var tab = wake_up()
  fill_in(tab, "No power", "06:00", "07:00")
  tab = come_back_after(tab, 4h)
  expect status(tab)[0] == "Light is off"
  expect totals(tab) == ["0 min", "0 min", "12 h", "0 min"]
  tab = come_back_after(tab, 7h)
  expect status(tab)[0] == "Has it stayed the same?"
  expect totals(tab) == ["0 min", "0 min", "8 h", "11 h"]
}

test "something else that's filled in up to the present stops the recording, however slowly" {
  delay = each(0m, 3m)
  var tab = wake_up()
  tab.click("Fill in missed time")
  type_entry(tab, "Grid", "03:00")
  wait(delay)
  tab.click("Save")
  expect status(tab)[0] == "What’s on right now?"
  tab = come_back_after(tab, 11h - delay)
  expect totals(tab) == ["4 h", "0 min", "4 h", "11 h"]
  expect cuts(tab) == ["1", "4 h"]
}

test "Undo brings back the tap that an entry stopped, with its own twelve hours" {
  var tab = wake_up()
  fill_in(tab, "Grid", "03:00", "07:00")
  tab.click("Undo")
  expect status(tab) == ["Light is off", "Since Mon 1 Mar, 11:00 pm · 8 h"]
  tab = come_back_after(tab, 4h + 1m)
  expect status(tab)[0] == "Has it stayed the same?"
  expect tab.is_visible("Unknown, 12:00 am to 11:01 am")
}

test "an entry that's still going starts a fresh twelve hours" {
  var tab = wake_up()
  tab.click("Fill in missed time")
  type_entry(tab, "Grid", "03:00")
  tab.click("It’s still like this")
  tab.click("Save")
  tab = come_back_after(tab, 11h)
  expect status(tab)[0] == "Light is on"
  expect totals(tab) == ["15 h", "0 min", "4 h", "0 min"]
}

test "an entry that's changed to reach the present stops the recording too" {
  tab = wake_up()
  fill_in(tab, "Generator", "02:00", "04:00")
  tab.click("Generator, 2:00 am to 4:00 am")
  tab.type("Until about", "07:00")
  wait(3m)
  tab.click("Save")
  expect status(tab)[0] == "What’s on right now?"
  expect totals(tab) == ["0 min", "5 h", "3 h", "3 min"]
}

test "an entry that ends a minute before the form was opened is an interruption" {
  tab = wake_up()
  fill_in(tab, "Grid", "03:00", "06:59")
  expect status(tab) == ["Light is off", "Since 6:59 am · 1 min"]
}

test "filling in the time before a tap that was just made leaves it running" {
  tab = wake_up()
  tab.click("Light on")
  fill_in(tab, "Generator", "03:00", "07:00")
  expect status(tab) == ["Light is on", "Since 7:00 am · 0 min"]
}

test "giving the running entry an end stops the recording" {
  tab = wake_up()
  tab.click("No power, 12:00 am to 7:00 am")
  tab.click("It’s still like this")
  tab.type("Until about", "03:00")
  tab.click("Save")
  expect status(tab)[0] == "What’s on right now?"
  expect totals(tab) == ["0 min", "0 min", "4 h", "4 h"]
}

test "stopping the recording keeps what another tab filled in while the form was open" {
  (first, second) = (wake_up(), open_tab("/"))
  first.click("Fill in missed time")
  type_entry(first, "Grid", "03:00")
  wait(30m)
  fill_in(second, "Generator", "07:10", "07:20")
  first.click("Save")
  expect status(second)[0] == "What’s on right now?"
  expect totals(second) == ["4 h", "10 min", "4 h", "20 min"]
}

// Taps Light off at 7 pm on Monday, and comes back at 8 am, when that's no longer believed.
fn wake_up_late() -> BrowserTab {
  tab = come_back_after(open_tab("/"), 10h)
  tab.click("Light off")
  come_back_after(tab, 13h)
}

test "filling in a lapsed tap's gap records that time, and none after it" {
  var tab = wake_up_late()
  tab.click("Fill in Mon 1 Mar, 7:00 pm")
  tab.click(role(:radio, "No power"))
  tab.click("Save")
  tab = come_back_after(tab, 10h)
  expect cuts(tab) == ["1", "13 h"]
  expect totals(tab) == ["0 min", "0 min", "13 h", "10 h"]
  expect status(tab)[0] == "What’s on right now?"
}

test "filling in part of a lapsed tap's time drops the question, and leaves the rest unknown" {
  tab = wake_up_late()
  fill_in(tab, "No power", "02:00", "04:00")
  expect status(tab)[0] == "What’s on right now?"
  expect totals(tab) == ["0 min", "0 min", "2 h", "4 h"]
  expect tab.is_visible("Unknown, 12:00 am to 2:00 am")
  tab.click("Undo")
  expect status(tab)[0] == "Has it stayed the same?"
}

test "filling in the time before a lapsed tap leaves the question standing" {
  tab = wake_up_late()
  tab.click("Fill in missed time")
  type_entry(tab, "Grid", "18:00")
  tab.type("Day it began", "2027-03-01")
  tab.type("Until about", "19:00")
  tab.click("Save")
  tab.click("Yes, the whole time")
  expect totals(tab) == ["1 h", "0 min", "13 h", "0 min"]
}
