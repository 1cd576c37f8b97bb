// The form, and what an entry does to the diary and to a tap's 12 hours. When it stops the
// recording is in stopping.tests.
import test_tabs { BrowserTab, css, open_tab, role, wait }
import ./pages {
  come_back_after, cuts, fill_in, open_with, status, strip, totals, type_entry, wake_up,
  warns_of_unsaved_changes, weekend,
}

with test_tabs

test "a gap is filled in by tapping it" {
  tab = open_with(weekend)
  tab.click("Unknown, 9:00 am to 6:00 pm")
  tab.click(role(:radio, "Grid"))
  expect tab.texts(css(".preview")) == ["That’s 9 h."]
  tab.type("Until about", "21:00")
  expect tab.texts(css(".preview")) == ["That’s 12 h. It writes over 3 h of other entries."]
  tab.click("Save")
  expect strip(tab, "Sat 27 Feb") == ["grid 25%", "no_power 12.5%", "grid 50%", "generator 12.5%"]
}

test "a part of a day is filled in without typing a time" {
  tab = open_tab("/")
  tab.click("Fill in missed time")
  tab.click(role(:radio, "Generator"))
  tab.type("Day it began", "2027-02-26")
  tab.click("Afternoon")
  tab.click("Save")
  expect strip(tab, "Fri 26 Feb") == ["unknown 50%", "generator 25%", "unknown 25%"]
}

test "a mistake is explained, and a form that's left saves nothing and starts afresh" {
  tab = open_tab("/")
  tab.click("Fill in missed time")
  tab.click("Save")
  expect tab.texts(css("dialog .alert")) == ["Choose what was on."]
  tab.click(role(:radio, "No power"))
  tab.type("Until about", "09:01")
  tab.click("Save")
  expect tab.texts(css("dialog .alert")) == ["That time hasn’t come yet."]
  tab.type("Day it began", "")
  expect tab.texts(css("dialog .alert")) == ["Give the day and time that it began."]
  tab.press("escape")
  expect tab.is_disabled("Undo")
  tab.click("Fill in missed time")
  expect tab.value("Until about") == "09:00" and not tab.is_checked(role(:radio, "No power"))
}

test "an entry that's shortened leaves unknown time, on both sides of midnight" {
  tab = open_with(weekend)
  tab.click("Generator, 12:00 am to 3:00 am")
  tab.type("Day it ended", "2027-02-27")
  tab.type("Until about", "21:00")
  expect tab.texts(css(".preview")) == ["That’s 3 h."]
  tab.click("Save")
  expect strip(tab, "Sat 27 Feb")[3..] == ["generator 12.5%", "unknown 12.5%"]
  expect strip(tab, "Sun 28 Feb")[0] == "unknown 12.5%"
}

test "an erased entry comes back with Undo" {
  tab = open_with(weekend)
  tab.click("No power, 6:00 am to 9:00 am")
  tab.click("Erase")
  expect strip(tab, "Sat 27 Feb") == ["grid 25%", "unknown 50%", "generator 25%"]
  tab.click("Undo")
  expect strip(tab, "Sat 27 Feb")[1] == "no_power 12.5%"
}

test "the running entry can be changed, however long the form is open, and goes on running" {
  tab = open_tab("/")
  tab.click("Light off")
  wait(1h)
  tab.click("No power, 9:00 am to 10:00 am")
  tab.click(role(:radio, "Generator"))
  wait(2h)
  tab.click("Save")
  wait(3h)

  // What was filled in is rough, so it stays apart from what's been recorded since.
  expect strip(tab, "Mon 1 Mar") == ["unknown 37.5%", "generator 12.5%", "generator 12.5%"]
  expect tab.is_visible("On the generator")
}

fn opens_ticked(tab: BrowserTab, button: Str) -> Bool {
  tab.click(button)
  is_ticked = tab.is_checked("It’s still like this")
  tab.click("Cancel")
  is_ticked
}

test "the form opens with its box ticked on the running entry alone" {
  tab = open_with([(:no_power, 60), (:unknown, 60)])
  tab.click("Light off")
  wait(30m)
  expect opens_ticked(tab, "Change Mon 1 Mar, 9:00 am")
  expect not opens_ticked(tab, "Change Mon 1 Mar, 7:00 am")
  expect not opens_ticked(tab, "Fill in Mon 1 Mar, 8:00 am")
  expect not opens_ticked(tab, "Fill in missed time")
}

test "the form opens unticked on unknown time, after a pause or a lapsed tap" {
  is_paused = each(true, false)
  var tab = open_with([(:grid, 60)])
  tab.click("Light off")
  if is_paused { tab.click("Pause the diary") }
  tab = come_back_after(tab, 16h)
  for button in [
    "Fill in Mon 1 Mar, 9:00 am",
    "Unknown, 9:00 am to 12:00 am",
    "Unknown, 12:00 am to 1:00 am",
    "Fill in missed time",
  ] {
    expect not opens_ticked(tab, button)
  }
}

test "Erase takes the entry that was opened, whatever has been typed since" {
  tab = open_with(weekend)
  tab.click("No power, 6:00 am to 9:00 am")
  tab.type("From about", "03:00")
  tab.click("Erase")
  expect strip(tab, "Sat 27 Feb") == ["grid 25%", "unknown 50%", "generator 25%"]
}

test "a gap of several days is filled in just on the day that was tapped, as what was chosen" {
  (choice, piece) = each(
    ("Grid", "grid 100%"),
    ("Generator", "generator 100%"),
    ("No power", "no_power 100%"),
    ("Generator and grid", "both 100%"),
  )
  tab = open_with([(:grid, 6 * 60), (:unknown, 51 * 60)])
  tab.click(css("[aria-label='Sun 28 Feb'] .strip button"))
  tab.click(role(:radio, choice))
  tab.click("Save")
  expect strip(tab, "Sat 27 Feb") == ["grid 25%", "unknown 75%"]
  expect strip(tab, "Sun 28 Feb") == [piece]
  expect strip(tab, "Mon 1 Mar") == ["unknown 37.5%"]
}

test "a form that's left open doesn't turn another tab's pause into a cut" {
  (first, second) = (open_tab("/"), open_tab("/"))
  first.click("Light off")
  wait(10m)
  first.click("No power, 9:00 am to 9:10 am")
  second.click("Pause the diary")
  wait(20m)
  first.click("Save")
  expect totals(first) == ["0 min", "0 min", "10 min", "20 min"]
}

test "shortening or erasing an entry keeps what another tab has put in its place" {
  (button, no_power, unknown) = each(("Save", "1 h 45 min", "10 h"), ("Erase", "45 min", "11 h"))
  (first, second) = (open_with(weekend), open_tab("/"))
  first.click("No power, 6:00 am to 9:00 am")
  first.type("Until about", "07:00")
  second.click("Fill in missed time")  // This offers 8 to 9 am.
  second.click(role(:radio, "Generator"))
  second.type("Day it began", "2027-02-27")
  second.click("Save")
  first.click(button)
  expect totals(first) == ["30 h", "15 h 15 min", no_power, unknown]
}

test "choosing a part of the day that isn't over leaves the box ticked" {
  (day, is_ticked) = each(("2027-03-01", true), ("2027-02-28", false))
  tab = open_tab("/")
  tab.click("Fill in missed time")
  tab.click("It’s still like this")
  tab.type("Day it began", day)
  tab.click("Morning")
  expect tab.is_checked("It’s still like this") == is_ticked
}

// Presses a part of the day, and reads the form's two days and times.
fn choose(tab: BrowserTab, part: Str) -> Text {
  tab.click(part)
  ["Day it began", "From about", "Day it ended", "Until about"].map(it => tab.value(it)).join(" ")
}

test "in the morning, Night is last night, and can be saved" {
  tab = open_with([(:grid, 60)])
  tab.click("Fill in missed time")
  tab.click(role(:radio, "No power"))
  tab.click("It’s still like this")
  tab.click("Night")
  expect not tab.is_checked("It’s still like this")
  expect choose(tab, "Night") == "2027-02-28 23:00 2027-03-01 06:00"
  tab.click("Save")
  expect totals(tab) == ["1 h", "0 min", "7 h", "2 h"]
}

test "each part starts again from today" {
  var tab = open_with([(:grid, 60)])
  tab.click("Fill in missed time")
  expect choose(tab, "Night") == "2027-02-28 23:00 2027-03-01 06:00"
  expect choose(tab, "Morning") == "2027-03-01 06:00 2027-03-01 09:00"
  tab = come_back_after(tab, 17h)
  tab.click("Fill in missed time")
  expect choose(tab, "Night") == "2027-03-01 23:00 2027-03-02 02:00"
  expect choose(tab, "Evening") == "2027-03-01 18:00 2027-03-01 23:00"
}

test "a day that you've changed yourself is kept" {
  tab = open_tab("/")
  tab.click("Fill in missed time")
  tab.click("Night")
  tab.type("Day it began", "2027-02-27")
  expect choose(tab, "Morning") == "2027-02-27 06:00 2027-02-27 12:00"
  tab.type("Day it began", "2027-02-28")
  expect choose(tab, "Night") == "2027-02-28 23:00 2027-03-01 06:00"
  expect choose(tab, "Morning") == "2027-02-28 06:00 2027-02-28 12:00"
}

test "an entry is said to be saved only when there's room for it" {
  tab = open_with([(:grid, 60)])
  tab.set_storage_full(true)
  fill_in(tab, "No power", "07:00", "08:00")
  expect warns_of_unsaved_changes(tab) and not tab.screen().contains("Saved")
  tab.set_storage_full(false)
  fill_in(tab, "Generator", "06:00", "07:00")
  expect tab.is_visible("Saved: Generator, 1 h.") and not warns_of_unsaved_changes(tab)
  tab.reload()
  expect totals(tab) == ["1 h", "1 h", "1 h", "0 min"]
}

test "a tap lapses after its own twelve hours, and what was shown at a correction stays" {
  var tab = wake_up()
  fill_in(tab, "Generator", "02:00", "04:00")
  tab = come_back_after(tab, 4h)
  expect status(tab) == ["Light is off", "Since 4:00 am · 7 h"]
  expect totals(tab) == ["0 min", "2 h", "10 h", "0 min"]
  wait(1m)
  expect status(tab)
    == ["Has it stayed the same?", "Your last tap said “Light is off”, on Mon 1 Mar, 11:00 pm."]
  expect totals(tab) == ["0 min", "2 h", "6 h", "4 h 1 min"]
}

test "a yes fills the time since the correction" {
  var tab = wake_up()
  fill_in(tab, "Generator", "02:00", "04:00")
  tab = come_back_after(tab, 11h)
  expect totals(tab) == ["0 min", "2 h", "6 h", "11 h"]
  expect cuts(tab) == ["1", "8 h"]
  tab.click("Yes, the whole time")
  expect totals(tab) == ["0 min", "2 h", "17 h", "0 min"]
  expect cuts(tab) == ["1", "19 h"]
}

test "tapping again after a correction starts a fresh twelve hours" {
  var tab = wake_up()
  fill_in(tab, "Generator", "02:00", "04:00")
  tab.click("Light off")
  tab = come_back_after(tab, 11h)
  expect status(tab)[0] == "Light is off"
  expect totals(tab) == ["0 min", "2 h", "17 h", "0 min"]
}

test "an entry that's still going starts a fresh twelve hours" {
  var tab = wake_up()
  tab.click("Fill in missed time")
  type_entry(tab, "Grid", "03:00")
  tab.click("It’s still like this")
  tab.click("Save")
  tab = come_back_after(tab, 11h)
  expect status(tab)[0] == "Light is on"
  expect totals(tab) == ["15 h", "0 min", "4 h", "0 min"]
}

// Taps Light off at 7 pm on Monday, and comes back at 8 am, when that's no longer believed.
fn wake_up_late() -> BrowserTab {
  tab = come_back_after(open_tab("/"), 10h)
  tab.click("Light off")
  come_back_after(tab, 13h)
}

test "filling in a lapsed tap's gap records that time, and none after it" {
  var tab = wake_up_late()
  tab.click("Fill in Mon 1 Mar, 7:00 pm")
  tab.click(role(:radio, "No power"))
  tab.click("Save")
  tab = come_back_after(tab, 10h)
  expect cuts(tab) == ["1", "13 h"]
  expect totals(tab) == ["0 min", "0 min", "13 h", "10 h"]
  expect status(tab)[0] == "What’s on right now?"
}

test "filling in part of a lapsed tap's time drops the question, and leaves the rest unknown" {
  tab = wake_up_late()
  fill_in(tab, "No power", "02:00", "04:00")
  expect status(tab)[0] == "What’s on right now?"
  expect totals(tab) == ["0 min", "0 min", "2 h", "4 h"]
  expect tab.is_visible("Unknown, 12:00 am to 2:00 am")
  tab.click("Undo")
  expect status(tab)[0] == "Has it stayed the same?"
}

test "filling in the time before a lapsed tap leaves the question standing" {
  tab = wake_up_late()
  tab.click("Fill in missed time")
  type_entry(tab, "Grid", "18:00")
  tab.type("Day it began", "2027-03-01")
  tab.type("Until about", "19:00")
  tab.click("Save")
  tab.click("Yes, the whole time")
  expect totals(tab) == ["1 h", "0 min", "13 h", "0 min"]
}
