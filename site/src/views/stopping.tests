// Stopping the recording from the form.
import test_tabs { BrowserTab, css, open_tab, role, wait }
import ./pages { come_back_after, read_pattern, status, totals }

with test_tabs

// In a new diary at 9 am, saves No power from 8 am as still going.
fn start_with_rough_cut() -> BrowserTab {
  tab = open_tab("/")
  tab.click("Fill in missed time")
  tab.click(role(:radio, "No power"))
  tab.click("It’s still like this")
  tab.click("Save")
  tab
}

// These are the number of cuts, and the longest.
fn cuts(tab: BrowserTab) -> List<Text> { read_pattern(tab, ".facts dt + dd")[1..] }

fn has_nothing_recorded(tab: BrowserTab) -> Bool {
  read_pattern(tab, ".empty h3") == ["Nothing is recorded for this period"]
}

test "erasing an entry that was just saved as still going stops the recording" {
  delay = each(0m, 2m)
  tab = start_with_rough_cut()
  tab.click("Change Mon 1 Mar, 8:00 am")
  wait(delay)
  expect tab.is_checked("It’s still like this")
  tab.click("Erase")
  expect status(tab)[0] == "What’s on right now?"
  expect has_nothing_recorded(come_back_after(tab, 3h - delay))
}

test "giving that entry an end stops the recording" {
  var tab = start_with_rough_cut()
  tab.click("Change Mon 1 Mar, 8:00 am")
  tab.click("It’s still like this")
  tab.type("Until about", "08:30")
  tab.click("Save")
  tab = come_back_after(tab, 3h)
  expect cuts(tab) == ["1", "30 min"]
  expect totals(tab) == ["0 min", "0 min", "30 min", "3 h 30 min"]
}

test "erasing a mistaken yes stops the recording" {
  var tab = come_back_after(open_tab("/"), 9h)
  tab.click("Light off")
  tab = come_back_after(tab, 14h)
  tab.click("Yes, the whole time")
  tab.click("Change Mon 1 Mar, 6:00 pm")
  tab.click("Erase")
  expect has_nothing_recorded(come_back_after(tab, 10h))
}

test "once the tap has a row of its own, erasing the rough one takes just that hour" {
  var tab = start_with_rough_cut()
  wait(5m)
  expect tab.count(css(".entries tbody tr")) == 2
  tab.click("Change Mon 1 Mar, 8:00 am")
  expect not tab.is_checked("It’s still like this")
  tab.click("Erase")
  tab = come_back_after(tab, 2h + 55m)
  expect cuts(tab) == ["1", "3 h"]
}
