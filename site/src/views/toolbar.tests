import test_tabs { BrowserTab, css, open_tab, role, wait }
import ./pages { open_with, saved_diary, status, warns_of_unsaved_changes, weekend }

with test_tabs

test "starting a new diary asks first, and can be undone" {
  tab = open_with(weekend)
  for (answer, rows) in [("Cancel", 9), ("Erase it", 0)] {
    tab.click("More")
    tab.click("Start a new diary")
    tab.click(answer)
    expect tab.count(css(".entries tbody tr")) == rows
  }

  tab.click("Undo")
  expect tab.count(css(".entries tbody tr")) == 9
}

test "an Undo that was meant for the load says what it took, and that can be put back" {
  tab = open_with(weekend)
  tab.click("Light off")
  wait(10m)
  tab.click("Light on")
  wait(20m)
  tab.click("Battery")
  tab.click("+ one AC")
  tab.click("Undo")
  expect tab.is_visible("The diary’s last change is undone. Redo is in the menu.")
  tab.click("More")
  tab.click("Redo")
  tab.click("Diary")
  expect status(tab) == ["Light is on", "Since 9:10 am · 20 min"]
}

test "Undo keeps the last 50 steps" {
  set_time_limit(2m)
  tab = open_tab("/")
  for minute in 0..52 {
    tab.click(if minute % 2 == 0 { "Light on" } else { "Light off" })
    wait(1m)
  }

  for _ in 0..50 {
    expect tab.is_enabled("Undo")
    tab.click("Undo")
  }

  expect tab.is_disabled("Undo")
  expect status(tab) == ["Light is off", "Since 9:01 am · 51 min"]
}

type Change = tap | backdate | pause | fill_in | erase | start_over

fn make(tab: BrowserTab, change: Change) {
  clicks: List<Text> = match change {
    :tap => ["Generator on"]
    :backdate => ["Tapped late by 10 min"]
    :pause => ["Pause the diary"]
    :fill_in => ["Unknown, 9:00 am to 6:00 pm", role(:radio, "Grid"), "Save"]
    :erase => ["No power, 6:00 am to 9:00 am", "Erase"]
    :start_over => ["More", "Start a new diary", "Erase it"]
  }

  for target in clicks { tab.click(target) }
}

fn redo(tab: BrowserTab) {
  tab.click("More")
  tab.click("Redo")
}

test "whatever Undo takes can be put back, a step at a time" {
  tab = open_with(weekend)
  tab.click("Light off")
  tapped = saved_diary(tab)
  make(tab, each(Change.all))
  changed = saved_diary(tab)
  for _ in 0..2 { tab.click("Undo") }
  for version in [tapped, changed] {
    expect saved_diary(tab) != version
    redo(tab)
    expect saved_diary(tab) == version
  }
}

test "Redo can't write over a later tap, from this tab or another" {
  (first, second) = (open_tab("/"), open_tab("/"))
  first.click("Light off")
  first.click("Undo")
  each(first, second).click("Light on")
  first.click("More")
  expect first.is_disabled("Redo")
}

// These are the page's ways of saying that a change has been made.
fn says_it_is_done(tab: BrowserTab) -> Bool {
  ["Saved", "Erased", "last change is undone. Redo"].any(it => tab.screen().contains(it))
}

fn dismiss_messages(tab: BrowserTab) {
  wait(1m)
  if tab.is_visible("Dismiss") { tab.click("Dismiss") }
}

test "each change is either stored, or warned of and not called done" {
  (change, is_full, has_failed_before) = (each(Change.all), each(true, false), each(false, true))
  tab = open_with(weekend)
  tab.set_storage_full(has_failed_before)
  tab.click("Light off")
  dismiss_messages(tab)

  tab.set_storage_full(is_full)
  before = saved_diary(tab)
  make(tab, change)
  is_stored = saved_diary(tab) != before
  expect is_stored != is_full
  expect warns_of_unsaved_changes(tab) != is_stored
  expect says_it_is_done(tab) == (is_stored and change is :fill_in | :erase)
}

test "an Undo that couldn't be stored says so, and still offers Redo" {
  tab = open_with(weekend)
  make(tab, :erase)
  dismiss_messages(tab)
  tab.set_storage_full(true)
  tab.click("Undo")
  expect warns_of_unsaved_changes(tab) and not says_it_is_done(tab)
  expect tab.is_visible(
    "The diary’s last change is undone, but that isn’t stored. Redo is in the menu."
  )
}
