import test_tabs { BrowserTab, css, open_tab, role, wait }
import ./pages { open_with, saved_diary, status, weekend }

with test_tabs

test "starting a new diary asks first, and can be undone" {
  tab = open_with(weekend)
  for (answer, rows) in [("Cancel", 9), ("Erase it", 0)] {
    tab.click("More")
    tab.click("Start a new diary")
    tab.click(answer)
    expect tab.count(css(".entries tbody tr")) == rows
  }

  tab.click("Undo")
  expect tab.count(css(".entries tbody tr")) == 9
}

test "an Undo that was meant for the load says what it took, and that can be put back" {
  tab = open_with(weekend)
  tab.click("Light off")
  wait(10m)
  tab.click("Light on")
  wait(20m)
  tab.click("Battery")
  tab.click("+ one AC")
  tab.click("Undo")
  expect tab.is_visible("The diary’s last change is undone. Redo is in the menu.")
  tab.click("More")
  tab.click("Redo")
  tab.click("Diary")
  expect status(tab) == ["Light is on", "Since 9:10 am · 20 min"]
}

type Change = tap | backdate | pause | fill_in | erase | start_over

fn make(tab: BrowserTab, change: Change) {
  clicks: List<Text> = match change {
    :tap => ["Generator on"]
    :backdate => ["Tapped late by 10 min"]
    :pause => ["Pause the diary"]
    :fill_in => ["Unknown, 9:00 am to 6:00 pm", role(:radio, "Grid"), "Save"]
    :erase => ["No power, 6:00 am to 9:00 am", "Erase"]
    :start_over => ["More", "Start a new diary", "Erase it"]
  }

  for target in clicks { tab.click(target) }
}

fn redo(tab: BrowserTab) {
  tab.click("More")
  tab.click("Redo")
}

test "whatever Undo takes can be put back, a step at a time" {
  tab = open_with(weekend)
  tab.click("Light off")
  tapped = saved_diary(tab)
  make(tab, each(Change.all))
  changed = saved_diary(tab)
  for _ in 0..2 { tab.click("Undo") }
  for version in [tapped, changed] {
    expect saved_diary(tab) != version
    redo(tab)
    expect saved_diary(tab) == version
  }
}

test "Redo can't write over a later tap, from this tab or another" {
  (first, second) = (open_tab("/"), open_tab("/"))
  first.click("Light off")
  first.click("Undo")
  each(first, second).click("Light on")
  first.click("More")
  expect first.is_disabled("Redo")
}
