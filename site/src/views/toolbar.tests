import test_tabs { css, wait }
import ./pages { open_with, status, weekend }

with test_tabs

test "starting a new diary asks first, and can be undone" {
  tab = open_with(weekend)
  for (answer, rows) in [("Cancel", 9), ("Erase it", 0)] {
    tab.click("More")
    tab.click("Start a new diary")
    tab.click(answer)
    expect tab.count(css(".entries tbody tr")) == rows
  }

  tab.click("Undo")
  expect tab.count(css(".entries tbody tr")) == 9
}

test "an Undo that was meant for the load says what it took, and that can be put back" {
  tab = open_with(weekend)
  tab.click("Light off")
  wait(10m)
  tab.click("Light on")
  wait(20m)
  tab.click("Battery")
  tab.click("+ one AC")
  tab.click("Undo")
  expect tab.is_visible("The diary’s last change is undone. Redo is in the menu.")
  tab.click("More")
  tab.click("Redo")
  tab.click("Diary")
  expect status(tab) == ["Light is on", "Since 9:10 am · 20 min"]
}
