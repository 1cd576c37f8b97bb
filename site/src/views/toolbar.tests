import test_tabs { css }
import ./pages { open_with, weekend }

with test_tabs

test "starting a new diary asks first, and can be undone" {
  tab = open_with(weekend)
  for (answer, rows) in [("Cancel", 9), ("Erase it", 0)] {
    tab.click("More")
    tab.click("Start a new diary")
    tab.click(answer)
    expect tab.count(css(".entries tbody tr")) == rows
  }

  tab.click("Undo")
  expect tab.count(css(".entries tbody tr")) == 9
}
