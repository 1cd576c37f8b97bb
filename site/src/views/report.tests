import test_tabs { css }
import ./pages { open_with, strip }

with test_tabs

test "the period limits the pattern and the replay, but not the diary" {
  tab = open_with([(:grid, 6 * 60), (:generator, 6 * 60), (:grid, 165 * 60)])
  tab.click("Battery")
  expect tab.texts(css(".saved b"))[6] == "6 h"
  tab.click("7 days")
  expect tab.texts(css(".saved b"))[6] == "0 min" and tab.has_text(css(".verdict"), "ran for 3 h.")
  expect tab.count(css(".alert")) == 0
  tab.click("Earlier week")
  expect strip(tab, "Mon 22 Feb") == ["outside 37.5%", "generator 12.5%", "grid 50%"]
  tab.click("Pattern")
  expect tab.texts(css(".weekdays tbody tr > *"))[..3] == ["Monday", "21 h", "3 h"]
  tab.click("Diary")
  tab.click("Earlier week")
  expect strip(tab, "Mon 22 Feb") == ["grid 25%", "generator 25%", "grid 50%"]
  expect tab.count(css(".entries tbody tr")) == 3
}

test "the generator's time with the grid on is counted in the period alone" {
  tab = open_with([(:both, 30), (:grid, 168 * 60), (:both, 20)])
  tab.click("Battery")
  expect tab.texts(css(".reasons li"))[0] == "Grid was on 50 min"
  tab.click("7 days")
  expect tab.texts(css(".reasons li"))[0] == "Grid was on 20 min"
}
