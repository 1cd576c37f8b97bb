import test_tabs { css, open_tab }
import ./pages { come_back_after, open_link, open_with, pieces, start, weekend }

with test_tabs

test "the totals, the daily figures and the cuts are those worked out by hand" {
  tab = open_with(weekend)
  tab.click("Pattern")
  expect tab.texts(css(".totals dd"))
    == ["30 h", "53%", "14 h 15 min", "25%", "3 h 45 min", "7%", "9 h", "16%"]
  expect pieces(tab, ".share") == ["grid 1800", "generator 855", "no_power 225", "unknown 540"]
  expect tab.has_text(css(".remarks"), "That’s 57 h in all")
  expect tab.has_text(css(".remarks"), "For 45 min of the generator’s time")

  // Exactly two days are known, so the daily figures are halves.
  expect tab.texts(css(".facts dd")) == [
    "15 h 23 min", "Like Band C",
    "7 h 8 min", "In each 24 known hours",
    "3", "17 h 15 min in all",
    "9 h", "Sat 27 Feb, 6:00 pm",
  ]
}

test "each band begins at its own whole hour of grid a day" {
  set_time_limit(2m)
  (grid, remark) = each(
    (20 * hour, "Like Band A"),
    (20 * hour - 1, "Like Band B"),
    (16 * hour, "Like Band B"),
    (16 * hour - 1, "Like Band C"),
    (12 * hour, "Like Band C"),
    (12 * hour - 1, "Like Band D"),
    (8 * hour, "Like Band D"),
    (8 * hour - 1, "Like Band E"),
    (4 * hour, "Like Band E"),
    (4 * hour - 1, "Below Band E"),
  )
  tab = open_link("Pattern", start - 33 * hour, [(:grid, grid), (:no_power, 24 * hour - grid)])
  expect tab.texts(css(".facts dd"))[1] == remark
}

test "a forgotten tap isn't a cut until it's vouched for" {
  var tab = open_with([(:grid, 60)])
  tab.click("Light off")
  tab = come_back_after(tab, 13h)
  tab.click("Pattern")
  expect tab.texts(css(".totals dt + dd")) == ["1 h", "0 min", "0 min", "13 h"]
  expect tab.texts(css(".facts dt + dd")) == ["–", "0"]
  tab.click("Diary")
  tab.click("Yes, the whole time")
  tab.click("Pattern")
  expect tab.texts(css(".facts dt + dd")) == ["–", "1", "13 h"]
  expect tab.has_text(css(".remarks"), "13 h of it was filled in from memory.")
}

test "a shorter period leaves out what came before it" {
  tab = open_with([(:generator, 30 * 1440), (:grid, 6 * 1440)])
  tab.click("Pattern")
  for (period, generator) in [("7 days", "24 h"), ("4 weeks", "528 h"), ("Whole diary", "720 h")] {
    tab.click(period)
    expect tab.texts(css(".totals dt + dd")) == ["144 h", generator, "0 min", "0 min"]
  }
}

test "an empty diary has no figures" {
  tab = open_tab("/")
  tab.click("Pattern")
  expect tab.is_visible("Nothing is recorded for this period") and tab.count(css(".totals")) == 0
}
