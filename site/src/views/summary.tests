import test_tabs { BrowserTab, css, open_tab, wait }
import ../rules/clock { day }
import ../rules/supply { State }
import ./pages { come_back_after, open_link, open_with, pieces, start, weekend }

with test_tabs

test "the totals, the daily figures and the cuts are those worked out by hand" {
  tab = open_with(weekend)
  tab.click("Pattern")
  expect tab.texts(css(".totals dd"))
    == ["30 h", "53%", "14 h 15 min", "25%", "3 h 45 min", "7%", "9 h", "16%"]
  expect pieces(tab, ".share") == ["grid 1800", "generator 855", "no_power 225", "unknown 540"]
  expect tab.has_text(css(".remarks"), "That’s 57 h in all")
  expect tab.has_text(css(".remarks"), "For 45 min of the generator’s time")

  // Exactly two days are known, so the daily figures are halves.
  expect tab.texts(css(".facts dd")) == [
    "15 h 23 min", "Like Band C",
    "7 h 8 min", "In each 24 known hours",
    "3", "17 h 15 min in all",
    "9 h", "Sat 27 Feb, 6:00 pm",
  ]
}

test "each band begins at its own whole hour of grid a day" {
  set_time_limit(2m)
  (grid, remark) = each(
    (20 * hour, "Like Band A"),
    (20 * hour - 1, "Like Band B"),
    (16 * hour, "Like Band B"),
    (16 * hour - 1, "Like Band C"),
    (12 * hour, "Like Band C"),
    (12 * hour - 1, "Like Band D"),
    (8 * hour, "Like Band D"),
    (8 * hour - 1, "Like Band E"),
    (4 * hour, "Like Band E"),
    (4 * hour - 1, "Below Band E"),
  )
  tab = open_link("Pattern", start - 33 * hour, [(:grid, grid), (:no_power, 24 * hour - grid)])
  expect tab.texts(css(".facts dd"))[1] == remark
}

test "a forgotten tap isn't a cut until it's vouched for" {
  var tab = open_with([(:grid, 60)])
  tab.click("Light off")
  tab = come_back_after(tab, 13h)
  tab.click("Pattern")
  expect tab.texts(css(".totals dt + dd")) == ["1 h", "0 min", "0 min", "13 h"]
  expect tab.texts(css(".facts dt + dd")) == ["–", "0"]
  tab.click("Diary")
  tab.click("Yes, the whole time")
  tab.click("Pattern")
  expect tab.texts(css(".facts dt + dd")) == ["–", "1", "13 h"]
  expect tab.has_text(css(".remarks"), "13 h of it was filled in from memory.")
}

test "a shorter period leaves out what came before it" {
  tab = open_with([(:generator, 30 * 1440), (:grid, 6 * 1440)])
  tab.click("Pattern")
  for (period, generator) in [("7 days", "24 h"), ("4 weeks", "528 h"), ("Whole diary", "720 h")] {
    tab.click(period)
    expect tab.texts(css(".totals dt + dd")) == ["144 h", generator, "0 min", "0 min"]
  }
}

test "an empty diary has no figures" {
  tab = open_tab("/")
  tab.click("Pattern")
  expect tab.is_visible("Nothing is recorded for this period") and tab.count(css(".totals")) == 0
}

const midnight = start - 7 * day - 9 * hour  // This begins Monday, 22 February 2027.

// The light goes at 6 pm, comes back at 8 pm for so many minutes, and is off again until 11 pm.
fn open_evening(back_for: Int) -> BrowserTab {
  open_link("Pattern", midnight + 12 * hour, [
    (:grid, 6 * hour),
    (:no_power, 2 * hour),
    (:grid, back_for),
    (:generator, 3 * hour - back_for),
    (:grid, hour),
  ])
}

// Reads every line under "Power cuts".
fn power_cuts(tab: BrowserTab) -> List<Text> { tab.texts(css(".facts > :nth-last-child(2) dd")) }

fn longest_cut(tab: BrowserTab) -> List<Text> { tab.texts(css(".facts > :last-child dd")) }

test "a flicker joins two cuts, but is still grid time to the totals and to a battery" {
  tab = open_evening(5)
  expect power_cuts(tab) == ["1", "5 h in all", "Includes 1 flicker, 5 min"]
  expect longest_cut(tab) == ["5 h", "Mon 22 Feb, 6:00 pm"]
  expect tab.texts(css(".totals dt + dd")) == ["7 h 5 min", "2 h 55 min", "2 h", "0 min"]
  tab.click("Battery")
  tab.click(css("[data-size='1000']"))
  expect tab.texts(css(".outcome dt + dd"))[..3] == ["12 min", "2 h 43 min", "1 h 48 min"]
}

test "a break of 10 minutes is a flicker, and one of 11 isn't" {
  expect power_cuts(open_evening(10)) == ["1", "5 h in all", "Includes 1 flicker, 10 min"]
  tab = open_evening(11)
  expect power_cuts(tab) == ["2", "4 h 49 min in all"]
  expect longest_cut(tab) == ["2 h 49 min", "Mon 22 Feb, 8:11 pm"]
}

test "the 10 minutes apply to each break by itself, and the joined cut can become the longest" {
  tab = open_link("Pattern", midnight, [
    (:grid, hour), (:no_power, 4 * hour), (:grid, 13 * hour),
    (:no_power, 90), (:grid, 8), (:no_power, 82), (:grid, 8), (:no_power, 82),
    (:grid, 90),
  ])
  expect power_cuts(tab) == ["2", "8 h 30 min in all", "Includes 2 flickers, 16 min"]
  expect longest_cut(tab) == ["4 h 30 min", "Mon 22 Feb, 6:00 pm"]
}

test "the generator may be running in a flicker, and that time counts toward the 10 minutes" {
  var tab = open_link("Pattern", midnight + 18 * hour, [
    (:generator, 120), (:both, 4), (:grid, 6), (:no_power, 50),
  ])
  expect power_cuts(tab) == ["1", "3 h in all", "Includes 1 flicker, 10 min"]
  tab = open_link("Pattern", midnight + 18 * hour, [
    (:generator, 120), (:both, 5), (:grid, 6), (:no_power, 49),
  ])
  expect power_cuts(tab) == ["2", "2 h 49 min in all"]
  expect longest_cut(tab) == ["2 h", "Mon 22 Feb, 6:00 pm"]
}

test "a break becomes a flicker only once the light goes again, and Entries still lists it" {
  tab = open_tab("/")
  tab.click("Light off")
  wait(1h)
  tab.click("Light on")
  wait(5m)
  tab.click("Pattern")
  expect power_cuts(tab) == ["1", "1 h in all"]
  tab.click("Diary")
  tab.click("Light off")
  wait(30m)
  expect tab.texts(css(".entries tbody tr > :nth-child(1)")) == ["No power", "Grid", "No power"]
  expect tab.texts(css(".entries tbody tr > :nth-child(3)")) == ["30 min", "5 min", "1 h"]
  tab.click("Pattern")
  expect power_cuts(tab) == ["1", "1 h 35 min in all", "Includes 1 flicker, 5 min"]
}

test "a flicker needs a cut on each side of it within the period" {
  tab = open_link("Pattern", midnight - 3 * hour, [
    (:no_power, 178),
    (:grid, 5),
    (:no_power, 117),
    (:grid, 7 * day - 2 * hour),
  ])
  expect power_cuts(tab) == ["1", "5 h in all", "Includes 1 flicker, 5 min"]
  tab.click("7 days")
  expect power_cuts(tab) == ["1", "1 h 57 min in all"]
  expect longest_cut(tab) == ["1 h 57 min", "Mon 22 Feb, 12:03 am"]
}

test "the example has no flickers" {
  tab = open_tab("/#example")
  tab.click("Pattern")
  expect power_cuts(tab) == ["34", "188 h 14 min in all"] and longest_cut(tab)[0] == "8 h 50 min"
}

test "five unknown minutes are no flicker" {
  tab = open_link("Pattern", midnight, [(:no_power, 2 * hour), (:unknown, 5), (:no_power, hour)])
  expect power_cuts(tab) == ["2", "3 h in all"]
    and longest_cut(tab) == ["2 h", "Mon 22 Feb, 12:00 am"]
}

test "the line adds up the flickers of all the cuts in a year" {
  set_time_limit(2m)
  a_day: List<(State, Int)> = [
    (:no_power, 60), (:grid, 1), (:generator, 60), (:both, 10), (:generator, 60), (:grid, 2),
    (:no_power, 47), (:grid, 20 * hour),
  ]
  tab = open_link("Pattern", midnight - 365 * day, List.filled(365, a_day).flat_map(it => it))
  expect power_cuts(tab) == ["365", "1,460 h in all", "Includes 1,095 flickers, 79 h 5 min"]
}
