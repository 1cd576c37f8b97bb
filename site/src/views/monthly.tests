// The month's saving, with and without unknown time.
import test_tabs { BrowserTab, css, open_tab }
import ../rules/clock { day, hour }
import ../rules/setup { Setup }
import ../rules/supply { State }
import ./pages { open_battery, open_link, open_with, start }

with test_tabs

const first_of_february = start - 28 * day - 9 * hour

// Each day has the generator from 6 to 11 pm, and `daytime` from 8 am to 6 pm.
fn open_february(daytime: State) -> BrowserTab {
  a_day: List<(State, Int)> = [
    (:grid, 8 * hour),
    (daytime, 10 * hour),
    (:generator, 5 * hour),
    (:grid, hour),
  ]
  open_link("Battery", first_of_february, List.filled(28, a_day).flat_map(it => it))
}

// Reads what's under Fuel saved, with 3.5 kWh.
fn fuel_saved(tab: BrowserTab) -> List<Text> {
  tab.click("Battery")
  tab.click(css("[data-size='3500']"))
  tab.texts(css(".outcome .figures > :last-child dd"))
}

test "a month that's all recorded has one sum" {
  expect fuel_saved(open_february(:grid)) == ["₦140,000", "About ₦150,000 a month"]
}

test "pausing for work leaves the month's sum as it was, and adds what it might be" {
  tab = open_february(:unknown)
  sums: List<Text> = [
    "About ₦150,000 a month",
    "Or ₦257,150, if the unknown time was like the rest",
  ]
  expect fuel_saved(tab)[0] == "₦140,000" and fuel_saved(tab)[1..] == sums
  tab.click("7 days")
  expect fuel_saved(tab)[0] == "₦35,000" and fuel_saved(tab)[1..] == sums
}

test "the example has both sums" {
  expect fuel_saved(open_tab("/#example"))
    == ["₦79,800", "About ₦114,000 a month", "Or ₦123,567, if the unknown time was like the rest"]
}

test "the second sum is left out when it comes to the same naira" {
  tab = open_battery(setup: Setup { fuel_cost_an_hour: 0 })
  expect fuel_saved(tab) == ["₦0", "About ₦0 a month"]
}

test "neither sum is given until 24 hours are known" {
  (grid, lines) = each((23 * hour - 1, 1), (23 * hour, 3))
  expect fuel_saved(open_with([(:grid, grid), (:unknown, day), (:generator, hour)])).size == lines
}
