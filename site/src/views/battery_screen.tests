// In the weekend's diary, a battery charges for 6 hours, lights 180 dark minutes, and meets 540 of
// the generator's. It then charges for 15 hours, lights 45, and meets 270. With the usual
// assumptions, each kWh of its size lasts 108 minutes.
import test_tabs { BrowserTab, css, open_tab, role, wait }
import ../rules/clock { day, hour }
import ../rules/setup { Setup }
import ../rules/supply { State }
import ./pages {
  enter, open_battery, open_link, open_with, pieces, savings, start, warns_of_unsaved_changes,
}

with test_tabs

test "the link in README.md gives the figures that it shows there" {
  tab = open_tab("/#diary..30054960.g300e420.30055680")
  tab.click("Battery")
  expect tab.has_text(css(".verdict"), "The generator ran for 7 h. A 3.5 kWh battery")
  expect tab.texts(css(".name:has(.badge) b")) == ["3.5 kWh"]
  expect savings(tab) == ["1 h 48 min", "3 h 36 min", "6 h 18 min", "7 h", "7 h", "7 h", "7 h"]
}

fn alerts_with(grid: Int) -> List<Text> {
  tab = open_link("Battery", start - 9 * day, [(:grid, grid), (:unknown, day), (:generator, hour)])
  tab.texts(css(".alert"))
}

test "there's a warning until a whole week is known" {
  expect alerts_with(grid: 166 * hour + 59)
    == ["Only 167 h 59 min is known. Record a week or more before you rely on this."]
  expect alerts_with(grid: 167 * hour) == []
}

test "each size has the saving that's worked out by hand" {
  tab = open_battery()
  expect tab.texts(css(".name b"))
    == ["1 kWh", "2 kWh", "3.5 kWh", "5 kWh", "7.5 kWh", "10 kWh", "15 kWh"]
  expect savings(tab) == [
    "1 h 3 min", "3 h 27 min", "7 h 48 min", "10 h 30 min", "13 h 30 min", "13 h 30 min",
    "13 h 30 min",
  ]
  expect tab.texts(css(".saved small")) == ["7%", "24%", "55%", "74%", "95%", "95%", "95%"]
  expect pieces(tab, "[data-size='2000'] .strip") == ["battery 207", "generator 648"]
  expect tab.texts(css(".name:has(.badge) b")) == ["7.5 kWh"]
  expect tab.has_text(css(".verdict"), "ran for 14 h 15 min. A 7.5 kWh battery is the smallest")
  expect tab.has_text(css(".alert"), "Only 48 h is known.")
}

test "the best fit is shown until another size is picked" {
  tab = open_battery()
  expect tab.is_visible("With a 7.5 kWh battery")
  tab.click(css("[data-size='2000']"))
  expect tab.texts(css(".outcome dd")) == [
    "3 h 27 min",
    "Of 14 h 15 min",
    "10 h 48 min",
    "3 h 45 min",
    "Of 3 h 45 min",
    "₦3,450",
    "About ₦43,583 a month",
    "Or ₦51,750, if the unknown time was like the rest",
  ]
  expect tab.texts(css(".reasons li")) == [
    "Grid was on 45 min",
    "Nothing on the list was on 0 min",
    "Too much for the inverter 0 min",
    "Battery was flat 10 h 3 min",
  ]
  enter(tab, "Fuel (₦ an hour)", "600")
  tab.click(css("[data-size='1000']"))
  expect tab.texts(css(".outcome dt + dd")) == ["1 h 3 min", "13 h 12 min", "2 h 33 min", "₦630"]
}

const first_of_february = start - 28 * day - 9 * hour

// Each day has the generator from 6 to 11 pm, and `daytime` from 8 am to 6 pm.
fn open_february(daytime: State) -> BrowserTab {
  a_day: List<(State, Int)> = [
    (:grid, 8 * hour),
    (daytime, 10 * hour),
    (:generator, 5 * hour),
    (:grid, hour),
  ]
  open_link("Battery", first_of_february, List.filled(28, a_day).flat_map(it => it))
}

// Reads what's under Fuel saved, with 3.5 kWh.
fn fuel_saved(tab: BrowserTab) -> List<Text> {
  tab.click("Battery")
  tab.click(css("[data-size='3500']"))
  tab.texts(css(".outcome .figures > :last-child dd"))
}

test "a month that's all recorded has one sum" {
  expect fuel_saved(open_february(:grid)) == ["₦140,000", "About ₦150,000 a month"]
}

test "pausing for work leaves the month's sum as it was, and adds what it might be" {
  tab = open_february(:unknown)
  sums: List<Text> = [
    "About ₦150,000 a month",
    "Or ₦257,150, if the unknown time was like the rest",
  ]
  expect fuel_saved(tab)[0] == "₦140,000" and fuel_saved(tab)[1..] == sums
  tab.click("7 days")
  expect fuel_saved(tab)[0] == "₦35,000" and fuel_saved(tab)[1..] == sums
}

test "the example has both sums" {
  expect fuel_saved(open_tab("/#example"))
    == ["₦79,800", "About ₦114,000 a month", "Or ₦123,567, if the unknown time was like the rest"]
}

test "the second sum is left out when it comes to the same naira" {
  tab = open_battery(setup: Setup { fuel_cost_an_hour: 0 })
  expect fuel_saved(tab) == ["₦0", "About ₦0 a month"]
}

test "neither sum is given until 24 hours are known" {
  (grid, lines) = each((23 * hour - 1, 1), (23 * hour, 3))
  expect fuel_saved(open_with([(:grid, grid), (:unknown, day), (:generator, hour)])).size == lines
}

test "the picked size lasts until Battery is left, the period for the visit, and the load for good" {
  tab = open_tab("/#example")
  for target in ["Battery", "7 days", css("[data-size='1000']"), "Lights and fans"] {
    tab.click(target)
  }

  expect tab.is_visible("With a 1 kWh battery")
  tab.click("Pattern")
  tab.click("Battery")
  expect tab.attribute("7 days", "aria-pressed") == "true"
  expect tab.is_visible("With a 2 kWh battery")
  expect tab.texts(css(".name:has(.badge) b")) == ["2 kWh"]
  tab.reload()
  tab.click("Battery")
  expect tab.attribute("Whole diary", "aria-pressed") == "true"
  expect tab.value("Load during a cut (W)") == "200"
}

test "each assumption changes the answer, and is kept" {
  tab = open_battery()
  tab.click("Also use it when the generator was off")
  expect savings(tab)[0] == "3 h 36 min"
  tab.type("Battery type", "Lead-acid")
  expect savings(tab)[0] == "2 h"
  enter(tab, "Load during a cut (W)", "900")
  expect savings(tab)[0] == "1 h"
  enter(tab, "Charger (W)", "50")
  tab.reload()
  tab.click("Battery")
  expect savings(tab)[0] == "48 min"
  tab.click("+ TV and fridge")
  expect savings(tab)[0] == "1 h 36 min" and tab.value("Load during a cut (W)") == "450"
}

test "a load that makes no sense changes nothing" {
  tab = open_battery()
  for text in ["0", "", "lots", "-5"] {
    enter(tab, "Load during a cut (W)", text)
    expect savings(tab)[0] == "1 h 3 min"
  }
}

test "another size takes its place in the list, but isn't listed twice" {
  tab = open_battery()
  enter(tab, "Other size (kWh)", "1.5")
  expect tab.texts(css(".name b"))[1] == "1.5 kWh" and savings(tab)[1] == "1 h 57 min"
  for text in ["", "5", "0"] {
    enter(tab, "Other size (kWh)", text)
    expect savings(tab).size == 7
  }
}

test "with no grid, nothing is saved unless the generator may charge the battery" {
  tab = open_with([(:generator, 60), (:unknown, 60), (:generator, 60)])
  tab.click("Battery")
  expect tab.has_text(css(".verdict"), "No battery here would have saved any of that.")
  tab.click("Also charge it from the generator")
  expect savings(tab)[0] == "1 h"
}

test "a diary with no generator has nothing to save" {
  tab = open_with([(:grid, 60), (:no_power, 60)])
  tab.click("Battery")
  expect tab.has_text(css(".verdict"), "there’s nothing to save")
}

test "a setting that can't be stored is warned of, on any screen, until the settings are stored" {
  tab = open_battery()
  tab.set_storage_full(true)
  tab.type("Battery type", "Lead-acid")
  wait(1m)
  expect warns_of_unsaved_changes(tab) and tab.count(role(:alert)) == 1
  expect not tab.is_visible("Dismiss")

  tab.set_storage_full(false)
  tab.click("Diary")
  tab.click("Light off")
  expect warns_of_unsaved_changes(tab)
  tab.click("Battery")
  tab.click("+ one AC")
  expect not warns_of_unsaved_changes(tab)
  tab.reload()
  tab.click("Battery")
  expect tab.value("Battery type") == "lead_acid" and tab.value("Load during a cut (W)") == "1500"
}

test "a steady load is carried only within the inverter's size, and blank means no limit" {
  tab = open_battery()
  expect tab.texts(css(".highest dd")) == ["450 W"] and tab.value("Inverter (W)") == ""
  enter(tab, "Inverter (W)", "450")
  expect savings(tab)[0] == "1 h 3 min"
  enter(tab, "Inverter (W)", "449")
  expect savings(tab).all(it => it == "0 min")
  expect tab.texts(css(".reasons b")) == ["45 min", "0 min", "13 h 30 min", "0 min"]
  enter(tab, "Inverter (W)", "")
  expect savings(tab)[0] == "1 h 3 min"
}

test "an inverter that makes no sense is refused with a reason, and changes nothing" {
  tab = open_battery()
  enter(tab, "Inverter (W)", "449")
  saved = tab.stored(:unsent, "setup")
  enter(tab, "Inverter (W)", each("0", "100001", "-5", "1.5", "lots"))
  expect tab.has_text(role(:alert), "Give a whole number of watts from 1 to 100,000")
  expect savings(tab)[0] == "0 min" and tab.stored(:unsent, "setup") == saved
  expect tab.value("Inverter (W)") == "449"
  enter(tab, "Inverter (W)", "100,000")
  expect savings(tab)[0] == "1 h 3 min" and tab.count(role(:alert)) == 0
}

test "with no cut in the period, the highest load is a dash" {
  tab = open_with([(:no_power, 60), (:grid, 7 * 24 * 60 - 60), (:both, 60)])
  tab.click("Battery")
  expect tab.texts(css(".highest dd")) == ["450 W"]
  tab.click("7 days")
  expect tab.texts(css(".highest dd")) == ["–"]
}

test "settings from before there were appliances give the figures that they gave" {
  tab = open_battery()
  tab.store(
    :local,
    "setup",
    `{"load":900,"charger":50,"chemistry":"lead_acid","fuel_cost_an_hour":1000,"charges_from_generator":false,"runs_in_every_cut":false}`,
  )
  expect savings(tab)[0] == "48 min" and tab.value("Inverter (W)") == ""
  expect tab.attribute("One steady load", "aria-pressed") == "true"
}
