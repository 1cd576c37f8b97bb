// Whole houses, from the list to the figures that the owner worked out for them.
import test_tabs { BrowserTab, css, open_tab }
import ../rules/appliance { Appliance }
import ../rules/clock { day, hour }
import ../rules/helpers { house, listing }
import ../rules/setup { Setup }
import ../rules/supply { State }
import ./pages { appliance_rows, enter, open_link, savings, start, use_setup }

with test_tabs

const monday_noon = start - 7 * day + 3 * hour  // 22 February 2027

const evening: List<(State, Int)> = [(:grid, 5 * hour), (:generator, 7 * hour)]

fn open_house(
  setup: Setup,
  parts: [(State, Int)] = evening,
  from: Int = monday_noon,
) -> BrowserTab {
  tab = open_link("Battery", from, parts)
  use_setup(tab, setup)
  tab
}

// Reads the time saved, and then the time that's left for each reason that has any.
fn outcome(tab: BrowserTab, watt_hours: Int) -> List<Text> {
  tab.click(css("[data-size='{watt_hours}']"))
  [tab.texts(css(".outcome dt + dd"))[0]]
    + tab.texts(css(".reasons li")).filter(it => not it.ends_with(" 0 min"))
}

fn lit(tab: BrowserTab, watt_hours: Int) -> Text {
  tab.click(css("[data-size='{watt_hours}']"))
  tab.texts(css(".outcome dt + dd"))[2]
}

fn highest(tab: BrowserTab) -> Text { tab.texts(css(".highest dd"))[0] }

fn best_fits(tab: BrowserTab) -> List<Text> { tab.texts(css(".name:has(.badge) b")) }

fn on_battery(tab: BrowserTab) -> List<Text> {
  pieces = "[aria-label='Mon 22 Feb'] .strip > *"
  List
    .filled_by(tab.count(css(pieces)), index => tab.name_of(css("{pieces}:nth-child({index + 1})")))
    .filter_map(it => it.strip_prefix("On battery, ").map(times => "{times}"))
}

test "the house's savings are the same with no inverter limit, and with one of just its peak" {
  tab = open_house(listing(house))
  for inverter in ["", "1350"] {
    enter(tab, "Inverter (W)", inverter)
    expect savings(tab)[..5] == ["2 h 24 min", "3 h 24 min", "4 h 18 min", "5 h 36 min", "7 h"]
    expect best_fits(tab) == ["7.5 kWh"] and highest(tab) == "1,350 W"
    expect outcome(tab, 2000) == ["3 h 24 min", "Battery was flat 3 h 36 min"]
  }
}

test "with an inverter that's a watt too small, the battery holds its charge while the AC is on" {
  tab = open_house(listing(house))
  enter(tab, "Inverter (W)", "1349")
  expect outcome(tab, 2000)
    == ["4 h 12 min", "Too much for the inverter 2 h", "Battery was flat 48 min"]
  expect on_battery(tab) == ["5:00 pm to 8:00 pm", "10:00 pm to 11:12 pm"]
  graph = tab.attribute(css("[aria-label='Mon 22 Feb'] polygon"), "points") else ""
  expect graph.contains(" 1020,0 1080,12 1140,39 1200,67 1260,67 1320,67 1380,95 1392,100 ")
  expect outcome(tab, 1000)
    == ["2 h 24 min", "Too much for the inverter 2 h", "Battery was flat 2 h 36 min"]
}

test "the generator charges it during the AC's hours, but one that went flat stays off" {
  tab = open_house(Setup { ..listing(house), inverter: 1349 })
  tab.click("Also charge it from the generator")
  expect outcome(tab, 2000) == ["5 h", "Too much for the inverter 2 h"]
  expect outcome(tab, 1000)[0] == "2 h 24 min" and on_battery(tab) == ["5:00 pm to 7:24 pm"]
}

test "only ticked appliances count, and with none there's nothing to save" {
  tab = open_house(listing(house))
  tab.click("AC")
  expect outcome(tab, 2000)[0] == "4 h 12 min" and highest(tab) == "450 W"
  for name in ["AC", "Fridge", "Fan"] { tab.click(name) }
  expect outcome(tab, 2000)
    == ["1 h 48 min", "Nothing on the list was on 5 h", "Battery was flat 12 min"]

  for name in ["AC", "Fridge", "Fan"] {
    tab.click("Change {name}")
    tab.click("Remove")
  }

  expect savings(tab) == List.filled(7, "0 min") and best_fits(tab) == []
  expect outcome(tab, 2000) == ["0 min", "Nothing on the list was on 7 h"]
}

test "a battery that goes flat in the dark loses its remainder, though a smaller load follows" {
  tab = open_house(listing(house), parts: [(:grid, 5 * hour), (:no_power, 7 * hour)])
  tab.click("Change AC")
  tab.type("Watts each", "1800")
  tab.click("Save")
  expect lit(tab, 2000) == "3 h 14 min" and on_battery(tab) == ["5:00 pm to 8:14 pm"]
  enter(tab, "Inverter (W)", "1000")
  expect lit(tab, 2000) == "4 h 12 min"
}

test "a load in unknown time is in no cut, and is no reason for anything" {
  tab = open_house(Setup { ..listing(house), inverter: 1000 }, parts: [
    (:grid, 5 * hour),
    (:generator, 3 * hour),
    (:unknown, 2 * hour),
    (:generator, 2 * hour),
  ])
  expect outcome(tab, 2000) == ["4 h 12 min", "Battery was flat 48 min"] and highest(tab) == "450 W"
}

test "Friday night's appliance runs into Saturday, and nothing runs from Sunday into Monday" {
  tab = open_house(
    listing([Appliance { name: "Pump", watts: 450, from: 22, until: 2, days: :weekdays }]),
    parts: [
      (:grid, 12 * hour),
      (:generator, 3 * hour),
      (:grid, 43 * hour),
      (:generator, 5 * hour),
      (:both, 30),
    ],
    from: monday_noon + 4 * day,
  )
  expect outcome(tab, 2000) == ["2 h", "Grid was on 30 min", "Nothing on the list was on 6 h"]
  expect tab.count(css(".week .is-battery")) == 1
  expect tab.name_of(css("[aria-label='Sat 27 Feb'] .is-battery"))
    == "On battery, 12:00 am to 2:00 am"
}

test "on the example, nine lamps give what a steady load gives, and outlast a reload" {
  tab = open_tab("/#example")
  tab.click("Battery")
  steady = savings(tab)
  tab.click("Appliances")
  tab.click("Add another kind")
  tab.type("Name", "Lamp")
  tab.type("Watts each", "50")
  tab.type("How many", "9")
  tab.click("Save")
  figures: List<Text> = ["79 h 48 min", "Grid was on 2 h 53 min", "Battery was flat 5 h 3 min"]
  expect savings(tab) == steady and outcome(tab, 3500) == figures and lit(tab, 3500) == "87 h"

  for (field, text) in [("Watts each", "0"), ("How many", "51")] {
    tab.click("Change Lamp")
    tab.type(field, text)
    tab.click("Save")
    expect tab.count(css(".field-error")) == 1
    tab.click("Cancel")
    expect outcome(tab, 3500) == figures and lit(tab, 3500) == "87 h"
  }

  tab.click("One steady load")
  enter(tab, "Inverter (W)", "449")
  expect savings(tab) == List.filled(7, "0 min")
  expect outcome(tab, 3500)
    == ["0 min", "Grid was on 2 h 53 min", "Too much for the inverter 84 h 51 min"]

  tab.reload()
  tab.click("Battery")
  tab.click("Appliances")
  expect appliance_rows(tab) == ["Lamp 9 × 50 W Every day, 24 hours"]
  expect tab.value("Inverter (W)") == "449"
}

test "on the example, 3.5 kWh saves the house 62 hours, to the nearest, and 5 kWh would do" {
  tab = open_tab("/#example")
  use_setup(tab, listing(house))
  tab.click("Battery")
  expect savings(tab)[2] == "61 h 40 min" and best_fits(tab) == ["5 kWh"]
}

test "over a year, 30 lamps of 15 W give what a steady 450 W gives" {
  set_time_limit(2m)
  a_day: List<(State, Int)> = [(:grid, 431), (:no_power, 203), (:generator, 777), (:both, 29)]
  year = List.filled(365, a_day).flat_map(it => it)
  tab = open_house(Setup {}, parts: year, from: monday_noon - 365 * day)
  steady = (savings(tab), outcome(tab, 5000), lit(tab, 5000))
  expect steady.1[0] == "2,050 h 5 min"  // Each day, it lasts 540 minutes, and 203 are dark.
  use_setup(tab, listing(List.filled(30, Appliance { name: "Lamp", watts: 15 })))
  expect tab.count(css(".appliances li")) == 30
  expect (savings(tab), outcome(tab, 5000), lit(tab, 5000)) == steady
}
