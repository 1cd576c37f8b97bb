import test_tabs { BrowserTab, css, open_tab }
import ../rules/appliance { Appliance }
import ../rules/helpers { house, listing }
import ./pages { appliance_rows, box, open_battery, use_setup, weekend }

with test_tabs

fn height(tab: BrowserTab, weekday: Int, hour: Int) -> Text {
  style = tab.attribute(css("{box(weekday, hour)} i"), "style") else ""
  style.replace(";", "").replace("height:", "").trim()
}

test "each bar is as tall as its hour's load, and is marked if that's over the inverter's size" {
  tab = open_battery(setup: Setup { ..listing(house), inverter: 1349 })
  expect [5, 6, 18, 20, 22].map(hour => height(tab, 2, hour))
    == ["33%", "13%", "33%", "100%", "33%"]
  expect tab.count(css(".hour .over")) == 14 and tab.count(css("{box(6, 21)} .over")) == 1
  expect tab.texts(css(".overload")) == ["Over the inverter’s 1,349 W for 14 hours a week"]
  use_setup(tab, Setup { ..listing(house), inverter: 1350 })
  expect tab.count(css(".hour .over")) == 0 and tab.count(css(".hour .within")) == 168
}

test "a bar is read by a tap or by the arrow keys, which stop at the edges" {
  pump = Appliance { name: "Pump", watts: 450, from: 22, until: 2, days: :weekdays }
  tab = open_battery(setup: Setup { ..listing([pump]), inverter: 449 })
  tab.click(css(box(5, 1)))
  expect tab.texts(css(".reading > *"))
    == ["Saturdays, 1 am to 2 am", "450 W, too much for the inverter"]
  for key in ["down", "down", "left", "left"] { tab.press_in(css(".hours"), key) }
  expect tab.texts(css(".reading > *")) == ["Sundays, 12 am to 1 am", "0 W"]
}

test "common appliances add up by the hours and days that their lines give" {
  tab = open_tab("/#example")
  for button in ["Battery", "Appliances", "Add Freezer", "Add Laptop", "Add Pump"] {
    tab.click(button)
  }

  expect appliance_rows(tab) == [
    "Freezer 250 W Every day, 24 hours",
    "Laptop 60 W Monday to Friday, 9 am to 5 pm",
    "Pump 750 W Every day, 6 am to 7 am",
  ]
  for (weekday, hour, when, load) in [
    (0, 6, "Mondays, 6 am to 7 am", "1,000 W"),
    (4, 16, "Fridays, 4 pm to 5 pm", "310 W"),
    (5, 16, "Saturdays, 4 pm to 5 pm", "250 W"),
  ] {
    tab.click(css(box(weekday, hour)))
    expect tab.texts(css(".reading > *")) == [when, load]
  }
}

test "an empty list has no bars, and a steady load has no chart" {
  tab = open_battery(setup: listing([]))
  expect tab.is_visible("The week’s load") and tab.count(css(".hour i")) == 0
  tab.click("One steady load")
  expect not tab.is_visible("The week’s load")
}

test "a full list with long names, its chart and its form fit a small phone" {
  long = Appliance {
    name: "Refrigerator".repeat(20),
    watts: 10_000,
    count: 50,
    from: 23,
    until: 23,
    days: :weekend,
  }

  tab = open_battery(setup: Setup { ..listing(List.filled(30, long)), inverter: 100_000 })
  tab.resize(320, 640)
  expect tab.texts(css(".highest dd")) == ["15,000,000 W"]
  expect not tab.overflows_horizontally(css("html"))
    and not tab.overflows_horizontally(css(".common"))
  tab.click(css(".appliances li:last-child button"))
  expect not tab.overflows_horizontally(css("dialog[open]"))
}
