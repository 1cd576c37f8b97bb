import test_tabs { BrowserTab, css, role, wait }
import ./pages { open_with, strip, weekend }

with test_tabs

fn graph(tab: BrowserTab, date: Str) -> Text? {
  tab.attribute(css("[aria-label='{date}'] polygon"), "points")
}

test "a 5 kWh battery fills in 225 minutes, and lasts for 540" {
  tab = open_with(weekend)
  tab.click("Battery")
  tab.click(css("[data-size='5000']"))
  expect strip(tab, "Fri 26 Feb") == ["unknown 100%"]
  expect strip(tab, "Sat 27 Feb") == ["grid 25%", "battery 12.5%", "unknown 37.5%", "battery 25%"]
  expect strip(tab, "Sun 28 Feb")
    == ["generator 12.5%", "grid 62.5%", "battery 3.125%", "battery 18.75%", "both 3.125%"]
  expect graph(tab, "Sat 27 Feb") == "0,100 0,100 225,0 360,0 540,34 1080,34 1440,100 1440,100"
  expect graph(tab, "Sun 28 Feb")
    == "0,100 0,100 180,100 405,0 1080,0 1125,9 1395,59 1440,39 1440,100"
}

test "a battery that goes flat after midnight hands over to the generator there" {
  tab = open_with([(:grid, 120), (:generator, 126 + 180), (:no_power, 360)])
  tab.click("Battery")
  tab.click(css("[data-size='2000']"))
  expect strip(tab, "Mon 1 Mar") == ["battery 6.25%", "generator 6.25%", "no_power 25%"]
  expect graph(tab, "Mon 1 Mar") == "0,100 0,59 90,100 180,100 540,100 540,100"
}

test "the keyboard can find out when the battery went flat" {
  tab = open_with(weekend)
  tab.click("Battery")
  tab.click(css("[data-size='1000']"))
  tab.press_in("Also charge it from the generator", "tab")
  wait(1s)
  expect tab.texts(role(:tooltip)) == ["On battery, 6:00 am to 7:48 am"]
}
