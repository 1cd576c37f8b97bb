import json
import test_tabs { BrowserTab, css, open_blank_tab, open_tab }
import ./rules/helpers { house, listing }
import ./views/pages { open_battery, status }

with test_tabs

// A test can't kill the browser, so this opens another that has only what's sure to outlast that.
fn after_crash(tab: BrowserTab) -> BrowserTab {
  reopened = open_tab("/", browser: "after the crash")
  for key in tab.stored_keys(:unsent) { reopened.store(:unsent, key, tab.stored(:unsent, key)) }
  reopened.reload()
  reopened
}

// Reads the number of appliances, and the inverter's size.
fn list_and_inverter(tab: BrowserTab) -> (Int, Text) {
  tab.click("Battery")
  (tab.count(css(".appliances li")), tab.value("Inverter (W)"))
}

test "the appliances and the inverter outlast a crash, as a tap does" {
  tab = open_battery()
  tab.click("Appliances")
  for name in ["Bulb", "Fan", "TV", "Fridge", "AC"] { tab.click("Add {name}") }
  tab.type("Inverter (W)", "1500")
  tab.click("Diary")
  tab.click("Generator on")

  reopened = after_crash(tab)
  expect status(reopened)[0] == "On the generator"
  expect list_and_inverter(reopened) == (5, "1500")
}

test "settings that an earlier version saved open, and are kept with a later change" {
  tab = open_blank_tab()
  tab.store(:local, "setup", json.encode(Setup { ..listing(house), inverter: 1500 }))
  tab.visit("/#example")
  expect list_and_inverter(tab) == (3, "1500")
  tab.click("Add Bulb")
  tab.reload()
  expect list_and_inverter(tab) == (4, "1500")

  reopened = after_crash(tab)
  reopened.visit("/#example")
  expect list_and_inverter(reopened) == (4, "1500")
}

fn store_as_earlier_version(tab: BrowserTab, load: Int) {
  tab.store(:local, "setup", "\{\"load\":{load}}")
}

fn load_after_reload(tab: BrowserTab) -> Text {
  tab.reload()
  tab.click("Battery")
  tab.value("Load during a cut (W)")
}

test "an earlier version's settings count only while this one has none that it can read" {
  tab = open_blank_tab()
  store_as_earlier_version(tab, 700)
  tab.visit("/#example")
  tab.click("Battery")
  expect tab.value("Load during a cut (W)") == "700"
  store_as_earlier_version(tab, 800)
  expect tab.value("Load during a cut (W)") == "800"

  tab.click("Lights and fans")
  store_as_earlier_version(tab, 900)
  expect tab.value("Load during a cut (W)") == "200" and load_after_reload(tab) == "200"

  tab.store(:unsent, "setup", "rubbish")
  expect load_after_reload(tab) == "900" and tab.count(css(".alert, [role=alert]")) == 0
}
