import test_tabs { css, open_tab }
import ../rules/helpers { house, listing }
import ./pages { appliance_rows, open_battery, savings, use_setup }

with test_tabs

test "a common appliance is added with one press, and counts while it's ticked" {
  tab = open_battery()
  tab.click("Appliances")
  expect tab.is_visible("The list is empty. Add what the battery should run.")
  tab.click("Add Bulb")
  tab.click("Add Fridge")
  expect appliance_rows(tab)
    == ["Bulb 6 × 10 W Every day, 6 pm to 11 pm", "Fridge 180 W Every day, 24 hours"]
  expect tab.texts(css(".highest dd")) == ["240 W"]
  tab.click("Fridge")
  expect not tab.is_checked("Fridge") and tab.texts(css(".highest dd")) == ["60 W"]
}

test "switching loses neither the list nor the steady load" {
  tab = open_battery()
  tab.click("Appliances")
  tab.click("Add Fridge")
  expect savings(tab)[0] == "5 h 15 min" and not tab.is_visible("Load during a cut (W)")
  tab.click("One steady load")
  expect savings(tab)[0] == "1 h 3 min" and appliance_rows(tab) == []
  tab.click("+ one AC")
  tab.click("Appliances")
  expect savings(tab)[0] == "5 h 15 min"
  tab.click("One steady load")
  expect tab.value("Load during a cut (W)") == "1500"
}

test "a list of 30 takes no more, and says why" {
  tab = open_battery()
  tab.click("Appliances")
  use_setup(tab, listing(List.filled(29, house[0])))
  tab.click("Add TV")
  expect appliance_rows(tab).size == 30 and tab.is_disabled("Add TV")
  expect tab.is_visible("The list is full, with 30. Remove one to add another.")
}

test "two tabs add to one list" {
  (first, second) = (open_battery(), open_tab("/"))
  first.click("Appliances")
  second.click("Battery")
  first.click("Add TV")
  second.click("Add Fan")
  first.click("Fan")
  expect appliance_rows(first) == appliance_rows(second) and appliance_rows(first).size == 2
  expect second.is_checked("TV") and not second.is_checked("Fan")
}
