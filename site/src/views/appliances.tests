import test_tabs { BrowserTab, css, open_tab }
import ../rules/helpers { house, listing }
import ./pages { open_with, savings, use_setup, weekend }

with test_tabs

fn open_list() -> BrowserTab {
  tab = open_with(weekend)
  tab.click("Battery")
  tab.click("Appliances")
  tab
}

fn rows(tab: BrowserTab) -> List<Text> { tab.texts(css(".appliances li")) }

test "a common appliance is added with one press, and counts while it's ticked" {
  tab = open_list()
  expect tab.is_visible("The list is empty. Add what the battery should run.")
  tab.click("Add Bulb")
  tab.click("Add Fridge")
  expect rows(tab) == ["Bulb 6 × 10 W Every day, 6 pm to 11 pm", "Fridge 180 W Every day, 24 hours"]
  expect tab.texts(css(".highest dd")) == ["240 W"]
  tab.click("Fridge")
  expect not tab.is_checked("Fridge") and tab.texts(css(".highest dd")) == ["60 W"]
}

test "switching loses neither the list nor the steady load" {
  tab = open_list()
  tab.click("Add Fridge")
  expect savings(tab)[0] == "5 h 15 min" and not tab.is_visible("Load during a cut (W)")
  tab.click("One steady load")
  expect savings(tab)[0] == "1 h 3 min" and rows(tab) == []
  tab.click("+ one AC")
  tab.click("Appliances")
  expect savings(tab)[0] == "5 h 15 min"
  tab.click("One steady load")
  expect tab.value("Load during a cut (W)") == "1500"
}

test "a list of 30 takes no more, and says why" {
  tab = open_list()
  use_setup(tab, listing(List.filled(29, house[0])))
  tab.click("Add TV")
  expect rows(tab).size == 30 and tab.is_disabled("Add TV")
  expect tab.is_visible("The list is full, with 30. Remove one to add another.")
}

test "two tabs add to one list" {
  (first, second) = (open_list(), open_tab("/"))
  second.click("Battery")
  first.click("Add TV")
  second.click("Add Fan")
  first.click("Fan")
  expect rows(first) == rows(second) and rows(first).size == 2
  expect second.is_checked("TV") and not second.is_checked("Fan")
}
