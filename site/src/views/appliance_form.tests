import test_tabs { BrowserTab, css, open_tab, role }
import ../rules/helpers { house, listing }
import ../rules/setup { Setup }
import ./pages { appliance_rows, open_battery, use_setup, warns_of_unsaved_changes }

with test_tabs

fn begin_a_kettle(tab: BrowserTab) {
  tab.click("Add another kind")
  tab.type("Name", "Kettle")
  tab.type("Watts each", "10,000")
}

test "an appliance of your own is added, changed in its place, and removed" {
  tab = open_battery(setup: listing([]))
  begin_a_kettle(tab)
  tab.type("How many", "50")
  tab.type("On from", "6 am")
  tab.type("Until", "7 am")
  tab.type("Days", "Saturday and Sunday")
  tab.click("Save")
  tab.click("Add Fridge")
  expect appliance_rows(tab)[0] == "Kettle 50 × 10,000 W Saturday and Sunday, 6 am to 7 am"
  expect tab.texts(css(".highest dd")) == ["500,180 W"]

  tab.click("Kettle")
  tab.click("Change Kettle")
  tab.type("Until", "6 am")
  tab.click("Save")
  expect appliance_rows(tab)[0] == "Kettle 50 × 10,000 W Saturday and Sunday, 24 hours from 6 am"
  expect not tab.is_checked("Kettle")

  tab.click("Change Kettle")
  tab.click("Remove")
  expect appliance_rows(tab) == ["Fridge 180 W Every day, 24 hours"]
}

test "a bad value is refused with its reason, and changes nothing" {
  tab = open_battery(setup: listing(house))
  saved = tab.stored(:unsent, "setup")
  for (field, text, reason) in [
    ("Name", " ", "Give it a name."),
    ("Watts each", "0", "Give from 1 to 10,000 watts."),
    ("Watts each", "10001", "Give from 1 to 10,000 watts."),
    ("Watts each", "", "This is required."),
    ("How many", "0", "Give a number from 1 to 50."),
    ("How many", "51", "Give a number from 1 to 50."),
    ("How many", "1.5", "Enter a whole number."),
  ] {
    tab.click("Change Fan")
    tab.type("Until", "9 am")
    tab.type(field, text)
    tab.click("Save")
    expect tab.texts(css(".field-error")) == [reason] and tab.stored(:unsent, "setup") == saved
    tab.click("Cancel")
  }
}

test "a form changes its own appliance, whatever another tab does to the list meanwhile" {
  (first, second) = (open_battery(setup: listing(house)), open_tab("/"))
  first.click("Change Fan")
  first.type("How many", "2")
  second.click("Battery")
  second.click("Fan")
  second.click("Change Fridge")
  second.click("Remove")
  first.click("Save")
  expect appliance_rows(second)
    == ["Fan 2 × 90 W Every day, 6 pm to 6 am", "AC 900 W Every day, 8 pm to 10 pm"]
  expect not second.is_checked("Fan")
}

test "a 31st appliance is refused, even if the list filled up while its form was open" {
  tab = open_battery(setup: listing(List.filled(29, house[0])))
  begin_a_kettle(tab)
  use_setup(tab, listing(List.filled(30, house[0])))
  tab.click("Save")
  expect tab.texts(role(:alert)) == ["The list already has 30. Remove one first."]
  tab.click("Cancel")
  expect appliance_rows(tab).size == 30 and tab.is_disabled("Add another kind")
}

test "an appliance that can't be stored is warned of" {
  tab = open_battery(setup: listing([]))
  tab.set_storage_full(true)
  begin_a_kettle(tab)
  tab.click("Save")
  expect appliance_rows(tab).size == 1
    and warns_of_unsaved_changes(tab)
    and not tab.is_visible("Save")
}

test "a form that went with its list doesn't come back with it" {
  tab = open_battery(setup: listing(house))
  tab.click("Change Fan")
  expect tab.is_visible("Change this appliance")
  use_setup(tab, Setup { ..listing(house), uses_appliances: false })
  tab.click("Appliances")
  expect not tab.is_visible("Change this appliance")
}

test "a form doesn't undo another tab's change to the same appliance" {
  tab = open_battery(setup: listing(house))
  tab.click("Change Fridge")
  tab.type("How many", "2")
  use_setup(tab, listing([Appliance { ..house[0], watts: 200 }]))
  tab.click("Save")
  expect tab.has_text(role(:alert), "changed") and tab.value("Watts each") == "200"
  tab.click("Save")
  expect appliance_rows(tab) == ["Fridge 2 × 200 W Every day, 24 hours"]
}
