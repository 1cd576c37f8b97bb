import json
import ./helpers { house, listing }

test "a full list refuses another appliance, but one that's on it can be changed" {
  var setup = listing(List.filled(29, house[0]))
  expect setup.put("last", house[0])
  full = copy setup
  expect not setup.put("another", house[1]) and setup == full
  expect setup.put("3", house[1]) and setup.appliances.values()[3] == house[1]
}

test "a line keeps its tick when it's changed, and a new one is ticked" {
  var setup = listing(house)
  setup.tick("1", false)
  expect setup.put_keeping_tick("1", house[2])
  expect setup.put_keeping_tick("new", Appliance { ..house[1], is_ticked: false })
  expect setup.appliances.values()
    == [house[0], Appliance { ..house[2], is_ticked: false }, house[2], house[1]]
}

test "removing an appliance keeps the others in order, and it can't be ticked back" {
  var setup = listing(house)
  setup.remove("0")
  setup.tick("0", true)
  expect setup.appliances.values() == [house[1], house[2]]
}

test "settings from before there were appliances open as one steady load" {
  saved = `{"load":604,"charger":50,"chemistry":"lead_acid","fuel_cost_an_hour":600,"charges_from_generator":true,"runs_in_every_cut":false,"other_size":null}`
  setup = json.try_decode<Setup>(saved) else panic("old settings should open")
  expect setup.load == 604 and setup.chemistry == :lead_acid
  expect not setup.uses_appliances and setup.appliances.is_empty() and setup.inverter is none
}

test "watts may have a comma, but only in its place" {
  expect ["1", " 1500 ", "1,500", "100,000"].filter_map(read_watts) == [1, 1500, 1500, 100_000]
  expect ["", "0", "-5", "100001", "1,5", "1.5", "lots"].all(it => read_watts(it) is none)
}
