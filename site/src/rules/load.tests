import ./helpers { house, listing }

test "an hour's load is the total of what's on then" {
  loads = week_of_loads(listing(house))
  expect [5, 6, 17, 18, 20, 21, 22, 167].map(hour => Int(loads[hour]))
    == [450, 180, 180, 450, 1350, 1350, 450, 450]
}

test "only the kind of load that's chosen counts" {
  expect week_of_loads(Setup { ..listing(house), uses_appliances: false }).all(it => it == 450)
  expect week_of_loads(listing([])).all(it => it == 0)
}
