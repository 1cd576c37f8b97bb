fn hours_on(appliance: Appliance) -> List<Int> {
  List.filled_by(168, hour => Int(hour)).filter(hour => appliance.load_in(hour) > 0)
}

const lamp = Appliance { name: "Lamp", watts: 10 }

test "an appliance is on from its first hour up to its last, on its days" {
  expect hours_on(Appliance { ..lamp, from: 20, until: 22, days: :weekdays })
    == [20, 21, 44, 45, 68, 69, 92, 93, 116, 117]
  expect hours_on(Appliance { ..lamp, from: 23, until: 0, days: :weekend }) == [143, 167]
}

test "hours past midnight belong to the day when they began, so Sunday's run into Monday" {
  expect hours_on(Appliance { ..lamp, from: 23, until: 1, days: :weekend }) == [0, 143, 144, 167]
  expect hours_on(Appliance { ..lamp, from: 23, until: 1, days: :weekdays })
    == [23, 24, 47, 48, 71, 72, 95, 96, 119, 120]
}

test "the same hour twice means 24 hours from then" {
  expect hours_on(lamp).size == 168
  expect hours_on(Appliance { ..lamp, from: 6, until: 6, days: :weekdays })
    == List.filled_by(120, hour => hour + 6)
}

test "each of several takes its watts, and an unticked one takes nothing" {
  expect Appliance { ..lamp, count: 9 }.load_in(0) == 90
  expect hours_on(Appliance { ..lamp, is_ticked: false }) == []
}
