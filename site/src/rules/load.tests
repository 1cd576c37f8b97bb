import ./clock { hour }
import ./helpers { house, listing, monday, timeline_of }
import ./supply { State }

test "an hour's load is the total of what's on then" {
  loads = week_of_loads(listing(house))
  expect [5, 6, 17, 18, 20, 21, 22, 167].map(at => Int(loads[at]))
    == [450, 180, 180, 450, 1350, 1350, 450, 450]
}

test "only the kind of load that's chosen counts" {
  expect week_of_loads(Setup { ..listing(house), uses_appliances: false }).all(it => it == 450)
  expect week_of_loads(listing([])).all(it => it == 0)
}

fn highest_from_7_pm(parts: [(State, Int)], setup: Setup = listing(house)) -> Size? {
  highest_load_in_a_cut(timeline_of(monday + 19 * hour, parts), setup)
}

test "the highest load is that of any minute in a cut, and of no other" {
  expect highest_from_7_pm([(:generator, 60), (:grid, 60)]) == 450
  expect highest_from_7_pm([(:generator, 60), (:no_power, 1)]) == 1350
  expect highest_from_7_pm([(:no_power, 300)]) == 1350
  expect highest_from_7_pm([(:generator, 60), (:both, 60), (:unknown, 60), (:no_power, 9)]) == 450
  expect highest_from_7_pm([(:no_power, 300)], listing([])) == 0
  expect highest_from_7_pm([(:grid, 60), (:both, 60), (:unknown, 60)]) is none
}
