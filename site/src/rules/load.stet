// What the house takes at each time, in watts, before the inverter's losses.
import ./clock { hours_in_week }
import ./setup { Setup }

pub spec fn load_in_hour(setup: Setup, hour_of_week: Int) -> Int {
  if setup.uses_appliances {
    setup.appliances.values().sum(it => it.takes(hour_of_week))
  } else {
    setup.load
  }
}

// Returns the load in each hour of the week, from midnight on Monday morning.
pub fn week_of_loads(setup: Setup) -> List<Size> {
  claim result.size == hours_in_week
  claim every hour, load in result { load == load_in_hour(setup, hour) }

  if not setup.uses_appliances { return List.filled(hours_in_week, Size(setup.load)) }
  appliances = setup.appliances.values()
  List.filled_by(hours_in_week, hour => Size(appliances.sum(it => it.load_in(hour))))
}
