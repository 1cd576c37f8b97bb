// What the house takes at each time, in watts, before the inverter's losses.
import ./clock { hour_of_week, hours_in_week }
import ./setup { Setup }
import ./timeline { Stretch, Timeline, minutes_of, stretch_is_in_place }

pub spec fn load_in_hour(setup: Setup, hour_of_week: Int) -> Int {
  if setup.uses_appliances {
    setup.appliances.values().sum(it => it.takes(hour_of_week))
  } else {
    setup.load
  }
}

// 1 January 1970 was a Thursday.
pub spec fn load_at(setup: Setup, minute: Int) -> Int {
  load_in_hour(setup, (minute / 60 + 3 * 24) % 168)
}

pub spec fn has_load(stretch: Stretch, load: Int, setup: Setup) -> Bool {
  every minute in stretch.from..stretch.to { load_at(setup, minute) == load }
}

// Returns the load in each hour of the week, from midnight on Monday morning.
pub fn week_of_loads(setup: Setup) -> List<Size> {
  claim result.size == hours_in_week
  claim every hour, load in result { load == load_in_hour(setup, hour) }

  if not setup.uses_appliances { return List.filled(hours_in_week, Size(setup.load)) }
  appliances = setup.appliances.values()
  List.filled_by(hours_in_week, hour => Size(appliances.sum(it => it.load_in(hour))))
}

// Returns the same minutes, in stretches that each have just one load if they're in a cut.
pub fn split_by_load(history: Timeline, setup: Setup) -> Timeline {
  claim result.from == history.from and result.to == history.to
  claim result.minutes() == history.minutes()
  claim every stretch in result.stretches {
    not stretch.state.is_cut() or has_load(stretch, load_at(setup, stretch.from), setup)
  }

  if setup.uses_appliances { history.with_cuts_by_hour() } else { history }
}

spec fn is_in_a_cut(history: Timeline, minute: Int) -> Bool {
  history.minutes().get(minute - history.from) is some(:generator | :no_power)
}

// Whether this is the highest load in the cuts before `to`, or none because there were none.
spec fn is_highest(highest: Size?, history: Timeline, to: Int, setup: Setup) -> Bool {
  is_never_passed = every minute in history.from..to {
    not is_in_a_cut(history, minute) or (highest is some(most) and load_at(setup, minute) <= most)
  }

  is_reached = highest is none or any minute in history.from..to {
    is_in_a_cut(history, minute) and highest is some(most) and load_at(setup, minute) == most
  }

  is_never_passed and is_reached
}

// Returns none if there were no cuts.
pub fn highest_load_in_a_cut(history: Timeline, setup: Setup) -> Size? {
  claim is_highest(result, history, history.to, setup)

  loads = week_of_loads(setup)
  split = split_by_load(history, setup)
  var highest: Size? = none
  for index, stretch in split.stretches {
    invariant is_highest(
      highest,
      history,
      history.from + minutes_of(split.stretches[..index]).size,
      setup,
    )

    proof stretch_is_in_place(split, index)

    if not stretch.state.is_cut() { continue }
    load = loads[hour_of_week(stretch.from)]
    highest = max(highest else 0, load)
  }

  highest
}
