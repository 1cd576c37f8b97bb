import ./appliance { Appliance }
import ./clock { Minute, day, hour }
import ./setup { Setup }
import ./supply { State }
import ./timeline { Timeline }

// This is midnight at the start of Monday, 4 January 2027.
pub const monday = 20_822 * day
pub const noon = monday + 12 * hour

// A generated length, in minutes. It's long enough to cross several hours.
pub type Length = Int where 0 <= it <= 400

pub fn timeline_of(from: Minute, parts: [(State, Int)]) -> Timeline {
  var timeline = Timeline.starting(from)
  for (state, length) in parts { timeline.extend(timeline.to + length, state) }
  timeline
}

pub fn parts_of(timeline: Timeline) -> List<(State, Int)> {
  timeline.stretches.map(it => (it.state, Int(it.length())))
}

pub fn each_minute(timeline: Timeline) -> List<State> {
  timeline.stretches.flat_map(it => List.filled(it.length(), it.state))
}

pub const house: List<Appliance> = [
  Appliance { name: "Fridge", watts: 180 },
  Appliance { name: "Fan", watts: 90, count: 3, from: 18, until: 6 },
  Appliance { name: "AC", watts: 900, from: 20, until: 22 },
]

// The usual setup, with these appliances. Their ids are their positions.
pub fn listing(appliances: [Appliance]) -> Setup {
  var setup = Setup { uses_appliances: true }
  for index, appliance in appliances { _ = setup.put("{index}", appliance) }
  setup
}
