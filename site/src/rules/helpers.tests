import ./clock { Minute, day, hour }
import ./supply { State }
import ./timeline { Timeline }

// This is midnight at the start of Monday, 4 January 2027.
pub const monday = 20_822 * day
pub const noon = monday + 12 * hour

// A generated length, in minutes. It's long enough to cross several hours.
pub type Length = Int where 0 <= it <= 400

pub fn timeline_of(from: Minute, parts: [(State, Int)]) -> Timeline {
  var timeline = Timeline.starting(from)
  for (state, length) in parts { timeline.extend(timeline.to + length, state) }
  timeline
}

pub fn parts_of(timeline: Timeline) -> List<(State, Int)> {
  timeline.stretches.map(it => (it.state, Int(it.length())))
}

pub fn each_minute(timeline: Timeline) -> List<State> {
  timeline.stretches.flat_map(it => List.filled(it.length(), it.state))
}
