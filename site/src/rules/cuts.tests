import ./helpers { each_minute, noon, timeline_of }
import ./supply { State }

test "starting the generator doesn't begin a new cut, but the grid's return for 11 minutes ends one" {
  timeline = timeline_of(0, [(:no_power, 5), (:generator, 60), (:both, 11), (:generator, 20)])
  expect cuts_in(timeline) == [Cut { from: 0, to: 65 }, Cut { from: 76, to: 96 }]
}

test "the grid's return for 10 minutes is a flicker" {
  timeline = timeline_of(0, [(:no_power, 5), (:generator, 60), (:both, 10), (:generator, 20)])
  expect cuts_in(timeline) == [Cut { from: 0, to: 95, flickers: 1, flicker_minutes: 10 }]
}

test "a cut doesn't reach across unknown time" {
  timeline = timeline_of(0, [(:no_power, 5), (:unknown, 60), (:no_power, 10), (:unknown, 9)])
  expect cuts_in(timeline) == [Cut { from: 0, to: 5 }, Cut { from: 65, to: 75 }]
}

test "one unknown minute anywhere in a short break keeps the cuts apart" {
  (before, after) = (each(0, 3), each(0, 3))
  timeline =
    timeline_of(0, [(:no_power, 5), (:grid, before), (:unknown, 1), (:grid, after), (:no_power, 9)])
  expect cuts_in(timeline)
    == [Cut { from: 0, to: 5 }, Cut { from: timeline.to - 9, to: timeline.to }]
}

test "a break is one flicker, and a cut has none, where only part was filled in from memory" {
  var timeline = timeline_of(0, [(:no_power, 5)])
  timeline.extend(20, :no_power, is_rough: true)
  timeline.extend(23, :grid, is_rough: true)
  timeline.extend(27, :grid)
  timeline.extend(40, :no_power)
  expect cuts_in(timeline) == [Cut { from: 0, to: 40, flickers: 1, flicker_minutes: 7 }]
}

type ShortLength = Int where 1 <= it <= 12

test "the cuts are those of a model that goes minute by minute" (
  parts: List<(State, ShortLength)>,
) {
  timeline = timeline_of(noon, parts.map(it => (it.0, Int(it.1))))
  expect cuts_in(timeline) == model_cuts(each_minute(timeline))
}

// Decides for each minute by itself whether it's in a cut, and then gathers the runs of those.
fn model_cuts(minutes: [State]) -> List<Cut> {
  var cuts = List<Cut>()
  for at, state in minutes {
    is_flicker = is_in_a_flicker(minutes, at)
    if state is not (:generator | :no_power) and not is_flicker { continue }
    if cuts.last()?.to != noon + at { cuts.push(Cut { from: noon + at, to: noon + at + 1 }) }

    edit cut = cuts[cuts.size - 1]
    cut.to = noon + at + 1
    if is_flicker { cut.flicker_minutes += 1 }
    if is_flicker and not is_in_a_flicker(minutes, at - 1) { cut.flickers += 1 }
  }

  cuts
}

fn is_in_a_flicker(minutes: [State], at: Int) -> Bool {
  var before = at, after = at
  while minutes.get(before) is some(:grid | :both) { before -= 1 }
  while minutes.get(after) is some(:grid | :both) { after += 1 }
  1 <= after - before - 1 <= 10
    and minutes.get(before) is some(:generator | :no_power)
    and minutes.get(after) is some(:generator | :no_power)
}
