type Small = Int where 0 <= it <= 20

fn blank() -> Timeline {
  var timeline = Timeline.starting(0)
  timeline.extend(20, :unknown)
  timeline
}

test "writing into the middle of a stretch splits it, and writing it back joins it up" {
  var timeline = blank()
  timeline.write(Stretch { from: 5, to: 8, state: :grid })
  expect timeline.stretches.map(it => (it.from, it.to)) == [(0, 5), (5, 8), (8, 20)]
  timeline.write(Stretch { from: 5, to: 8, state: :unknown })
  expect timeline == blank()
}

test "each minute has what was last written over it" (writes: List<(Small, Small, State, Bool)>) {
  var timeline = blank()
  var model = List.filled(20, (State.unknown, false))
  for (one, other, state, is_rough) in writes {
    if one == other { continue }
    (from, to) = (min(one, other), max(one, other))
    timeline.write(Stretch { from, to, state, is_rough })
    for minute in from..to { model[minute] = (state, is_rough) }
  }

  expect timeline.stretches.flat_map(it => List.filled(it.length(), (it.state, it.is_rough)))
    == model
}

test "a window is unknown before the timeline, and stops where that does" {
  var timeline = Timeline.starting(10)
  timeline.extend(20, :grid)
  expect timeline.window(5, 30).stretches
    == [Stretch { from: 5, to: 10, state: :unknown }, Stretch { from: 10, to: 20, state: :grid }]
  expect timeline.window(-5, 3).stretches == [Stretch { from: 0, to: 3, state: :unknown }]
  expect timeline.window(25, 30).stretches.is_empty()
}
