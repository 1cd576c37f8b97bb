import ./helpers { timeline_of }

test "starting the generator doesn't begin a new cut, but the grid's return ends one" {
  timeline = timeline_of(0, [(:no_power, 5), (:generator, 60), (:both, 10), (:generator, 20)])
  expect cuts_in(timeline) == [Cut { from: 0, to: 65 }, Cut { from: 75, to: 95 }]
}

test "a cut doesn't reach across unknown time" {
  timeline = timeline_of(0, [(:no_power, 5), (:unknown, 60), (:no_power, 10), (:unknown, 9)])
  expect cuts_in(timeline) == [Cut { from: 0, to: 5 }, Cut { from: 65, to: 75 }]
}
