import ./helpers { noon, timeline_of }

test "a generator that runs while the grid is on counts once, as generator time" {
  timeline =
    timeline_of(noon, [(:grid, 1), (:both, 20), (:generator, 300), (:no_power, 4), (:unknown, 50)])
  expect totals_of(timeline) == Totals { grid: 1, generator: 320, no_power: 4, unknown: 50 }
  expect minutes_in(timeline, :both) == 20
}

test "a daily figure leaves unknown time out, and needs a whole day" {
  expect Totals { grid: 720, no_power: 2160, unknown: 9000 }.per_day(720) == 360
  expect Totals { grid: 1439, unknown: 9000 }.per_day(720) is none
}

test "one month's sum is over the whole period, and the other over its known time" {
  counted = Totals { grid: 2160, generator: 720, unknown: 1440 }
  expect counted.saved_per_month(100) == 1000 and counted.saved_per_known_month(100) == 1500
}

expect [24, 20, 19, 16, 15, 12, 11, 8, 7, 4, 3].map(it => band(it) else "-").join("")
  == "AABBCCDDEE-"
