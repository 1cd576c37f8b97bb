import time
import ./helpers { Length, monday, timeline_of }
import ./supply { State }

test "Sunday night runs over into Monday morning" {
  pattern = pattern_of(timeline_of(monday - 20, [(:generator, 50), (:unknown, 45)]))
  expect pattern.at(6, 23) == Totals { generator: 20 }
  expect pattern.at(0, 0) == Totals { generator: 30, unknown: 30 }
  expect pattern.on_weekday(0) == Totals { generator: 30, unknown: 45 }
  expect pattern.at_hour(1) == Totals { unknown: 15 }
}

test "each minute lands in the hour that the calendar gives" (
  start: u16,
  parts: List<(State, Length)>,
) {
  timeline = timeline_of(monday + start, parts.map(((state, length)) => (state, Int(length))))
  var model = List.filled(168, Totals {})
  for stretch in timeline.stretches {
    for minute in stretch.from..stretch.to {
      moment = Moment.checked_from_ms(minute * 60_000) else panic("it's in range")
      cell = (time.date(moment).weekday() - 1) * 24 + time.time_of_day(moment).hour
      model[cell].add(stretch.state.supply, 1)
    }
  }

  expect pattern_of(timeline).cells == model
}
