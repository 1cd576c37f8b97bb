// Three made-up weeks in a house in Surulere, for someone who has no diary yet.
import random
import ./clock { Minute, date_of, day, hour, start_of_day, week }
import ./supply { State }
import ./timeline { Stretch, Timeline }

// The example ends at the last midnight, so that it doesn't change while it's being read.
pub fn example_until(now: Minute) -> Timeline {
  end = max(start_of_day(now), 3 * week)
  var history = Timeline.starting(end - 3 * week)
  history.extend(end, :grid)

  var rng = random.new(7)
  for midnight in end - 3 * week..end by day { add_day(edit history, midnight, edit rng) }
  history
}

fn add_day(edit history: Timeline, midnight: Minute, edit rng: random.Rng) {
  weekday = date_of(midnight).weekday()
  if rng.chance(if weekday <= 5 { 0.85 } else { 0.3 }) {
    start = midnight + rng.between(7 * hour, 11 * hour)
    add_cut(
      edit history,
      start,
      start + rng.between(3 * hour, 7 * hour),
      midnight + 12 * hour,
      edit rng,
    )
  }

  if rng.chance(0.85) {
    start = midnight + rng.between(17 * hour, 20 * hour)
    add_cut(
      edit history,
      start,
      start + rng.between(3 * hour, 11 * hour),
      midnight + 19 * hour,
      edit rng,
    )
  }

  // The family is at church on Sunday mornings, and now and then forgets the diary.
  if weekday == 7 {
    write(edit history, midnight + 8 * hour, midnight + 13 * hour, :unknown)
  }

  if rng.chance(0.15) {
    write(edit history, midnight + 13 * hour, midnight + 17 * hour, :unknown)
  }
}

// The generator starts once it's `wanted`, and may be left running after the grid has come back.
fn add_cut(edit history: Timeline, from: Int, to: Int, wanted: Int, edit rng: random.Rng) {
  write(edit history, from, to, :no_power)
  start = max(from, wanted) + rng.between(5, 40)
  stop = start + rng.between(2 * hour, 5 * hour)
  write(edit history, start, min(stop, to), :generator)
  if start < to < stop { write(edit history, to, to + rng.between(0, 25), :both) }
}

fn write(edit history: Timeline, from: Int, to: Int, state: State) {
  end = min(to, history.to)
  if from < end { history.write(Stretch { from, to: end, state }) }
}

test "the example has three weeks, with some of everything" (now: Minute) {
  history = example_until(now)
  expect history.to - history.from == 3 * week
  expect State.all.all(state => history.stretches.any(it => it.state == state))
}
