import ./helpers { Length, timeline_of }

type SmallBattery = Int where 1 <= it <= 5000
type SmallWatts = Int where 1 <= it <= 2000

fn history_of(parts: [(State, Length, Bool)]) -> Timeline {
  var history = Timeline.starting(0)
  for (state, length, is_rough) in parts {
    history.extend(history.to + length, state, is_rough: is_rough)
  }

  history
}

// With the usual setup, a 1 kWh battery holds 900 Wh and gives 500 W. So it lasts 108 minutes, and
// fills in 45.
fn saved_and_lit(parts: [(State, Int)], setup: Setup = Setup {}) -> (Int, Int) {
  replay = replay_with(1000, setup, timeline_of(0, parts))
  (replay.saved(), replay.lit())
}

test "a battery starts empty, and holds no more however long it's charged" {
  expect saved_and_lit([(:generator, 300)]) == (0, 0)
  expect saved_and_lit([(:grid, 10), (:generator, 300)]) == (24, 0)
  expect saved_and_lit([(:grid, 45), (:generator, 300)]) == (108, 0)
  expect saved_and_lit([(:grid, 9000), (:generator, 300)]) == (108, 0)
  expect saved_and_lit([(:grid, 9000), (:generator, 300)], Setup { chemistry: :lead_acid })
    == (60, 0)
}

test "unknown time neither charges a battery nor drains it" {
  expect saved_and_lit([(:grid, 10), (:unknown, 500), (:generator, 300)]) == (24, 0)
}

test "lighting a dark house uses up what could have saved the generator" {
  parts: List<(State, Int)> = [(:grid, 60), (:no_power, 100), (:generator, 300)]
  expect saved_and_lit(parts) == (8, 100)
  expect saved_and_lit(parts, Setup { runs_in_every_cut: false }) == (108, 0)
}

test "the generator charges the battery only if it's asked to" {
  parts: List<(State, Int)> = [(:generator, 10), (:no_power, 4), (:generator, 300)]
  expect saved_and_lit(parts) == (0, 0)
  expect saved_and_lit(parts, Setup { charges_from_generator: true }) == (20, 4)
}

test "a battery gets no credit for a generator that ran with the grid on" {
  expect saved_and_lit([(:grid, 60), (:both, 60)]) == (0, 0)
}

test "the best fit is the smallest that comes close, and there's none if nothing is saved" {
  sizes: List<WattHours> = [3000, 2000, 1000]
  for (run, best) in [(120, some(1000)), (121, some(2000)), (0, none)] {
    history = timeline_of(0, [(:grid, 600), (:generator, run)])
    expect best_fit(sizes.map(size => replay_with(size, Setup {}, history))) == best
  }
}

// Goes a minute at a time, and returns the minutes saved, the minutes lit and the final charge.
fn slow_replay(size: Int, setup: Setup, minutes: [State]) -> (Int, Int, Int) {
  capacity = size * if setup.chemistry == :lithium { 54 } else { 30 }
  draw = (setup.load * 10 + 8) / 9
  var saved = 0, lit = 0, charge = 0, is_generator_on = false
  for state in minutes {
    is_wanted = (state == :generator and not is_generator_on)
      or (state == :no_power and setup.runs_in_every_cut)
    if is_wanted and charge < draw { charge = 0 }
    is_generator_on = state == :generator and (is_generator_on or charge < draw)
    if state is :grid | :both or (is_generator_on and setup.charges_from_generator) {
      charge = min(capacity, charge + setup.charger)
    } else if state == :generator and not is_generator_on {
      charge -= draw
      saved += 1
    } else if state == :no_power and setup.runs_in_every_cut and charge >= draw {
      charge -= draw
      lit += 1
    }
  }

  (saved, lit, charge)
}

test "a replay matches one that goes minute by minute" (
  parts: List<(State, Length, Bool)>,
  size: SmallBattery,
  load: SmallWatts,
  choices: Setup,
) {
  setup = Setup { ..choices, load }
  replay = replay_with(size, setup, history_of(parts))
  minutes = parts.flat_map(((state, length, _)) => List.filled(length, state))
  expect (replay.saved(), replay.lit(), replay.steps.last()?.after else 0)
    == slow_replay(size, setup, minutes)
}

test "on the grid's charge alone, a larger battery never saves less" (
  parts: List<(State, Length, Bool)>,
  size: SmallBattery,
  extra: SmallBattery,
  load: SmallWatts,
) {
  (history, setup) = (history_of(parts), Setup { load })
  expect replay_with(size, setup, history).saved()
    <= replay_with(size + extra, setup, history).saved()
}

test "a battery that went flat in the dark has nothing left over for the generator" {
  history = timeline_of(0, [(:grid, 41), (:no_power, 73), (:grid, 1), (:generator, 2)])
  expect replay_with(each(900, 910), Setup { load: 604 }, history).saved() == 1
}
