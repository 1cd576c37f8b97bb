import random
import ./appliance { Appliance, Days }
import ./clock { Minute, hour, week }
import ./helpers { Length, house, listing, monday, timeline_of }
import ./playback { charge_line, pieces }
import ./setup { Watts }

type SmallBattery = Int where 1 <= it <= 5000
type SmallWatts = Int where 1 <= it <= 2000
type Start = Int where 0 <= it < week

fn history_of(from: Minute, parts: [(State, Length, Bool)]) -> Timeline {
  var history = Timeline.starting(from)
  for (state, length, is_rough) in parts {
    history.extend(history.to + length, state, is_rough: is_rough)
  }

  history
}

// With the usual setup, a 1 kWh battery holds 900 Wh and gives 500 W. So it lasts 108 minutes, and
// fills in 45.
fn saved_and_lit(parts: [(State, Int)], setup: Setup = Setup {}) -> (Int, Int) {
  replay = replay_with(1000, setup, timeline_of(0, parts))
  (replay.saved(), replay.lit())
}

test "a battery starts empty, and holds no more however long it's charged" {
  expect saved_and_lit([(:generator, 300)]) == (0, 0)
  expect saved_and_lit([(:grid, 10), (:generator, 300)]) == (24, 0)
  expect saved_and_lit([(:grid, 45), (:generator, 300)]) == (108, 0)
  expect saved_and_lit([(:grid, 9000), (:generator, 300)]) == (108, 0)
  expect saved_and_lit([(:grid, 9000), (:generator, 300)], Setup { chemistry: :lead_acid })
    == (60, 0)
}

test "unknown time neither charges a battery nor drains it" {
  expect saved_and_lit([(:grid, 10), (:unknown, 500), (:generator, 300)]) == (24, 0)
}

test "lighting a dark house uses up what could have saved the generator" {
  parts: List<(State, Int)> = [(:grid, 60), (:no_power, 100), (:generator, 300)]
  expect saved_and_lit(parts) == (8, 100)
  expect saved_and_lit(parts, Setup { runs_in_every_cut: false }) == (108, 0)
}

test "the generator charges the battery only if it's asked to" {
  parts: List<(State, Int)> = [(:generator, 10), (:no_power, 4), (:generator, 300)]
  expect saved_and_lit(parts) == (0, 0)
  expect saved_and_lit(parts, Setup { charges_from_generator: true }) == (20, 4)
}

test "a battery gets no credit for a generator that ran with the grid on" {
  expect saved_and_lit([(:grid, 60), (:both, 60)]) == (0, 0)
}

test "the best fit is the smallest that comes close, and there's none if nothing is saved" {
  sizes: List<WattHours> = [3000, 2000, 1000]
  for (run, best) in [(120, some(1000)), (121, some(2000)), (0, none)] {
    history = timeline_of(0, [(:grid, 600), (:generator, run)])
    expect best_fit(sizes.map(size => replay_with(size, Setup {}, history))) == best
  }
}

// Walks each appliance forward from each of its starts, and returns the load in each hour of the
// week.
fn slow_loads(setup: Setup) -> List<Int> {
  if not setup.uses_appliances { return List.filled(168, Int(setup.load)) }
  var loads = List.filled(168, 0)
  for _, appliance in setup.appliances {
    for weekday in 0..7 {
      is_off = appliance.days == if weekday < 5 { Days.weekend } else { :weekdays }
      if is_off or not appliance.is_ticked { continue }
      var at = weekday * 24 + appliance.from
      loop {
        loads[at % 168] += appliance.watts * appliance.count
        at += 1
        if at % 24 == appliance.until { break }
      }
    }
  }

  loads
}

// What happened in a minute, and the charge as it ended.
type Fate = carried | left(Reason) | no_generator
data SlowMinute { state: State, fate: Fate, charge: Int }

// Goes a minute at a time, from `start` minutes after midnight on a Monday.
fn slow_replay(size: Int, setup: Setup, start: Int, minutes: [State]) -> List<SlowMinute> {
  capacity = size * if setup.chemistry == :lithium { 54 } else { 30 }
  loads = slow_loads(setup)
  var found = List<SlowMinute>(), charge = 0, is_flat = false
  for index, state in minutes {
    load = loads[(start + index) / 60 % 168]
    draw = (load * 10 + 8) / 9
    is_too_much = load > (setup.inverter else load)
    if state != :generator { is_flat = false }
    is_wanted = load > 0
      and not is_too_much
      and not is_flat
      and (state == :generator or (state == :no_power and setup.runs_in_every_cut))
    is_carried = is_wanted and charge >= draw
    if is_carried {
      charge -= draw
    } else if is_wanted {
      charge = 0
      is_flat = state == :generator
    }

    is_generator_on = state == :generator and not is_carried
    if state is :grid | :both or (is_generator_on and setup.charges_from_generator) {
      charge = min(capacity, charge + setup.charger)
    }

    fate: Fate = if is_carried {
      :carried
    } else if state == :both {
      :left(:grid_on)
    } else if state != :generator {
      :no_generator
    } else {
      :left(if load == 0 { :nothing_on } else if is_too_much { :too_much } else { :flat })
    }

    found.push(SlowMinute { state, fate, charge })
  }

  found
}

fn expect_slow_answers(
  size: WattHours,
  setup: Setup,
  start: Start,
  parts: [(State, Length, Bool)],
) {
  history = history_of(monday + start, parts)
  replay = replay_with(size, setup, history)
  minutes = parts.flat_map(((state, length, _)) => List.filled(length, state))
  slow = slow_replay(size, setup, start, minutes)
  expect replay.saved() == slow.count(it => it.state == :generator and it.fate == :carried)
  expect replay.lit() == slow.count(it => it.state == :no_power and it.fate == :carried)
  expect (replay.steps.last()?.after else 0) == (slow.last()?.charge else 0)
  for reason in Reason.all {
    expect replay.left(reason, setup) == slow.count(it => it.fate == :left(reason))
  }

  // The strips and the graph agree too.
  drawn =
    pieces(replay, history).flat_map(it => List.filled(it.to - it.from, (it.state, it.is_carried)))
  expect drawn == slow.map(it => (it.state, it.fate == :carried))
  line = charge_line(replay, setup, history)
  for step in replay.steps {
    expect step.after == slow[step.stretch.to - history.from - 1].charge
    expect line.has((Int(step.stretch.to), step.after))
  }
}

test "a replay matches one that goes minute by minute" (
  parts: List<(State, Length, Bool)>,
  size: SmallBattery,
  load: SmallWatts,
  choices: Setup,
  start: Start,
) {
  expect_slow_answers(size, Setup { ..choices, load }, start, parts)
}

// Makes a house whose load changes often, and is often nothing, or over the inverter's size.
fn random_house(edit rng: random.Rng) -> Setup {
  var appliances = List<Appliance>()
  for _ in 0..rng.between(1, 6) {
    appliances.push(Appliance {
      name: "Something",
      watts: rng.between(1, 600),
      count: rng.between(1, 3),
      from: rng.below(24),
      until: rng.below(24),
      days: Days.all[rng.below(3)],
      is_ticked: rng.chance(0.9),
    })
  }

  Setup {
    ..listing(appliances),
    inverter: if rng.chance(0.8) { some(Watts(rng.between(200, 1500))) } else { none },
    charger: rng.between(1, 1500),
    charges_from_generator: rng.chance(0.5),
    runs_in_every_cut: rng.chance(0.7),
  }
}

fn random_days(edit rng: random.Rng) -> List<(State, Length, Bool)> {
  states: List<State> = [:grid, :generator, :generator, :generator, :no_power, :both, :unknown]
  var parts = List<(State, Length, Bool)>()
  for _ in 0..20 {
    parts.push((states[rng.below(states.size)], rng.below(400), rng.chance(0.5)))
  }

  parts
}

test "with a changing load too, a replay matches one that goes minute by minute" (seed: u32) {
  var rng = random.new(seed)
  (setup, parts) = (random_house(edit rng), random_days(edit rng))
  expect_slow_answers(rng.between(1, 3000), setup, rng.below(week), parts)
}

test "on the grid's charge alone, a larger battery never saves less" (
  parts: List<(State, Length, Bool)>,
  size: SmallBattery,
  extra: SmallBattery,
  load: SmallWatts,
  seed: u32,
) {
  var rng = random.new(seed)
  history = history_of(monday, parts)
  for setup in [Setup { load }, Setup { ..random_house(edit rng), charges_from_generator: false }] {
    expect replay_with(size, setup, history).saved()
      <= replay_with(size + extra, setup, history).saved()
  }
}

test "a battery that went flat in the dark has nothing left over for the generator" {
  history = timeline_of(0, [(:grid, 41), (:no_power, 73), (:grid, 1), (:generator, 2)])
  expect replay_with(each(900, 910), Setup { load: 604 }, history).saved() == 1
}

test "an inverter carries a steady load of its own size, and none that's larger" {
  parts: List<(State, Int)> = [(:grid, 60), (:no_power, 100), (:generator, 300)]
  expect saved_and_lit(parts, Setup { inverter: 450 }) == (8, 100)
  expect saved_and_lit(parts, Setup { inverter: 449 }) == (0, 0)
}

test "a spell with the grid on ends the generator's run, so a flat battery takes over again" {
  expect saved_and_lit([(:generator, 60), (:both, 10), (:generator, 60)]) == (24, 0)
}

test "an empty battery that was never asked to carry hasn't gone flat" {
  setup = Setup { ..listing(house), inverter: 1000, charges_from_generator: true }
  expect replay_with(1000, setup, timeline_of(monday + 20 * hour, [(:generator, 180)])).saved()
    == 60
  expect replay_with(1000, setup, timeline_of(monday + 20 * hour - 1, [(:generator, 181)])).saved()
    == 0
}

test "the graph drops at once where a battery can't pay for the first minute of a larger load" {
  setup = listing([Appliance { name: "Oven", watts: 10_000, count: 5, from: 2, until: 3 }])
  history = timeline_of(0, [(:grid, 60), (:no_power, 120)])
  expect charge_line(replay_with(1000, setup, history), setup, history)
    == [(0, 0), (45, 54_000), (60, 54_000), (120, 54_000), (120, 0), (180, 0)]
}
