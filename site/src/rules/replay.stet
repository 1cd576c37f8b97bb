// Replaying a history as if the house had had a battery. Energy is in watt-minutes throughout.
import ./clock { hour_of_week }
import ./load { has_load, load_at, split_by_load, week_of_loads }
import ./setup { Setup, WattHours, draw_for }
import ./supply { State }
import ./timeline { Stretch, Timeline, minutes_of }

part proofs/replay

// What the battery did during one stretch. It carried the house for the first `carried` minutes,
// which took it from `before` down to `lowest`, and then it may have charged up to `after`.
pub data Step {
  stretch: Stretch,
  // The load as the stretch began. In a cut, it's the same throughout.
  load: Size,
  carried: Int,
  before: Int,
  lowest: Int,
  after: Int,
  // Whether it had gone flat in this run of the generator, by the time the stretch ended.
  has_given_way: Bool,
}

pub data Replay { size: WattHours, capacity: Int, steps: List<Step> }

// The generator's minutes that the battery would have taken over.
pub fn Replay.saved(self) -> Int {
  claim result == minutes_carried(@steps, :generator)

  @steps.sum(it => it.carried_in(:generator))
}

// The minutes with no power that the battery would have lit.
pub fn Replay.lit(self) -> Int {
  claim result == minutes_carried(@steps, :no_power)

  @steps.sum(it => it.carried_in(:no_power))
}

spec fn minutes_carried(steps: [Step], state: State) -> Int {
  steps.sum(step => if step.stretch.state == state { step.carried } else { 0 })
}

fn Step.carried_in(self, state: State) -> Int {
  if @stretch.state == state { @carried } else { 0 }
}

// Why the generator would still have run.
pub table Reason | label: Str {
  grid_on        | "Grid was on"
  nothing_on     | "Nothing on the list was on"
  too_much       | "Too much for the inverter"
  flat           | "Battery was flat"
}

// The generator's minutes that are left for this reason.
pub fn Replay.left(self, reason: Reason, setup: Setup) -> Int {
  claim result == minutes_left(@steps, reason, setup)

  @steps.sum(it => if it.reason(setup) == reason { it.stretch.length() - it.carried } else { 0 })
}

fn Step.reason(self, setup: Setup) -> Reason? {
  match @stretch.state {
    :both => :grid_on
    :generator if @load == 0 => :nothing_on
    :generator if setup.is_too_much(@load) => :too_much
    :generator => :flat
    else => none
  }
}

// Each minute goes to the first reason that fits.
spec fn minutes_left(steps: [Step], reason: Reason, setup: Setup) -> Int {
  steps.sum(step => {
    is_in_a_cut = step.stretch.state == :generator
    fits = match reason {
      :grid_on => step.stretch.state == :both
      :nothing_on => is_in_a_cut and step.load == 0
      :too_much => is_in_a_cut and step.load > 0 and not can_be_carried(step.load, setup)
      :flat => is_in_a_cut and can_be_carried(step.load, setup)
    }

    if fits { step.stretch.to - step.stretch.from - step.carried } else { 0 }
  })
}

spec fn minutes_accounted_for(steps: [Step], setup: Setup) -> Int {
  opaque

  minutes_carried(steps, :generator)
    + minutes_left(steps, :grid_on, setup)
    + minutes_left(steps, :nothing_on, setup)
    + minutes_left(steps, :too_much, setup)
    + minutes_left(steps, :flat, setup)
}

// The minutes of a step in which there was power to charge from.
spec fn minutes_with_power(step: Step, setup: Setup) -> Int {
  state = step.stretch.state
  had_power = state is :grid | :both or (state == :generator and setup.charges_from_generator)
  if had_power { step.stretch.to - step.stretch.from - step.carried } else { 0 }
}

// Whether something is on, and the inverter can supply all of it.
spec fn can_be_carried(load: Int, setup: Setup) -> Bool {
  load > 0 and if setup.inverter is some(most) { load <= most }
}

// The limits that a battery keeps to in every stretch.
spec fn is_lawful(step: Step, capacity: Int, setup: Setup) -> Bool {
  state = step.stretch.state
  charging_minutes = minutes_with_power(step, setup)

  stays_within_capacity = 0 <= step.lowest <= step.before <= capacity and step.after <= capacity
  charges_only_on_power = 0 <= step.after - step.lowest <= charging_minutes * setup.charger
  pays_for_the_load = (step.before - step.lowest) * 90 >= step.carried * step.load * 100
  carries_only_in_cuts = step.carried == 0 or state is :generator | :no_power
  carries_only_what_it_can = step.carried == 0 or can_be_carried(step.load, setup)

  0 <= step.carried <= step.stretch.to - step.stretch.from
    and stays_within_capacity
    and charges_only_on_power
    and pays_for_the_load
    and carries_only_in_cuts
    and carries_only_what_it_can
}

// A battery that did nothing would be lawful, so this says what it has to do. Between them, the two
// leave just one answer for each stretch.
spec fn does_its_part(step: Step, capacity: Int, setup: Setup, has_given_way: Bool) -> Bool {
  state = step.stretch.state
  is_its_turn =
    (state == :generator and not has_given_way) or (state == :no_power and setup.runs_in_every_cut)
  is_wanted = is_its_turn and can_be_carried(step.load, setup)
  draw = (step.load * 10 + 8) / 9  // The inverter passes on nine tenths, and this rounds up.

  left = step.before - step.carried * draw
  goes_flat = is_wanted and step.carried < step.stretch.to - step.stretch.from
  carries_until_flat = if goes_flat {
    0 <= left < draw and step.lowest == 0
  } else {
    step.lowest == left
  }

  charges_until_full = step.after == capacity
    or step.after - step.lowest == minutes_with_power(step, setup) * setup.charger

  gives_way_for_the_run =
    step.has_given_way == (state == :generator and (has_given_way or goes_flat))

  carries_until_flat
    and charges_until_full
    and gives_way_for_the_run
    and (is_wanted or step.carried == 0)
}

// Whether the generator had taken over from a flat battery as a step began.
spec fn follows_a_flat_battery(steps: [Step], index: Int) -> Bool {
  last = steps.get(index - 1) else return false
  last.has_given_way
}

pub fn replay_with(size: WattHours, setup: Setup, history: Timeline) -> Replay {
  claim result.size == size
  claim result.capacity * 100 == size * 60 * if setup.chemistry == :lead_acid { 50 } else { 90 }
  claim result.steps.map(it => it.stretch) == split_by_load(history, setup).stretches
  claim every step in result.steps { step.load == load_at(setup, step.stretch.from) }
  claim every step in result.steps {
    not step.stretch.state.is_cut() or has_load(step.stretch, step.load, setup)
  }

  claim every step in result.steps { is_lawful(step, result.capacity, setup) }
  claim every index, step in result.steps {
    does_its_part(step, result.capacity, setup, follows_a_flat_battery(result.steps, index))
  }

  claim is_unbroken(result.steps)

  // Unknown time neither charges a battery nor drains it.
  claim every step in result.steps {
    step.stretch.state != :unknown or step.before == step.lowest == step.after
  }

  // Nobody is promised more generator time than they had to save.
  claim result.steps.sum(it => it.carried_in(:generator))
    <= history.minutes().count(it => it == :generator)

  // The time saved and the four reasons add up to exactly the generator's time.
  claim minutes_accounted_for(result.steps, setup)
    == history.minutes().count(it => it is :generator | :both)

  // No minute is saved or lit while nothing was on, or more than the inverter could supply.
  claim every step in result.steps {
    every minute in step.stretch.from..step.stretch.from + step.carried {
      0 < load_at(setup, minute) <= (setup.inverter else load_at(setup, minute))
    }
  }

  // Nobody is told to buy a larger battery for time in which it wasn't flat.
  claim every step in result.steps {
    minutes_left([step], :flat, setup) == 0
      or (step.has_given_way and step.stretch.state == :generator)
  }

  capacity = setup.capacity(size)
  loads = week_of_loads(setup)
  split = split_by_load(history, setup)
  var steps = List<Step>()
  for index, stretch in split.stretches {
    invariant steps.sum(it => it.carried_in(:generator))
      <= minutes_of(split.stretches[..index]).count(it => it == :generator)

    invariant minutes_accounted_for(steps, setup)
      == minutes_of(split.stretches[..index]).count(it => it is :generator | :both)

    charge = steps.last()?.after else 0
    has_given_way = steps.last()?.has_given_way else false
    load = loads[hour_of_week(stretch.from)]
    step = step_through(stretch, load, charge, capacity, setup, has_given_way)
    proof accounts_for_a_step(steps, step, capacity, setup)
    proof counts_a_stretch(split.stretches, index)
    steps.push(step)
  }

  Replay { size, capacity, steps }
}

// With charging from the generator this isn't so, since a generator that's saved charges nothing.
pub proof fn a_larger_battery_never_saves_less(
  small: WattHours,
  large: WattHours,
  setup: Setup,
  history: Timeline,
) {
  require small <= large and not setup.charges_from_generator
  claim replay_with(small, setup, history).saved() <= replay_with(large, setup, history).saved()

  larger_stays_ahead(
    replay_with(small, setup, history),
    replay_with(large, setup, history),
    setup,
    split_by_load(history, setup).stretches.size,
  )
}

// The battery starts empty, and each step begins where the last one ended.
spec fn is_unbroken(steps: [Step]) -> Bool {
  every i in 0..steps.size {
    steps[i].before == if i == 0 { 0 } else { steps[i - 1].after }
  }
}

// Once a flat battery `has_given_way` to the generator, that runs for as long as it really did.
fn step_through(
  stretch: Stretch,
  load: Size,
  before: Int,
  capacity: Int,
  setup: Setup,
  has_given_way: Bool,
) -> Step {
  require 0 <= before <= capacity
  claim result.stretch == stretch and result.load == load and result.before == before
  claim is_lawful(result, capacity, setup)
  claim does_its_part(result, capacity, setup, has_given_way)

  (is_its_turn, can_charge) = match stretch.state {
    :grid | :both => (false, true)
    :generator => (not has_given_way, setup.charges_from_generator)
    :no_power => (setup.runs_in_every_cut, false)
    :unknown => (false, false)
  }

  is_needed = is_its_turn and load > 0 and not setup.is_too_much(load)
  carried = if is_needed { min(stretch.length(), before / draw_for(load)) } else { 0 }

  // A battery that goes flat spends its last part of a minute too, and gets no credit for that.
  lowest = if is_needed { max(0, before - stretch.length() * draw_for(load)) } else { before }
  gain = if can_charge { (stretch.length() - carried) * setup.charger } else { 0 }
  goes_flat = is_needed and carried < stretch.length()
  Step {
    stretch,
    load,
    carried,
    before,
    lowest,
    after: min(capacity, lowest + gain),
    has_given_way: stretch.state == :generator and (has_given_way or goes_flat),
  }
}

// Returns the smallest battery that saves at least nine tenths of what the best one does.
pub fn best_fit(replays: [Replay]) -> WattHours? {
  claim if result is some(size) {
    (any fit in replays { fit.size == size and comes_close(fit, replays) })
      and every other in replays { other.size >= size or not comes_close(other, replays) }
  }

  claim if every replay in replays { minutes_carried(replay.steps, :generator) >= 0 } {
    (result is none) == every replay in replays { minutes_carried(replay.steps, :generator) == 0 }
  }

  most = try replays.map(it => it.saved()).max()
  if most == 0 { return none }
  replays.filter(it => it.saved() * 10 >= most * 9).map(it => it.size).min()
}

spec fn comes_close(replay: Replay, replays: [Replay]) -> Bool {
  every other in replays {
    minutes_carried(replay.steps, :generator) * 10 >= minutes_carried(other.steps, :generator) * 9
  }
}
