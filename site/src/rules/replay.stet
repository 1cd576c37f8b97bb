// Replaying a history as if the house had had a battery. Energy is in watt-minutes throughout.
import ./setup { Setup, WattHours }
import ./supply { State }
import ./timeline { Stretch, Timeline, minutes_of }

// What the battery did during one stretch. It carried the house for the first `carried` minutes,
// which took it from `before` down to `lowest`, and then it may have charged up to `after`.
pub data Step { stretch: Stretch, carried: Int, before: Int, lowest: Int, after: Int }

pub data Replay { size: WattHours, capacity: Int, steps: List<Step> }

// The generator's minutes that the battery would have taken over.
pub fn Replay.saved(self) -> Int { @steps.sum(it => it.carried_in(:generator)) }

// The minutes with no power that the battery would have lit.
pub fn Replay.lit(self) -> Int { @steps.sum(it => it.carried_in(:no_power)) }

fn Step.carried_in(self, state: State) -> Int {
  if @stretch.state == state { @carried } else { 0 }
}

// The rules that a battery keeps in every stretch.
spec fn is_lawful(step: Step, capacity: Int, setup: Setup) -> Bool {
  state = step.stretch.state
  had_power = state is :grid | :both or (state == :generator and setup.charges_from_generator)
  charging_minutes = if had_power { step.stretch.to - step.stretch.from - step.carried } else { 0 }

  stays_within_capacity = 0 <= step.lowest <= step.before <= capacity and step.after <= capacity
  charges_only_on_power = 0 <= step.after - step.lowest <= charging_minutes * setup.charger
  pays_for_the_load = (step.before - step.lowest) * 90 >= step.carried * setup.load * 100
  carries_only_in_cuts = step.carried == 0 or state is :generator | :no_power

  0 <= step.carried <= step.stretch.to - step.stretch.from
    and stays_within_capacity
    and charges_only_on_power
    and pays_for_the_load
    and carries_only_in_cuts
}

pub fn replay_with(size: WattHours, setup: Setup, history: Timeline) -> Replay {
  claim result.capacity <= size * 60
  claim result.steps.map(it => it.stretch) == history.stretches
  claim every step in result.steps { is_lawful(step, result.capacity, setup) }
  claim is_unbroken(result.steps)

  // Nobody is promised more generator time than they had to save.
  claim result.steps.sum(it => it.carried_in(:generator))
    <= history.minutes().count(it => it == :generator)

  capacity = setup.capacity(size)
  var steps = List<Step>()
  for index, stretch in history.stretches {
    invariant steps.sum(it => it.carried_in(:generator))
      <= minutes_of(history.stretches[..index]).count(it => it == :generator)

    charge = steps.last()?.after else 0
    has_given_way = steps.last() is some(last) and last.ended_on_generator()
    steps.push(step_through(stretch, charge, capacity, setup, has_given_way))
  }

  Replay { size, capacity, steps }
}

// The battery starts empty, and each step begins where the last one ended.
spec fn is_unbroken(steps: [Step]) -> Bool {
  every i in 0..steps.size {
    steps[i].before == if i == 0 { 0 } else { steps[i - 1].after }
  }
}

fn Step.ended_on_generator(self) -> Bool {
  @stretch.state == :generator and @carried < @stretch.length()
}

// Once a flat battery `has_given_way` to the generator, that runs for as long as it really did.
fn step_through(
  stretch: Stretch,
  before: Int,
  capacity: Int,
  setup: Setup,
  has_given_way: Bool,
) -> Step {
  require 0 <= before <= capacity
  claim result.stretch == stretch and result.before == before
  claim is_lawful(result, capacity, setup)

  // In the generator's place, the battery carries on until it hasn't a minute left in it.
  claim if stretch.state == :generator and not has_given_way {
    result.carried == stretch.length() or result.lowest < setup.draw()
  }

  (is_needed, can_charge) = match stretch.state {
    :grid | :both => (false, true)
    :generator => (not has_given_way, setup.charges_from_generator)
    :no_power => (setup.runs_in_every_cut, false)
    :unknown => (false, false)
  }

  carried = if is_needed { min(stretch.length(), before / setup.draw()) } else { 0 }
  lowest = before - carried * setup.draw()
  gain = if can_charge { (stretch.length() - carried) * setup.charger } else { 0 }
  Step { stretch, carried, before, lowest, after: min(capacity, lowest + gain) }
}

// Returns the smallest battery that saves at least nine tenths of what the best one does.
pub fn best_fit(replays: [Replay]) -> WattHours? {
  most = try replays.map(it => it.saved()).max()
  if most == 0 { return none }
  replays.filter(it => it.saved() * 10 >= most * 9).map(it => it.size).min()
}
