part of replay

spec fn follows_the_rules(replay: Replay, setup: Setup) -> Bool {
  is_unbroken(replay.steps) and every index, step in replay.steps {
    is_lawful(step, replay.capacity, setup)
      and does_its_part(step, replay.capacity, setup, follows_a_flat_battery(replay.steps, index))
  }
}

// After the first `count` steps, the larger battery has saved as much, and holds as much.
proof fn larger_stays_ahead(small: Replay, large: Replay, setup: Setup, count: Size) {
  require small.capacity <= large.capacity and not setup.charges_from_generator
  require follows_the_rules(small, setup) and follows_the_rules(large, setup)
  require small.steps.map(it => it.stretch) == large.steps.map(it => it.stretch)
  require every step in small.steps { step.load == load_at(setup, step.stretch.from) }
  require every step in large.steps { step.load == load_at(setup, step.stretch.from) }
  require count <= small.steps.size
  claim minutes_carried(small.steps[..count], :generator)
    <= minutes_carried(large.steps[..count], :generator)
  claim count == 0 or small.steps[count - 1].after <= large.steps[count - 1].after
  claim if follows_a_flat_battery(small.steps, count) { small.steps[count - 1].after == 0 }
  claim if follows_a_flat_battery(large.steps, count) { large.steps[count - 1].after == 0 }

  if count == 0 { return }
  last = count - 1
  larger_stays_ahead(small, large, setup, last)
  step_stays_ahead(
    small.steps[last],
    small.capacity,
    follows_a_flat_battery(small.steps, last),
    large.steps[last],
    large.capacity,
    follows_a_flat_battery(large.steps, last),
    setup,
  )
}

proof fn step_stays_ahead(
  small: Step,
  small_capacity: Int,
  is_small_flat: Bool,
  large: Step,
  large_capacity: Int,
  is_large_flat: Bool,
  setup: Setup,
) {
  require small.stretch == large.stretch
    and small.load == large.load
    and not setup.charges_from_generator
  require small_capacity <= large_capacity and small.before <= large.before
  require (not is_small_flat or small.before == 0) and (not is_large_flat or large.before == 0)
  require is_lawful(small, small_capacity, setup) and is_lawful(large, large_capacity, setup)
  require does_its_part(small, small_capacity, setup, is_small_flat)
  require does_its_part(large, large_capacity, setup, is_large_flat)
  claim small.carried <= large.carried and small.after <= large.after
}

// Each of a step's generator minutes is saved, or is left for just one reason.
proof fn accounts_for_a_step(steps: [Step], step: Step, capacity: Int, setup: Setup) {
  require is_lawful(step, capacity, setup)
  claim minutes_accounted_for(steps + [step], setup)
    == minutes_accounted_for(steps, setup)
      + if step.stretch.state is :generator | :both {
        step.stretch.to - step.stretch.from
      } else {
        0
      }
}

proof fn counts_a_stretch(stretches: [Stretch], index: Size) {
  require index < stretches.size

  spec stretch = stretches[index]
  claim minutes_of(stretches[..index + 1]).count(it => it is :generator | :both)
    == minutes_of(stretches[..index]).count(it => it is :generator | :both)
      + if stretch.state is :generator | :both { stretch.to - stretch.from } else { 0 }
}
