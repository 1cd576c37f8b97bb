part of replay

spec fn follows_the_rules(replay: Replay, setup: Setup) -> Bool {
  is_unbroken(replay.steps) and every index, step in replay.steps {
    is_lawful(step, replay.capacity, setup)
      and does_its_part(step, replay.capacity, setup, follows_a_flat_battery(replay.steps, index))
  }
}

// After the first `count` steps, the larger battery has saved as much, and holds as much.
proof fn larger_stays_ahead(small: Replay, large: Replay, setup: Setup, count: Size) {
  require small.capacity <= large.capacity and not setup.charges_from_generator
  require follows_the_rules(small, setup) and follows_the_rules(large, setup)
  require small.steps.map(it => it.stretch) == large.steps.map(it => it.stretch)
  require count <= small.steps.size
  claim minutes_carried(small.steps[..count], :generator)
    <= minutes_carried(large.steps[..count], :generator)
  claim count == 0 or small.steps[count - 1].after <= large.steps[count - 1].after

  if count > 0 { larger_stays_ahead(small, large, setup, count - 1) }
}
