// What can be happening in a house, and how each minute of it is counted.

// Every minute is counted as exactly one of these.
pub table Supply | label: Str {
  grid           | "Grid"
  generator      | "Generator"
  no_power       | "No power"
  unknown        | "Unknown"
}

// What the diary can say about a minute. With `both`, the grid is on but the generator is running
// too. That burns fuel, so it counts as generator time, but it's no part of a power cut.
pub table State | supply: Supply | label: Str {
  grid          | :grid          | "Grid"
  both          | :generator     | "Generator and grid"
  generator     | :generator     | "Generator"
  no_power      | :no_power      | "No power"
  unknown       | :unknown       | "Unknown"
}

pub fn State.has_grid(self) -> Bool { self is :grid | :both }

pub fn State.has_generator(self) -> Bool { self is :generator | :both }

// Whether the grid is known to have been off.
pub fn State.is_cut(self) -> Bool { self is :generator | :no_power }

table state_of(has_grid: Bool, has_generator: Bool) -> State {
  true  | false => :grid
  true  | true  => :both
  false | true  => :generator
  false | false => :no_power
}

claim every state: State {
  state.is_cut() == (state != :unknown and not state.has_grid())
}

claim every state: State { (state.supply == :unknown) == (state == :unknown) }
claim every state: State { (state.supply == :no_power) == (state == :no_power) }
claim every state: State { (state.supply == :generator) == state.has_generator() }

// The four things that a customer can tap.
pub table Switch | label: Str {
  light_on       | "Light on"
  light_off      | "Light off"
  generator_on   | "Generator on"
  generator_off  | "Generator off"
}

// Returns the state that follows, or none if the tap doesn't say enough.
pub fn Switch.pressed_in(self, state: State) -> State? {
  claim (result is none) == (self == :generator_off and state == :unknown)

  // A tap sets its own switch, and leaves the other as it was, or off if that was unknown.
  claim if result is some(next) {
    is_light_on = self == :light_on or (self != :light_off and state is :grid | :both)
    is_generator_on =
      self == :generator_on or (self != :generator_off and state is :generator | :both)
    next != :unknown
      and (next is :grid | :both) == is_light_on
      and (next is :generator | :both) == is_generator_on
  }

  match self {
    :light_on => state_of(true, state.has_generator())
    :light_off => state_of(false, state.has_generator())
    :generator_on => state_of(state.has_grid(), true)
    // A quiet generator says nothing about the grid.
    :generator_off if state == :unknown => none
    :generator_off => state_of(state.has_grid(), false)
  }
}
