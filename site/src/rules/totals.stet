// Counting a timeline's minutes.
import ./clock { Minute, day, hour }
import ./supply { State, Supply }
import ./timeline { Stretch, Timeline, minutes_of, roughness_of }

const month = 30 * day

// How many minutes there were of each supply.
pub data Totals { grid: Int = 0, generator: Int = 0, no_power: Int = 0, unknown: Int = 0 }

pub fn Totals.of(self, supply: Supply) -> Int {
  match supply {
    :grid => @grid
    :generator => @generator
    :no_power => @no_power
    :unknown => @unknown
  }
}

pub fn Totals.add(edit self, supply: Supply, minutes: Int) {
  match supply {
    :grid => @grid += minutes
    :generator => @generator += minutes
    :no_power => @no_power += minutes
    :unknown => @unknown += minutes
  }
}

pub fn Totals.known(self) -> Int { @grid + @generator + @no_power }

pub fn Totals.all(self) -> Int { @known() + @unknown }

pub fn totals_of(timeline: Timeline) -> Totals {
  claim result.grid + result.generator + result.no_power + result.unknown
    == timeline.to - timeline.from
  claim result.grid == timeline.minutes().count(it => it == :grid)
  claim result.generator == timeline.minutes().count(it => it is :generator | :both)
  claim result.no_power == timeline.minutes().count(it => it == :no_power)
  claim result.unknown == timeline.minutes().count(it => it == :unknown)

  var totals = Totals {}
  for index, stretch in timeline.stretches {
    invariant totals.all() == minutes_of(timeline.stretches[..index]).size

    totals.add(stretch.state.supply, stretch.length())
  }

  totals
}

pub fn minutes_in(timeline: Timeline, state: State) -> Int {
  claim result == timeline.minutes().count(it => it == state)

  proof lengths_count_minutes(timeline.stretches, state)

  timeline.stretches.filter(it => it.state == state).sum(it => Int(it.length()))
}

pub fn rough_minutes(timeline: Timeline) -> Int {
  claim result == timeline.roughness().count(is_rough => is_rough)

  proof lengths_count_rough_minutes(timeline.stretches)

  timeline.stretches.filter(it => it.is_rough).sum(it => Int(it.length()))
}

proof fn lengths_count_minutes(stretches: [Stretch], state: State) {
  claim stretches.filter(it => it.state == state).sum(it => Int(it.length()))
    == minutes_of(stretches).count(it => it == state)

  if stretches.size > 0 {
    lengths_count_minutes(stretches[..stretches.size - 1], state)
  }
}

proof fn lengths_count_rough_minutes(stretches: [Stretch]) {
  claim stretches.filter(it => it.is_rough).sum(it => Int(it.length()))
    == roughness_of(stretches).count(is_rough => is_rough)

  if stretches.size > 0 { lengths_count_rough_minutes(stretches[..stretches.size - 1]) }
}

// Scales an amount to 24 hours of known time, so that gaps in the diary don't water it down. It's
// none until there's a whole day to go by.
pub fn Totals.per_day(self, amount: Int) -> Int? {
  if @known() < day { return none }
  (amount * day + @known() / 2) / @known()
}

// Returns the minutes that would be saved in 30 days. It's none until there's a whole day to go by.
pub fn Totals.saved_per_month(self, saved: Size) -> Int? {
  claim (result is none) == (@grid + @generator + @no_power < 24 * 60)

  // At that rate, the whole period saves just what it did, so none is credited to unknown time.
  spec period = @grid + @generator + @no_power + @unknown
  claim if result is some(monthly) and @unknown >= 0 {
    -period <= 2 * (monthly * period - saved * 30 * 24 * 60) <= period
  }

  if @known() < day { return none }
  (saved * month + @all() / 2) / @all()
}

// Returns the minutes that would be saved in 30 days of known time, as if the unknown time was like
// the rest. It too is none until there's a whole day to go by.
pub fn Totals.saved_per_known_month(self, saved: Size) -> Int? {
  spec known = @grid + @generator + @no_power
  claim (result is none) == (known < 24 * 60)
  claim if result is some(monthly) {
    -known <= 2 * (monthly * known - saved * 30 * 24 * 60) <= known
  }

  if @known() < day { return none }
  (saved * month + @known() / 2) / @known()
}

// However much of a period is paused, the same saving gives the same month.
pub proof fn pausing_never_raises_the_month(recorded: Totals, paused: Totals, saved: Size) {
  require recorded.all() == paused.all() and 0 <= recorded.unknown <= paused.unknown
  claim if paused.saved_per_month(saved) is some(monthly) {
    recorded.saved_per_month(saved) == monthly
  }
}

// Nigeria's tariff bands each promise at least so many hours of grid a day.
pub table band(whole_hours: Int) -> Str? {
  20..=24 => "A"
  16..=19 => "B"
  12..=15 => "C"
  8..=11  => "D"
  4..=7   => "E"
  else    => none
}
