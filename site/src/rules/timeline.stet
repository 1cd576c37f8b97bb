// A span of time in which every minute has exactly one state.
import json { Json }
import ./clock { Minute, hour }
import ./supply { State }

// The minutes from `from` up to, but not including, `to`. A rough one was filled in from memory.
pub data Stretch { from: Minute, to: Minute, state: State, is_rough: Bool = false } where from < to

pub Stretch is Json

pub fn Stretch.length(self) -> Size { @to - @from }

pub type Timeline {
  pub readonly from: Minute,
  pub readonly to: Minute,
  pub readonly stretches: List<Stretch>,
} where from <= to
  // The stretches run from one end to the other, with no gap and no overlap.
  claim (@stretches.first()?.from else @to) == @from
  claim (@stretches.last()?.to else @from) == @to
  claim every i in 1..@stretches.size { @stretches[i - 1].to == @stretches[i].from }
  claim minutes_of(@stretches).size == @to - @from

// What the stretches mean: a state for each minute. The claims are all stated in these terms.
pub spec fn minutes_of(stretches: [Stretch]) -> [State] {
  stretches.flat_map(stretch => List.filled(stretch.length(), stretch.state))
}

pub spec fn Timeline.minutes(self) -> [State] { minutes_of(@stretches) }

// Whether each minute was filled in from memory.
pub spec fn roughness_of(stretches: [Stretch]) -> [Bool] {
  stretches.flat_map(stretch => List.filled(stretch.length(), stretch.is_rough))
}

pub spec fn Timeline.roughness(self) -> [Bool] { roughness_of(@stretches) }

pub proof fn each_minute_has_a_roughness(stretches: [Stretch]) {
  about roughness_of
  claim roughness_of(stretches).size == minutes_of(stretches).size

  if stretches.size > 0 { each_minute_has_a_roughness(stretches[..stretches.size - 1]) }
}

// A stretch's minutes are at the place in the timeline that its own times give.
pub proof fn stretch_is_in_place(timeline: Timeline, index: Size) {
  require index < timeline.stretches.size

  spec stretch = timeline.stretches[index]
  spec start = stretch.from - timeline.from
  claim minutes_of(timeline.stretches[..index]).size == start
  claim stretch.to <= timeline.to
  claim every at in start..start + stretch.length() { timeline.minutes()[at] == stretch.state }
  claim every at in start..start + stretch.length() { timeline.roughness()[at] == stretch.is_rough }

  each_minute_has_a_roughness(timeline.stretches[..index])
  if index > 0 { stretch_is_in_place(timeline, index - 1) }
}

// Returns a timeline with no minutes in it yet.
pub fn Timeline.starting(at: Minute) -> Timeline { Timeline { from: at, to: at, stretches: [] } }

// Adds the minutes up to `to`. They join the last stretch if they're just like it.
pub fn Timeline.extend(edit self, to: Minute, state: State, is_rough: Bool = false) {
  require @to <= to
  claim @from == old @from and @to == to
  claim @minutes() == old @minutes() + List.filled(to - old @to, state)
  claim @roughness() == old @roughness() + List.filled(to - old @to, is_rough)

  if to == @to { return }
  var from = @to
  if @stretches.last() is some(last) and last.state == state and last.is_rough == is_rough {
    from = last.from
    @stretches.pop()
  }

  @stretches.push(Stretch { from, to, state, is_rough })
  @to = to
}

// Adds the minutes up to `to`, as `source` has them.
fn Timeline.copy_from(edit self, source: Timeline, to: Minute) {
  require source.from <= @to <= to <= source.to
  claim @from == old @from and @to == to
  claim @minutes() == old @minutes() + source.minutes()[old @to - source.from..to - source.from]
  claim @roughness()
    == old @roughness() + source.roughness()[old @to - source.from..to - source.from]

  for index, stretch in source.stretches {
    invariant @to == (source.from + minutes_of(source.stretches[..index]).size).clamp(old @to, to)
    invariant @minutes()
      == old @minutes() + source.minutes()[old @to - source.from..@to - source.from]
    invariant @roughness()
      == old @roughness() + source.roughness()[old @to - source.from..@to - source.from]

    proof stretch_is_in_place(source, index)

    end = min(stretch.to, to)
    if end > @to { @extend(end, stretch.state, is_rough: stretch.is_rough) }
  }
}

pub fn Timeline.between(self, from: Minute, to: Minute) -> Timeline {
  require @from <= from <= to <= @to
  claim result.from == from and result.to == to
  claim result.minutes() == @minutes()[from - @from..to - @from]
  claim result.roughness() == @roughness()[from - @from..to - @from]

  var part = Timeline.starting(from)
  part.copy_from(self, to)
  part
}

// Like `between`, for any range. Time before the timeline is unknown, and time after it is left
// off.
pub fn Timeline.window(self, from: Int, to: Int) -> Timeline {
  claim result.from == max(0, min(from, @to)) and result.to == max(result.from, min(to, @to))
  claim every minute in result.from..result.to {
    result.minutes()[minute - result.from] == (@minutes().get(minute - @from) else :unknown)
      and result.roughness()[minute - result.from] == (@roughness().get(minute - @from) else false)
  }

  var part = Timeline.starting(from.clamp(0, @to))
  end = to.clamp(part.from, @to)
  part.extend(@from.clamp(part.from, end), :unknown)
  if part.to < end { part.copy_from(self, end) }
  part
}

// Returns the same minutes, with a new stretch beginning at each hour of a cut.
pub fn Timeline.with_cuts_by_hour(self) -> Timeline {
  claim result.from == @from and result.to == @to and result.minutes() == @minutes()
  claim result.has_cuts_by_hour()

  var split = Timeline.starting(@from)
  for index, stretch in @stretches {
    proof stretch_is_in_place(self, index)

    split.add_by_hour(stretch.to, stretch.state)
  }

  split
}

pub spec fn Timeline.has_cuts_by_hour(self) -> Bool {
  every stretch in @stretches {
    not stretch.state.is_cut() or stretch.from / 60 == (stretch.to - 1) / 60
  }
}

fn Timeline.add_by_hour(edit self, to: Minute, state: State) {
  require @to <= to
  claim @from == old @from and @to == to
  claim @minutes() == old @minutes() + List.filled(to - old @to, state)
  claim if old @has_cuts_by_hour() { @has_cuts_by_hour() }

  while @to < to {
    invariant old @to <= @to <= to
    invariant @minutes() == old @minutes() + List.filled(@to - old @to, state)

    end = if state.is_cut() { min(to, (@to / hour + 1) * hour) } else { to }
    @stretches.push(Stretch { from: @to, to: end, state })
    @to = end
  }
}

// Writes a stretch over whatever was there, and leaves every other minute as it was.
pub fn Timeline.write(edit self, stretch: Stretch) {
  require @from <= stretch.from and stretch.to <= @to
  claim @from == old @from and @to == old @to
  claim @minutes()
    == (old @minutes())[..stretch.from - @from]
      + List.filled(stretch.length(), stretch.state)
      + (old @minutes())[stretch.to - @from..]
  claim @roughness()
    == (old @roughness())[..stretch.from - @from]
      + List.filled(stretch.length(), stretch.is_rough)
      + (old @roughness())[stretch.to - @from..]

  var written = @between(@from, stretch.from)
  written.extend(stretch.to, stretch.state, is_rough: stretch.is_rough)
  written.copy_from(self, @to)
  self = written
}

// Writes each stretch of `part`, except those in the state that's left out.
pub fn Timeline.write_all_but(edit self, part: Timeline, left_out: State) {
  require @from <= part.from and part.to <= @to
  claim @from == old @from and @to == old @to
  claim has_written(old self, self, part, left_out, part.to)

  for index, stretch in part.stretches {
    invariant @from == old @from and @to == old @to
    invariant has_written(
      old self,
      self,
      part,
      left_out,
      part.from + minutes_of(part.stretches[..index]).size,
    )

    proof stretch_is_in_place(part, index)

    if stretch.state != left_out { @write(stretch) }
  }
}

spec fn has_written(
  before: Timeline,
  after: Timeline,
  part: Timeline,
  left_out: State,
  to: Int,
) -> Bool {
  every at in 0..after.to - after.from {
    in_part = at + after.from - part.from
    if 0 <= in_part < to - part.from and part.minutes().get(in_part) != left_out {
      after.minutes().get(at) == part.minutes().get(in_part)
        and after.roughness().get(at) == part.roughness().get(in_part)
    } else {
      after.minutes().get(at) == before.minutes().get(at)
        and after.roughness().get(at) == before.roughness().get(at)
    }
  }
}

// Returns the first minute that isn't unknown, or the end if there's none.
pub fn Timeline.first_known(self) -> Minute {
  claim @from <= result <= @to
  claim every at in 0..result - @from { @minutes()[at] == :unknown }

  for index, stretch in @stretches {
    proof stretch_is_in_place(self, index)

    if stretch.state != :unknown { return stretch.from }
  }

  @to
}

// Returns the minute from which all the rest are unknown.
pub fn Timeline.end_of_known(self) -> Minute {
  claim @from <= result <= @to
  claim every at in result - @from..@to - @from { @minutes()[at] == :unknown }
  claim result == @from or @minutes()[result - @from - 1] != :unknown

  var end = @from
  for index, stretch in @stretches {
    invariant every at in end - @from..minutes_of(@stretches[..index]).size {
      @minutes().get(at) == State.unknown
    }

    proof stretch_is_in_place(self, index)

    if stretch.state != :unknown { end = stretch.to }
  }

  end
}

pub fn Timeline.last_other_than(self, state: State) -> Stretch? {
  claim if result is some(last) {
    last.state != state
      and @from <= last.from
      and last.to <= @to
      and every at in last.from - @from..last.to - @from { @minutes()[at] == last.state }
  }

  claim every at in (result?.to else @from) - @from..@to - @from { @minutes()[at] == state }

  for index, stretch in reverse @stretches {
    invariant every at in minutes_of(@stretches[..index]).size..@to - @from {
      @minutes()[at] == state
    }

    proof stretch_is_in_place(self, index)

    if stretch.state != state { return stretch }
  }

  none
}
