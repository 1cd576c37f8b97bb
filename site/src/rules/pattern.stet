// The weekly pattern: every week of a timeline, laid over the others hour by hour.
import ./clock { hour, hour_of_week, hours_in_week }
import ./supply { Supply }
import ./timeline { Stretch, Timeline, minutes_of, stretch_is_in_place }
import ./totals { Totals }

part proofs/pattern

// Monday is 0.
pub type Weekday = Int where 0 <= it < 7
pub type HourOfDay = Int where 0 <= it < 24

pub type Pattern { cells: List<Totals> } where cells.size == hours_in_week

spec fn Pattern.total(self, supply: Supply) -> Int { @cells.sum(it => it.of(supply)) }

// 1 January 1970 was a Thursday.
spec fn falls_in(minute: Int, weekday: Int, hour_of_day: Int) -> Bool {
  (minute / 1440 + 3) % 7 == weekday and minute % 1440 / 60 == hour_of_day
}

// Counts the timeline's minutes before `to` that had this supply, in this hour of this weekday.
spec fn counted(
  timeline: Timeline,
  to: Int,
  weekday: Int,
  hour_of_day: Int,
  supply: Supply,
) -> Int {
  range_list(timeline.from, to).count(
    minute => falls_in(minute, weekday, hour_of_day)
      and timeline.minutes().get(minute - timeline.from)?.supply == supply
  )
}

pub fn pattern_of(timeline: Timeline) -> Pattern {
  // Every minute goes into the pattern once, as the supply that it was.
  claim every supply: Supply {
    result.total(supply) == timeline.minutes().count(it => it.supply == supply)
  }

  // It goes into its own hour of its own weekday.
  claim every weekday: Weekday, hour_of_day: HourOfDay, supply: Supply {
    result.at(weekday, hour_of_day).of(supply)
      == counted(timeline, timeline.to, weekday, hour_of_day, supply)
  }

  var pattern = Pattern { cells: List.filled(hours_in_week, Totals {}) }
  for index, stretch in timeline.stretches {
    invariant every supply: Supply {
      pattern.total(supply)
        == minutes_of(timeline.stretches[..index]).count(it => it.supply == supply)
    }

    invariant pattern.holds(timeline, timeline.from + minutes_of(timeline.stretches[..index]).size)

    proof stretch_is_in_place(timeline, index)
    proof count_a_stretch(timeline, index)

    pattern.add(stretch)
  }

  pattern
}

spec fn minutes_in_cell(from: Int, to: Int, cell: Int) -> Int {
  range_list(from, to).count(minute => falls_in(minute, cell / 24, cell % 24))
}

spec fn has_gained(before: Pattern, after: Pattern, from: Int, to: Int, gained: Supply) -> Bool {
  every cell in 0..168 {
    every supply: Supply {
      after.cells[cell].of(supply) - before.cells[cell].of(supply)
        == if supply == gained { minutes_in_cell(from, to, cell) } else { 0 }
    }
  }
}

fn Pattern.add(edit self, stretch: Stretch) {
  claim every supply: Supply {
    @total(supply)
      == (old self).total(supply)
        + if supply == stretch.state.supply { stretch.length() } else { 0 }
  }

  claim has_gained(old self, self, stretch.from, stretch.to, stretch.state.supply)

  var from = stretch.from
  while from < stretch.to {
    invariant stretch.from <= from <= stretch.to
    invariant has_gained(old self, self, stretch.from, from, stretch.state.supply)

    to = min(stretch.to, (from / hour + 1) * hour)
    @cells[hour_of_week(from)].add(stretch.state.supply, to - from)
    from = to
  }
}

spec fn Pattern.minutes_at(self, weekday: Int, hour_of_day: Int, supply: Supply) -> Int {
  if 0 <= weekday < 7 and 0 <= hour_of_day < 24 { @at(weekday, hour_of_day).of(supply) } else { 0 }
}

pub fn Pattern.at(self, weekday: Weekday, hour_of_day: HourOfDay) -> Totals {
  @cells[weekday * 24 + hour_of_day]
}

pub fn Pattern.on_weekday(self, weekday: Weekday) -> Totals {
  claim every supply: Supply {
    result.of(supply) == range_list(0, 24).sum(at => @minutes_at(weekday, at, supply))
  }

  combined(List.filled_by(24, hour_of_day => @at(weekday, hour_of_day)))
}

pub fn Pattern.at_hour(self, hour_of_day: HourOfDay) -> Totals {
  claim every supply: Supply {
    result.of(supply) == range_list(0, 7).sum(on => @minutes_at(on, hour_of_day, supply))
  }

  combined(List.filled_by(7, weekday => @at(weekday, hour_of_day)))
}

fn combined(parts: [Totals]) -> Totals {
  claim every supply: Supply { result.of(supply) == parts.sum(it => it.of(supply)) }

  var sum = Totals {}
  for supply in Supply.all { sum.add(supply, parts.sum(it => it.of(supply))) }
  sum
}
