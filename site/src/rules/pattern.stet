// The weekly pattern: every week of a timeline, laid over the others hour by hour.
import ./clock { hour, hour_of_week, hours_in_week }
import ./supply { Supply }
import ./timeline { Stretch, Timeline, minutes_of }
import ./totals { Totals }

// Monday is 0.
pub type Weekday = Int where 0 <= it < 7
pub type HourOfDay = Int where 0 <= it < 24

pub type Pattern { cells: List<Totals> } where cells.size == hours_in_week

spec fn Pattern.total(self, supply: Supply) -> Int { @cells.sum(it => it.of(supply)) }

pub fn pattern_of(timeline: Timeline) -> Pattern {
  // Every minute goes into the pattern once, as the supply that it was.
  claim every supply: Supply {
    result.total(supply) == timeline.minutes().count(it => it.supply == supply)
  }

  var pattern = Pattern { cells: List.filled(hours_in_week, Totals {}) }
  for index, stretch in timeline.stretches {
    invariant every supply: Supply {
      pattern.total(supply)
        == minutes_of(timeline.stretches[..index]).count(it => it.supply == supply)
    }

    pattern.add(stretch)
  }

  pattern
}

fn Pattern.add(edit self, stretch: Stretch) {
  claim every supply: Supply {
    @total(supply)
      == (old self).total(supply)
        + if supply == stretch.state.supply { stretch.length() } else { 0 }
  }

  var from = stretch.from
  while from < stretch.to {
    invariant stretch.from <= from <= stretch.to

    to = min(stretch.to, (from / hour + 1) * hour)
    @cells[hour_of_week(from)].add(stretch.state.supply, to - from)
    from = to
  }
}

pub fn Pattern.at(self, weekday: Weekday, hour_of_day: HourOfDay) -> Totals {
  @cells[weekday * 24 + hour_of_day]
}

pub fn Pattern.on_weekday(self, weekday: Weekday) -> Totals {
  combined(List.filled_by(24, hour_of_day => @at(weekday, hour_of_day)))
}

pub fn Pattern.at_hour(self, hour_of_day: HourOfDay) -> Totals {
  combined(List.filled_by(7, weekday => @at(weekday, hour_of_day)))
}

fn combined(parts: [Totals]) -> Totals {
  var sum = Totals {}
  for supply in Supply.all { sum.add(supply, parts.sum(it => it.of(supply))) }
  sum
}
