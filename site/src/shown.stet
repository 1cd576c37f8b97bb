// The part of the history that the pattern and the replay are about.
import ./rules/clock { end_of_time, week }
import ./store

pub table Period | label: Str    | minutes: Size {
  week           | "7 days"      | week
  month          | "4 weeks"     | 4 * week
  everything     | "Whole diary" | end_of_time
}

pub var period = Period.everything

pub live whole = store.history
pub live history = @whole.between(max(@whole.from, @whole.to - @period.minutes), @whole.to)

pub fn choose(chosen: Period) { @period = chosen }
