// What's typed into the form for missed time, and how that becomes an entry.
import time
import ./clock { Minute, date_of, day, hour, minute_at, time_of }
import ./supply { State }
import ./timeline { Stretch }

// A date from longer ago than this is taken to be a slip.
const longest_memory = 366 * day

// The box "It's still like this". The tick that the form opens with is nobody's word, so it lasts
// only while the entry is the running one. One that the person makes stays.
pub type Tick = off | while_running | on

pub data Draft {
  state: State?,
  from_date: time.Date?,
  from_time: time.TimeOfDay?,
  to_date: time.Date?,
  to_time: time.TimeOfDay?,
  tick: Tick = :off,
  // Whether it was a part of the day that made the day yesterday, and not the person.
  is_moved_back: Bool = false,
}

pub table Problem | message: Str {
  no_start        | "Give the day and time that it began."
  no_end          | "Give the day and time that it ended."
  in_the_future   | "That time hasn’t come yet."
  too_long_ago    | "That’s more than a year ago. Check the date."
  backwards       | "It has to end after it begins."
  no_state        | "Choose what was on."
}

// Rough times for someone who didn't look at a clock. They're hours from midnight.
pub table PartOfDay | label: Str  | from: Int | to: Int {
  morning           | "Morning"   | 6         | 12
  afternoon         | "Afternoon" | 12        | 18
  evening           | "Evening"   | 18        | 23
  night             | "Night"     | 23        | 30
}

spec fn is_typed_as(minute: Int, date: time.Date?, time_of_day: time.TimeOfDay?) -> Bool {
  date is some(on)
    and time_of_day is some(at)
    and minute == time.epoch_day(on) * 1440 + at.hour * 60 + at.minute
}

// Starts from a stretch. If that's a gap, the choice of what was on is left to the person.
pub fn Draft.new(stretch: Stretch, is_running: Bool = false) -> Draft {
  claim is_typed_as(stretch.from, result.from_date, result.from_time)
  claim is_typed_as(stretch.to, result.to_date, result.to_time)
  claim result.tick == if is_running { Tick.while_running } else { :off }
  claim if stretch.state == :unknown { result.state is none } else { result.state == stretch.state }

  Draft {
    state: if stretch.state == :unknown { none } else { stretch.state },
    from_date: date_of(stretch.from),
    from_time: time_of(stretch.from),
    to_date: date_of(stretch.to),
    to_time: time_of(stretch.to),
    tick: if is_running { :while_running } else { :off },
  }
}

pub fn Draft.is_ticked(self, is_running: Bool) -> Bool {
  claim result == (@tick == :on or (@tick == :while_running and is_running))

  match @tick {
    :off => false
    :while_running => is_running
    :on => true
  }
}

// The end moves by as many days as the start does.
pub fn Draft.move_to(edit self, date: time.Date?) {
  @to_date = match (@from_date, @to_date, date) {
    (some(from), some(to), some(moved)) => moved.plus_days(time.days_between(from, to))
    else => date
  }

  @from_date = date
  @is_moved_back = false
}

// A part of today that hasn't begun yet means yesterday's.
pub fn Draft.choose(edit self, part: PartOfDay, now: Minute) {
  // It never ticks the box, and unticks it only to give an end that has passed.
  claim if @tick != old @tick {
    @tick == :off and any end in 0..now { is_typed_as(end, @to_date, @to_time) }
  }

  // Starting from today, it never gives a time that hasn't come yet.
  spec is_from_today = (old @from_date == date_of(now) or old @is_moved_back) and now >= 1440
  claim if is_from_today {
    any start in now - 1439..=now { is_typed_as(start, @from_date, @from_time) }
  }

  claim if is_from_today {
    any end in 0..=now { is_typed_as(end, @to_date, @to_time) }
  }

  today = now / day
  on = if @is_moved_back { today } else { @from_date?.day_number() else today }
  is_moved_back = on == today and on * day + part.from * hour > now
  midnight = (if is_moved_back { on - 1 } else { on }) * day
  from = Minute.of(midnight + part.from * hour) else return
  end = midnight + part.to * hour
  to = Minute.of(if from <= now { min(end, now) } else { end }) else return
  @set_times(from, to)
  if to < now { @tick = :off }
  @is_moved_back = is_moved_back
}

fn Draft.set_times(edit self, from: Minute, to: Minute) {
  claim is_typed_as(from, @from_date, @from_time) and is_typed_as(to, @to_date, @to_time)

  (@from_date, @from_time) = (date_of(from), time_of(from))
  (@to_date, @to_time) = (date_of(to), time_of(to))
}

// An entry that's ticked as still going ends now.
pub fn Draft.entry(self, now: Minute, is_running: Bool = false) -> Stretch {
  spec is_still_going = @is_ticked(is_running)
  claim if succeeds { result.to <= now and @state == result.state }
  claim if succeeds {
    result.is_rough
      and is_typed_as(result.from, @from_date, @from_time)
      and if is_still_going { result.to == now } else { is_typed_as(result.to, @to_date, @to_time) }
  }

  // Any time in the past year is accepted.
  claim every from: Minute, to: Minute {
    has_its_end = if is_still_going { to == now } else { is_typed_as(to, @to_date, @to_time) }
    is_complete = @state is not none and is_typed_as(from, @from_date, @from_time) and has_its_end
    if is_complete and now - 366 * 1440 <= from < to <= now { succeeds }
  }

  from = minute_typed(@from_date, @from_time) else fail Problem.no_start
  to = if @is_ticked(is_running) {
    now
  } else {
    minute_typed(@to_date, @to_time) else fail Problem.no_end
  }

  if from > now or to > now { fail Problem.in_the_future }
  if from < now - longest_memory { fail Problem.too_long_ago }
  if to <= from { fail Problem.backwards }
  Stretch { from, to, state: @state else fail Problem.no_state, is_rough: true }
}

pub fn Draft.problem(self, now: Minute, is_running: Bool = false) -> Problem? {
  _ = @entry(now, is_running: is_running) catch problem { return problem }
  none
}

fn minute_typed(date: time.Date?, at: time.TimeOfDay?) -> Minute? { minute_at(try date, try at) }
