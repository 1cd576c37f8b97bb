// Entries that are dated later than now.
part of diary

// How much known time is dated now or later, and when the last of it ends.
pub data Future { minutes: Int, until: Minute }

// Returns what the history leaves out for being still to come, which means that a date was or is
// wrong.
pub fn Diary.future(self, now: Minute) -> Future? {
  claim (result is none) == every minute in now..end_of_time { @says(minute, now) == :unknown }
  claim if result is some(ahead) {
    ahead.minutes == end_of_time - now - @settled.minutes()[now..].count(it => it == :unknown)
      and ahead.until > now
      and @says(ahead.until - 1, now) != :unknown
      and every minute in ahead.until..end_of_time { @says(minute, now) == :unknown }
  }

  rest = @settled.between(now, end_of_time)
  until = rest.end_of_known()
  if until == now { none } else { Future { minutes: totals_of(rest).known(), until } }
}

// Makes all time from now on unknown. A tap that isn't dated later than now carries on.
pub fn Diary.erase_future(edit self, now: Minute) {
  claim every minute in now..end_of_time { @says(minute, now) == :unknown }
  claim (@last_tap is not none) == (old @last_tap is some(tap) and tap.at <= now)

  // No earlier minute changes, whenever it's read.
  claim every later: Minute {
    every minute in 0..now {
      @says(minute, later) == (old self).says(minute, later)
        and @is_rough(minute, later) == (old self).is_rough(minute, later)
    }
  }

  // Nothing that's erased comes back. The time to come gets just what the card says.
  claim every later in now..=end_of_time {
    every minute in now..later { @says(minute, later) == @state_now(later) }
  }

  if now < end_of_time {
    @settled.write(Stretch { from: now, to: end_of_time, state: :unknown })
  }

  tap = @last_tap else return
  @last_tap = if tap.at > now {
    none
  } else {
    Tap { ..tap, corrected_at: tap.corrected_at.map(it => min(it, now)) }
  }
}
