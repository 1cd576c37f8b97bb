// When the present state began, and moving that back with "Tapped late by".
part of diary

// Returns when the present state began.
pub fn Diary.changed_at(self, now: Minute) -> Minute {
  claim result <= now
  claim if @state_now(now) != :unknown { @began_at(result, now) }

  state = @state_now(now)
  history = @history(now)
  history.last_other_than(state)?.to else history.from
}

// Returns what to fill in if the latest change really came `minutes` before it was tapped. It's
// none if that would swallow all of what came before.
pub fn Diary.backdated(self, minutes: Size, now: Minute) -> Stretch? {
  claim if result is some(moved) {
    moved.state == @state_now(now)
      and moved.state != :unknown
      and moved.is_rough
      and moved.to <= now
      and @began_at(moved.to, now)
      and moved.from == moved.to - minutes
  }

  // Some of what came before is always left.
  claim if result is some(moved) {
    every minute in moved.from..moved.to { @says(minute, now) == @says(moved.from - 1, now) }
  }

  // It's refused only if what came before didn't last that long.
  claim if result is none and @state_now(now) != :unknown and minutes > 0 {
    every start in minutes + 1..=now {
      not @began_at(start, now)
        or any minute in start - minutes - 1..start { @says(minute, now) != @says(start - 1, now) }
    }
  }

  state = @state_now(now)
  if state == :unknown or minutes == 0 { return none }
  past = @read(now).between(0, now)
  before = try past.last_other_than(state)

  // What came before may be several stretches, if some of it is rough.
  began = past.between(0, before.to).last_other_than(before.state)?.to else 0
  if before.to - began <= minutes { return none }
  Stretch { from: before.to - minutes, to: before.to, state, is_rough: true }
}

// Moves the latest change back, if there's room.
pub fn Diary.backdate(edit self, minutes: Size, now: Minute) {
  claim @state_now(now) == old @state_now(now)
  claim if (old self).backdated(minutes, now) is some(moved) {
    every minute in 0..end_of_time {
      @says(minute, now)
        == if moved.from <= minute < moved.to { moved.state } else { (old self).says(minute, now) }
    }
  } else {
    identical(self, old self)
  }

  if @backdated(minutes, now) is some(moved) { @fill_in(moved, now) }
}

// The rest of this file is what the claims are stated in. None of it runs.

// Whether the present state has lasted since `start`, and no longer.
spec fn Diary.began_at(self, start: Int, now: Minute) -> Bool {
  (start == 0 or @says(start - 1, now) != @state_now(now))
    and every minute in start..now { @says(minute, now) == @state_now(now) }
}
