// A customer's diary: what's been settled, and the latest tap, which is still running. This file
// reads it, and has the two changes that most others are made of: a tap, and filling in some time.
import json { Json }
import ./clock { Minute, end_of_time, hour }
import ./supply { State }
import ./timeline { Stretch, Timeline, minutes_of, stretch_is_in_place }
import ./totals { totals_of }

part diary/backdating, diary/editing, diary/future, diary/saved_form, diary/vouching, proofs/diary

// A tap is believed for this long. After that, the next one may well have been forgotten, and
// nobody knows when, so the time that the tap was covering is unknown until someone vouches for it.
pub const trust_limit = 12 * hour

// Correcting some of a tap's time settles all of it so far. `corrected_at` is when that last
// happened.
pub data Tap { at: Minute, state: State, corrected_at: Minute? = none }

// Returns the first minute that rests on this tap alone, and becomes unknown if it lapses.
pub fn Tap.runs_from(self) -> Minute {
  claim result == if @corrected_at is some(later) and later > @at { later } else { @at }

  max(@at, @corrected_at else @at)
}

// A tap can be in the future, if the phone's clock has been put back.
pub fn Tap.has_lapsed(self, now: Minute) -> Bool {
  claim result == (now > @at + 12 * 60 or now < @at - 12 * 60)

  (now - @at).abs() > trust_limit
}

pub type Diary { pub readonly settled: Timeline, pub readonly last_tap: Tap? = none }
  where settled.from == 0 and settled.to == end_of_time
  // Only someone who says how things stand now starts a fresh 12 hours.
  claim every method except [tap, vouch, enter, enter_as_warned] { starts_no_tap(old self, self) }

pub fn Diary.new() -> Diary {
  claim every minute in 0..end_of_time { result.settled.minutes()[minute] == :unknown }

  var settled = Timeline.starting(0)
  settled.extend(end_of_time, :unknown)
  Diary { settled }
}

// Returns a paused diary that has just this history.
pub fn Diary.restored_from(history: Timeline) -> Diary {
  claim result.last_tap is none
  claim every now: Minute {
    every minute in 0..end_of_time {
      result.says(minute, now) == (history.minutes().get(minute - history.from) else :unknown)
    }
  }

  claim every minute in history.from..history.to {
    result.settled.roughness()[minute] == history.roughness()[minute - history.from]
  }

  var settled = history.window(0, history.to)
  settled.extend(end_of_time, :unknown)
  Diary { settled }
}

// Returns all of time, including what the latest tap covers.
fn Diary.read(self, now: Minute) -> Timeline {
  claim result.from == 0 and result.to == end_of_time
  claim every minute in 0..end_of_time { result.minutes()[minute] == @says(minute, now) }
  claim every minute in 0..end_of_time { result.roughness()[minute] == @is_rough(minute, now) }

  var all = @settled
  if @last_tap is some(tap) and tap.runs_from() < now and not tap.has_lapsed(now) {
    all.write(Stretch { from: tap.runs_from(), to: now, state: tap.state })
  }

  all
}

// Returns the time from the diary's first entry until now.
pub fn Diary.history(self, now: Minute) -> Timeline {
  claim result.to == now
  claim every minute in 0..result.from { @says(minute, now) == :unknown }
  claim every minute in result.from..now {
    result.minutes()[minute - result.from] == @says(minute, now)
  }

  claim every minute in result.from..now {
    result.roughness()[minute - result.from] == @is_rough(minute, now)
  }

  running_from = @last_tap?.runs_from() else now
  @read(now).between(min(min(@settled.first_known(), running_from), now), now)
}

pub fn Diary.is_empty(self) -> Bool {
  @last_tap is none and @settled.stretches.all(it => it.state == :unknown)
}

pub fn Diary.state_now(self, now: Minute) -> State {
  claim if @last_tap is some(latest) and latest.at - 12 * 60 <= now <= latest.at + 12 * 60 {
    result == latest.state
  } else {
    result == :unknown
  }

  if @last_tap is some(tap) and not tap.has_lapsed(now) { tap.state } else { :unknown }
}

// Says how things stand from now on. A tap of :unknown stops the recording.
pub fn Diary.tap(edit self, state: State, now: Minute) {
  claim @state_now(now) == state
  claim if state == :unknown { @last_tap is none } else { @last_tap == Tap { at: now, state } }

  // A tap never changes the past, so it can't turn unknown time into a cut.
  claim every minute in 0..end_of_time { @says(minute, now) == (old self).says(minute, now) }

  // Nor does that past change afterwards.
  claim every later in now..=end_of_time {
    every minute in 0..now { @says(minute, later) == (old self).says(minute, now) }
  }

  @settled = @read(now)
  @last_tap = if state == :unknown { none } else { Tap { at: now, state } }
}

// Writes down some time that has passed.
pub fn Diary.fill_in(edit self, stretch: Stretch, now: Minute) {
  claim every minute in 0..end_of_time {
    @says(minute, now)
      == if stretch.from <= minute < stretch.to {
        stretch.state
      } else {
        (old self).says(minute, now)
      }
  }

  claim every minute in 0..end_of_time {
    @is_rough(minute, now)
      == if stretch.from <= minute < stretch.to {
        stretch.is_rough
      } else {
        (old self).is_rough(minute, now)
      }
  }

  claim adds_nothing_rough(old @settled, @settled, stretch.to)

  // The time that's still to come will read just as it would have without the correction.
  claim if stretch.to <= now {
    every later in now..=end_of_time {
      every minute in now..later { @says(minute, later) == (old self).says(minute, later) }
    }
  }

  // Someone who corrects a tap's time has looked at it, so it stays even once the tap lapses.
  claim if old @last_tap is some(tap) and tap.at < stretch.to <= now {
    every later in now..=end_of_time {
      every minute in 0..now { @says(minute, later) == @says(minute, now) }
    }
  }

  // Filling in any of a lapsed tap's time drops the question. Nothing else here ends a tap.
  claim if old @last_tap is some(tap) {
    (@last_tap is none) == (tap.has_lapsed(now) and tap.runs_from() < stretch.to)
  }

  // The latest tap mustn't go on covering these minutes, or be vouched for over them.
  if @last_tap is some(tap) and tap.at < stretch.to {
    if not tap.has_lapsed(now) {
      @settled = @read(now)
      @last_tap = Tap { ..tap, corrected_at: max(now, tap.runs_from()) }
    } else if tap.runs_from() < stretch.to {
      @last_tap = none
    }
  }

  @settled.write(stretch)
}

// The rest of this file is what the claims are stated in. None of it runs.

// What the diary says of a minute, if it's read at `now`.
pub spec fn Diary.says(self, minute: Int, now: Minute) -> State {
  if @last_tap is some(tap) and tap.runs_from() <= minute < now <= tap.at + 12 * 60 {
    return tap.state
  }

  @settled.minutes().get(minute) else :unknown
}

// Whether a minute is shown as filled in from memory.
spec fn Diary.is_rough(self, minute: Int, now: Minute) -> Bool {
  is_tapped = @last_tap is some(tap) and tap.runs_from() <= minute < now <= tap.at + 12 * 60
  not is_tapped and @settled.roughness().get(minute) == true
}

spec fn starts_no_tap(before: Diary, after: Diary) -> Bool {
  tap = after.last_tap else return true
  before.last_tap?.at == tap.at and before.last_tap?.state == tap.state
}

// Whether each rough minute from `from` on was already written down.
spec fn adds_nothing_rough(before: Timeline, after: Timeline, from: Int) -> Bool {
  every minute in from..end_of_time {
    after.roughness().get(minute) != true
      or after.minutes().get(minute) == before.minutes().get(minute)
  }
}
