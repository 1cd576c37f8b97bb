// Asking whether things have stayed the same since a tap that has lapsed, and what a yes does.
part of diary

// Nobody can vouch for a tap that's older than this, since its date may have been wrong.
const vouching_limit = 72 * hour

fn Tap.is_too_old_to_vouch_for(self, now: Minute) -> Bool { now - @at > vouching_limit }

// Returns the latest tap, if it's time to ask whether things have stayed the same since.
pub fn Diary.tap_in_question(self, now: Minute) -> Tap? {
  claim if @last_tap is some(latest)
      and (12 * 60 < now - latest.at <= 72 * 60 or now < latest.at - 12 * 60) {
    result == latest
  } else {
    result is none
  }

  tap = try @last_tap
  if tap.has_lapsed(now) and not tap.is_too_old_to_vouch_for(now) { tap } else { none }
}

// Vouches, from memory, that nothing has changed since the latest tap, or since its correction.
pub fn Diary.vouch(edit self, now: Minute) {
  claim every minute in 0..now {
    @says(minute, now) == (old self).says(minute, now) or (old self).says(minute, now) == :unknown
  }

  // It never reaches back past the tap, to a pause or any other gap.
  claim every minute in 0..(old @last_tap?.at else end_of_time) {
    @says(minute, now) == (old self).says(minute, now)
  }

  // A tap that's over 72 hours old may have had a wrong date, so a yes fills nothing, however much
  // later the diary is read.
  claim if old @last_tap is some(tapped) and now > tapped.at + 72 * 60 {
    every later in now..=end_of_time {
      every minute in 0..now { @says(minute, later) == (old self).says(minute, now) }
    }
  }

  // An entry from long after the tap shows that the clock was wrong. Then nobody knows when the tap
  // was made, and any gap may be from before it.
  claim if old @last_tap is some(tapped) {
    every known in tapped.runs_from() + 12 * 60..now {
      if (old self).says(known, now) != :unknown {
        every minute in 0..now { @says(minute, now) == (old self).says(minute, now) }
      }
    }
  }

  // It gives the tap's state to just the minutes that were asked about, and starts a fresh 12
  // hours.
  claim if old @last_tap is some(tapped) {
    every minute in 0..end_of_time {
      @says(minute, now)
        == if (old self).is_asked_about(minute, now) {
          tapped.state
        } else {
          (old self).says(minute, now)
        }
    }
  }

  claim if old @last_tap is some(tapped) and tapped.state != :unknown {
    @last_tap == Tap { at: now, state: tapped.state }
  } else {
    @last_tap is none
  }

  tap = @last_tap else return
  @tap(tap.state, now)
  if tap.is_too_old_to_vouch_for(now) { return }

  // If the phone's clock was wrong at the tap, there may be later entries, which have to stay.
  from = max(tap.runs_from(), @settled.between(0, now).end_of_known())
  is_misdated = from > tap.runs_from() + trust_limit
  if from < now and not is_misdated {
    @fill_in(Stretch { from, to: now, state: tap.state, is_rough: true }, now)
  }
}

// The rest of this file is what the claims are stated in. None of it runs.

// Whether a minute is in the time of a tap from the last 72 hours, and in a gap that runs from its
// 12 hours up to now.
spec fn Diary.is_asked_about(self, minute: Int, now: Minute) -> Bool {
  tap = @last_tap else return false
  tap.runs_from() <= minute < now <= tap.at + 72 * 60
    and every since in min(minute, tap.runs_from() + 12 * 60)..now { @says(since, now) == :unknown }
}
