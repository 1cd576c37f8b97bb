// What the form does to the diary: saving an entry or erasing one, and when that stops the
// recording.
part of diary

// The running entry is the one that the tap is carrying on: it's in the state that the card shows,
// it isn't over, and it leads into the tap's time. Its form, which was opened at `opened_at`, has
// "It's still like this" ticked.
pub fn Diary.is_running(self, stretch: Stretch, opened_at: Minute, now: Minute) -> Bool {
  // A tick that nobody made mustn't start a recording, or bring back a tap that has lapsed.
  claim if stretch.state == :unknown { not result }
  claim if result {
    @last_tap is some(tap) and tap.state == stretch.state and now <= tap.at + 12 * 60
  }

  // An entry that's like the tap, and reached the present, runs for as long as the tap is believed,
  // unless that has been made or corrected since.
  claim if @ends_with(stretch, opened_at) and @state_now(now) != :unknown {
    result or (@last_tap is some(tap) and opened_at < tap.runs_from() <= now)
  }

  // Of the entries that are like the tap, it's just the one that reaches the tap's time. A rough
  // one has to have reached the present too, and that's enough if the clock is behind the tap.
  spec reached_present = stretch.to >= opened_at or stretch.to >= now
  claim if @last_tap is some(tap) and tap.at <= now <= tap.at + 12 * 60 {
    if stretch.state == tap.state and stretch.state != :unknown {
      result
        == if reached_present and now < tap.runs_from() {
          stretch.from <= tap.runs_from()
        } else {
          stretch.from <= tap.runs_from() <= stretch.to
            and (reached_present or not stretch.is_rough)
        }
    }
  }

  tap_from = @last_tap?.runs_from() else return false
  is_at_present = reaches_present(stretch, opened_at, now)
  is_on_the_card = stretch.state != :unknown and stretch.state == @state_now(now)

  // Only a rough entry's end is somebody's word. A tapped one just ends where it was last drawn.
  is_over = stretch.is_rough and not is_at_present

  // If the clock has been put back past the tap, the present is as near to it as an entry can get.
  leads_into_tap =
    stretch.from <= tap_from and (tap_from <= stretch.to or (is_at_present and now < tap_from))

  is_on_the_card and not is_over and leads_into_tap
}

// `now` is the earlier if the clock was put back while the form was open.
fn reaches_present(entry: Stretch, opened_at: Minute, now: Minute) -> Bool {
  entry.to >= min(opened_at, now)
}

// Makes an entry's time unknown. If it's the one that's still running, the recording stops.
pub fn Diary.erase(edit self, stretch: Stretch, opened_at: Minute, now: Minute) {
  claim every minute in stretch.from..stretch.to {
    (old self).says(minute, now) != stretch.state or @says(minute, now) == :unknown
  }

  // Whatever else has been put there since the form was opened isn't lost.
  claim every minute in stretch.from..stretch.to {
    before = (old self).says(minute, now)
    before == stretch.state or @says(minute, now) == before
  }

  claim every minute in 0..stretch.from { @says(minute, now) == (old self).says(minute, now) }

  // The running entry has grown since its form was opened, and those minutes go with it.
  spec was_running = (old self).is_running(stretch, opened_at, now)
  claim every minute in stretch.to..end_of_time {
    @says(minute, now)
      == if was_running { (old @settled).minutes()[minute] } else { (old self).says(minute, now) }
  }

  claim if was_running { @last_tap is none } else { @state_now(now) == old @state_now(now) }

  // However the last entry got there, if it's what the card says is on, nothing more is recorded.
  claim if (old self).ends_with(stretch, now) { records_no_more(old self, self, now) }

  claim adds_nothing_rough(old @settled, @settled, stretch.from)

  // What's erased doesn't come back by itself.
  claim if stretch.to <= now {
    every later in now..=end_of_time {
      every minute in stretch.from..stretch.to { @says(minute, later) == @says(minute, now) }
    }
  }

  shown = @read(now).between(stretch.from, stretch.to)
  if @is_running(stretch, opened_at, now) { @last_tap = none }
  @fill_in(Stretch { from: stretch.from, to: stretch.to, state: :unknown }, now)
  @settled.write_all_but(shown, stretch.state)
}

// What one press of Save asks for.
pub data Save {
  entry: Stretch,
  // Whether the entry carries on from its end, as if it had been tapped.
  is_still_going: Bool = false,
  // The entry that's being changed, or none if this is a new one.
  replacing: Stretch? = none,
  // When the form was opened, which may be long before Save is pressed.
  opened_at: Minute,
}

// Returns how many known minutes a save would write over, apart from those of the entry that it
// changes.
pub fn Diary.written_over(self, save: Save, now: Minute) -> Int {
  var others = copy self
  if save.replacing is some(earlier) { others.erase(earlier, save.opened_at, now) }
  totals_of(others.history(now).window(save.entry.from, save.entry.to)).known()
}

// A save that stops the recording, and how many known minutes after its entry become unknown.
pub data Stop { lost: Int }

pub data Unwarned {}

// Returns what the form has to warn of before it saves this entry.
pub fn Diary.stop_on_entering(self, save: Save, now: Minute) -> Stop? {
  var after = copy self
  after.enter(save, now)
  if @last_tap is none or after.last_tap is not none { return none }
  lost = after.unknown_since(save.entry.to, now) - @unknown_since(save.entry.to, now)

  // A tap that has lapsed isn't recording, so ending it matters only if known time goes too.
  if @state_now(now) == :unknown and lost == 0 { none } else { Stop { lost } }
}

fn Diary.unknown_since(self, from: Minute, now: Minute) -> Int {
  claim result == range_list(from, now).count(minute => @says(minute, now) == :unknown)

  if from > now { return 0 }
  totals_of(@read(now).between(from, now)).unknown
}

// Saves an entry, unless that would stop the recording in a way that the form hasn't warned of. A
// form can be behind the clock, or behind another tab.
pub fn Diary.enter_as_warned(edit self, save: Save, warned: Stop?, now: Minute) {
  // The recording never stops without a warning, and that names all the time that goes.
  claim if old @state_now(now) != :unknown and @state_now(now) == :unknown {
    warned is not none or (save.is_still_going and save.entry.to != now)
  }

  claim if old @last_tap is not none and @last_tap is none {
    lost = @unknown_since(save.entry.to, now) - old @unknown_since(save.entry.to, now)
    lost == 0 or warned?.lost == lost
  }

  // A form that's up to date is never refused.
  claim if warned == old @stop_on_entering(save, now) { succeeds }
  claim if fails { identical(self, old self) }
  claim save.is_still_going or starts_no_tap(old self, self)

  stop = @stop_on_entering(save, now)
  if stop is not none and stop != warned { fail Unwarned {} }
  @enter(save, now)
}

// Saves an entry, whether or not that stops the recording.
fn Diary.enter(edit self, save: Save, now: Minute) {
  spec entry = save.entry
  claim if save.replacing is none and entry.to <= now {
    every minute in 0..entry.to {
      @says(minute, now)
        == if minute < entry.from { (old self).says(minute, now) } else { entry.state }
    }
  }

  claim if save.is_still_going {
    entry.state == :unknown or @last_tap == Tap { at: entry.to, state: entry.state }
  } else {
    starts_no_tap(old self, self)
  }

  // Once something else is filled in up to the present, the old tap doesn't start again. Nor does
  // it leave its mark on the minutes that the form was open.
  spec is_overtaken = old @last_tap is some(tap)
    and tap.at < entry.to
    and tap.state != entry.state
    and (entry.to >= save.opened_at or entry.to >= now)
  claim if is_overtaken and not save.is_still_going { @last_tap is none }
  claim if is_overtaken { records_nothing_new(old self, self, entry.to, now) }

  // Any other new entry leaves the time after it alone, and the present state too.
  claim if not is_overtaken and not save.is_still_going and save.replacing is none {
    @state_now(now) == old @state_now(now)
      and every minute in entry.to..now { @says(minute, now) == (old self).says(minute, now) }
  }

  // An entry in a lapsed tap's time drops the question, even if it agrees with the tap.
  claim if old @last_tap is some(tap) and tap.has_lapsed(now) and tap.runs_from() < entry.to {
    save.is_still_going or @last_tap is none
  }

  // A changed entry gives up its old minutes and takes its new ones. No other minute is touched,
  // except those after the point where the change stops the recording.
  claim if save.replacing is some(earlier) and entry.to <= now {
    every minute in 0..(if save.is_still_going { entry.to } else { now }) {
      (before, after) = ((old self).says(minute, now), @says(minute, now))
      if entry.from <= minute < entry.to {
        after == entry.state
      } else if earlier.from <= minute < earlier.to and before == earlier.state {
        after == :unknown
      } else if minute >= earlier.to and (old self).is_running(earlier, save.opened_at, now) {
        after == (old @settled).minutes()[minute]
      } else if minute >= entry.to and is_overtaken {
        after == :unknown or after == (old @settled).minutes()[minute]
      } else {
        after == before
      }
    }
  }

  // Entries that are dated later than now stay.
  claim if entry.to <= now and (save.replacing?.to else 0) <= now {
    every minute in now..end_of_time { @says(minute, now) == (old self).says(minute, now) }
  }

  // Giving the running entry an end stops the recording, and changing another one doesn't.
  claim if save.replacing is some(earlier) and not save.is_still_going and not is_overtaken {
    if (old self).is_running(earlier, save.opened_at, now) {
      @last_tap is none
    } else {
      @state_now(now) == old @state_now(now)
    }
  }

  // However the last entry got there, nothing more is recorded once it's given an end.
  claim if save.replacing is some(earlier)
      and (old self).ends_with(earlier, now)
      and entry.to <= now {
    save.is_still_going or records_no_more(old self, self, now)
  }

  if save.replacing is some(earlier) { @erase(earlier, save.opened_at, now) }

  if reaches_present(save.entry, save.opened_at, now)
      and @last_tap is some(tap)
      and tap.at < save.entry.to
      and tap.state != save.entry.state {
    @stop_at(min(save.entry.to, now), now)
  }

  @fill_in(save.entry, now)
  if save.is_still_going { @tap(save.entry.state, save.entry.to) }
}

// Stops the recording as of `end`. The time since is unknown, except what another tab has filled
// in.
fn Diary.stop_at(edit self, end: Minute, now: Minute) {
  require end <= now
  claim @last_tap is none
  claim every minute in 0..end { @settled.minutes()[minute] == (old self).says(minute, now) }
  claim every minute in now..end_of_time { @says(minute, now) == (old self).says(minute, now) }
  claim records_nothing_new(old self, self, end, now)
  claim keeps_only_rough(old @settled, @settled, end, now)

  since = @settled.between(end, now)
  @tap(:unknown, now)
  for index, stretch in since.stretches {
    invariant keeps_only_rough(
      old @settled,
      @settled,
      end,
      end + minutes_of(since.stretches[..index]).size,
    )

    proof stretch_is_in_place(since, index)

    @settled.write(if stretch.is_rough { stretch } else { Stretch { ..stretch, state: :unknown } })
  }
}

// The rest of this file is what the claims are stated in. None of it runs.

// Whether an entry is in the state that the card shows, and takes in the tap's time up to now.
spec fn Diary.ends_with(self, entry: Stretch, now: Minute) -> Bool {
  entry.state != :unknown
    and entry.state == @state_now(now)
    and entry.to == now
    and @last_tap is some(tap)
    and entry.from <= tap.runs_from()
}

// Whether the time to come has only what was already written there, whenever it's read.
spec fn records_no_more(before: Diary, after: Diary, now: Minute) -> Bool {
  every later in now..=end_of_time {
    every minute in now..later { after.says(minute, later) == before.says(minute, now) }
  }
}

spec fn records_nothing_new(before: Diary, after: Diary, from: Int, to: Int) -> Bool {
  every minute in from..to {
    after.settled.minutes().get(minute) == State.unknown
      or after.settled.minutes().get(minute) == before.settled.minutes().get(minute)
  }
}

spec fn keeps_only_rough(before: Timeline, after: Timeline, from: Int, to: Int) -> Bool {
  every minute in from..to {
    after.minutes().get(minute)
      == if before.roughness().get(minute) == true {
        before.minutes().get(minute)
      } else {
        some(State.unknown)
      }
  }
}
