// A customer's diary: what's been settled, and the latest tap, which is still running.
import json { Json }
import ./clock { Minute, end_of_time, hour }
import ./supply { State }
import ./timeline { Stretch, Timeline, minutes_of, stretch_is_in_place }
import ./totals { totals_of }

part proofs/diary

// A tap is believed for this long. After that, the next one may well have been forgotten, and
// nobody knows when, so the time that the tap was covering is unknown until someone vouches for it.
pub const trust_limit = 12 * hour

// Nobody can vouch for a tap that's older than this, since its date may have been wrong.
const vouching_limit = 72 * hour

// Correcting some of a tap's time settles all of it so far. `corrected_at` is when that last
// happened.
pub data Tap { at: Minute, state: State, corrected_at: Minute? = none }

// Returns the first minute that rests on this tap alone, and becomes unknown if it lapses.
pub fn Tap.runs_from(self) -> Minute {
  claim result == if @corrected_at is some(later) and later > @at { later } else { @at }

  max(@at, @corrected_at else @at)
}

// A tap can be in the future, if the phone's clock has been put back.
pub fn Tap.has_lapsed(self, now: Minute) -> Bool {
  claim result == (now > @at + 12 * 60 or now < @at - 12 * 60)

  (now - @at).abs() > trust_limit
}

fn Tap.is_too_old_to_vouch_for(self, now: Minute) -> Bool { now - @at > vouching_limit }

pub type Diary { pub readonly settled: Timeline, pub readonly last_tap: Tap? = none }
  where settled.from == 0 and settled.to == end_of_time
  // Only someone who says how things stand now starts a fresh 12 hours.
  claim every method except [tap, vouch, enter, enter_as_warned] { starts_no_tap(old self, self) }

spec fn starts_no_tap(before: Diary, after: Diary) -> Bool {
  tap = after.last_tap else return true
  before.last_tap?.at == tap.at and before.last_tap?.state == tap.state
}

pub fn Diary.new() -> Diary {
  claim every minute in 0..end_of_time { result.settled.minutes()[minute] == :unknown }

  var settled = Timeline.starting(0)
  settled.extend(end_of_time, :unknown)
  Diary { settled }
}

// Returns a paused diary that has just this history.
pub fn Diary.restored_from(history: Timeline) -> Diary {
  claim result.last_tap is none
  claim every now: Minute {
    every minute in 0..end_of_time {
      result.says(minute, now) == (history.minutes().get(minute - history.from) else :unknown)
    }
  }

  claim every minute in history.from..history.to {
    result.settled.roughness()[minute] == history.roughness()[minute - history.from]
  }

  var settled = history.window(0, history.to)
  settled.extend(end_of_time, :unknown)
  Diary { settled }
}

// What the diary says of a minute, if it's read at `now`.
pub spec fn Diary.says(self, minute: Int, now: Minute) -> State {
  if @last_tap is some(tap) and tap.runs_from() <= minute < now <= tap.at + 12 * 60 {
    return tap.state
  }

  @settled.minutes().get(minute) else :unknown
}

// Whether a minute is shown as filled in from memory.
spec fn Diary.is_rough(self, minute: Int, now: Minute) -> Bool {
  is_tapped = @last_tap is some(tap) and tap.runs_from() <= minute < now <= tap.at + 12 * 60
  not is_tapped and @settled.roughness().get(minute) == true
}

// Returns all of time, including what the latest tap covers.
fn Diary.read(self, now: Minute) -> Timeline {
  claim result.from == 0 and result.to == end_of_time
  claim every minute in 0..end_of_time { result.minutes()[minute] == @says(minute, now) }
  claim every minute in 0..end_of_time { result.roughness()[minute] == @is_rough(minute, now) }

  var all = @settled
  if @last_tap is some(tap) and tap.runs_from() < now and not tap.has_lapsed(now) {
    all.write(Stretch { from: tap.runs_from(), to: now, state: tap.state })
  }

  all
}

// Returns the time from the diary's first entry until now.
pub fn Diary.history(self, now: Minute) -> Timeline {
  claim result.to == now
  claim every minute in 0..result.from { @says(minute, now) == :unknown }
  claim every minute in result.from..now {
    result.minutes()[minute - result.from] == @says(minute, now)
  }

  claim every minute in result.from..now {
    result.roughness()[minute - result.from] == @is_rough(minute, now)
  }

  running_from = @last_tap?.runs_from() else now
  @read(now).between(min(min(@settled.first_known(), running_from), now), now)
}

pub fn Diary.is_empty(self) -> Bool {
  @last_tap is none and @settled.stretches.all(it => it.state == :unknown)
}

pub fn Diary.state_now(self, now: Minute) -> State {
  claim if @last_tap is some(latest) and latest.at - 12 * 60 <= now <= latest.at + 12 * 60 {
    result == latest.state
  } else {
    result == :unknown
  }

  if @last_tap is some(tap) and not tap.has_lapsed(now) { tap.state } else { :unknown }
}

// Says how things stand from now on. A tap of :unknown stops the recording.
pub fn Diary.tap(edit self, state: State, now: Minute) {
  claim @state_now(now) == state
  claim if state == :unknown { @last_tap is none } else { @last_tap == Tap { at: now, state } }

  // A tap never changes the past, so it can't turn unknown time into a cut.
  claim every minute in 0..end_of_time { @says(minute, now) == (old self).says(minute, now) }

  // Nor does that past change afterwards.
  claim every later in now..=end_of_time {
    every minute in 0..now { @says(minute, later) == (old self).says(minute, now) }
  }

  @settled = @read(now)
  @last_tap = if state == :unknown { none } else { Tap { at: now, state } }
}

// Writes down some time that has passed.
pub fn Diary.fill_in(edit self, stretch: Stretch, now: Minute) {
  claim every minute in 0..end_of_time {
    @says(minute, now)
      == if stretch.from <= minute < stretch.to {
        stretch.state
      } else {
        (old self).says(minute, now)
      }
  }

  claim every minute in 0..end_of_time {
    @is_rough(minute, now)
      == if stretch.from <= minute < stretch.to {
        stretch.is_rough
      } else {
        (old self).is_rough(minute, now)
      }
  }

  claim adds_nothing_rough(old @settled, @settled, stretch.to)

  // The time that's still to come will read just as it would have without the correction.
  claim if stretch.to <= now {
    every later in now..=end_of_time {
      every minute in now..later { @says(minute, later) == (old self).says(minute, later) }
    }
  }

  // Someone who corrects a tap's time has looked at it, so it stays even once the tap lapses.
  claim if old @last_tap is some(tap) and tap.at < stretch.to <= now {
    every later in now..=end_of_time {
      every minute in 0..now { @says(minute, later) == @says(minute, now) }
    }
  }

  // Filling in any of a lapsed tap's time drops the question. Nothing else here ends a tap.
  claim if old @last_tap is some(tap) {
    (@last_tap is none) == (tap.has_lapsed(now) and tap.runs_from() < stretch.to)
  }

  // The latest tap mustn't go on covering these minutes, or be vouched for over them.
  if @last_tap is some(tap) and tap.at < stretch.to {
    if not tap.has_lapsed(now) {
      @settled = @read(now)
      @last_tap = Tap { ..tap, corrected_at: max(now, tap.runs_from()) }
    } else if tap.runs_from() < stretch.to {
      @last_tap = none
    }
  }

  @settled.write(stretch)
}

// A save that stops the recording, and how many known minutes after its entry become unknown.
pub data Stop { lost: Int }

pub data Unwarned {}

// Returns what the form has to warn of before it saves this entry.
pub fn Diary.stop_on_entering(
  self,
  entry: Stretch,
  is_still_going: Bool,
  replacing: Stretch?,
  opened_at: Minute,
  now: Minute,
) -> Stop? {
  var after = copy self
  after.enter(entry, is_still_going, replacing, opened_at, now)
  if @last_tap is none or after.last_tap is not none { return none }
  lost = after.unknown_since(entry.to, now) - @unknown_since(entry.to, now)

  // A tap that has lapsed isn't recording, so ending it matters only if known time goes too.
  if @state_now(now) == :unknown and lost == 0 { none } else { Stop { lost } }
}

fn Diary.unknown_since(self, from: Minute, now: Minute) -> Int {
  claim result == range_list(from, now).count(minute => @says(minute, now) == :unknown)

  if from > now { return 0 }
  totals_of(@read(now).between(from, now)).unknown
}

// Saves an entry, unless that would stop the recording in a way that the form hasn't warned of. A
// form can be behind the clock, or behind another tab.
pub fn Diary.enter_as_warned(
  edit self,
  entry: Stretch,
  is_still_going: Bool,
  replacing: Stretch?,
  opened_at: Minute,
  warned: Stop?,
  now: Minute,
) {
  // The recording never stops without a warning, and that names all the time that goes.
  claim if old @state_now(now) != :unknown and @state_now(now) == :unknown {
    warned is not none or (is_still_going and entry.to != now)
  }

  claim if old @last_tap is not none and @last_tap is none {
    lost = @unknown_since(entry.to, now) - old @unknown_since(entry.to, now)
    lost == 0 or warned?.lost == lost
  }

  // A form that's up to date is never refused.
  claim if warned == old @stop_on_entering(entry, is_still_going, replacing, opened_at, now) {
    succeeds
  }

  claim if fails { identical(self, old self) }
  claim is_still_going or starts_no_tap(old self, self)

  stop = @stop_on_entering(entry, is_still_going, replacing, opened_at, now)
  if stop is not none and stop != warned { fail Unwarned {} }
  @enter(entry, is_still_going, replacing, opened_at, now)
}

// Saves an entry from a form that was opened at `opened_at`. One that's still going carries on as
// if it had been tapped.
fn Diary.enter(
  edit self,
  entry: Stretch,
  is_still_going: Bool,
  replacing: Stretch?,
  opened_at: Minute,
  now: Minute,
) {
  claim if replacing is none and entry.to <= now {
    every minute in 0..entry.to {
      @says(minute, now)
        == if minute < entry.from { (old self).says(minute, now) } else { entry.state }
    }
  }

  claim if is_still_going {
    entry.state == :unknown or @last_tap == Tap { at: entry.to, state: entry.state }
  } else {
    starts_no_tap(old self, self)
  }

  // Once something else is filled in up to the present, the old tap doesn't start again. Nor does
  // it leave its mark on the minutes that the form was open.
  spec is_overtaken = old @last_tap is some(tap)
    and tap.at < entry.to
    and tap.state != entry.state
    and (entry.to >= opened_at or entry.to >= now)
  claim if is_overtaken and not is_still_going { @last_tap is none }
  claim if is_overtaken { records_nothing_new(old self, self, entry.to, now) }

  // Any other new entry leaves the time after it alone, and the present state too.
  claim if not is_overtaken and not is_still_going and replacing is none {
    @state_now(now) == old @state_now(now)
      and every minute in entry.to..now { @says(minute, now) == (old self).says(minute, now) }
  }

  // An entry in a lapsed tap's time drops the question, even if it agrees with the tap.
  claim if old @last_tap is some(tap) and tap.has_lapsed(now) and tap.runs_from() < entry.to {
    is_still_going or @last_tap is none
  }

  // A changed entry gives up its old minutes and takes its new ones. No other minute is touched,
  // except those after the point where the change stops the recording.
  claim if replacing is some(earlier) and entry.to <= now {
    every minute in 0..(if is_still_going { entry.to } else { now }) {
      (before, after) = ((old self).says(minute, now), @says(minute, now))
      if entry.from <= minute < entry.to {
        after == entry.state
      } else if earlier.from <= minute < earlier.to and before == earlier.state {
        after == :unknown
      } else if minute >= earlier.to and (old self).is_running(earlier, opened_at, now) {
        after == (old @settled).minutes()[minute]
      } else if minute >= entry.to and is_overtaken {
        after == :unknown or after == (old @settled).minutes()[minute]
      } else {
        after == before
      }
    }
  }

  // Entries that are dated later than now stay.
  claim if entry.to <= now and (replacing?.to else 0) <= now {
    every minute in now..end_of_time { @says(minute, now) == (old self).says(minute, now) }
  }

  // Giving the running entry an end stops the recording, and changing another one doesn't.
  claim if replacing is some(earlier) and not is_still_going and not is_overtaken {
    if (old self).is_running(earlier, opened_at, now) {
      @last_tap is none
    } else {
      @state_now(now) == old @state_now(now)
    }
  }

  // However the last entry got there, nothing more is recorded once it's given an end.
  claim if replacing is some(earlier) and (old self).ends_with(earlier, now) and entry.to <= now {
    is_still_going or records_no_more(old self, self, now)
  }

  if replacing is some(earlier) { @erase(earlier, opened_at, now) }

  if reaches_present(entry, opened_at, now)
      and @last_tap is some(tap)
      and tap.at < entry.to
      and tap.state != entry.state {
    @stop_at(min(entry.to, now), now)
  }

  @fill_in(entry, now)
  if is_still_going { @tap(entry.state, entry.to) }
}

// Stops the recording as of `end`. The time since is unknown, except what another tab has filled
// in.
fn Diary.stop_at(edit self, end: Minute, now: Minute) {
  require end <= now
  claim @last_tap is none
  claim every minute in 0..end { @settled.minutes()[minute] == (old self).says(minute, now) }
  claim every minute in now..end_of_time { @says(minute, now) == (old self).says(minute, now) }
  claim records_nothing_new(old self, self, end, now)
  claim keeps_only_rough(old @settled, @settled, end, now)

  since = @settled.between(end, now)
  @tap(:unknown, now)
  for index, stretch in since.stretches {
    invariant keeps_only_rough(
      old @settled,
      @settled,
      end,
      end + minutes_of(since.stretches[..index]).size,
    )

    proof stretch_is_in_place(since, index)

    @settled.write(if stretch.is_rough { stretch } else { Stretch { ..stretch, state: :unknown } })
  }
}

spec fn keeps_only_rough(before: Timeline, after: Timeline, from: Int, to: Int) -> Bool {
  every minute in from..to {
    after.minutes().get(minute)
      == if before.roughness().get(minute) == true {
        before.minutes().get(minute)
      } else {
        some(State.unknown)
      }
  }
}

// Whether each rough minute from `from` on was already written down.
spec fn adds_nothing_rough(before: Timeline, after: Timeline, from: Int) -> Bool {
  every minute in from..end_of_time {
    after.roughness().get(minute) != true
      or after.minutes().get(minute) == before.minutes().get(minute)
  }
}

spec fn records_nothing_new(before: Diary, after: Diary, from: Int, to: Int) -> Bool {
  every minute in from..to {
    after.settled.minutes().get(minute) == State.unknown
      or after.settled.minutes().get(minute) == before.settled.minutes().get(minute)
  }
}

// Whether an entry is in the state that the card shows, and takes in the tap's time up to now.
spec fn Diary.ends_with(self, entry: Stretch, now: Minute) -> Bool {
  entry.state != :unknown
    and entry.state == @state_now(now)
    and entry.to == now
    and @last_tap is some(tap)
    and entry.from <= tap.runs_from()
}

// Whether the time to come has only what was already written there, whenever it's read.
spec fn records_no_more(before: Diary, after: Diary, now: Minute) -> Bool {
  every later in now..=end_of_time {
    every minute in now..later { after.says(minute, later) == before.says(minute, now) }
  }
}

// Makes an entry's time unknown. If it's the one that's still running, the recording stops.
pub fn Diary.erase(edit self, stretch: Stretch, opened_at: Minute, now: Minute) {
  claim every minute in stretch.from..stretch.to {
    (old self).says(minute, now) != stretch.state or @says(minute, now) == :unknown
  }

  // Whatever else has been put there since the form was opened isn't lost.
  claim every minute in stretch.from..stretch.to {
    before = (old self).says(minute, now)
    before == stretch.state or @says(minute, now) == before
  }

  claim every minute in 0..stretch.from { @says(minute, now) == (old self).says(minute, now) }

  // The running entry has grown since its form was opened, and those minutes go with it.
  spec was_running = (old self).is_running(stretch, opened_at, now)
  claim every minute in stretch.to..end_of_time {
    @says(minute, now)
      == if was_running { (old @settled).minutes()[minute] } else { (old self).says(minute, now) }
  }

  claim if was_running { @last_tap is none } else { @state_now(now) == old @state_now(now) }

  // However the last entry got there, if it's what the card says is on, nothing more is recorded.
  claim if (old self).ends_with(stretch, now) { records_no_more(old self, self, now) }

  claim adds_nothing_rough(old @settled, @settled, stretch.from)

  // What's erased doesn't come back by itself.
  claim if stretch.to <= now {
    every later in now..=end_of_time {
      every minute in stretch.from..stretch.to { @says(minute, later) == @says(minute, now) }
    }
  }

  shown = @read(now).between(stretch.from, stretch.to)
  if @is_running(stretch, opened_at, now) { @last_tap = none }
  @fill_in(Stretch { from: stretch.from, to: stretch.to, state: :unknown }, now)
  @settled.write_all_but(shown, stretch.state)
}

// How much known time is dated now or later, and when the last of it ends.
pub data Future { minutes: Int, until: Minute }

// Returns what the history leaves out for being still to come, which means that a date was or is
// wrong.
pub fn Diary.future(self, now: Minute) -> Future? {
  claim (result is none) == every minute in now..end_of_time { @says(minute, now) == :unknown }
  claim if result is some(ahead) {
    ahead.minutes == end_of_time - now - @settled.minutes()[now..].count(it => it == :unknown)
      and ahead.until > now
      and @says(ahead.until - 1, now) != :unknown
      and every minute in ahead.until..end_of_time { @says(minute, now) == :unknown }
  }

  rest = @settled.between(now, end_of_time)
  until = rest.end_of_known()
  if until == now { none } else { Future { minutes: totals_of(rest).known(), until } }
}

// Makes all time from now on unknown. A tap that isn't dated later than now carries on.
pub fn Diary.erase_future(edit self, now: Minute) {
  claim every minute in now..end_of_time { @says(minute, now) == :unknown }
  claim (@last_tap is not none) == (old @last_tap is some(tap) and tap.at <= now)

  // No earlier minute changes, whenever it's read.
  claim every later: Minute {
    every minute in 0..now {
      @says(minute, later) == (old self).says(minute, later)
        and @is_rough(minute, later) == (old self).is_rough(minute, later)
    }
  }

  // Nothing that's erased comes back. The time to come gets just what the card says.
  claim every later in now..=end_of_time {
    every minute in now..later { @says(minute, later) == @state_now(later) }
  }

  if now < end_of_time {
    @settled.write(Stretch { from: now, to: end_of_time, state: :unknown })
  }

  tap = @last_tap else return
  @last_tap = if tap.at > now {
    none
  } else {
    Tap { ..tap, corrected_at: tap.corrected_at.map(it => min(it, now)) }
  }
}

// Whether the latest tap is carrying on an entry whose form was opened at `opened_at`. If so, the
// form has "It's still like this" ticked.
pub fn Diary.is_running(self, stretch: Stretch, opened_at: Minute, now: Minute) -> Bool {
  // A tick that nobody made mustn't start a recording, or bring back a tap that has lapsed.
  claim if stretch.state == :unknown { not result }
  claim if result {
    @last_tap is some(tap) and tap.state == stretch.state and now <= tap.at + 12 * 60
  }

  // An entry that's like the tap, and reached the present, runs for as long as the tap is believed,
  // unless that has been made or corrected since.
  claim if @ends_with(stretch, opened_at) and @state_now(now) != :unknown {
    result or (@last_tap is some(tap) and opened_at < tap.runs_from() <= now)
  }

  // Of the entries that are like the tap, it's just the one that reaches the tap's time. A rough
  // one has to have reached the present too, and that's enough if the clock is behind the tap.
  spec reached_present = stretch.to >= opened_at or stretch.to >= now
  claim if @last_tap is some(tap) and tap.at <= now <= tap.at + 12 * 60 {
    if stretch.state == tap.state and stretch.state != :unknown {
      result
        == if reached_present and now < tap.runs_from() {
          stretch.from <= tap.runs_from()
        } else {
          stretch.from <= tap.runs_from() <= stretch.to
            and (reached_present or not stretch.is_rough)
        }
    }
  }

  if stretch.state == :unknown or stretch.state != @state_now(now) { return false }
  tap_from = @last_tap?.runs_from() else return false
  if tap_from < stretch.from { return false }

  // Another tab may have tapped, or corrected the tap, since the form was opened.
  if reaches_present(stretch, opened_at, now) { return not (stretch.to < tap_from <= now) }

  // A phone that has just woken still lists the tap's own entry with the end that it had before.
  not stretch.is_rough and tap_from <= stretch.to
}

// `now` is the earlier if the clock was put back while the form was open.
fn reaches_present(entry: Stretch, opened_at: Minute, now: Minute) -> Bool {
  entry.to >= min(opened_at, now)
}

// Returns the latest tap, if it's time to ask whether things have stayed the same since.
pub fn Diary.tap_in_question(self, now: Minute) -> Tap? {
  claim if @last_tap is some(latest)
      and (12 * 60 < now - latest.at <= 72 * 60 or now < latest.at - 12 * 60) {
    result == latest
  } else {
    result is none
  }

  tap = try @last_tap
  if tap.has_lapsed(now) and not tap.is_too_old_to_vouch_for(now) { tap } else { none }
}

// Vouches, from memory, that nothing has changed since the latest tap, or since its correction.
pub fn Diary.vouch(edit self, now: Minute) {
  claim every minute in 0..now {
    @says(minute, now) == (old self).says(minute, now) or (old self).says(minute, now) == :unknown
  }

  // It never reaches back past the tap, to a pause or any other gap.
  claim every minute in 0..(old @last_tap?.at else end_of_time) {
    @says(minute, now) == (old self).says(minute, now)
  }

  // A tap that's over 72 hours old may have had a wrong date, so a yes fills nothing, however much
  // later the diary is read.
  claim if old @last_tap is some(tapped) and now > tapped.at + 72 * 60 {
    every later in now..=end_of_time {
      every minute in 0..now { @says(minute, later) == (old self).says(minute, now) }
    }
  }

  // An entry from long after the tap shows that the clock was wrong. Then nobody knows when the tap
  // was made, and any gap may be from before it.
  claim if old @last_tap is some(tapped) {
    every known in tapped.runs_from() + 12 * 60..now {
      if (old self).says(known, now) != :unknown {
        every minute in 0..now { @says(minute, now) == (old self).says(minute, now) }
      }
    }
  }

  // It gives the tap's state to just the minutes that were asked about, and starts a fresh 12
  // hours.
  claim if old @last_tap is some(tapped) {
    every minute in 0..end_of_time {
      @says(minute, now)
        == if (old self).is_asked_about(minute, now) {
          tapped.state
        } else {
          (old self).says(minute, now)
        }
    }
  }

  claim if old @last_tap is some(tapped) and tapped.state != :unknown {
    @last_tap == Tap { at: now, state: tapped.state }
  } else {
    @last_tap is none
  }

  tap = @last_tap else return
  @tap(tap.state, now)
  if tap.is_too_old_to_vouch_for(now) { return }

  // If the phone's clock was wrong at the tap, there may be later entries, which have to stay.
  from = max(tap.runs_from(), @settled.between(0, now).end_of_known())
  is_misdated = from > tap.runs_from() + trust_limit
  if from < now and not is_misdated {
    @fill_in(Stretch { from, to: now, state: tap.state, is_rough: true }, now)
  }
}

// Whether a minute is in the time of a tap from the last 72 hours, and in a gap that runs from its
// 12 hours up to now.
spec fn Diary.is_asked_about(self, minute: Int, now: Minute) -> Bool {
  tap = @last_tap else return false
  tap.runs_from() <= minute < now <= tap.at + 72 * 60
    and every since in min(minute, tap.runs_from() + 12 * 60)..now { @says(since, now) == :unknown }
}

// Whether the present state has lasted since `start`, and no longer.
spec fn Diary.began_at(self, start: Int, now: Minute) -> Bool {
  (start == 0 or @says(start - 1, now) != @state_now(now))
    and every minute in start..now { @says(minute, now) == @state_now(now) }
}

// Returns when the present state began.
pub fn Diary.changed_at(self, now: Minute) -> Minute {
  claim result <= now
  claim if @state_now(now) != :unknown { @began_at(result, now) }

  state = @state_now(now)
  history = @history(now)
  history.last_other_than(state)?.to else history.from
}

// Returns what to fill in if the latest change really came `minutes` before it was tapped. It's
// none if that would swallow all of what came before.
pub fn Diary.backdated(self, minutes: Size, now: Minute) -> Stretch? {
  claim if result is some(moved) {
    moved.state == @state_now(now)
      and moved.state != :unknown
      and moved.is_rough
      and moved.to <= now
      and @began_at(moved.to, now)
      and moved.from == moved.to - minutes
  }

  // Some of what came before is always left.
  claim if result is some(moved) {
    every minute in moved.from..moved.to { @says(minute, now) == @says(moved.from - 1, now) }
  }

  // It's refused only if what came before didn't last that long.
  claim if result is none and @state_now(now) != :unknown and minutes > 0 {
    every start in minutes + 1..=now {
      not @began_at(start, now)
        or any minute in start - minutes - 1..start { @says(minute, now) != @says(start - 1, now) }
    }
  }

  state = @state_now(now)
  if state == :unknown or minutes == 0 { return none }
  past = @read(now).between(0, now)
  before = try past.last_other_than(state)

  // What came before may be several stretches, if some of it is rough.
  began = past.between(0, before.to).last_other_than(before.state)?.to else 0
  if before.to - began <= minutes { return none }
  Stretch { from: before.to - minutes, to: before.to, state, is_rough: true }
}

// Moves the latest change back, if there's room.
pub fn Diary.backdate(edit self, minutes: Size, now: Minute) {
  claim @state_now(now) == old @state_now(now)
  claim if (old self).backdated(minutes, now) is some(moved) {
    every minute in 0..end_of_time {
      @says(minute, now)
        == if moved.from <= minute < moved.to { moved.state } else { (old self).says(minute, now) }
    }
  } else {
    identical(self, old self)
  }

  if @backdated(minutes, now) is some(moved) { @fill_in(moved, now) }
}

// A diary is saved without its unknown time, which is whatever the entries leave out.
pub data SavedDiary { entries: List<Stretch>, last_tap: Tap? = none }

// Whether these are just the diary's tap and its known minutes.
spec fn SavedDiary.describes(self, diary: Diary) -> Bool {
  @last_tap == diary.last_tap and lists_known_time(@entries, diary.settled)
}

spec fn lists_known_time(entries: [Stretch], settled: Timeline) -> Bool {
  (every entry in entries {
    every minute in entry.from..entry.to {
      settled.minutes().get(minute) == entry.state
        and settled.roughness().get(minute) == entry.is_rough
    }
  })
    and every minute, state in settled.minutes() {
      state == :unknown or any entry in entries { entry.from <= minute < entry.to }
    }
}

spec fn are_in_order(entries: [Stretch]) -> Bool {
  every i in 1..entries.size { entries[i - 1].to <= entries[i].from }
}

// This stops at the saved form. Writing that as JSON, and the browser's storage, are only tested.
pub proof fn saving_keeps_each_minute(diary: Diary, minute: Minute, now: Minute) {
  claim Diary.from_stand_in(diary.stand_in()) is some(loaded)
    and loaded.last_tap == diary.last_tap
    and loaded.says(minute, now) == diary.says(minute, now)
    and (diary.settled.minutes().get(minute) == State.unknown
      or loaded.settled.roughness().get(minute) == diary.settled.roughness().get(minute))
}

pub Diary is Json

pub Diary is StandIn {
  fn stand_in(self) -> SavedDiary {
    claim result.describes(self)
    claim are_in_order(result.entries)

    proof known_stretches_list_known_time(@settled, @settled.stretches.size)

    SavedDiary {
      entries: @settled.stretches.filter(it => it.state != :unknown),
      last_tap: @last_tap,
    }
  }

  fn from_stand_in(take saved: SavedDiary) -> Diary? {
    claim (result is not none) == are_in_order(saved.entries)
    claim if result is some(diary) { saved.describes(diary) }

    var settled = Timeline.starting(0)
    for index, entry in saved.entries {
      invariant settled.from == 0 and settled.to == (saved.entries[..index].last()?.to else 0)

      // The entries so far are just the known time so far.
      invariant lists_known_time(saved.entries[..index], settled)

      if entry.from < settled.to { return none }
      settled.extend(entry.from, :unknown)
      settled.extend(entry.to, entry.state, is_rough: entry.is_rough)
    }

    settled.extend(end_of_time, :unknown)
    Diary { settled, last_tap: saved.last_tap }
  }
}
