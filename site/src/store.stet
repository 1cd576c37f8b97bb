// The diary that's kept on this device, and every way of changing it.
import storage
import extra/undo
import ./rules/clock { Minute }
import ./rules/diary { Diary, Save, Stop }
import ./rules/supply { Switch }
import ./rules/timeline { Stretch }
import ./wall_clock

var versions = undo.History<Diary>.new(max_steps: 50)

// :unsent is the area that survives the phone's battery dying just after a tap. The slot's own
// notice comes only at the first of a run of failures, so the page draws `is_unsaved` instead.
live slot =
  storage.slot("diary", Diary(), area: :unsent, shows_notice: false, on.outside_change: catch_up())

pub live diary = @slot.value
pub live history = @diary.history(wall_clock.now)
pub live is_unreadable = @slot.is_unreadable
pub live is_unsaved = @slot.has_failed
pub live can_undo = @versions.can_undo()
pub live can_redo = @versions.can_redo()

// Another tab has saved. If this one's clock is behind, that would look like time still to come.
fn catch_up() {
  @versions.clear()
  wall_clock.refresh()
}

fn change<E>(make_change: pure fn(edit Diary, Minute) fails E) fails E {
  now = wall_clock.refresh()
  before = @slot.change(saved => {
    earlier = copy saved
    make_change(edit saved, now)
    earlier
  })

  if before != @slot.value { @versions.record(before) }
}

pub fn undo_last() {
  var restored = copy @diary
  if @versions.undo(edit restored) { @slot.set(restored) }
}

pub fn redo_last() {
  var restored = copy @diary
  if @versions.redo(edit restored) { @slot.set(restored) }
}

pub fn press(switch: Switch) {
  change((it, now) => if switch.pressed_in(it.state_now(now)) is some(next) { it.tap(next, now) })
}

pub fn pause() { change((it, now) => it.tap(:unknown, now)) }

pub fn vouch() { change((it, now) => it.vouch(now)) }

pub fn backdate(minutes: Size) { change((it, now) => it.backdate(minutes, now)) }

pub fn enter_as_warned(save: Save, warned: Stop?) {
  change((it, now) => it.enter_as_warned(save, warned, now))
}

pub fn erase(entry: Stretch, opened_at: Minute) {
  change((it, now) => it.erase(entry, opened_at, now))
}

pub fn erase_future() { change((it, now) => it.erase_future(now)) }

pub fn replace_with(other: Diary) { change((it, _) => it = other) }
