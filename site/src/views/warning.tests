// Whatever happens while the form is open, saving stops the recording only as the form has said.
import json
import test_tabs { BrowserTab, css, open_tab, role, wait }
import ../rules/clock { Minute, hour }
import ../rules/diary { Diary }
import ../rules/helpers { each_minute }
import ../rules/supply { State }
import ../rules/timeline { Stretch }
import ../rules/words
import ../wall_clock { Phone }
import ./pages { FakePhone, fill_in, saved_diary, start, stop_warning, type_entry }

with test_tabs, Phone = FakePhone { time: Clock.now() }

type Hours = Int where 0 <= it <= 6
type Known = State where it != :unknown
type InOtherTab = nothing | tap(State) | correct(Known)

// Some hours pass, and then another tab may save. A page that's asleep notices neither.
data Spell { hours: Hours, in_other_tab: InOtherTab, is_asleep: Bool }

fn pass(tab: BrowserTab, spell: Spell, edit now: Minute) {
  now += spell.hours * hour
  Phone.time += 1h * spell.hours
  var diary = saved_diary(tab)
  match spell.in_other_tab {
    :nothing => {}
    :tap(state) => diary.tap(state, now)
    :correct(state) =>
      diary.fill_in(Stretch { from: now - 20, to: now - 10, state, is_rough: true }, now)
  }

  tab.store(:unsent, "diary", json.encode(diary), is_heard: not spell.is_asleep)
  if not spell.is_asleep { wait(1m) }
}

test "Save first warns of a tap that another tab made while this one was frozen" {
  tab = open_tab("/")
  tab.click("Light on")
  var now: Minute = start
  pass(tab, Spell { hours: 1, in_other_tab: :nothing, is_asleep: false }, edit now)
  tab.click("Fill in missed time")
  tab.click(role(:radio, "Grid"))
  pass(tab, Spell { hours: 0, in_other_tab: :tap(:no_power), is_asleep: true }, edit now)
  pass(tab, Spell { hours: 2, in_other_tab: :nothing, is_asleep: true }, edit now)
  tab.type("Until about", "11:00")
  wait(1m)
  expect stop_warning(tab) is none
  tab.click("Save")
  expect tab.texts(role(:alert)) == [
    "Saving stops the recording, and 1 h after this entry becomes unknown. Nothing is saved yet. Press Save again to go ahead.",
  ]
  expect saved_diary(tab).state_now(now) == :no_power
}

// Works out the warning that a save called for, from the diary on each side of it.
fn warning_due(before: Diary, after: Diary, end: Minute, now: Minute) -> Text? {
  was = each_minute(before.history(now).window(end, now))
  is_now = each_minute(after.history(now).window(end, now))
  var lost = 0
  for at, state in was {
    if state != :unknown and is_now[at] == :unknown { lost += 1 }
  }

  if before.last_tap is none or after.last_tap is not none { return none }
  if lost > 0 {
    return "Saving stops the recording, and {words.length(lost)} after this entry becomes unknown."
  }

  if before.state_now(now) == :unknown { none } else { "Saving stops the recording." }
}

test "a save stops the recording only after the form has said just what would go" (
  is_change: Bool,
  spells: [Spell; 2],
  state: Known,
  ago: Hours,
  presses_box: Bool,
) {
  set_time_limit(3m)
  tab = open_tab("/")
  tab.click("Light off")
  var now: Minute = start
  pass(tab, Spell { hours: 2, in_other_tab: :nothing, is_asleep: false }, edit now)
  tab.click(if is_change { "Change Mon 1 Mar, 9:00 am" } else { "Fill in missed time" })
  for spell in spells { pass(tab, spell, edit now) }

  type_entry(tab, state.label, "09:30")
  if presses_box { tab.click("It’s still like this") }
  var end = start + 2 * hour  // The form opens with this, which counts if its tick goes.
  if not tab.is_checked("It’s still like this") {
    end = max(start + hour, now - ago * hour)
    tab.type("Until about", "{end / hour % 24}:00")
  }

  // A page that has slept may need one press to catch up.
  is_behind = spells[1].is_asleep
  before = saved_diary(tab)
  var said = stop_warning(tab)
  tab.click("Save")
  if is_behind and tab.count(css("dialog")) > 0 {
    expect saved_diary(tab) == before
    said = stop_warning(tab)
    tab.click("Save")
  }

  expect tab.count(css("dialog")) == 0
  due = warning_due(before, saved_diary(tab), end, now)
  expect said == due or (is_behind and due is none)
}
