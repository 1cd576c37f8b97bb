// A sleeping phone stops its timers, so the page wakes up showing the minute that it went to sleep.
import test_tabs { BrowserTab, css, open_tab, role, wait }
import ../rules/helpers { each_minute }
import ../rules/supply { Switch }
import ../wall_clock { Phone }
import ./pages {
  FakePhone, open_with, read_pattern, saved_diary, send_from, sleep_for, start, status,
  stop_warning, totals,
}

with test_tabs, Phone = FakePhone { time: Clock.now() }

fn stay_awake(time: Duration) {
  Phone.time += time
  wait(time)
}

// Taps at 9 am, after an hour of grid, and waits until 9:30, when the phone goes to sleep.
fn tap_and_wait(switch: Str) -> BrowserTab {
  tab = open_with([(:grid, 60)])
  tab.click(switch)
  stay_awake(30m)
  tab
}

fn open_form_and_wait() -> BrowserTab {
  tab = open_tab("/")
  tab.click("Fill in missed time")
  tab.click(role(:radio, "Grid"))
  stay_awake(30m)
  tab
}

test "a tap just after waking has the real time" {
  tab = tap_and_wait("Light on")
  sleep_for(3h)
  expect status(tab) == ["Light is on", "Since 8:00 am · 1 h 30 min"]  // It's still stale.
  tab.click("Light off")
  expect status(tab) == ["Light is off", "Since 12:30 pm · 0 min"]
  expect totals(tab) == ["4 h 30 min", "0 min", "0 min", "0 min"]
}

test "a pause just after waking keeps the hours of sleep" {
  tab = tap_and_wait("Light off")
  sleep_for(3h)
  tab.click("Pause the diary")
  expect totals(tab) == ["1 h", "0 min", "3 h 30 min", "0 min"]
}

test "a tap on waking doesn't bring back a lapsed cut" {
  tab = tap_and_wait("Light off")
  sleep_for(13h)
  tab.click(
    each("Light on", "Light off", "Generator off", "Pause the diary", "Tapped late by 10 min")
  )
  expect totals(tab) == ["1 h", "0 min", "0 min", "13 h 30 min"]
}

test "erasing the running entry from a page that hadn't caught up stops the recording" {
  tab = tap_and_wait("Light off")
  sleep_for(3h)
  tab.click("No power, 9:00 am to 9:30 am")
  expect tab.is_checked("It’s still like this")
  tab.click("Erase")
  expect status(tab)[0] == "What’s on right now?"
  expect totals(tab) == ["1 h", "0 min", "0 min", "3 h 30 min"]
}

test "an entry that lapsed in the night opens unticked" {
  tab = tap_and_wait("Light off")
  sleep_for(13h)
  tab.click("No power, 9:00 am to 9:30 am")
  expect not tab.is_checked("It’s still like this")
}

test "a form that was left open on the running entry doesn't bring back a lapsed cut" {
  tab = tap_and_wait("Light off")
  tab.click("No power, 9:00 am to 9:30 am")
  sleep_for(30h)
  tab.click("Save")
  expect totals(tab) == ["1 h", "0 min", "30 min", "30 h"]
  expect status(tab)[0] == "What’s on right now?"
}

test "the box unticks when the tap lapses, and can be ticked again" {
  tab = tap_and_wait("Light off")
  tab.click("No power, 9:00 am to 9:30 am")
  sleep_for(11h + 29m)
  stay_awake(1m)
  expect tab.is_checked("It’s still like this")
  stay_awake(1m)
  expect not tab.is_checked("It’s still like this") and tab.value("Until about") == "09:30"
  tab.click("It’s still like this")
  tab.click("Save")
  expect status(tab) == ["Light is off", "Since 9:00 am · 12 h 1 min"]
}

test "a form that's opened on waking ends now" {
  tab = tap_and_wait("Light off")
  sleep_for(3h)
  tab.click("Fill in missed time")
  expect tab.value("Until about") == "12:30"
}

test "a form that was left open is saved at the real time" {
  tab = open_form_and_wait()
  sleep_for(3h)
  tab.click("It’s still like this")
  tab.click("Save")
  expect status(tab) == ["Light is on", "Since 8:00 am · 4 h 30 min"]
  expect tab.is_visible("Grid, 8:00 am to 12:30 pm")
}

test "Save on a form that hadn't caught up first says what would go" {
  (until, lost) = each(("09:30", "3 h"), ("10:30", "2 h"))
  tab = tap_and_wait("Light off")
  tab.click("Fill in missed time")
  tab.click(role(:radio, "Generator"))
  sleep_for(3h)
  tab.type("Until about", until)
  tab.click("Save")
  expect stop_warning(tab)
    == "Saving stops the recording, and {lost} after this entry becomes unknown."
  expect status(tab)[0] == "Light is off"
  tab.click("Save")
  expect status(tab)[0] == "What’s on right now?" and totals(tab)[3] == lost
}

test "a morning that's chosen on waking runs until noon" {
  tab = open_form_and_wait()
  sleep_for(3h)
  tab.click("Morning")
  expect tab.value("Until about") == "12:00"
}

test "a link that's made on waking runs until now" {
  tab = tap_and_wait("Light off")
  sleep_for(3h)
  expect totals(send_from(tab)) == ["1 h", "0 min", "3 h 30 min", "0 min"]
}

test "a link that's copied on waking, from a dialog that was left open, runs until now" {
  tab = tap_and_wait("Light off")
  tab.click("Send")
  sleep_for(3h)
  tab.click("Copy link")
  expect (tab.copied() else "").ends_with(".g60n210.{start + 210}")
}

test "the link catches up as any of its controls is pressed, by a pointer or a key" {
  (control, is_pointer) = (each("WhatsApp", "Copy link", "Link"), each(true, false))
  tab = tap_and_wait("Light off")
  tab.click("Send")
  tab.focus(control)
  sleep_for(3h)
  tab.hover(control)
  if is_pointer { tab.pointer_down() } else { tab.key_down("ctrl") }
  for address in [tab.value("Link"), tab.attribute("WhatsApp", "href") else ""] {
    expect address.ends_with(".g60n210.{start + 210}")
  }
}

test "the card catches up as soon as it's shown" {
  tab = tap_and_wait("Light off")
  sleep_for(13h)
  tab.hide()
  tab.show()
  expect status(tab)[0] == "Has it stayed the same?"
}

test "the card catches up by itself within a minute" {
  tab = tap_and_wait("Light off")
  sleep_for(3h)
  stay_awake(1m)
  expect status(tab)[1] == "Since 9:00 am · 3 h 31 min"
}

test "a yes doesn't fill a pause from before a tap that was made by a wrong clock" {
  tab = tap_and_wait("Light on")
  tab.click("Pause the diary")
  sleep_for(30h)
  Phone.time -= 60h  // The phone has gone flat, and forgotten the date.
  tab.click("Light off")
  Phone.time += 60h
  stay_awake(10m)
  tab.click("Yes, the whole time")
  expect totals(tab) == ["1 h 30 min", "0 min", "0 min", "30 h 10 min"]
  expect status(tab)[0] == "Light is off"
}

test "a tap that was dated a year early can't make that year a cut" {
  tab = open_tab("/")
  Phone.time -= 8760h
  tab.click("Light off")
  Phone.time += 8760h
  stay_awake(1m)
  expect status(tab)[0] == "What’s on right now?" and not tab.is_visible("Yes, the whole time")
  expect tab.texts(css(".entries tbody tr > :nth-child(odd)")) == ["Unknown", "8,760 h 1 min"]
  expect read_pattern(tab, ".empty h3") == ["Nothing is recorded for this period"]
}

test "a yes that's too late, on a card that hadn't caught up, records from now" {
  tab = tap_and_wait("Light off")
  stay_awake(12h + 30m)
  sleep_for(83h)
  tab.click("Yes, the whole time")
  expect status(tab) == ["Light is off", "Since 9:00 am · 0 min"]
  expect totals(tab) == ["1 h", "0 min", "0 min", "96 h"]
}

// What may happen while a form is open. The taps are made in another tab.
type Meanwhile = sleep(hours: Size) | press(Switch) | pause

const events: List<Meanwhile> =
  [Meanwhile.sleep(3), :sleep(10), :pause] + Switch.all.map(it => Meanwhile.press(it))

test "saving an untouched form says nothing about the time since it was opened" {
  set_time_limit(3m)
  (first, second) = (each(events), each(events))
  (tab, other) = (tap_and_wait("Light off"), open_tab("/"))
  tab.click("No power, 9:00 am to 9:30 am")
  opened_at = start + 30
  var now = opened_at
  for event in [first, second, :sleep(1)] {
    match event {
      :sleep(hours) => {
        sleep_for(1h * hours)
        now += 60 * hours
      }
      :press(switch) => click_if_offered(other, switch.label)
      :pause => click_if_offered(other, "Pause the diary")
    }
  }

  before = saved_diary(tab)
  tab.click("Save")
  after = saved_diary(tab)
  expect after.state_now(now) == before.state_now(now)
  expect each_minute(after.history(now).window(opened_at, now))
    == each_minute(before.history(now).window(opened_at, now))
}

fn click_if_offered(tab: BrowserTab, button: Str) {
  if tab.is_visible(role(:button, button)) and tab.is_enabled(button) { tab.click(button) }
}
