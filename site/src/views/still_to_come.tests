// A wrong date leaves entries that are dated later than now.
import test_tabs { BrowserTab, css, open_tab }
import ../rules/helpers { Length, timeline_of }
import ../rules/supply { State }
import ../rules/words
import ../wall_clock { Phone }
import ./pages { FakePhone, link_to, open_with, start, status, totals }

with test_tabs, Phone = FakePhone { time: Clock.now() }

fn move_clock(tab: BrowserTab, shift: Duration) {
  tab.hide()
  Phone.time += shift
  tab.show()
}

fn notice(tab: BrowserTab) -> List<Text> { tab.texts(css(".still-to-come b")) }

const two_hours: List<Text> = [
  "Your diary holds 2 h that’s still to come, ending on Tue 2 Mar at 11:00 am.",
]

// Records 9 to 11 am with the date a day ahead, and puts the date right, to Monday.
fn misdate_a_cut() -> BrowserTab {
  tab = open_with([(:grid, 60)])
  move_clock(tab, 24h)
  tab.click("Light off")
  move_clock(tab, 2h)
  tab.click("Pause the diary")
  expect notice(tab) == []
  move_clock(tab, -24h)
  tab
}

fn erase(tab: BrowserTab) {
  tab.click("Erase those entries")
  tab.click("Erase them")
}

test "a cut that was dated a day ahead is pointed out, and can be erased" {
  tab = misdate_a_cut()
  expect notice(tab) == two_hours
  expect tab.has_text(css(".still-to-come"), "Check the phone’s date.")
  erase(tab)
  expect notice(tab) == []
  move_clock(tab, 31h)
  expect totals(tab) == ["1 h", "0 min", "0 min", "33 h"]
}

test "entries that are left, or brought back by Undo, count when their time comes" {
  tab = misdate_a_cut()
  if each(true, false) {
    erase(tab)
    tab.click("Undo")
  } else {
    tab.click("Erase those entries")
    tab.click("Cancel")
  }

  expect notice(tab) == two_hours
  move_clock(tab, 31h)
  expect notice(tab) == []
  expect totals(tab) == ["1 h", "0 min", "2 h", "31 h"]
}

test "a date that has fallen back is pointed out, and loses nothing" {
  tab = open_with([(:grid, 60)])
  move_clock(tab, -24h * 59)
  expect notice(tab)
    == ["Your diary holds 1 h that’s still to come, ending on Mon 1 Mar at 9:00 am."]
  expect notice(open_tab("/")) == notice(tab)
  move_clock(tab, 24h * 59 + 1h)
  expect notice(tab) == []
  expect totals(tab) == ["1 h", "0 min", "0 min", "1 h"]
}

test "a link shows no notice, though both the sender's diary and the reader's are ahead" {
  tab = misdate_a_cut()
  tab.visit(link_to(timeline_of(start + 600, [(:grid, 60)])))
  expect tab.is_visible("This diary was sent to you.") and notice(tab) == []
  tab.click("Back to my diary")
  expect notice(tab) == two_hours
}

test "erasing drops a tap that's dated later than now" {
  tab = open_with([(:grid, 60)])
  move_clock(tab, 3h)
  tab.click("Light off")
  move_clock(tab, 1h)
  tab.click("Generator on")
  move_clock(tab, -4h)
  erase(tab)
  expect status(tab)[0] == "What’s on right now?"
  move_clock(tab, 6h)
  expect totals(tab) == ["1 h", "0 min", "0 min", "6 h"]
}

test "it's the time of the yes that counts, if the date is put right while the page asks" {
  tab = open_with([(:grid, 60)])
  move_clock(tab, -24h)
  tab.click("Erase those entries")
  Phone.time += 24h - 20m
  tab.click("Erase them")
  move_clock(tab, 20m)
  expect totals(tab) == ["40 min", "0 min", "0 min", "20 min"]
}

test "what another tab records while the page asks isn't erased" {
  (first, second) = (misdate_a_cut(), open_tab("/"))
  first.click("Erase those entries")
  second.click("Light off")
  move_clock(second, 10m)
  second.click("Generator on")
  first.click("Erase them")
  expect notice(second) == []
  move_clock(second, 20m)
  expect totals(second) == ["1 h", "20 min", "10 min", "2 h"]
}

test "another tab's taps aren't taken for the future by a page that's been asleep" {
  (first, second) = (open_tab("/"), open_tab("/"))
  second.click("Light off")
  Phone.time += 2h
  second.click("Light on")
  expect notice(first) == []
}

test "each known minute is in the history or in the notice" (
  parts: [(State, Length); 4],
  back: Length,
) {
  tab = open_with(parts.map(it => (it.0, Int(it.1))))
  move_clock(tab, -2m * back)

  minutes = parts.flat_map(it => List.filled(it.1, it.0))
  hidden = minutes[max(0, minutes.size - 2 * back)..]
  if hidden.find_last_where(it => it != :unknown) is some(last) {
    amount = words.length(hidden.count(it => it != :unknown))
    end = start - hidden.size + last + 1
    ending = "{words.date(end)} at {words.clock_time(end)}"
    expect notice(tab) == ["Your diary holds {amount} that’s still to come, ending on {ending}."]
  } else {
    expect notice(tab) == []
  }
}
