import random
import test_tabs { BrowserTab, css, open_tab, role, wait }
import ../rules/clock { hour, start_of_day, week }
import ../rules/helpers { each_minute, timeline_of }
import ../rules/supply { State }
import ../rules/timeline { Stretch }
import ../rules/words
import ./pages { link_to, open_battery, open_with, start, strip }

with test_tabs

fn graph(tab: BrowserTab, date: Str) -> Text? {
  tab.attribute(css("[aria-label='{date}'] polygon"), "points")
}

test "a 5 kWh battery fills in 225 minutes, and lasts for 540" {
  tab = open_battery()
  tab.click(css("[data-size='5000']"))
  expect strip(tab, "Fri 26 Feb") == ["outside 100%"]
  expect strip(tab, "Sat 27 Feb") == ["grid 25%", "battery 12.5%", "unknown 37.5%", "battery 25%"]
  expect strip(tab, "Sun 28 Feb")
    == ["generator 12.5%", "grid 62.5%", "battery 3.125%", "battery 18.75%", "both 3.125%"]
  expect graph(tab, "Sat 27 Feb") == "0,100 0,100 225,0 360,0 540,34 1080,34 1440,100 1440,100"
  expect graph(tab, "Sun 28 Feb")
    == "0,100 0,100 180,100 405,0 1080,0 1125,9 1395,59 1440,39 1440,100"
}

test "a battery that goes flat after midnight hands over to the generator there" {
  tab = open_with([(:grid, 120), (:generator, 126 + 180), (:no_power, 360)])
  tab.click("Battery")
  tab.click(css("[data-size='2000']"))
  expect strip(tab, "Mon 1 Mar") == ["battery 6.25%", "generator 6.25%", "no_power 25%"]
  expect graph(tab, "Mon 1 Mar") == "0,100 0,59 90,100 180,100 540,100 540,100"
}

test "the keyboard can find out when the battery went flat" {
  tab = open_battery()
  tab.click(css("[data-size='1000']"))
  tab.press_in("Also charge it from the generator", "tab")
  wait(1s)
  expect tab.texts(role(:tooltip)) == ["On battery, 6:00 am to 7:48 am"]
}

const fifteenth = start - 14 * day - 9 * hour  // This is midnight on Monday, 15 February.

fn open_replay(history: Timeline, period: Str) -> BrowserTab {
  tab = open_tab(link_to(history))
  tab.click("Battery")
  tab.click(period)
  tab
}

// This runs until 3 pm on Sunday, 28 February.
fn fortnight() -> Timeline {
  days = List.filled(14, [(State.grid, 18 * hour), (:generator, 4 * hour), (:no_power, 2 * hour)])
  timeline_of(fifteenth, days.flat_map(it => it)).window(fifteenth, start - 18 * hour)
}

test "the days before the period are bare, with no charge, and its first day lines up" {
  tab = open_replay(fortnight(), "7 days")
  tab.click("Earlier week")
  expect tab.count(css(".week .is-unknown, .week [aria-label^='Unknown']")) == 0
  expect strip(tab, "Sat 20 Feb") == ["outside 100%"] and tab.count(css("polygon")) == 1
  expect strip(tab, "Sun 21 Feb")[..2] == ["outside 62.5%", "grid 12.5%"]
  expect (graph(tab, "Sun 21 Feb") else "").starts_with("900,100 900,100 ")
}

test "an unknown hour inside the period is still hatched" {
  var history = fortnight()
  six_pm = fifteenth + 6 * day + 18 * hour
  history.write(Stretch { from: six_pm, to: six_pm + hour, state: :unknown })
  tab = open_replay(history, "7 days")
  tab.click("Earlier week")
  expect tab.attribute(css(".week .is-unknown"), "aria-label") == "Unknown, 6:00 pm to 7:00 pm"
}

type Drawn = bare | hatched | colored

// Reads a day's strip back, a minute at a time. What it doesn't reach is bare.
fn drawn_minutes(tab: BrowserTab, date: Str) -> List<Drawn> {
  var drawn = List<Drawn>()
  for piece in strip(tab, date) {
    (kind, some(width)) = piece.cut(' ') else panic("a piece has a width")
    percent = width.replace("%", "").to_float() else panic("a width is a number")
    minutes = (percent * 14.4).round().to_int() else panic("a width is finite")
    drawn.grow_by(minutes, match kind {
      "outside" => :bare
      "unknown" => :hatched
      else => :colored
    })
  }

  drawn.grow_by(day - drawn.size, :bare)
  drawn
}

// Returns the first and last minute of the day at which any charge is drawn.
fn charge_span(tab: BrowserTab, date: Str) -> (Int, Int)? {
  if tab.count(css("[aria-label='{date}'] polygon")) == 0 { return none }
  across = (try graph(tab, date)).split(' ').list().filter_map(it => it.cut(',').0.to_int())
  (try across.min(), try across.max())
}

test "each minute is bare outside the period, and hatched only if the diary has it as unknown" {
  set_time_limit(2m)
  var rng = random.new(each(0..6))
  (period, longest) = each(("7 days", week), ("Whole diary", 99 * week))
  parts = List.filled_by(14, _ => (State.all[rng.below(5)], rng.between(1, 30 * hour)))
  history = timeline_of(fifteenth + rng.below(day), parts)
  (minutes, from) = (each_minute(history), max(history.from, history.to - longest))
  tab = open_replay(history, period)
  var midnight = start_of_day(history.to - 1)
  loop {
    for _ in 0..7 {
      date = words.date(midnight)
      expect drawn_minutes(tab, date) == List.filled_by(day, at => {
        if not (from <= midnight + at < history.to) { return Drawn.bare }
        if minutes[midnight + at - history.from] == :unknown { :hatched } else { :colored }
      })

      (first, last) = (max(0, from - midnight), min(day, history.to - midnight))
      expect charge_span(tab, date) == if first < last { some((first, last)) } else { none }
      midnight -= day
    }

    if tab.is_disabled("Earlier week") { break }
    tab.click("Earlier week")
  }

  expect midnight + day <= from
}
