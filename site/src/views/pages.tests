// Helpers for the page tests, whose clock starts at 9 am on Monday, 1 March 2027.
import json
import test_tabs { BrowserTab, css, open_tab, role, wait }
import ../rules/clock { day, hour }
import ../rules/diary { Diary }
import ../rules/helpers { timeline_of }
import ../rules/link { Sent }
import ../rules/setup { Setup }
import ../rules/supply { State }
import ../rules/timeline { Timeline }
import ../wall_clock { Phone }

pub const start = 20_878 * day + 9 * hour

// A clock that a test can set, while the page's timers stand still.
pub shared data FakePhone { time: Moment }

pub FakePhone is Phone {
  fn now(self) -> Moment { @time }
}

with Phone = FakePhone { time: Clock.now() }

// Moves the clock on, in a test that has a FakePhone.
pub fn sleep_for(time: Duration) { Phone.time += time }

// These 57 hours run from midnight on Saturday morning until the test starts.
pub const weekend: List<(State, Int)> = [
  (:grid, 6 * hour),            // Saturday, 12 am
  (:no_power, 3 * hour),        // 6 am
  (:unknown, 9 * hour),         // 9 am
  (:generator, 9 * hour),       // 6 pm
  (:grid, 15 * hour),           // Sunday, 3 am
  (:no_power, 45),              // 6 pm
  (:generator, 4 * hour + 30),  // 6:45 pm
  (:both, 45),                  // 11:15 pm
  (:grid, 9 * hour),            // Monday, 12 am
]

// Opens the page on a diary whose entries end just as the test starts.
pub fn open_with(parts: [(State, Int)]) -> BrowserTab {
  var diary = Diary()
  for stretch in timeline_of(start - parts.sum(it => it.1), parts).stretches {
    diary.fill_in(stretch, start)
  }

  tab = open_tab("/")
  tab.store(:unsent, "diary", json.encode(diary))
  tab
}

// Opens Battery on the weekend's diary. With no setup, no settings are stored.
pub fn open_battery(setup: Setup? = none) -> BrowserTab {
  tab = open_with(weekend)
  if setup is some(stored) { use_setup(tab, stored) }
  tab.click("Battery")
  tab
}

pub fn link_to(history: Timeline) -> Text { "/#{link.encode(Sent { name: "", history })}" }

// Opens a link to a diary that begins at `from`, and goes to one of its screens.
pub fn open_link(screen: Str, from: Int, parts: [(State, Int)]) -> BrowserTab {
  tab = open_tab(link_to(timeline_of(from, parts)))
  tab.click(screen)
  tab
}

pub fn come_back_after(tab: BrowserTab, time: Duration) -> BrowserTab {
  tab.close()
  wait(time)
  open_tab("/")
}

// Taps Light off at 11 pm on Monday, and comes back at 7 am.
pub fn wake_up() -> BrowserTab {
  tab = come_back_after(open_tab("/"), 14h)
  tab.click("Light off")
  come_back_after(tab, 8h)
}

// Opens the customer's link on another device.
pub fn send_from(customer: BrowserTab) -> BrowserTab {
  customer.click("Send")
  code = customer.value("Link").cut('#').1 else panic("a link has a fragment")
  open_tab("/#{code}", browser: "another phone")
}

pub fn use_setup(tab: BrowserTab, setup: Setup) { tab.store(:unsent, "setup", json.encode(setup)) }

// Types in one of Battery's fields, and presses Enter.
pub fn enter(tab: BrowserTab, field: Str, text: Str) {
  tab.type(field, text)
  tab.press("enter")
}

// Types in a form that's already open. With no `until`, the end is the one that the form offers.
pub fn type_entry(tab: BrowserTab, what: Str, from: Str, until: Str? = none) {
  tab.click(role(:radio, what))
  tab.type("From about", from)
  if until is some(end) { tab.type("Until about", end) }
}

// Opens the form, types an entry, and saves it.
pub fn fill_in(tab: BrowserTab, what: Str, from: Str, until: Str) {
  tab.click("Fill in missed time")
  type_entry(tab, what, from, until: until)
  tab.click("Save")
}

pub fn saved_diary(tab: BrowserTab) -> Diary {
  json.try_decode<Diary>(tab.stored(:unsent, "diary") else "") else panic("a diary should be saved")
}

pub fn warns_of_unsaved_changes(tab: BrowserTab) -> Bool {
  tab.is_visible("Your changes couldn't be saved on this device.")
}

// Reads what the form says about stopping the recording.
pub fn stop_warning(tab: BrowserTab) -> Text? {
  tab.texts(css("dialog *")).last_where(it => it.starts_with("Saving stops"))
}

// Reads the card's headline, and the line under it.
pub fn status(tab: BrowserTab) -> List<Text> { tab.texts(css(".now hgroup > *")) }

pub fn read_pattern(tab: BrowserTab, selector: Str) -> List<Text> {
  tab.click("Pattern")
  figures = tab.texts(css(selector))
  tab.click("Diary")
  figures
}

// These are grid, generator, no power and unknown.
pub fn totals(tab: BrowserTab) -> List<Text> { read_pattern(tab, ".totals dt + dd") }

// These are the number of cuts, and the longest, in a diary with under 24 known hours.
pub fn cuts(tab: BrowserTab) -> List<Text> { read_pattern(tab, ".facts dt + dd")[1..] }

// Reads what each size of battery saves, from the smallest up.
pub fn savings(tab: BrowserTab) -> List<Text> { tab.texts(css(".saved b")) }

pub fn appliance_rows(tab: BrowserTab) -> List<Text> { tab.texts(css(".appliances li")) }

// This selects one hour of an HoursChart.
pub fn box(row: Int, at: Int) -> Text { "[data-row='{row}'] [data-hour='{at}']" }

// Reads a bar back, as the class and the size of each piece in it, such as "grid 25%".
pub fn pieces(tab: BrowserTab, bar: Str) -> List<Text> {
  List.filled_by(tab.count(css("{bar} > *")), index => {
    piece = css("{bar} > :nth-child({index + 1})")
    kind = (tab.attribute(piece, "class") else "").cut_text("is-").1 else ""
    size = (tab.attribute(piece, "style") else "").cut(':').1 else ""
    "{kind} {size.replace(";", "").trim()}"
  })
}

pub fn strip(tab: BrowserTab, date: Str) -> List<Text> {
  pieces(tab, "[aria-label='{date}'] .strip")
}
