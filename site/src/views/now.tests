import test_tabs { css, open_blank_tab, open_tab, role, wait }
import ./pages { come_back_after, open_with, status, totals }

with test_tabs

test "each tap changes one switch, and the card says since when" {
  tab = open_tab("/")
  expect tab.is_disabled("Generator off")
  tab.click("Light off")
  wait(10m)
  expect status(tab) == ["Light is off", "Since 9:00 am · 10 min"]
  tab.click("Generator on")
  wait(65m)
  expect status(tab) == ["On the generator", "Since 9:10 am · 1 h 5 min"]
  expect tab.texts(css(".now [aria-pressed=true]")) == ["Light off", "Generator on"]
  tab.click("Light on")
  expect status(tab) == ["Light and generator on", "Since 10:15 am · 0 min"]
  tab.click("Generator off")
  tab.reload()
  expect status(tab) == ["Light is on", "Since 10:15 am · 0 min"]
}

test "times are the device's own" {
  tab = open_blank_tab()
  tab.set_time_zone("Africa/Lagos")
  tab.visit("/")
  tab.click("Light on")
  expect status(tab) == ["Light is on", "Since 10:00 am · 0 min"]
}

test "a double tap counts once, and one Undo takes it back" {
  tab = open_tab("/")
  tab.click("Light on")
  wait(20m)
  tab.double_click("Light off")
  expect status(tab)[0] == "Light is off"
  tab.click("Undo")
  expect status(tab) == ["Light is on", "Since 9:00 am · 20 min"]
}

test "a late tap is moved back, as far as there's room" {
  tab = open_tab("/")
  tab.click("Light on")
  wait(45m)
  tab.click("Light off")
  expect tab.is_disabled("Tapped late by 1 h")
  tab.click("Tapped late by 30 min")
  expect status(tab) == ["Light is off", "Since 9:15 am · 30 min"]
}

test "after twelve hours the page asks, and a yes keeps the time" {
  var tab = open_tab("/")
  tab.click("Light off")
  tab = come_back_after(tab, 12h)
  expect status(tab) == ["Light is off", "Since 9:00 am · 12 h"]
  tab = come_back_after(tab, 4h)
  expect status(tab)[1] == "Your last tap said “Light is off”, on Mon 1 Mar, 9:00 am."
  tab.click("No, or I’m not sure")
  expect status(tab)[0] == "What’s on right now?"
  tab.click("Undo")
  tab.click("Yes, the whole time")
  expect status(tab) == ["Light is off", "Since Mon 1 Mar, 9:00 am · 16 h"]
}

test "a tap that's just 72 hours old is still asked about" {
  var tab = open_with([(:grid, 60)])
  tab.click("Light off")
  tab = come_back_after(tab, 72h)
  expect status(tab)[0] == "Has it stayed the same?"
  tab.click("Yes, the whole time")
  expect totals(tab) == ["1 h", "0 min", "72 h", "0 min"]
}

test "a minute later there's no yes, and the gap has to be filled in" {
  var tab = open_with([(:grid, 60)])
  tab.click("Light off")
  tab = come_back_after(tab, 72h + 1m)
  expect status(tab)[0] == "What’s on right now?" and not tab.is_visible("Yes, the whole time")
  expect totals(tab) == ["1 h", "0 min", "0 min", "72 h 1 min"]
  tab.click("Fill in Mon 1 Mar, 9:00 am")
  tab.click(role(:radio, "No power"))
  tab.type("Until about", "09:00")
  tab.click("Save")
  expect totals(tab) == ["1 h", "0 min", "72 h", "1 min"]
}

test "two tabs keep one diary, and neither can undo the other's tap" {
  (first, second) = (open_tab("/"), open_tab("/"))
  first.click("Light on")
  second.click("Generator on")
  expect status(first)[0] == "Light and generator on"
  expect first.is_disabled("Undo") and second.is_enabled("Undo")
}

test "a saved diary that can't be read is reported" {
  tab = open_tab("/")
  tab.store(:unsent, "diary", "rubbish")
  tab.reload()
  expect tab.has_text(css(".alert"), "can’t be read")
}

test "the picture follows the switches" {
  tab = open_tab("/")
  tab.click("Generator on")
  expect tab.count(css(".scene.has-generator:not(.has-grid)")) == 1
  tab.click("Light on")
  tab.click("Generator off")
  expect tab.count(css(".scene.has-grid:not(.has-generator)")) == 1
  tab.click("Pause the diary")
  expect tab.count(css(".scene.undecided:not(.has-grid)")) == 1
}

test "a double click on the answer doesn't press the switch that takes its place" {
  var tab = open_tab("/")
  tab.click("Light off")
  tab = come_back_after(tab, 13h)
  tab.point_at("Yes, the whole time", 40.0, 20.0)
  for _ in 0..2 {
    tab.pointer_down()
    tab.pointer_up()
  }

  expect status(tab) == ["Light is off", "Since 9:00 am · 13 h"]
}

test "each step back adds its own length, and Undo takes them back one at a time" {
  tab = open_tab("/")
  tab.click("Light off")
  for step in ["10 min", "30 min", "1 h"] { tab.click("Tapped late by {step}") }
  for since in ["7:20 am · 1 h 40 min", "8:20 am · 40 min", "8:50 am · 10 min", "9:00 am · 0 min"] {
    expect status(tab) == ["Light is off", "Since {since}"]
    tab.click("Undo")
  }

  expect status(tab)[0] == "What’s on right now?" and tab.is_disabled("Undo")
}

test "a tap soon after a yes can be moved back into the time that was vouched for" {
  var tab = open_tab("/")
  tab.click("Light off")
  tab = come_back_after(tab, 13h)
  tab.click("Yes, the whole time")
  wait(2m)
  tab.click("Light on")
  expect tab.is_enabled("Tapped late by 10 min")
  tab.click("Tapped late by 10 min")
  expect status(tab) == ["Light is on", "Since 9:52 pm · 10 min"]
}
