import test_tabs { css }
import ./rules/helpers { house, listing }
import ./rules/supply { State }
import ./views/pages { open_battery, open_with, weekend }

with test_tabs

test "every screen fits a small phone" {
  tab = open_with(weekend)
  tab.resize(320, 640)
  for each_screen in Screen.all {
    tab.click(each_screen.label)
    expect not tab.overflows_horizontally(css("html"))
  }
}

test "nothing that's clicked or typed at random makes the page panic" {
  set_time_limit(3m)
  open_with(weekend).run_random_steps(150)
}

test "nor does anything that's done at random to a list of appliances" {
  set_time_limit(3m)
  tab = open_battery(setup: listing(house))
  tab.run_random_steps(80)
}

test "each tooltip is reached by Tab, or is about a stretch that Entries lists" {
  tab = open_with(weekend)
  listed = State.all.map(it => "[data-tip^='{it.label},']").join(", ")
  for each_screen in Screen.all {
    tab.click(each_screen.label)
    expect tab.count(css("[data-tip]:not([tabindex='0'], {listed})")) == 0
  }
}

test "the warning that a change isn't saved is in view on a phone, and moves no switch" {
  tab = open_with(weekend)
  tab.resize(320, 640)
  tab.click("Light on")
  switches = tab.bounding_box(css(".switches"))
  tab.set_storage_full(true)
  tab.click("Light off")
  expect tab.bounding_box(css(".switches")) == switches
  tab.click("Generator on")
  tab.click("Undo")
  warning = tab.bounding_box(css(".unsaved"))
  expect warning.y >= 0.0 and warning.y + warning.height <= 640.0
  expect not warning.overlaps(tab.bounding_box(css("[data-kind=info]")))
}
