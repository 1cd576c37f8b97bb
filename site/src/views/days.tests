import test_tabs { open_tab }
import ./pages { come_back_after, open_with, strip, weekend }

with test_tabs

test "each day's strip has its stretches, cut at midnight, and today's stops at now" {
  tab = open_with(weekend)
  expect strip(tab, "Fri 26 Feb") == ["unknown 100%"]
  expect strip(tab, "Sat 27 Feb")
    == ["grid 25%", "no_power 12.5%", "unknown 37.5%", "generator 25%"]
  expect strip(tab, "Sun 28 Feb")
    == ["generator 12.5%", "grid 62.5%", "no_power 3.125%", "generator 18.75%", "both 3.125%"]
  expect strip(tab, "Mon 1 Mar") == ["grid 37.5%"]
}

test "a forgotten tap is drawn as unknown, and not as a cut" {
  var tab = open_tab("/")
  tab.click("Light off")
  tab = come_back_after(tab, 6h)
  expect strip(tab, "Mon 1 Mar") == ["unknown 37.5%", "no_power 25%"]
  tab = come_back_after(tab, 15h)
  expect strip(tab, "Mon 1 Mar") == ["unknown 100%"]
  expect strip(tab, "Tue 2 Mar") == ["unknown 25%"]
}

test "the weeks go back as far as the diary does" {
  tab = open_with([(:generator, 6 * 60), (:grid, (6 * 24 + 9) * 60)])
  expect tab.is_visible("23 Feb – 1 Mar") and tab.is_disabled("Later week")
  tab.click("Earlier week")
  expect tab.is_visible("16 Feb – 22 Feb") and tab.is_disabled("Earlier week")
  expect strip(tab, "Mon 22 Feb") == ["unknown 75%", "generator 25%"]
}
