import test_tabs { css, open_tab }

with test_tabs

test "the example can be read but not changed, and leaves the diary empty" {
  tab = open_tab("/")
  tab.click("See an example")
  expect tab.is_visible("This is a made-up example.") and tab.count(css(".days .is-generator")) > 3
  expect not tab.is_visible("Light on") and not tab.is_visible("Fill in missed time")
  expect tab.count(css(".strip button:enabled, tbody button")) == 0
  tab.click("Back to my diary")
  expect tab.is_visible("Light on") and tab.is_visible("Fill in missed time")
  expect tab.stored(:unsent, "diary") is none
}
