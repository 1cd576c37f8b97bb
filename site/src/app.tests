import test_tabs { css }
import ./views/pages { open_with, weekend }

with test_tabs

test "every screen fits a small phone" {
  tab = open_with(weekend)
  tab.resize(320, 640)
  for each_screen in Screen.all {
    tab.click(each_screen.label)
    expect not tab.overflows_horizontally(css("html"))
  }
}

test "nothing that's clicked or typed at random makes the page panic" {
  set_time_limit(3m)
  open_with(weekend).run_random_steps(150)
}
