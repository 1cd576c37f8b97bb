// The present minute, kept up to date.
import locale
import ./rules/clock { Minute, end_of_time }

// This is a port so that a test can move the time on while the page's timers stand still.
pub port Phone {
  now() -> Moment
}

pub data RealPhone {}

pub RealPhone is Phone {
  fn now(self) -> Moment { Clock.now() }
}

pub var now = read_clock()

fn read_clock() -> Minute {
  moment = Phone.now()
  local = moment + (locale.utc_offset(moment) else 0s)
  (local.seconds() / 60).clamp(0, end_of_time)
}

// A sleeping phone stops its timers, so whatever writes a time down reads the clock afresh.
pub fn refresh() -> ignorable Minute {
  @now = read_clock()
  @now
}

task tick {
  loop {
    await sleep(Clock.now().round_down(1m) + 1m - Clock.now())
    refresh()
  }
}

task catch_up_on_waking {
  loop {
    await Window.wait_for(["visibilitychange", "focus"])
    refresh()
  }
}
