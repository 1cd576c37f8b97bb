// The diary keeps the time on the wall clock, as a paper one would. So it reads the same wherever
// it's opened, and every day has 24 hours.
import time

pub const hour = 60
pub const day = 24 * hour
pub const week = 7 * day

// This is the start of the year 2200, where the diary's calendar stops.
pub const end_of_time = 84_006 * day

// A minute on the wall clock, counted from the start of 1970.
pub type Minute = Int where 0 <= it <= end_of_time

pub const hours_in_week = 7 * 24

// Returns which hour of the week a minute is in, where 0 begins at midnight on Monday morning.
pub fn hour_of_week(minute: Minute) -> Size {
  claim result == (date_of(minute).weekday() - 1) * 24 + time_of(minute).hour

  // 1970 began on a Thursday.
  (minute / hour + 3 * 24) % hours_in_week
}

pub fn start_of_day(minute: Minute) -> Minute { minute - minute % day }

pub fn date_of(minute: Minute) -> time.Date { time.Date.from_day_number(minute / day) }

pub fn time_of(minute: Minute) -> time.TimeOfDay {
  time.TimeOfDay { hour: minute % day / hour, minute: minute % hour, second: 0, ms: 0 }
}

// Returns none for a date that's outside the diary's calendar.
pub fn minute_at(date: time.Date, at: time.TimeOfDay) -> Minute? {
  Minute.of(date.day_number() * day + at.hour * hour + at.minute)
}

test "a minute reads back from its date and time" (minute: Minute) {
  expect minute_at(date_of(minute), time_of(minute)) == minute
}
