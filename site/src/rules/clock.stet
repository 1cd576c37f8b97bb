// The diary keeps the time on the wall clock, as a paper one would. So it reads the same wherever
// it's opened, and every day has 24 hours.

pub const hour = 60
pub const day = 24 * hour
pub const week = 7 * day

// This is the start of the year 2200, where the diary's calendar stops.
pub const end_of_time = 84_006 * day

// A minute on the wall clock, counted from the start of 1970.
pub type Minute = Int where 0 <= it <= end_of_time

pub const hours_in_week = 7 * 24

// Returns which hour of the week a minute is in, where 0 begins at midnight on Monday morning.
pub fn hour_of_week(minute: Minute) -> Size {
  // 1970 began on a Thursday.
  (minute / hour + 3 * 24) % hours_in_week
}
