// One line of the list of what the house runs, and when it's on.
import json { Json }
import ./pattern { HourOfDay, Weekday }

pub type Name = Text where not it.is_blank(), "Give it a name."
pub type ApplianceWatts = Int where 1 <= it <= 10_000, "Give from 1 to 10,000 watts."
pub type HowMany = Int where 1 <= it <= 50, "Give a number from 1 to 50."

pub table Days | label: Str {
  every_day    | "Every day"
  weekdays     | "Monday to Friday"
  weekend      | "Saturday and Sunday"
}

pub Days is Json

table includes(days: Days, weekday: Weekday) -> Bool {
  :every_day | _     => true
  :weekdays  | 0..=4 => true
  :weekend   | 5..=6 => true
  _          | _     => false
}

// If `from` and `until` are the same hour, it's on for 24 hours.
pub data Appliance {
  name: Name,
  watts: ApplianceWatts,
  count: HowMany = 1,
  from: HourOfDay = 0,
  until: HourOfDay = 0,
  days: Days = :every_day,
  is_ticked: Bool = true,
}

pub Appliance is Json

// Whether an hour is in the run that began on this day. Both count from midnight on Monday morning.
spec fn Appliance.runs_in(self, day: Int, hour: Int) -> Bool {
  is_weekend = day == -1 or day >= 5
  is_its_day = @days == :every_day or (@days == :weekend) == is_weekend
  end = if @from < @until { @until } else { @until + 24 }
  is_its_day and day * 24 + @from <= hour < day * 24 + end
}

// What it takes in an hour of the week. Hours past midnight belong to the day when they began.
pub spec fn Appliance.takes(self, hour: Int) -> Int {
  is_on = @runs_in(hour / 24, hour) or @runs_in(hour / 24 - 1, hour)
  if @is_ticked and is_on { @watts * @count } else { 0 }
}

pub fn Appliance.load_in(self, hour_of_week: Size) -> Size {
  require hour_of_week < 7 * 24
  claim result == @takes(hour_of_week)

  (weekday, hour) = (hour_of_week / 24, hour_of_week % 24)
  is_in_hours = if @from < @until { @from <= hour < @until } else { hour >= @from or hour < @until }
  began_on = if hour < @from { (weekday + 6) % 7 } else { weekday }
  if @is_ticked and is_in_hours and includes(@days, began_on) { @watts * @count } else { 0 }
}
