// How times and amounts are written on the page.
import time
import ./clock { Minute, date_of, day, hour, start_of_day }

pub const weekdays: [Str; 7] = [
  "Monday", "Tuesday", "Wednesday", "Thursday", "Friday", "Saturday", "Sunday",
]

pub fn length(minutes: Int) -> Text {
  match (minutes / hour, minutes % hour) {
    (0, rest) => "{rest} min"
    (whole, 0) => "{whole.with_commas()} h"
    (whole, rest) => "{whole.with_commas()} h {rest} min"
  }
}

pub fn hour_of_day(number: Int) -> Text { "{on_the_dial(number)} {half_of_day(number)}" }

pub fn clock_time(minute: Minute) -> Text {
  number = minute / hour
  "{on_the_dial(number)}:{(minute % hour).zero_pad(2)} {half_of_day(number)}"
}

fn on_the_dial(hours: Int) -> Int { (hours + 11) % 12 + 1 }

fn half_of_day(hours: Int) -> Str {
  if hours % 24 < 12 { "am" } else { "pm" }
}

// Monday is 0.
pub fn short_weekday(number: Int) -> Text { weekdays[number].first_bytes(3) }

pub fn weekday(minute: Minute) -> Text { short_weekday(date_of(minute).weekday() - 1) }

pub fn day_and_month(minute: Minute) -> Text {
  on = date_of(minute)
  "{on.day} {time.month_names[on.month - 1].first_bytes(3)}"
}

pub fn date(minute: Minute) -> Text { "{weekday(minute)} {day_and_month(minute)}" }

pub fn date_and_time(minute: Minute) -> Text { "{date(minute)}, {clock_time(minute)}" }

// Leaves the date out if it's the same as that of `beside`.
pub fn time_beside(minute: Minute, beside: Minute) -> Text {
  if minute / day == beside / day { clock_time(minute) } else { date_and_time(minute) }
}

pub fn span(from: Minute, to: Minute) -> Text { "{date_and_time(from)} to {time_beside(to, from)}" }

// Rounds to a whole percent, but never so far that a little reads as none, or most as all.
pub fn percent(part: Int, whole: Int) -> Text {
  if part == 0 { return "0%" }
  match (part * 100 + whole / 2) / whole {
    0 => "<1%"
    100 if part < whole => ">99%"
    rounded => "{rounded}%"
  }
}

pub fn kilowatt_hours(watt_hours: Int) -> Text {
  decimals = if watt_hours % 1000 == 0 { 0 } else if watt_hours % 100 == 0 { 1 } else { 2 }
  "{(F64(watt_hours) / 1000.0).to_fixed(decimals)} kWh"
}

pub fn watts(amount: Int) -> Text { "{amount.with_commas()} W" }

pub fn naira(amount: Int) -> Text { "₦{amount.with_commas()}" }

expect [0, 59, 60, 61, 60_000].map(length) == ["0 min", "59 min", "1 h", "1 h 1 min", "1,000 h"]
expect [0, 11, 12, 13, 24].map(hour_of_day) == ["12 am", "11 am", "12 pm", "1 pm", "12 am"]
expect time_beside(5, 1439) == "12:05 am" and time_beside(725, 1440) == "Thu 1 Jan, 12:05 pm"
expect [0, 1, 125, 999, 1000].map(it => percent(it, 1000)) == ["0%", "<1%", "13%", ">99%", "100%"]
expect [1000, 2500, 5120, 10_000].map(kilowatt_hours) == ["1 kWh", "2.5 kWh", "5.12 kWh", "10 kWh"]
