// Whose diary the page shows, and which part of it the pattern and the replay are about.
import router
import ./rules/clock { end_of_time, week }
import ./rules/example { example_until }
import ./rules/link
import ./rules/timeline { Timeline }
import ./store
import ./wall_clock

pub table Period | label: Str    | minutes: Size {
  week           | "7 days"      | week
  month          | "4 weeks"     | 4 * week
  everything     | "Whole diary" | end_of_time
}

// A diary that came from the address, and can only be read.
pub data Guest { title: Text, history: Timeline, is_real: Bool = true }

pub var period = Period.everything

pub live guest: Guest? = if router.fragment() == "example" {
  Guest {
    title: "This is a made-up example.",
    history: example_until(wall_clock.now),
    is_real: false,
  }
} else {
  link.decode(router.fragment())
    .map(sent => Guest { title: title_of(sent.name), history: sent.history })
}

pub live is_link_broken = @guest is none and link.begins_like_one(router.fragment())

pub live whole = @guest?.history else store.history
pub live history = @whole.between(max(@whole.from, @whole.to - @period.minutes), @whole.to)

pub fn choose(chosen: Period) { @period = chosen }

fn title_of(name: Str) -> Text {
  if name.is_empty() { "This diary was sent to you." } else { "This is {name}’s diary." }
}
