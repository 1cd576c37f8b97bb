import ./helpers { monday, noon }

fn from_memory(from: Minute, to: Minute) -> Stretch {
  Stretch { from, to, state: :grid, is_rough: true }
}

fn last_hour() -> Draft { Draft(from_memory(noon - 60, noon)) }

test "each mistake has its own problem" {
  expect last_hour().entry(noon) == from_memory(noon - 60, noon)
  expect last_hour().problem(noon - 1) == Problem.in_the_future
  expect last_hour().problem(noon + 366 * day) == Problem.too_long_ago
  expect Draft { ..last_hour(), state: none }.problem(noon) == Problem.no_state
  expect Draft { ..last_hour(), from_time: none }.problem(noon) == Problem.no_start
  expect Draft { ..last_hour(), to_date: none }.problem(noon) == Problem.no_end
  expect Draft { ..last_hour(), to_time: time_of(noon - 60) }.problem(noon) == Problem.backwards
}

test "what's still going ends now, whatever end was typed" {
  draft = Draft { ..last_hour(), to_date: none, tick: :on }
  expect draft.entry(noon + 7) == from_memory(noon - 60, noon + 7)
}

test "the tick that the form opens with lasts only while its entry runs" {
  draft = Draft(from_memory(noon - 60, noon), is_running: true)
  expect draft.entry(noon + 7, is_running: true) == from_memory(noon - 60, noon + 7)
  expect draft.entry(noon + 7, is_running: false) == from_memory(noon - 60, noon)
}

test "a night runs into the next day, even when it's moved" {
  var draft = last_hour()
  draft.choose(:night, noon)
  draft.move_to(date_of(noon - 2 * day))
  expect draft.entry(noon) == from_memory(noon - 37 * hour, noon - 30 * hour)
}

test "a part of the day that isn't over stops at now" {
  var draft = last_hour()
  draft.choose(:afternoon, noon + 90)
  expect draft.entry(noon + 90) == from_memory(noon, noon + 90)
}

test "a part that begins in this very minute is today's, and has no length yet" {
  var draft = last_hour()
  draft.choose(:afternoon, noon)
  expect draft.from_date == date_of(noon) and draft.problem(noon) == Problem.backwards
}

test "the parts of a day follow each other all the way round the clock" {
  for i, part in PartOfDay.all { expect part.to % 24 == PartOfDay.all[(i + 1) % 4].from }
}

type TimeToday = Int where 0 <= it < day

test "whatever was pressed before, a part is the latest one to have begun" (
  at: TimeToday,
  pressed: List<PartOfDay>,
) {
  now = monday + at
  var draft = Draft(from_memory(monday, monday + 1))
  for part in pressed {
    draft.choose(part, now)
    var began = now
    while began % day != part.from * hour { began -= 1 }
    expect minute_typed(draft.from_date, draft.from_time) == began
    expect minute_typed(draft.to_date, draft.to_time)
      == min(now, began + (part.to - part.from) * hour)
  }
}
