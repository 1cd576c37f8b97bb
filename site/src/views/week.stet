// Seven days of a history, one above the other, with buttons to go back through the weeks.
import icons { Icon }
import ../rules/clock { Minute, day, start_of_day, week }
import ../rules/timeline { Timeline }
import ../rules/words
import ./legend { HourAxis }

// `strip` draws one day, given the midnight that begins it. That may be before the history.
pub view Week(title: Str, history: Timeline, strip: view(Minute)) {
  var weeks_back = 0

  live newest_day = start_of_day(max(history.from, history.to - 1))
  live most_weeks_back = (@newest_day - start_of_day(history.from)) / week

  // The history may have become shorter since the person went back.
  live shown_week = min(@weeks_back, @most_weeks_back)
  live last_day = @newest_day - @shown_week * week
  live first_day = max(0, @last_day - 6 * day)

  <header>
    <h2>{title}</h2>
    <div class="row pager">
      <button
        class="ghost icon"
        aria-label="Earlier week"
        disabled={@shown_week == @most_weeks_back}
        on.click={@weeks_back = @shown_week + 1}
      >
        <Icon name={icons.chevron_left}/>
      </button>
      <span>"{words.day_and_month(@first_day)} – {words.day_and_month(@last_day)}"</span>
      <button
        class="ghost icon"
        aria-label="Later week"
        disabled={@shown_week == 0}
        on.click={@weeks_back = @shown_week - 1}
      >
        <Icon name={icons.chevron_right}/>
      </button>
    </div>
  </header>
  <div class="week">
    <div class="day"><span></span><HourAxis/></div>
    for midnight in @first_day..=@last_day by day {
      <div class="day" role="group" aria-label={words.date(midnight)}>
        <span class="day-name">
          <b>{words.weekday(midnight)}</b>
          <small>{words.day_and_month(midnight)}</small>
        </span>
        <div>strip(midnight)</div>
      </div>
    }
  </div>
}

// How far across its day's strip a length of time reaches.
pub fn percent_of_day(minutes: Int) -> F64 { F64(minutes) * 100.0 / F64(day) }

// Names a piece of a strip, for its tooltip and for a screen reader.
pub fn describe(what: Str, from: Minute, to: Minute) -> Text {
  "{what}, {words.clock_time(from)} to {words.clock_time(to)}"
}
