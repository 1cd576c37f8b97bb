// The week's load, with a row for each weekday and a bar for each hour.
import ../rules/load { week_of_loads }
import ../rules/pattern { HourOfDay, Weekday }
import ../rules/setup { Setup }
import ../rules/words
import ./legend { HourAxis }

pub view LoadChart(setup: Setup) {
  var chosen_day: Weekday = 0
  var chosen_hour: HourOfDay = 20

  live loads = week_of_loads(setup)
  live peak = @loads.max() else 0
  live hours_over = @loads.count(load => setup.is_too_much(load))
  live chosen_load = @loads[@chosen_day * 24 + @chosen_hour]

  fn choose(weekday: Int, hour: Int) {
    @chosen_day = weekday.clamp(0, 6)
    @chosen_hour = hour.clamp(0, 23)
  }

  <section class="card stack load-chart">
    <hgroup>
      <h2>"The week’s load"</h2>
      <p>"Each bar is one hour, and the tallest is {words.watts(@peak)}. Tap one to read it."</p>
    </hgroup>
    <div
      class="hours"
      role="group"
      aria-label="The load in each hour of the week. The arrow keys choose one."
      tabindex="0"
      on.keydown.left.prevent={choose(@chosen_day, @chosen_hour - 1)}
      on.keydown.right.prevent={choose(@chosen_day, @chosen_hour + 1)}
      on.keydown.up.prevent={choose(@chosen_day - 1, @chosen_hour)}
      on.keydown.down.prevent={choose(@chosen_day + 1, @chosen_hour)}
    >
      <span></span>
      <HourAxis/>
      for weekday in 0..7 {
        <b>{words.weekdays[weekday].first_bytes(3)}</b>
        <div class="bars" data-day={weekday}>
          for hour in 0..24 {
            load = @loads[weekday * 24 + hour]
            <div
              class="hour"
              role="presentation"
              class.chosen={weekday == @chosen_day and hour == @chosen_hour}
              data-hour={hour}
              on.click={choose(weekday, hour)}
            >
              if load > 0 {
                <i
                  class={if setup.is_too_much(load) { "over" } else { "within" }}
                  style.height="{load * 100 / @peak}%"
                ></i>
              }
            </div>
          }
          if setup.inverter is some(most) and most < @peak {
            <span class="limit" style.bottom="{most * 100 / @peak}%"></span>
          }
        </div>
      }
    </div>
    <p class="legend reading" role="status">
      <b>
        "{words.weekdays[@chosen_day]}s, "
        "{words.hour_of_day(@chosen_hour)} to {words.hour_of_day(@chosen_hour + 1)}"
      </b>
      <span>
        {words.watts(@chosen_load)}
        if setup.is_too_much(@chosen_load) { ", too much for the inverter" }
      </span>
    </p>
    if setup.inverter is some(most) {
      <p class="legend overload">
        <span>
          <i class="swatch over"></i>
          "Over the inverter’s {words.watts(most)} for {@hours_over.with_noun("hour", "hours")} a week"
        </span>
      </p>
    }
  </section>
}
