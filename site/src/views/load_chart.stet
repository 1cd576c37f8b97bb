// The week's load, with a row for each weekday and a bar for each hour.
import ../rules/load { week_of_loads }
import ../rules/setup { Setup }
import ../rules/words
import ./hours_chart { HoursChart, weekday_rows }

pub view LoadChart(setup: Setup) {
  live loads = week_of_loads(setup)
  live peak = @loads.max() else 0
  live hours_over = @loads.count(load => setup.is_too_much(load))

  <section class="card stack load-chart">
    <hgroup>
      <h2>"The week’s load"</h2>
      <p>"Each bar is one hour, and the tallest is {words.watts(@peak)}. Tap one to read it."</p>
    </hgroup>
    <HoursChart label="The load in each hour of the week." rows={weekday_rows}>
      view cell(weekday, hour) {
        load = @loads[weekday * 24 + hour]

        if load > 0 {
          <i
            class="bar {if setup.is_too_much(load) { "over" } else { "within" }}"
            style.height="{load * 100 / @peak}%"
          ></i>
        }
      }
      view overlay() {
        if setup.inverter is some(most) and most < @peak {
          <span class="limit" style.bottom="{most * 100 / @peak}%"></span>
        }
      }
      view reading(weekday, hour) {
        load = @loads[weekday * 24 + hour]

        <span>
          {words.watts(load)}
          if setup.is_too_much(load) { ", too much for the inverter" }
        </span>
      }
    </HoursChart>
    if setup.inverter is some(most) {
      <p class="legend overload">
        <span>
          <i class="swatch over"></i>
          "Over the inverter’s {words.watts(most)} for {@hours_over.with_noun("hour", "hours")} a week"
        </span>
      </p>
    }
  </section>
}
