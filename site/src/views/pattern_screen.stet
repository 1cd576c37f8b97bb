import ../rules/pattern { pattern_of }
import ../shown
import ./hour_grid { HourGrid }
import ./report { Report }
import ./summary { Summary }
import ./weekdays { Weekdays }

pub view PatternScreen() {
  live weekly = pattern_of(shown.history)

  <Report title="How the power has been">
    <Summary history={shown.history}/>
    <HourGrid pattern={@weekly}/>
    <Weekdays pattern={@weekly}/>
  </Report>
}
