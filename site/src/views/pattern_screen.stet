import ../shown
import ./report { Report }
import ./summary { Summary }

pub view PatternScreen() {
  <Report title="How the power has been">
    <Summary history={shown.history}/>
  </Report>
}
