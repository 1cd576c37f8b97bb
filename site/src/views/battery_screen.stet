// What a battery of each size would have saved.
import ../rules/clock { week }
import ../rules/replay { Reason, Replay, best_fit, replay_with }
import ../rules/setup { WattHours }
import ../rules/totals { Totals, totals_of }
import ../rules/words
import ../settings
import ../shown
import ./assumptions { Assumptions }
import ./load_chart { LoadChart }
import ./replay_week { ReplayWeek }
import ./report { Report }

pub view BatteryScreen() {
  var picked: WattHours? = none

  live counted = totals_of(shown.history)
  live replays =
    settings.setup.sizes().map(size => replay_with(size, settings.setup, shown.history))
  live best = best_fit(@replays)
  live chosen = @replays.first_where(it => it.size == @picked)
    else @replays.first_where(it => it.size == @best)
    else @replays[0]

  <Report title="What a battery would have saved">
    if @counted.known() < week {
      <p class="alert warning">
        "Only {words.length(@counted.known())} is known. Record a week or more before you rely on this."
      </p>
    }
    <div class="sidebar-layout">
      <section class="card stack">
        <hgroup>
          <h2>"Generator hours saved"</h2>
          <p class="verdict">{verdict(@counted.generator, @best)}</p>
        </hgroup>
        <div class="sizes">
          for replay in @replays key replay.size {
            <SizeBar
              replay={replay}
              generator={@counted.generator}
              is_best={replay.size == @best}
              aria-pressed={replay.size == @chosen.size}
              on.click={@picked = replay.size}
            />
          }
        </div>
      </section>
      <Assumptions/>
      if settings.setup.uses_appliances { <LoadChart setup={settings.setup}/> }
    </div>
    <section class="card stack outcome">
      <h2>"With a {words.kilowatt_hours(@chosen.size)} battery"</h2>
      <Outcome replay={@chosen} counted={@counted}/>
      <Reasons replay={@chosen}/>
    </section>
    <ReplayWeek history={shown.history} replay={@chosen} setup={settings.setup}/>
  </Report>
}

fn verdict(generator: Int, best: WattHours?) -> Text {
  if generator == 0 {
    return "The generator didn’t run in this period, so there’s nothing to save."
  }

  ran = "The generator ran for {words.length(generator)}."
  size = best else return "{ran} No battery here would have saved any of that."
  "{ran} A {words.kilowatt_hours(size)} battery is the smallest here that saves at least 90% of what the best one does."
}

view SizeBar(replay: Replay, generator: Int, is_best: Bool, ...button) {
  live saved = replay.saved()

  <button class="plain size" data-size={replay.size} ...>
    <span class="name">
      <b>{words.kilowatt_hours(replay.size)}</b>
      if is_best { <span class="badge success">"Best fit"</span> }
    </span>
    <span class="strip">
      <span class="is-battery" style.flex-grow={@saved}></span>
      <span class="is-generator" style.flex-grow={generator - @saved}></span>
    </span>
    <span class="saved">
      <b>{words.length(@saved)}</b>" "<small>{words.percent(@saved, generator)}</small>
    </span>
  </button>
}

view Outcome(replay: Replay, counted: Totals) {
  live saved = replay.saved()

  <dl class="figures">
    <div>
      <dt>"Generator time saved"</dt>
      <dd>{words.length(@saved)}</dd>
      <dd>"Of {words.length(counted.generator)}"</dd>
    </div>
    <div>
      <dt>"Generator time left"</dt>
      <dd>{words.length(counted.generator - @saved)}</dd>
    </div>
    <div>
      <dt>"Dark hours lit"</dt>
      <dd>{words.length(replay.lit())}</dd>
      <dd>"Of {words.length(counted.no_power)}"</dd>
    </div>
    <div>
      <dt>"Fuel saved"</dt>
      <dd>{words.naira(settings.setup.fuel_cost(@saved))}</dd>
      <MonthlySaving saved={@saved} counted={counted}/>
    </div>
  </dl>
}

// The diary can't tell what happened in unknown time, so there are two sums.
view MonthlySaving(saved: Size, counted: Totals) {
  spread = counted.saved_per_month(saved) else return
  scaled_up = counted.saved_per_known_month(saved) else return
  (sum, scaled_up_sum) = (settings.setup.fuel_cost(spread), settings.setup.fuel_cost(scaled_up))

  <dd>"About {words.naira(sum)} a month"</dd>
  if scaled_up_sum != sum {
    <dd>"Or {words.naira(scaled_up_sum)}, if the unknown time was like the rest"</dd>
  }
}

view Reasons(replay: Replay) {
  <h3>"Generator time left, by reason"</h3>
  <ul class="reasons">
    for reason in Reason.all {
      minutes = replay.left(reason, settings.setup)
      <li class.muted={minutes == 0}>
        <span>{reason.label}</span>" "<b>{words.length(minutes)}</b>
      </li>
    }
  </ul>
}
