// The card where the customer taps.
import icons { Icon }
import ../rules/diary { Tap, trust_limit }
import ../rules/supply { State, Switch }
import ../rules/words
import ../store
import ../wall_clock
import ./scene { Scene }

const backdating_steps: [Size; 3] = [10, 30, 60]

table headline(state: State) -> Str {
  :grid      => "Light is on"
  :both      => "Light and generator on"
  :generator => "On the generator"
  :no_power  => "Light is off"
  :unknown   => "What’s on right now?"
}

// The switches take the question's place, so they wait a moment, in case this was a double tap.
action answer(is_same: Bool) {
  restart if running

  if is_same { store.vouch() } else { store.pause() }
  await sleep(500ms)
}

pub view Now() {
  live state = store.diary.state_now(wall_clock.now)

  <section class="card now" aria-label="Right now" tabindex="-1">
    <Scene state={@state}/>
    <div class="stack controls" class.settling={answer.running}>
      if store.diary.tap_in_question(wall_clock.now) is some(tap) {
        <LapsedQuestion tap={tap}/>
      } else {
        <Status state={@state}/>
        <Switches state={@state}/>
        if @state != :unknown { <Corrections/> }
        if store.diary.is_empty() {
          <p class="muted">
            "A diary of power cuts shows what a battery would save you. "
            <a href="#example">"See an example"</a>
          </p>
        }
      }
    </div>
  </section>
}

view Status(state: State) {
  live since = store.diary.changed_at(wall_clock.now)

  <hgroup>
    <h2 aria-live="polite">{headline(state)}</h2>
    <p>
      if state == :unknown {
        "Tap to start recording, and again at each change."
      } else {
        "Since {words.time_beside(@since, wall_clock.now)} · {words.length(wall_clock.now - @since)}"
      }
    </p>
  </hgroup>
}

// There's a button for each side of each switch, so that a double tap does no harm.
view Switches(state: State) {
  <div class="switches">
    for switch in Switch.all {
      next = switch.pressed_in(state)
      <button
        class="switch-{switch.name}"
        aria-pressed={next == state}
        disabled={next is none}
        on.click={store.press(switch)}
      >
        match switch {
          :light_on => <Icon name={icons.lightbulb}/>
          :light_off => <Icon name={icons.lightbulb_off}/>
          :generator_on => <Icon name={icons.fuel}/>
          :generator_off => <Icon name={icons.power_off}/>
        }
        {switch.label}
      </button>
    }
  </div>
}

view Corrections() {
  <div class="row late">
    <span class="muted">"Tapped late by"</span>
    for minutes in backdating_steps {
      <button
        class="small"
        aria-label="Tapped late by {words.length(minutes)}"
        disabled={store.diary.backdated(minutes, wall_clock.now) is none}
        on.click={store.backdate(minutes)}
      >
        {words.length(minutes)}
      </button>
    }
  </div>
  <div class="row late">
    <span class="muted">"Going out?"</span>
    <button class="small" on.click={store.pause()}>
      <Icon name={icons.pause}/>"Pause the diary"
    </button>
  </div>
}

view LapsedQuestion(tap: Tap) {
  <hgroup>
    <h2>"Has it stayed the same?"</h2>
    <p>"Your last tap said “{headline(tap.state)}”, on {words.date_and_time(tap.at)}."</p>
  </hgroup>
  <button class="primary" on.click={answer(true)}>"Yes, the whole time"</button>
  <button on.click={answer(false)}>"No, or I’m not sure"</button>
  <small class="muted">
    "After {words.length(trust_limit)} with no tap, the diary doesn’t guess. "
    "That time stays unknown unless you say yes, or fill it in."
  </small>
}
