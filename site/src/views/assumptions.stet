// The fields for the replay's assumptions.
import ../rules/load { highest_load_in_a_cut }
import ../rules/setup { Chemistry, Watts, inverter_efficiency_percent, read_watts }
import ../rules/words
import ../settings
import ../shown
import ./appliances { Appliances }

table Household | label: Str        | load: Watts {
  small         | "Lights and fans" | 200
  usual         | "+ TV and fridge" | 450
  large         | "+ one AC"        | 1500
}

pub view Assumptions() {
  <section class="card stack assumptions">
    <h2>"The house and the equipment"</h2>
    <div class="segmented kinds" role="group" aria-label="Kind of load">
      for is_list in [false, true] {
        <button
          aria-pressed={settings.setup.uses_appliances == is_list}
          on.click={settings.change(it => it.uses_appliances = is_list)}
        >
          if is_list { "Appliances" } else { "One steady load" }
        </button>
      }
    </div>
    if settings.setup.uses_appliances { <Appliances/> } else { <Load/> }
    <Inverter/>
    <Equipment/>
    <Habits/>
    <small class="muted">
      "Each battery starts empty, and rests through unknown time. "
      "{settings.setup.chemistry.usable_percent}% of its size is usable, "
      "and the inverter is {inverter_efficiency_percent}% efficient. "
      "The cost of charging isn’t counted."
    </small>
  </section>
}

view Load() {
  <label>
    "Load during a cut (W)"
    <input
      type="number"
      min="1"
      max="100000"
      value={settings.setup.load}
      on.change={settings.change(it => it.load = value)}
    />
  </label>
  <div class="row households">
    for household in Household.all {
      <button
        class="small"
        aria-pressed={settings.setup.load == household.load}
        on.click={settings.change(it => it.load = household.load)}
      >
        {household.label}
      </button>
    }
  </div>
}

view Inverter() {
  var is_refused = false

  live highest = highest_load_in_a_cut(shown.history, settings.setup)

  // A number field would pass off some slips as a blank, which takes the limit away.
  fn enter(typed: Str) {
    size = read_watts(typed)
    @is_refused = size is none and not typed.is_blank()
    if not @is_refused { settings.change(it => it.inverter = size) }
  }

  <div class="fields">
    <label>
      "Inverter (W)"
      <input
        inputmode="numeric"
        placeholder="No limit"
        value={settings.setup.inverter.map(it => "{it}") else ""}
        on.change={enter(value)}
      />
    </label>
    <dl class="figures highest">
      <div>
        <dt>"Highest load in a cut"</dt>
        <dd>
          if @highest is some(load) { {words.watts(load)} } else { "–" }
        </dd>
      </div>
    </dl>
  </div>
  if @is_refused {
    <p class="alert danger" role="alert">
      "The inverter is unchanged. Give a whole number of watts from 1 to 100,000, or leave it blank."
    </p>
  }
}

view Equipment() {
  <div class="fields">
    <label>
      "Battery type"
      <select
        value={settings.setup.chemistry}
        on.change={settings.change(it => it.chemistry = value)}
      >
        for chemistry in Chemistry.all {
          <option value={chemistry.name}>{chemistry.label}</option>
        }
      </select>
    </label>
    <label>
      "Charger (W)"
      <input
        type="number"
        min="1"
        max="100000"
        value={settings.setup.charger}
        on.change={settings.change(it => it.charger = value)}
      />
    </label>
    <label>
      "Fuel (₦ an hour)"
      <input
        type="number"
        min="0"
        max="1000000"
        value={settings.setup.fuel_cost_an_hour}
        on.change={settings.change(it => it.fuel_cost_an_hour = value)}
      />
    </label>
    <label>
      "Other size (kWh)"
      <input
        type="number"
        min="0.01"
        max="1000"
        step="0.01"
        value={settings.setup.other_size}
        on.change={settings.change(it => it.other_size = value)}
      />
    </label>
  </div>
}

view Habits() {
  <label>
    <input
      type="checkbox"
      checked={settings.setup.runs_in_every_cut}
      on.change={settings.change(it => it.runs_in_every_cut = checked)}
    />
    "Also use it when the generator was off"
  </label>
  <label>
    <input
      type="checkbox"
      checked={settings.setup.charges_from_generator}
      on.change={settings.change(it => it.charges_from_generator = checked)}
    />
    "Also charge it from the generator"
  </label>
}
