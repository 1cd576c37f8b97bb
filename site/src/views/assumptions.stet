// The replay's assumptions. They belong to the device, so they apply to any diary that it shows.
import storage
import ../rules/setup { Chemistry, Setup, Watts, inverter_efficiency_percent }

table Household | label: Str        | load: Watts {
  small         | "Lights and fans" | 200
  usual         | "+ TV and fridge" | 450
  large         | "+ one AC"        | 1500
}

live slot = storage.slot("setup", Setup {})

pub live setup = @slot.value

pub view Assumptions() {
  <section class="card stack assumptions">
    <h2>"The house and the equipment"</h2>
    <Load/>
    <Equipment/>
    <Habits/>
    <small class="muted">
      "Each battery starts empty, and rests through unknown time. "
      "{@setup.chemistry.usable_percent}% of its size is usable, "
      "and the inverter is {inverter_efficiency_percent}% efficient. "
      "The cost of charging isn’t counted."
    </small>
  </section>
}

view Load() {
  <label>
    "Load during a cut (W)"
    <input
      type="number"
      min="1"
      max="100000"
      value={@setup.load}
      on.change={@slot.change(it => it.load = value)}
    />
  </label>
  <div class="row households">
    for household in Household.all {
      <button
        class="small"
        aria-pressed={@setup.load == household.load}
        on.click={@slot.change(it => it.load = household.load)}
      >
        {household.label}
      </button>
    }
  </div>
}

view Equipment() {
  <div class="fields">
    <label>
      "Battery type"
      <select value={@setup.chemistry} on.change={@slot.change(it => it.chemistry = value)}>
        for chemistry in Chemistry.all {
          <option value={chemistry.name}>{chemistry.label}</option>
        }
      </select>
    </label>
    <label>
      "Charger (W)"
      <input
        type="number"
        min="1"
        max="100000"
        value={@setup.charger}
        on.change={@slot.change(it => it.charger = value)}
      />
    </label>
    <label>
      "Fuel (₦ an hour)"
      <input
        type="number"
        min="0"
        max="1000000"
        value={@setup.fuel_cost_an_hour}
        on.change={@slot.change(it => it.fuel_cost_an_hour = value)}
      />
    </label>
    <label>
      "Other size (kWh)"
      <input
        type="number"
        min="0.01"
        max="1000"
        step="0.01"
        value={@setup.other_size}
        on.change={@slot.change(it => it.other_size = value)}
      />
    </label>
  </div>
}

view Habits() {
  <label>
    <input
      type="checkbox"
      checked={@setup.runs_in_every_cut}
      on.change={@slot.change(it => it.runs_in_every_cut = checked)}
    />
    "Also use it when the generator was off"
  </label>
  <label>
    <input
      type="checkbox"
      checked={@setup.charges_from_generator}
      on.change={@slot.change(it => it.charges_from_generator = checked)}
    />
    "Also charge it from the generator"
  </label>
}
