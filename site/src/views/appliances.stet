// The list of what the house runs.
import icons { Icon }
import page
import ../rules/appliance { Appliance }
import ../rules/setup { most_appliances }
import ../rules/words
import ../settings
import ./appliance_form { ApplianceForm }

// These are guesses, for the electrician to change.
const common: List<Appliance> = [
  Appliance { name: "Bulb", watts: 10, count: 6, from: 18, until: 23 },
  Appliance { name: "Fan", watts: 90, from: 18, until: 6 },
  Appliance { name: "TV", watts: 100, from: 18, until: 23 },
  Appliance { name: "Fridge", watts: 180 },
  Appliance { name: "Freezer", watts: 250 },
  Appliance { name: "Laptop", watts: 60, from: 9, until: 17, days: :weekdays },
  Appliance { name: "AC", watts: 900, from: 20, until: 22 },
  Appliance { name: "Pump", watts: 750, from: 6, until: 7 },
]

// This is refused only if another tab has filled the list, and then the tally already says so.
fn add(appliance: Appliance) { _ = settings.put_appliance(page.uuid(), appliance) }

// The buttons are above the list, so that they don't move from under a finger as it grows.
pub view Appliances() {
  // The id of the appliance whose form is open.
  var opened: Text? = none

  <div class="common" role="group" aria-label="Common appliances">
    for appliance in common key appliance.name {
      <button
        class="small"
        aria-label="Add {appliance.name}"
        disabled={settings.setup.is_full()}
        on.click={add(appliance)}
      >
        <Icon name={icons.plus}/>{appliance.name}
      </button>
    }
    <button
      class="small other"
      disabled={settings.setup.is_full()}
      on.click={@opened = page.uuid()}
    >
      "Add another kind"
    </button>
  </div>
  <p class="muted tally" role="status">
    if settings.setup.appliances.is_empty() {
      "The list is empty. Add what the battery should run."
    } else if settings.setup.is_full() {
      "The list is full, with {most_appliances}. Remove one to add another."
    } else {
      "{settings.setup.appliances.size} of {most_appliances} on the list. Only the ticked ones count."
    }
  </p>
  <ul class="list appliances" aria-label="Appliances on the list" tabindex="-1">
    for id, appliance in settings.setup.appliances {
      <li class.unticked={not appliance.is_ticked}>
        <label>
          <input
            type="checkbox"
            aria-label={appliance.name}
            checked={appliance.is_ticked}
            on.change={settings.tick_appliance(id, checked)}
          />
          <span>
            <b>{appliance.name}</b>" {power(appliance)} "<small>{times(appliance)}</small>
          </span>
        </label>
        <button class="ghost icon" aria-label="Change {appliance.name}" on.click={@opened = id}>
          <Icon name={icons.pencil}/>
        </button>
      </li>
    }
  </ul>
  if @opened is some(id) {
    <ApplianceForm id={id} on.close={@opened = none}/>
  }
}

fn power(appliance: Appliance) -> Text {
  one = words.watts(appliance.watts)
  if appliance.count == 1 { one } else { "{appliance.count} × {one}" }
}

fn times(appliance: Appliance) -> Text {
  (from, until) = (words.hour_of_day(appliance.from), words.hour_of_day(appliance.until))
  hours = if from != until {
    "{from} to {until}"
  } else if appliance.from == 0 or appliance.days == :every_day {
    "24 hours"
  } else {
    "24 hours from {from}"
  }

  "{appliance.days.label}, {hours}"
}
