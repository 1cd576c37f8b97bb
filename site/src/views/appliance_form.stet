// The dialog for adding an appliance, and for changing or removing one.
import page
import widgets/dialog
import ../rules/appliance { Appliance, ApplianceWatts, Days, HowMany, Name }
import ../rules/pattern { HourOfDay }
import ../rules/setup { most_appliances }
import ../rules/words
import ../settings

// The appliance is none for one that's being added.
data Opening { id: Text, appliance: Appliance? }

var opened: Opening? = none

pub fn open(id: Str, appliance: Appliance) { @opened = Opening { id, appliance } }

pub fn open_blank() { @opened = Opening { id: page.uuid(), appliance: none } }

pub view ApplianceForm() {
  if @opened is some(opened) {
    <dialog.AlertDialog aria-labelledby="appliance-title" on.close={@opened = none}>
      <Form id={opened.id} original={opened.appliance}/>
    </dialog.AlertDialog>
  }
}

view Form(id: Text, original: Appliance?) {
  var has_no_room = false

  // The form has no tick, so the list's own stays. Another tab may have filled the list meanwhile.
  fn save(
    name: Name,
    watts: ApplianceWatts,
    count: HowMany,
    from: HourOfDay,
    until: HourOfDay,
    days: Days,
  ) {
    own_id = id
    settings.change(it => {
      is_ticked = it.appliances.get(own_id)?.is_ticked else true
      _ = it.put(own_id, Appliance { name, watts, count, from, until, days, is_ticked })
    })

    if settings.setup.appliances.has(id) { @opened = none } else { @has_no_room = true }
  }

  fn remove() {
    own_id = id
    settings.change(it => it.appliances.retain((other, _) => other != own_id))
    @opened = none
  }

  <form on.submit={save(form)}>
    <h2 id="appliance-title">
      if original is none { "Add an appliance" } else { "Change this appliance" }
    </h2>
    <label>"Name" <input name="name" autocomplete="off" value={original?.name}/></label>
    <div class="pair">
      <div>
        <label>
          "Watts each" <input name="watts" inputmode="numeric" value={original?.watts}/>
        </label>
      </div>
      <div>
        <label>
          "How many" <input name="count" inputmode="numeric" value={original?.count else 1}/>
        </label>
      </div>
    </div>
    <div class="pair">
      <label>"On from" <select name="from" value={original?.from else 0}><Hours/></select></label>
      <label>"Until" <select name="until" value={original?.until else 0}><Hours/></select></label>
    </div>
    <label>
      "Days"
      <select name="days" value={(original?.days else :every_day).name}>
        for days in Days.all { <option value={days.name}>{days.label}</option> }
      </select>
    </label>
    <small class="muted">
      "The same hour twice means 24 hours. Hours past midnight belong to the day when they began."
    </small>
    if @has_no_room {
      <p class="alert danger" role="alert">
        "The list already has {most_appliances}. Remove one first."
      </p>
    }
    <footer>
      if original is not none {
        <button type="button" class="ghost remove" on.click={remove()}>"Remove"</button>
      }
      <button type="button" on.click={@opened = none}>"Cancel"</button>
      <button class="primary">"Save"</button>
    </footer>
  </form>
}

view Hours() {
  for hour in 0..24 { <option value={hour}>{words.hour_of_day(hour)}</option> }
}
