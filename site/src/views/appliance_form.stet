// The dialog for adding an appliance, and for changing or removing one.
import widgets/dialog
import ../rules/appliance { Appliance, ApplianceWatts, Days, HowMany, Name }
import ../rules/pattern { HourOfDay }
import ../rules/setup { most_appliances }
import ../rules/words
import ../settings

// The original is none for an appliance that's being added.
pub view ApplianceForm(id: Text, original: Appliance?, on.close) {
  <dialog.AlertDialog aria-labelledby="appliance-title" on.close={on.close()}>
    <Form id={id} original={original} on.close={on.close()}/>
  </dialog.AlertDialog>
}

view Form(id: Text, original: Appliance?, on.close) {
  var has_no_room = false

  // The form has no tick, so the list's own stays. Another tab may have filled the list meanwhile.
  fn save(
    name: Name,
    watts: ApplianceWatts,
    count: HowMany,
    from: HourOfDay,
    until: HourOfDay,
    days: Days,
  ) {
    own_id = id
    settings.change(it => {
      is_ticked = it.appliances.get(own_id)?.is_ticked else true
      _ = it.put(own_id, Appliance { name, watts, count, from, until, days, is_ticked })
    })

    if settings.setup.appliances.has(id) { on.close() } else { @has_no_room = true }
  }

  fn remove() {
    own_id = id
    settings.change(it => it.appliances.retain((other, _) => other != own_id))
    on.close()
  }

  <form on.submit={save(form)}>
    <h2 id="appliance-title">
      if original is none { "Add an appliance" } else { "Change this appliance" }
    </h2>
    <label>"Name" <input name="name" autocomplete="off" value={original?.name}/></label>
    <div class="pair">
      <div>
        <label>
          "Watts each" <input name="watts" inputmode="numeric" value={original?.watts}/>
        </label>
      </div>
      <div>
        <label>
          "How many" <input name="count" inputmode="numeric" value={original?.count else 1}/>
        </label>
      </div>
    </div>
    <div class="pair">
      <label>"On from" <select name="from" value={original?.from else 0}><Hours/></select></label>
      <label>"Until" <select name="until" value={original?.until else 0}><Hours/></select></label>
    </div>
    <label>
      "Days"
      <select name="days" value={(original?.days else :every_day).name}>
        for days in Days.all { <option value={days.name}>{days.label}</option> }
      </select>
    </label>
    <small class="muted">
      "The same hour twice means 24 hours. Hours past midnight belong to the day when they began."
    </small>
    if @has_no_room {
      <p class="alert danger" role="alert">
        "The list already has {most_appliances}. Remove one first."
      </p>
    }
    <footer>
      if original is not none {
        <button type="button" class="ghost remove" on.click={remove()}>"Remove"</button>
      }
      <button type="button" on.click={on.close()}>"Cancel"</button>
      <button class="primary">"Save"</button>
    </footer>
  </form>
}

view Hours() {
  for hour in 0..24 { <option value={hour}>{words.hour_of_day(hour)}</option> }
}
