// The dialog for adding an appliance, and for changing or removing one.
import calls { Edit }
import editing { Draft }
import form_state
import widgets/dialog
import ../rules/appliance { Appliance, Days }
import ../rules/setup { most_appliances }
import ../rules/words
import ../settings

// An id that isn't on the list is for an appliance that's being added.
pub view ApplianceForm(id: Text, on.close) {
  <dialog.AlertDialog aria-labelledby="appliance-title" on.close={on.close()}>
    <Form id={id} original={settings.setup.appliances.get(id)} on.close={on.close()}/>
  </dialog.AlertDialog>
}

view Form(id: Text, original: Appliance?, on.close) {
  // A draft follows its original, so saving doesn't undo what another tab has changed.
  var draft = Draft.of(original.map(it => Appliance { ..it, is_ticked: true }))
  var has_no_room = false

  fn save_change(change: Edit<Appliance>) { save(form_state.typed(change)) }

  // Another tab may have filled the list since the form was opened.
  fn save(typed: Appliance) {
    if settings.put_appliance(id, typed) { on.close() } else { @has_no_room = true }
  }

  fn remove() {
    settings.remove_appliance(id)
    on.close()
  }

  <form
    edits={edit @draft}
    key={id}
    on.submit={if original is none { save(form) } else { save_change(form) }}
  >
    <h2 id="appliance-title">
      if original is none { "Add an appliance" } else { "Change this appliance" }
    </h2>
    <label>"Name" <input autocomplete="off" value={edit @draft.name}/></label>
    <div class="pair">
      <div><label>"Watts each" <input inputmode="numeric" value={edit @draft.watts}/></label></div>
      <div><label>"How many" <input inputmode="numeric" value={edit @draft.count}/></label></div>
    </div>
    <div class="pair">
      <label>"On from" <select value={edit @draft.from}><Hours/></select></label>
      <label>"Until" <select value={edit @draft.until}><Hours/></select></label>
    </div>
    <label>
      "Days"
      <select value={edit @draft.days}>
        for days in Days.all { <option value={days.name}>{days.label}</option> }
      </select>
    </label>
    <small class="muted">
      "The same hour twice means 24 hours. Hours past midnight belong to the day when they began."
    </small>
    if @has_no_room {
      <p class="alert danger" role="alert">
        "The list already has {most_appliances}. Remove one first."
      </p>
    }
    <footer>
      if original is not none {
        <button type="button" class="ghost remove" on.click={remove()}>"Remove"</button>
      }
      <button type="button" on.click={on.close()}>"Cancel"</button>
      <button class="primary">"Save"</button>
    </footer>
  </form>
}

view Hours() {
  for hour in 0..24 { <option value={hour}>{words.hour_of_day(hour)}</option> }
}
