// The dialog for filling in missed time, and for changing an entry.
import widgets/dialog
import widgets/toasts
import ../rules/clock { Minute, hour }
import ../rules/diary { Save, Stop }
import ../rules/draft { Draft, PartOfDay }
import ../rules/supply { State }
import ../rules/timeline { Stretch }
import ../rules/words
import ../store
import ../wall_clock

const choices: [State; 4] = [:grid, :generator, :no_power, :both]

// The entry or the gap that the dialog was opened on, and when.
data Opening { stretch: Stretch, at: Minute }

var opened: Opening? = none

pub fn open(stretch: Stretch) { @opened = Opening { stretch, at: wall_clock.refresh() } }

pub fn open_on_last_hour() {
  to = max(hour, wall_clock.refresh())
  @opened = Opening { stretch: Stretch { from: to - hour, to, state: :unknown }, at: to }
}

// Closes the form. If its change wasn't stored, the page's warning is all that's said.
fn finish(message: Str, kind: toasts.Kind) {
  if not store.is_unsaved { toasts.show(message, kind: kind) }
  @opened = none
}

pub view Editor() {
  if @opened is some(opened) {
    <dialog.AlertDialog aria-labelledby="editor-title" on.close={@opened = none}>
      <Form original={opened.stretch} opened_at={opened.at}/>
    </dialog.AlertDialog>
  }
}

view Form(original: Stretch, opened_at: Minute) {
  live is_running = store.diary.is_running(original, opened_at, wall_clock.now)

  var typed = Draft(original, is_running: @is_running)
  var has_tried = false

  // Whether Save was refused because the form was behind, and hadn't yet warned of a stop.
  var needs_second_save = false

  live replacing = if original.state == :unknown { none } else { some(original) }
  live is_ticked = @typed.is_ticked(@is_running)

  // This is what Save would ask for now. It's none while there's a problem with what's typed.
  live pending: Save? = {
    entry = @typed.entry(wall_clock.now, is_running: @is_running)
    some(Save { entry, is_still_going: @is_ticked, replacing: @replacing, opened_at })
  } catch _ {
    none
  }

  live stop = if @pending is some(pending) {
    store.diary.stop_on_entering(pending, wall_clock.now)
  } else {
    none
  }

  fn save() {
    @has_tried = true
    warned = @stop  // This is what was on the screen, before the clock is read again.
    wall_clock.refresh()
    asked = @pending else return
    store.enter_as_warned(asked, warned) catch _ {
      @needs_second_save = true
      return
    }

    finish("Saved: {asked.entry.state.label}, {words.length(asked.entry.length())}.", :success)
  }

  fn erase() {
    store.erase(original, opened_at)
    finish("Erased. That time is now unknown.", :info)
  }

  <form on.submit={save()}>
    <h2 id="editor-title">
      if @replacing is none { "Fill in missed time" } else { "Change this entry" }
    </h2>
    <StateField state={edit @typed.state}/>
    <TimeFields typed={edit @typed} has_end={not @is_ticked}/>
    <label>
      <input
        type="checkbox"
        checked={@is_ticked}
        on.change={@typed.tick = if checked { :on } else { :off }}
      />
      "It’s still like this"
    </label>
    if @pending is some(pending) {
      <Preview save={pending}/>
    } else if @has_tried
        and @typed.problem(wall_clock.now, is_running: @is_running) is some(problem) {
      <p class="alert danger" role="alert">{problem.message}</p>
    }
    if @stop is some(stop) {
      <p class="alert warning" role="alert">
        <b>{warning_of(stop)}</b>
        if @needs_second_save { " Nothing is saved yet. Press Save again to go ahead." }
      </p>
    }
    <footer>
      if @replacing is not none {
        <button type="button" class="ghost erase" on.click={erase()}>"Erase"</button>
      }
      <button type="button" on.click={@opened = none}>"Cancel"</button>
      <button class="primary">"Save"</button>
    </footer>
  </form>
}

view StateField(edit state: State?) {
  <div class="choices" role="radiogroup" aria-label="What was on?">
    for choice in choices {
      <label>
        <input type="radio" name="state" checked={@state == choice} on.change={@state = choice}/>
        <span><i class="swatch is-{choice.name}"></i>{choice.label}</span>
      </label>
    }
  </div>
}

view TimeFields(edit typed: Draft, has_end: Bool) {
  <div class="pair">
    <label>
      "Day it began"
      <input type="date" value={@typed.from_date} on.input={@typed.move_to(value)}/>
    </label>
    <label>"From about" <input type="time" value={edit @typed.from_time}/></label>
  </div>
  <div class="parts" role="group" aria-label="Rough times">
    for part in PartOfDay.all {
      <button type="button" class="small" on.click={@typed.choose(part, wall_clock.refresh())}>
        {part.label}
      </button>
    }
  </div>
  if has_end {
    <div class="pair">
      <label>"Day it ended" <input type="date" value={edit @typed.to_date}/></label>
      <label>"Until about" <input type="time" value={edit @typed.to_time}/></label>
    </div>
  }
}

view Preview(save: Save) {
  lost = store.diary.written_over(save, wall_clock.now)

  <p class="alert preview" class.warning={lost > 0} role="status">
    "That’s {words.length(save.entry.length())}."
    if lost > 0 { " It writes over {words.length(lost)} of other entries." }
  </p>
}

fn warning_of(stop: Stop) -> Text {
  if stop.lost == 0 { return "Saving stops the recording." }
  "Saving stops the recording, and {words.length(stop.lost)} after this entry becomes unknown."
}
