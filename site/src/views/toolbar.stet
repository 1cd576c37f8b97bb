// What can be done with the diary as a whole.
import icons { Icon }
import widgets/dialog
import widgets/menus
import widgets/toasts
import ../rules/diary { Diary }
import ../store
import ../wall_clock
import ./send { SendDialog }

action start_over() {
  skip if running

  detail = "This erases the diary on this device. To keep a copy, send it to yourself first."
  if await dialog.confirm(
    "Start a new diary?",
    detail: detail,
    accept: "Erase it",
    is_destructive: true,
  ) {
    store.replace_with(Diary())
  }
}

// What's undone may not be on the screen.
fn undo() {
  store.undo_last()
  caveat = if store.is_unsaved { ", but that isn’t stored" } else { "" }
  toasts.show("The diary’s last change is undone{caveat}. Redo is in the menu.")
}

pub view Toolbar() {
  var is_sending = false

  fn start_sending() {
    wall_clock.refresh()  // The link runs until now.
    @is_sending = true
  }

  <button class="ghost" aria-label="Undo" disabled={not store.can_undo} on.click={undo()}>
    <Icon name={icons.undo_2}/><span class="wide-only">"Undo"</span>
  </button>
  <button class="ghost" disabled={store.diary.is_empty()} on.click={start_sending()}>
    <Icon name={icons.send}/>"Send"
  </button>
  <menus.Menu class="ghost icon" aria-label="More">
    view label() { <Icon name={icons.ellipsis_vertical}/> }
    <menus.MenuItem disabled={not store.can_redo} on.click={store.redo_last()}>
      "Redo"
    </menus.MenuItem>
    <menus.MenuLink href="#example">"See an example"</menus.MenuLink>
    <menus.MenuItem disabled={store.diary.is_empty()} on.click={start_over()}>
      "Start a new diary"
    </menus.MenuItem>
  </menus.Menu>
  if @is_sending { <SendDialog on.close={@is_sending = false}/> }
}
