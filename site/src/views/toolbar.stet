// What can be done with the diary as a whole.
import icons { Icon }
import ../store
import ./send { SendDialog }

pub view Toolbar() {
  var is_sending = false

  <button
    class="ghost"
    aria-label="Undo"
    disabled={not store.can_undo}
    on.click={store.undo_last()}
  >
    <Icon name={icons.undo_2}/><span class="wide-only">"Undo"</span>
  </button>
  <button class="ghost" disabled={store.diary.is_empty()} on.click={@is_sending = true}>
    <Icon name={icons.send}/>"Send"
  </button>
  if @is_sending { <SendDialog on.close={@is_sending = false}/> }
}
