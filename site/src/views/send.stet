// The dialog for sending the diary to the electrician.
import browser
import icons { Icon }
import widgets/dialog
import widgets/toasts
import ../rules/link { Sent }
import ../store
import ../wall_clock

var name = ""

pub view SendDialog(on.close) {
  var page_address = "{document.location.href.cut('#').0}"

  live address =
    "{@page_address}#{link.encode(Sent { name: @name.trim(), history: store.history })}"
  live message = "Here’s my power diary: {@address}"

  action copy_link() {
    skip if running

    if await Clipboard.write(@address) {
      toasts.show("The link is copied.", kind: :success)
    } else {
      toasts.show(
        "This browser wouldn’t copy it. Select the link and copy it yourself.",
        kind: :warning,
      )
    }
  }

  <dialog.Dialog aria-labelledby="send-title" on.close={on.close()}>
    // The link runs until now, and the phone may have slept since this was drawn.
    <div class="stack" on.pointerdown={wall_clock.refresh()} on.keydown={wall_clock.refresh()}>
      <h2 id="send-title">"Send your diary"</h2>
      <p class="muted">
        "The link holds everything you’ve recorded up to now, and anyone who has it can read that. "
        "Send it to your electrician, or to yourself as a backup."
      </p>
      <label>
        "Your name (optional)" <input maxlength="60" autocomplete="name" value={edit @name}/>
      </label>
      <label>"Link" <input readonly value={@address}/></label>
      <div class="row actions">
        <a class="button primary" href="https://wa.me/?text={@message}" target="_blank">
          <Icon name={icons.message_circle}/>"WhatsApp"
        </a>
        <button on.click={copy_link()}>"Copy link"</button>
        <button class="ghost" on.click={on.close()}>"Close"</button>
      </div>
    </div>
  </dialog.Dialog>
}
