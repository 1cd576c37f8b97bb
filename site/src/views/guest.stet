// Says whose diary is showing, when that isn't the one on this device.
import router
import widgets/dialog
import ../rules/diary { Diary }
import ../shown { Guest }
import ../store

action restore(guest: Guest) {
  skip if running

  detail = "It takes the place of the diary that’s on this device now."
  if await dialog.confirm(
    "Make this your diary?",
    detail: detail,
    accept: "Replace mine",
    is_destructive: true,
  ) {
    store.replace_with(Diary.restored_from(guest.history))
    router.replace("#")
  }
}

pub view GuestBanner(guest: Guest) {
  <div class="banner">
    <p><b>{guest.title}</b>" Looking at it doesn’t change your own."</p>
    if guest.is_real {
      <button on.click={restore(guest)}>"Make it my diary"</button>
    }
    <a class="button" href="#">"Back to my diary"</a>
  </div>
}

// This takes the place of the screens, so that nobody takes their own diary for the sender's.
pub view BrokenLink() {
  <div class="card empty" role="alert">
    <h2>"This link can’t be read"</h2>
    <p>"It may have been cut short on the way. Ask for it to be sent again."</p>
    <a class="button" href="#">"Back to my diary"</a>
  </div>
}
