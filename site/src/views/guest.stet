// Says whose diary is showing, when that isn't the one on this device.
import ../shown { Guest }

pub view GuestBanner(guest: Guest) {
  <div class="banner">
    <p><b>{guest.title}</b>" Nothing here changes your own diary."</p>
    <a class="button" href="#">"Back to my diary"</a>
  </div>
}

// This takes the place of the screens, so that nobody takes their own diary for the sender's.
pub view BrokenLink() {
  <div class="card empty" role="alert">
    <h2>"This link can’t be read"</h2>
    <p>"It may have been cut short on the way. Ask for it to be sent again."</p>
    <a class="button" href="#">"Back to my diary"</a>
  </div>
}
