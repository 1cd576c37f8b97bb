// Says whose diary is showing, when that isn't the one on this device.
import ../shown { Guest }

pub view GuestBanner(guest: Guest) {
  <div class="banner">
    <p><b>{guest.title}</b>" Nothing here changes your own diary."</p>
    <a class="button" href="#">"Back to my diary"</a>
  </div>
}
