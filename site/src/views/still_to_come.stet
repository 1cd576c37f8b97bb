// Points out entries that are dated later than now, which nothing else on the page shows.
import widgets/dialog
import ../rules/words
import ../store
import ../wall_clock

action ask_to_erase() {
  skip if running

  detail =
    "All time from now on becomes unknown. If the phone’s date is wrong, put that right instead."
  if await dialog.confirm(
    "Erase the entries that are still to come?",
    detail: detail,
    accept: "Erase them",
    is_destructive: true,
  ) {
    store.erase_future()
  }
}

pub view StillToCome() {
  future = store.diary.future(wall_clock.now) else return
  ending = "{words.date(future.until)} at {words.clock_time(future.until)}"

  <div class="alert warning still-to-come">
    <p>
      <b>
        "Your diary holds {words.length(future.minutes)} that’s still to come, ending on {ending}."
      </b>
      " Check the phone’s date. Entries that you leave will count when their time comes."
    </p>
    <button on.click={ask_to_erase()}>"Erase those entries"</button>
  </div>
}
