// The frame of a screen that reports on the chosen period.
import ../rules/totals { totals_of }
import ../rules/words
import ../shown { Period }

pub view Report(title: Str, children: view()) {
  <header class="row heading">
    <hgroup>
      <h2>{title}</h2>
      if shown.history.from < shown.history.to {
        <p>{words.span(shown.history.from, shown.history.to)}</p>
      }
    </hgroup>
    <div class="segmented" role="group" aria-label="Period">
      for period in Period.all {
        <button aria-pressed={period == shown.period} on.click={shown.choose(period)}>
          {period.label}
        </button>
      }
    </div>
  </header>
  if totals_of(shown.history).known() == 0 {
    <div class="card empty">
      <h3>"Nothing is recorded for this period"</h3>
      <p>"Tap the diary’s buttons whenever the power changes, and this will fill in as you go."</p>
      <a class="button" href="#example">"See an example"</a>
    </div>
  } else {
    children()
  }
}
