// The diary drawn as a strip for each day.
import icons { Icon }
import ../rules/clock { day }
import ../rules/timeline { Stretch, Timeline }
import ./editor
import ./legend { Legend }
import ./week { Week, describe, percent_of_day }

pub view Days(history: Timeline, can_edit: Bool) {
  // A gap is filled in a day at a time, but an entry that crosses midnight is changed whole.
  fn open(piece: Stretch) {
    entry =
      history.stretches.first_where(it => it.state != :unknown and it.from <= piece.from < it.to)
    editor.open(entry else piece)
  }

  <section class="card stack days">
    <Week title="Day by day" history={history}>
      // Time before the diary is drawn as unknown, so that it can be filled in.
      view strip(midnight) {
        <div class="strip">
          for piece in history.window(midnight, midnight + day).stretches key piece.from {
            label = describe(piece.state.label, piece.from, piece.to)
            <button
              class="is-{piece.state.name}"
              style.width="{percent_of_day(piece.length())}%"
              tabindex="-1"
              disabled={not can_edit}
              aria-label={label}
              data-tip={label}
              on.click={open(piece)}
            ></button>
          }
        </div>
      }
    </Week>
    <Legend/>
    if can_edit {
      <div class="row">
        <button on.click={editor.open_on_last_hour()}>
          <Icon name={icons.plus}/>"Fill in missed time"
        </button>
        <small class="muted">"Or tap any part of a day."</small>
      </div>
    }
  </section>
}
