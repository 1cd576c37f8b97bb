// The diary's days again, as they'd have been with a battery, under a graph of its charge.
import ../rules/clock { Minute, day }
import ../rules/playback { charge_line, pieces }
import ../rules/replay { Replay }
import ../rules/setup { Setup }
import ../rules/timeline { Timeline }
import ./legend { Legend }
import ./week { Week, describe, percent_of_day }

pub view ReplayWeek(history: Timeline, replay: Replay, setup: Setup) {
  <section class="card stack">
    <Week title="The same days, with that battery" history={history}>
      // Time before the period may well have been recorded, so it's left bare.
      view strip(midnight) {
        part = history.window(history.from.clamp(midnight, midnight + day), midnight + day)

        <svg class="charge" viewBox="0 0 {day} 100" preserveAspectRatio="none" aria-hidden="true">
          if part.from < part.to { <polygon points={outline(replay, setup, part, midnight)}/> }
        </svg>
        <div class="strip">
          if midnight < part.from {
            <span class="is-outside" style.width="{percent_of_day(part.from - midnight)}%"></span>
          }
          for piece in pieces(replay, part) key piece.from {
            what = if piece.is_carried { "On battery" } else { piece.state.label }
            label = describe(what, piece.from, piece.to)
            <span
              class="is-{if piece.is_carried { "battery" } else { piece.state.name }}"
              style.width="{percent_of_day(piece.to - piece.from)}%"
              role="img"
              tabindex={if piece.is_carried { some(0) } else { none }}
              aria-label={label}
              data-tip={label}
            ></span>
          }
        </div>
      }
    </Week>
    <Legend>
      <li><i class="swatch is-battery"></i>"On battery"</li>
      <li><i class="swatch charge-swatch"></i>"Its charge, from empty to full"</li>
    </Legend>
  </section>
}

// Across is the minute of the day, and down is the percent of the battery that's empty.
fn outline(replay: Replay, setup: Setup, part: Timeline, midnight: Minute) -> Text {
  corners = charge_line(replay, setup, part)
    .map(((minute, charge)) => { "{minute - midnight},{100 - charge * 100 / replay.capacity}" })

  "{part.from - midnight},100 {corners.join(" ")} {part.to - midnight},100"
}
