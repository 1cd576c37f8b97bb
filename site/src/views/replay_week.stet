// The diary's days again, as they'd have been with a battery, under a graph of its charge.
import ../rules/clock { Minute, day }
import ../rules/playback { Piece, charge_line, pieces }
import ../rules/replay { Replay }
import ../rules/setup { Setup }
import ../rules/timeline { Timeline }
import ../rules/words
import ./legend { Legend }
import ./week { Week, percent_of_day }

pub view ReplayWeek(history: Timeline, replay: Replay, setup: Setup) {
  <section class="card stack">
    <Week title="The same days, with that battery" history={history}>
      view strip(whole_day) {
        // Time before the period may well have been recorded, so it's left bare.
        midnight = whole_day.from
        part = whole_day.between(history.from.clamp(midnight, whole_day.to), whole_day.to)

        <svg class="charge" viewBox="0 0 {day} 100" preserveAspectRatio="none" aria-hidden="true">
          if part.from < part.to { <polygon points={outline(replay, setup, part, midnight)}/> }
        </svg>
        <div class="strip">
          if midnight < part.from {
            <span class="is-outside" style.width="{percent_of_day(part.from - midnight)}%"></span>
          }
          for piece in pieces(replay, part) key piece.from {
            <span
              class="is-{if piece.is_carried { "battery" } else { piece.state.name }}"
              style.width="{percent_of_day(piece.to - piece.from)}%"
              role="img"
              tabindex={if piece.is_carried { some(0) } else { none }}
              aria-label={describe(piece)}
              data-tip={describe(piece)}
            ></span>
          }
        </div>
      }
    </Week>
    <Legend>
      <li><i class="swatch is-battery"></i>"On battery"</li>
      <li><i class="swatch charge-swatch"></i>"Its charge, from empty to full"</li>
    </Legend>
  </section>
}

// Across is the minute of the day, and down is the percent of the battery that's empty.
fn outline(replay: Replay, setup: Setup, part: Timeline, midnight: Minute) -> Text {
  corners = charge_line(replay, setup, part)
    .map(((minute, charge)) => { "{minute - midnight},{100 - charge * 100 / replay.capacity}" })

  "{part.from - midnight},100 {corners.join(" ")} {part.to - midnight},100"
}

fn describe(piece: Piece) -> Text {
  what = if piece.is_carried { "On battery" } else { piece.state.label }
  "{what}, {words.clock_time(piece.from)} to {words.clock_time(piece.to)}"
}
