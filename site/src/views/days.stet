// The diary drawn as a strip for each day.
import ../rules/timeline { Stretch, Timeline }
import ../rules/words
import ./legend { Legend }
import ./week { Week, percent_of_day }

pub view Days(history: Timeline) {
  <section class="card stack days">
    <Week title="Day by day" history={history}>
      view strip(part) {
        <div class="strip">
          for piece in part.stretches key piece.from {
            <span
              class="is-{piece.state.name}"
              style.width="{percent_of_day(piece.length())}%"
              role="img"
              aria-label={describe(piece)}
              data-tip={describe(piece)}
            ></span>
          }
        </div>
      }
    </Week>
    <Legend/>
  </section>
}

fn describe(piece: Stretch) -> Text {
  "{piece.state.label}, {words.clock_time(piece.from)} to {words.clock_time(piece.to)}"
}
