// The totals for a period, and the figures that follow from them.
import ../rules/clock { hour }
import ../rules/cuts { cuts_in }
import ../rules/supply { Supply }
import ../rules/timeline { Timeline }
import ../rules/totals { Totals, band, minutes_in, rough_minutes, totals_of }
import ../rules/words
import ./legend { Swatch }

pub view Summary(history: Timeline) {
  live counted = totals_of(history)
  live overlap = minutes_in(history, :both)
  live rough = rough_minutes(history)

  <section class="card stack" aria-label="Totals">
    <dl class="figures totals">
      for supply in Supply.all {
        <div>
          <dt><Swatch supply={supply}/>{supply.label}</dt>
          <dd>{words.length(@counted.of(supply))}</dd>
          <dd>{words.percent(@counted.of(supply), @counted.all())}</dd>
        </div>
      }
    </dl>
    <div class="strip share" aria-hidden="true"><Shares counted={@counted}/></div>
    <small class="muted remarks">
      "That’s {words.length(@counted.all())} in all, with each minute counted once."
      if @rough > 0 { " {words.length(@rough)} of it was filled in from memory." }
      if @overlap > 0 {
        " For {words.length(@overlap)} of the generator’s time, the grid was on too."
      }
    </small>
  </section>
  <dl class="card figures facts">
    <DailyFigures counted={@counted} overlap={@overlap}/>
    <CutFigures history={history}/>
  </dl>
}

// Divides its parent between the four supplies.
pub view Shares(counted: Totals) {
  for supply in Supply.all if counted.of(supply) > 0 {
    <span class="is-{supply.name}" style.flex-grow={counted.of(supply)}></span>
  }
}

view DailyFigures(counted: Totals, overlap: Int) {
  if counted.per_day(counted.grid + overlap) is some(grid)
      and counted.per_day(counted.generator) is some(generator) {
    <div>
      <dt>"Grid on, per day"</dt>
      <dd>{words.length(grid)}</dd>
      <dd>
        if band(grid / hour) is some(letter) { "Like Band {letter}" } else { "Below Band E" }
      </dd>
    </div>
    <div>
      <dt>"Generator, per day"</dt>
      <dd>{words.length(generator)}</dd>
      <dd>"In each 24 known hours"</dd>
    </div>
  } else {
    <div><dt>"Daily averages"</dt><dd>"–"</dd><dd>"These need 24 known hours"</dd></div>
  }
}

view CutFigures(history: Timeline) {
  live found = cuts_in(history)
  live flickers = @found.sum(it => it.flickers)
  live flicker_minutes = @found.sum(it => it.flicker_minutes)

  <div>
    <dt>"Power cuts"</dt>
    <dd>{@found.size.with_commas()}</dd>
    <dd>"{words.length(@found.sum(it => it.length()))} in all"</dd>
    if @flickers > 0 {
      <dd>"Includes {@flickers.with_noun("flicker")}, {words.length(@flicker_minutes)}"</dd>
    }
  </div>
  if @found.max_by(it => it.length()) is some(longest) {
    <div>
      <dt>"Longest cut"</dt>
      <dd>{words.length(longest.length())}</dd>
      <dd>{words.date_and_time(longest.from)}</dd>
    </div>
  }
}
