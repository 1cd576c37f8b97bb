// Turns a part of a replay into things to draw.
import ./replay { Replay, Step }
import ./setup { Setup }
import ./supply { State }
import ./timeline { Timeline }

// A time in one state, which the battery either carried throughout or didn't.
pub data Piece { from: Int, to: Int, state: State, is_carried: Bool }

fn steps_in(replay: Replay, part: Timeline) -> List<Step> {
  replay.steps.filter(it => it.stretch.to > part.from and it.stretch.from < part.to)
}

pub fn pieces(replay: Replay, part: Timeline) -> List<Piece> {
  steps = steps_in(replay, part)
  var found = List<Piece>()
  for stretch in part.stretches {
    (from, to, state) = (stretch.from, stretch.to, stretch.state)
    step = steps.first_where(it => it.stretch.from <= from < it.stretch.to)
    flat_at = (step.map(it => it.stretch.from + it.carried) else from).clamp(from, to)
    if from < flat_at {
      found.push(Piece { from, to: flat_at, state, is_carried: true })
    }

    if flat_at < to {
      found.push(Piece { from: flat_at, to, state, is_carried: false })
    }
  }

  found
}

// Returns each minute at which the line of the battery's charge turns, with the charge then.
pub fn charge_line(replay: Replay, setup: Setup, part: Timeline) -> List<(Int, Int)> {
  var line = List<(Int, Int)>()
  for step in steps_in(replay, part) {
    lowest_at = step.stretch.from + step.carried
    highest_at = lowest_at + (step.after - step.lowest).ceil_div(setup.charger)
    for turn in [Int(step.stretch.from), lowest_at, highest_at, step.stretch.to] {
      minute = turn.clamp(part.from, part.to)
      if line.last()?.0 != minute { line.push((minute, charge_at(minute, step, setup))) }
    }
  }

  line
}

fn charge_at(minute: Int, step: Step, setup: Setup) -> Int {
  elapsed = minute - step.stretch.from
  if elapsed < step.carried { return step.before - elapsed * setup.draw() }
  min(step.after, step.lowest + (elapsed - step.carried) * setup.charger)
}
