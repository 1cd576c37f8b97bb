// Turns a part of a replay into things to draw.
import ./replay { Replay, Step }
import ./setup { Setup, draw_for }
import ./supply { State }
import ./timeline { Timeline }

// A time in one state, which the battery either carried throughout or didn't.
pub data Piece { from: Int, to: Int, state: State, is_carried: Bool }

fn steps_in(replay: Replay, part: Timeline) -> List<Step> {
  replay.steps.filter(it => it.stretch.to > part.from and it.stretch.from < part.to)
}

pub fn pieces(replay: Replay, part: Timeline) -> List<Piece> {
  steps = steps_in(replay, part)
  var found = List<Piece>()
  for stretch in part.stretches {
    (from, to, state) = (stretch.from, stretch.to, stretch.state)

    // A stretch may have several steps, which make one piece while the battery carries on.
    var done = from
    for step in steps {
      start = max(step.stretch.from, from)
      end = min(step.stretch.from + step.carried, to)
      if start >= end { continue }
      if done < start {
        found.push(Piece { from: done, to: start, state, is_carried: false })
      }

      if from < start == done {
        found[found.size - 1].to = end
      } else {
        found.push(Piece { from: start, to: end, state, is_carried: true })
      }

      done = end
    }

    if done < to {
      found.push(Piece { from: done, to, state, is_carried: false })
    }
  }

  found
}

// Returns each minute at which the line of the battery's charge turns, with the charge then.
pub fn charge_line(replay: Replay, setup: Setup, part: Timeline) -> List<(Int, Int)> {
  var line = List<(Int, Int)>()
  for step in steps_in(replay, part) {
    lowest_at = step.stretch.from + step.carried
    highest_at = lowest_at + (step.after - step.lowest).ceil_div(setup.charger)
    for turn in [Int(step.stretch.from), lowest_at, highest_at, step.stretch.to] {
      minute = turn.clamp(part.from, part.to)

      // A minute has two points if the battery went flat at once, and lost what it had.
      point = (minute, charge_at(minute, step, setup))
      if line.last() != point { line.push(point) }
    }
  }

  line
}

fn charge_at(minute: Int, step: Step, setup: Setup) -> Int {
  elapsed = minute - step.stretch.from
  if elapsed < step.carried { return step.before - elapsed * draw_for(step.load) }
  min(step.after, step.lowest + (elapsed - step.carried) * setup.charger)
}
