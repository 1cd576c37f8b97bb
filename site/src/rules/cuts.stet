// A power cut is an unbroken run of minutes in which the grid is known to have been off, whether or
// not the generator ran.
import ./clock { Minute }
import ./timeline { Timeline, minutes_of, stretch_is_in_place }

pub data Cut { from: Minute, to: Minute } where from < to

pub fn Cut.length(self) -> Int { @to - @from }

pub fn cuts_in(timeline: Timeline) -> List<Cut> {
  // No cut takes in a minute that's unknown, and between them they add up to all that were off.
  claim every cut in result { is_off_throughout(timeline, cut) }
  claim result.sum(it => it.length())
    == timeline.minutes().count(it => it is :generator | :no_power)

  // No two cuts overlap or touch, so none is counted twice or split in two.
  claim every i in 1..result.size { result[i - 1].to < result[i].from }

  var cuts = List<Cut>()
  for index, stretch in timeline.stretches {
    invariant cuts.sum(it => it.length())
      == minutes_of(timeline.stretches[..index]).count(it => it is :generator | :no_power)

    invariant (cuts.last()?.to else 0)
      <= timeline.from + minutes_of(timeline.stretches[..index]).size

    proof stretch_is_in_place(timeline, index)

    if not stretch.state.is_cut() { continue }
    var from = stretch.from
    if cuts.last() is some(last) and last.to == stretch.from {
      from = last.from
      cuts.pop()
    }

    cuts.push(Cut { from, to: stretch.to })
  }

  cuts
}

spec fn is_off_throughout(timeline: Timeline, cut: Cut) -> Bool {
  every minute in cut.from..cut.to {
    timeline.minutes().get(minute - timeline.from) is some(:generator | :no_power)
  }
}
