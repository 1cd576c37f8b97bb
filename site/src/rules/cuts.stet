// A power cut is a run of minutes in which the grid is known to have been off, whether or not the
// generator ran. It carries on across a flicker, when the grid came back for only a few minutes.
import ./clock { Minute }
import ./timeline { Timeline, minutes_of, stretch_is_in_place }

part proofs/cuts

const longest_flicker = 10

pub data Cut { from: Minute, to: Minute, flickers: Int = 0, flicker_minutes: Int = 0 }
  where from < to

// This includes the cut's flickers.
pub fn Cut.length(self) -> Int { @to - @from }

pub fn cuts_in(timeline: Timeline) -> List<Cut> {
  // No cut takes in a minute that's unknown, and each that was off is in exactly one.
  claim every cut in result { is_known(timeline, cut.from, cut.to) }
  claim every minute in timeline.from..timeline.to {
    not is_off(timeline, minute) or result.count(it => it.from <= minute < it.to) == 1
  }

  // Apart from their flickers, the cuts add up to all the minutes that were off.
  claim result.sum(it => it.length() - it.flicker_minutes)
    == timeline.minutes().count(it => it is :generator | :no_power)

  claim every cut in result { has_only_short_breaks(timeline, cut) }
  claim every cut in result { counts_its_flickers(timeline, cut) }
  claim every i in 1..result.size { are_apart(timeline, result[i - 1], result[i]) }

  var cuts = List<Cut>(), known_since = timeline.from
  for index, stretch in timeline.stretches {
    invariant has_reached(timeline, cuts, known_since, start_of(timeline, index))
    invariant cuts.sum(it => it.length() - it.flicker_minutes)
      == minutes_of(timeline.stretches[..index]).count(it => it is :generator | :no_power)

    proof stretch_is_in_place(timeline, index)

    if stretch.state == :unknown { known_since = stretch.to }
    if not stretch.state.is_cut() { continue }

    var cut = Cut { from: stretch.from, to: stretch.to }
    if cuts.last() is some(last)
        and known_since <= last.to
        and stretch.from - last.to <= longest_flicker {
      cut = Cut {
        from: last.from,
        to: stretch.to,
        flickers: last.flickers + if last.to < stretch.from { 1 } else { 0 },
        flicker_minutes: last.flicker_minutes + (stretch.from - last.to),
      }

      proof joins(timeline, last, stretch.from, cut)

      cuts.pop()
    } else {
      proof begins(timeline, cut)
    }

    cuts.push(cut)
  }

  cuts
}

spec fn is_off(timeline: Timeline, minute: Int) -> Bool {
  timeline.minutes().get(minute - timeline.from) is some(:generator | :no_power)
}

spec fn is_on(timeline: Timeline, minute: Int) -> Bool {
  timeline.minutes().get(minute - timeline.from) is some(:grid | :both)
}

spec fn is_known(timeline: Timeline, from: Int, to: Int) -> Bool {
  every minute in from..to { is_off(timeline, minute) or is_on(timeline, minute) }
}

// The grid is off at both ends of the cut, and is never on for 11 minutes in a row.
spec fn has_only_short_breaks(timeline: Timeline, cut: Cut) -> Bool {
  is_off(timeline, cut.from) and is_off(timeline, cut.to - 1) and every minute in cut.from..cut.to {
    any later in minute..minute + 11 { is_off(timeline, later) }
  }
}

// A flicker is counted in the minute when the grid came back.
spec fn counts_its_flickers(timeline: Timeline, cut: Cut) -> Bool {
  minutes = range_list(cut.from, cut.to)
  cut.flickers == minutes.count(it => is_off(timeline, it - 1) and is_on(timeline, it))
    and cut.flicker_minutes == minutes.count(it => is_on(timeline, it))
}

// Two cuts never overlap or touch, and only over 10 minutes or unknown time keeps them apart.
spec fn are_apart(timeline: Timeline, earlier: Cut, later: Cut) -> Bool {
  earlier.to < later.from
    and (later.from - earlier.to > 10 or not is_known(timeline, earlier.to, later.from))
}
