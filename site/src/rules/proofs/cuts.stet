part of cuts

spec fn start_of(timeline: Timeline, index: Size) -> Int {
  timeline.from + minutes_of(timeline.stretches[..index]).size
}

spec fn is_sound(timeline: Timeline, cut: Cut) -> Bool {
  is_known(timeline, cut.from, cut.to)
    and has_only_short_breaks(timeline, cut)
    and counts_its_flickers(timeline, cut)
}

// Whether these are the cuts before `to`, and `known_since` is the end of the last unknown time.
spec fn has_reached(timeline: Timeline, cuts: [Cut], known_since: Int, to: Int) -> Bool {
  end = cuts.last()?.to else timeline.from
  end <= to
    and known_since <= to
    and is_known(timeline, known_since, to)
    and (known_since == timeline.from
      or not (is_off(timeline, known_since - 1) or is_on(timeline, known_since - 1)))
    and (every minute in end..to { not is_off(timeline, minute) })
    and (every cut in cuts {
      timeline.from <= cut.from and cut.to <= end and is_sound(timeline, cut)
    })
    and (every i in 1..cuts.size { are_apart(timeline, cuts[i - 1], cuts[i]) })
    and every minute in timeline.from..to {
      not is_off(timeline, minute) or cuts.count(it => it.from <= minute < it.to) == 1
    }
}

proof fn begins(timeline: Timeline, cut: Cut) {
  require every minute in cut.from..cut.to { is_off(timeline, minute) }
  require cut.flickers == 0 and cut.flicker_minutes == 0
  claim is_sound(timeline, cut)
}

// The grid is on from the end of `last` until `off_again`, if at all.
proof fn joins(timeline: Timeline, last: Cut, off_again: Int, joined: Cut) {
  require is_sound(timeline, last)
  require joined.from == last.from
    and last.to <= off_again < joined.to
    and off_again - last.to <= 10
  require every minute in last.to..off_again { is_on(timeline, minute) }
  require every minute in off_again..joined.to { is_off(timeline, minute) }
  require joined.flickers == last.flickers + Int(last.to < off_again)
  require joined.flicker_minutes == last.flicker_minutes + (off_again - last.to)
  claim is_sound(timeline, joined)

  range_list_join(last.from, last.to, joined.to)
  range_list_join(last.to, off_again, joined.to)
  counts_a_break(timeline, last.to, off_again)
  counts_nothing_while_off(timeline, off_again, joined.to)
}

proof fn counts_a_break(timeline: Timeline, from: Int, to: Int) {
  require from <= to and is_off(timeline, from - 1)
  require every minute in from..to { is_on(timeline, minute) }
  claim range_list(from, to).count(it => is_off(timeline, it - 1) and is_on(timeline, it))
    == Int(from < to)
  claim range_list(from, to).count(it => is_on(timeline, it)) == to - from
  decreases to - from

  if from < to { counts_a_break(timeline, from, to - 1) }
}

proof fn counts_nothing_while_off(timeline: Timeline, from: Int, to: Int) {
  require every minute in from..to { is_off(timeline, minute) }
  claim range_list(from, to).count(it => is_off(timeline, it - 1) and is_on(timeline, it)) == 0
  claim range_list(from, to).count(it => is_on(timeline, it)) == 0
}
