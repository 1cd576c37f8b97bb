part of diary

// This is about the timeline's first `count` stretches, for the induction.
proof fn known_stretches_list_known_time(settled: Timeline, count: Size) {
  require settled.from == 0 and count <= settled.stretches.size

  spec entries = settled.stretches[..count].filter(it => it.state != :unknown)
  spec end = minutes_of(settled.stretches[..count]).size
  claim are_in_order(entries) and every entry in entries { entry.to <= end }
  claim every entry in entries {
    every minute in entry.from..entry.to {
      settled.minutes().get(minute) == entry.state
        and settled.roughness().get(minute) == entry.is_rough
    }
  }

  claim every minute in 0..end {
    settled.minutes().get(minute) == State.unknown
      or any entry in entries { entry.from <= minute < entry.to }
  }

  if count > 0 {
    known_stretches_list_known_time(settled, count - 1)
    stretch_is_in_place(settled, count - 1)
  }
}
