// The form in which a diary is kept on the device.
part of diary

// A diary is saved without its unknown time, which is whatever the entries leave out.
pub data SavedDiary { entries: List<Stretch>, last_tap: Tap? = none }

pub Diary is Json

pub Diary is StandIn {
  fn stand_in(self) -> SavedDiary {
    claim result.describes(self)
    claim are_in_order(result.entries)

    proof known_stretches_list_known_time(@settled, @settled.stretches.size)

    SavedDiary {
      entries: @settled.stretches.filter(it => it.state != :unknown),
      last_tap: @last_tap,
    }
  }

  fn from_stand_in(take saved: SavedDiary) -> Diary? {
    claim (result is not none) == are_in_order(saved.entries)
    claim if result is some(diary) { saved.describes(diary) }

    var settled = Timeline.starting(0)
    for index, entry in saved.entries {
      invariant settled.from == 0 and settled.to == (saved.entries[..index].last()?.to else 0)

      // The entries so far are just the known time so far.
      invariant lists_known_time(saved.entries[..index], settled)

      if entry.from < settled.to { return none }
      settled.extend(entry.from, :unknown)
      settled.extend(entry.to, entry.state, is_rough: entry.is_rough)
    }

    settled.extend(end_of_time, :unknown)
    Diary { settled, last_tap: saved.last_tap }
  }
}

// This stops at the saved form. Writing that as JSON, and the browser's storage, are only tested.
pub proof fn saving_keeps_each_minute(diary: Diary, minute: Minute, now: Minute) {
  claim Diary.from_stand_in(diary.stand_in()) is some(loaded)
    and loaded.last_tap == diary.last_tap
    and loaded.says(minute, now) == diary.says(minute, now)
    and (diary.settled.minutes().get(minute) == State.unknown
      or loaded.settled.roughness().get(minute) == diary.settled.roughness().get(minute))
}

// The rest of this file is what the claims are stated in. None of it runs.

// Whether these are just the diary's tap and its known minutes.
spec fn SavedDiary.describes(self, diary: Diary) -> Bool {
  @last_tap == diary.last_tap and lists_known_time(@entries, diary.settled)
}

spec fn lists_known_time(entries: [Stretch], settled: Timeline) -> Bool {
  (every entry in entries {
    every minute in entry.from..entry.to {
      settled.minutes().get(minute) == entry.state
        and settled.roughness().get(minute) == entry.is_rough
    }
  })
    and every minute, state in settled.minutes() {
      state == :unknown or any entry in entries { entry.from <= minute < entry.to }
    }
}

spec fn are_in_order(entries: [Stretch]) -> Bool {
  every i in 1..entries.size { entries[i - 1].to <= entries[i].from }
}
