part of pattern

// Whether the pattern has just the timeline's minutes before `to`.
spec fn Pattern.holds(self, timeline: Timeline, to: Int) -> Bool {
  every cell in 0..168 {
    every supply: Supply {
      @cells[cell].of(supply) == counted(timeline, to, cell / 24, cell % 24, supply)
    }
  }
}

// A stretch adds to the counts of its own supply alone.
proof fn count_a_stretch(timeline: Timeline, index: Size) {
  require index < timeline.stretches.size

  spec stretch = timeline.stretches[index]
  claim every cell in 0..168 {
    every supply: Supply {
      counted(timeline, stretch.to, cell / 24, cell % 24, supply)
        == counted(timeline, stretch.from, cell / 24, cell % 24, supply)
          + if supply == stretch.state.supply {
            minutes_in_cell(stretch.from, stretch.to, cell)
          } else {
            0
          }
    }
  }

  stretch_is_in_place(timeline, index)
  range_list_join(timeline.from, stretch.from, stretch.to)
}
