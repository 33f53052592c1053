// Follows the test, one range of keys at a time.
part of position_rules

spec fn outward_place(row: [Cell], bounds: [Bound], at: Int) -> Int {
  require 0 <= at < bounds.size, row.size == bounds.size

  place(row[at], bounds[at].value is none, bounds[at].direction, bounds[at].nulls)
}

spec fn all_tie(row: [Cell], bounds: [Bound], from: Int, to: Int) -> Bool {
  require 0 <= from, to <= bounds.size, row.size == bounds.size

  every at in from..to { outward_place(row, bounds, at) == 0 }
}

spec fn is_past(row: [Cell], bounds: [Bound], from: Int, to: Int) -> Bool {
  require 0 <= from, to <= bounds.size, row.size == bounds.size

  any at in from..to {
    outward_place(row, bounds, at) == 1 and all_tie(row, bounds, from, at)
  }
}

proof fn tying_is_right(row: [Cell], bounds: [Bound], from: Int, to: Int) {
  require 0 <= from < to <= bounds.size <= Int.max_value(), row.size == bounds.size
  decreases to - from
  claim passes(row, tying(bounds, from, to)) == all_tie(row, bounds, from, to)

  middle = from + (to - from) / 2
  if middle > from {
    tying_is_right(row, bounds, from, middle)
    tying_is_right(row, bounds, middle, to)
  }
}

proof fn following_is_right(row: [Cell], bounds: [Bound], from: Int, to: Int) {
  require 0 <= from < to <= bounds.size <= Int.max_value(), row.size == bounds.size
  decreases to - from
  claim passes(row, following(bounds, from, to)) == is_past(row, bounds, from, to)

  middle = from + (to - from) / 2
  if middle > from {
    following_is_right(row, bounds, from, middle)
    tying_is_right(row, bounds, from, middle)
    following_is_right(row, bounds, middle, to)
  }
}

proof fn comparison_is_right(
  row: [Cell],
  bounds: [Bound],
  from: Int,
  to: Int,
  direction: Direction,
) {
  require 0 <= from <= to <= bounds.size, row.size == bounds.size
  require every at in from..to {
    bounds[at].direction == direction
      and bounds[at].value is not none
      and bounds[at].nulls != :nulls_last
  }

  decreases to - from
  claim (first_difference(row, from, to) == :equal) == all_tie(row, bounds, from, to)
  claim (first_difference(row, from, to)
      == (if direction == :ascending { Cell.greater } else { Cell.less }))
    == is_past(row, bounds, from, to)

  if from < to { comparison_is_right(row, bounds, from + 1, to, direction) }
}

proof fn test_is_right(row: [Cell], bounds: [Bound], has_row_comparisons: Bool) {
  require 0 < bounds.size <= Int.max_value(), row.size == bounds.size
  claim passes(row, test_for(bounds, has_row_comparisons)) == is_past(row, bounds, 0, bounds.size)

  leading = leading_count(bounds, has_row_comparisons)
  comparison_is_right(row, bounds, 0, leading, bounds[0].direction)
  if leading < bounds.size { following_is_right(row, bounds, leading, bounds.size) }
}

// So there are no more keys than a real list can have.
proof fn each_key_takes_an_entry(entries: [Entry], keys: [SortKey]) {
  require every at, key in keys { entry_for(key, entries, keys[..at]) is not none }
  claim unmatched(entries, keys).size + keys.size == entries.size

  if keys.size > 0 { each_key_takes_an_entry(entries, keys[..keys.size - 1]) }
}
