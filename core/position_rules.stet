// When a position fits a query's sort keys, and which rows it chooses. The claims in positions.stet
// are written in these terms, which are never compiled and call none of the code that they judge.

part proofs/position_rules

import ./operators { Operator }
import ./positions { Bound, Part, Test }
import ./supplied { Supplied }
import ./syntax { Direction, Entry, Nulls, Position, Select, Side, SortKey }

pub spec fn fits(position: Position, keys: [SortKey]) -> Bool {
  keys.size > 0 and unmatched(position.entries, keys).size == 0 and every at, key in keys {
    entry_for(key, position.entries, keys[..at]) is some(entry) and suits(entry, key)
  }
}

pub spec fn suits(entry: Entry, key: SortKey) -> Bool {
  key.nulls is some(nulls)
    and (entry.value is some(:value(_)) or (entry.value is none and nulls != :never_null))
}

// A key has the first entry for its term that the earlier keys have left.
pub spec fn entry_for(key: SortKey, entries: [Entry], earlier: [SortKey]) -> Entry? {
  rest = unmatched(entries, earlier)
  at = rest.find_where(entry => entry.key == key.term) else return none
  rest[at]
}

pub spec fn unmatched(entries: [Entry], keys: [SortKey]) -> [Entry] {
  key = keys.last() else return entries
  rest = unmatched(entries, keys[..keys.size - 1])
  at = rest.find_where(entry => entry.key == key.term) else return rest
  rest[..at] + rest[at + 1..]
}

pub spec fn value_in(entry: Entry?) -> Supplied? {
  if entry is some(Entry { value: some(:value(supplied)), .. }) { supplied } else { none }
}

// A query has none unless it has a position that fits.
pub spec fn bounds_in(select: Select) -> [Bound] {
  if select.position is some(position) and fits(position, select.order) {
    outward_bounds(position, select.order)
  } else {
    []
  }
}

pub spec fn outward_bounds(position: Position, keys: [SortKey]) -> [Bound] {
  claim result.size == keys.size
  claim every at, key in keys {
    result[at]
      == outward(key, value_in(entry_for(key, position.entries, keys[..at])), position.side)
  }

  key = keys.last() else return []
  earlier = keys[..keys.size - 1]
  value = value_in(entry_for(key, position.entries, earlier))
  outward_bounds(position, earlier) + [outward(key, value, position.side)]
}

pub spec fn outward(key: SortKey, value: Supplied?, side: Side) -> Bound {
  is_after = side == :after
  direction: Direction = if (key.direction == :ascending) == is_after {
    :ascending
  } else {
    :descending
  }

  nulls: Nulls = if key.nulls is none | some(:never_null) {
    :never_null
  } else if (key.nulls == :nulls_first) == is_after {
    :nulls_first
  } else {
    :nulls_last
  }

  Bound { direction, nulls, value }
}

// The shape of the test, which the outline needs for the order of its values. A Test holds its
// keys' indexes as Ints, and a proof's list can be of any size, so this and its helpers need a
// limit.
pub spec fn test_for(bounds: [Bound], has_row_comparisons: Bool) -> Test {
  require 0 < bounds.size <= Int.max_value()

  leading = leading_count(bounds, has_row_comparisons)
  if leading == 0 { return following(bounds, 0, bounds.size) }
  is_rising = bounds[0].direction == :ascending
  past: Test = :compare(if is_rising { :greater } else { :less }, 0, leading)
  if leading == bounds.size { return past }
  reached: Test = :compare(if is_rising { :at_least } else { :at_most }, 0, leading)
  :both(reached, :either(past, following(bounds, leading, bounds.size)))
}

pub spec fn leading_count(bounds: [Bound], has_row_comparisons: Bool) -> Int {
  require bounds.size > 0

  longest = if has_row_comparisons { bounds.size } else { 1 }
  bounds[..longest].find_where(
    bound => bound.direction != bounds[0].direction
      or bound.value is none
      or bound.nulls == :nulls_last
  ) else longest
}

pub spec fn following(bounds: [Bound], from: Int, to: Int) -> Test {
  require 0 <= from < to <= bounds.size <= Int.max_value()
  decreases to - from

  middle = from + (to - from) / 2
  if middle > from {
    return :either(
      following(bounds, from, middle),
      :both(tying(bounds, from, middle), following(bounds, middle, to)),
    )
  }

  Bound { direction, nulls, value } = bounds[from]
  if value is none {
    return if nulls == :nulls_last { :impossible } else { :is_not_null(from) }
  }

  past: Test = :compare(if direction == :ascending { :greater } else { :less }, from, to)
  if nulls == :nulls_last { :either(past, :is_null(from)) } else { past }
}

pub spec fn tying(bounds: [Bound], from: Int, to: Int) -> Test {
  require 0 <= from < to <= bounds.size <= Int.max_value()
  decreases to - from

  middle = from + (to - from) / 2
  if middle > from {
    return :both(tying(bounds, from, middle), tying(bounds, middle, to))
  }

  if bounds[from].value is none { :is_null(from) } else { :compare(:equal, from, to) }
}

// The keys and the values that a test names, from left to right.
pub spec fn operands_of(test: Test) -> [Part] {
  match test {
    :compare(_, from, to) =>
      range_list(from, to).map(at => Part.key(at)) + range_list(from, to).map(at => Part.value(at))
    :is_null(at) | :is_not_null(at) => [:key(at)]
    :impossible => []
    :both(left, right) | :either(left, right) => operands_of(left) + operands_of(right)
  }
}

pub spec fn without_fixed_words(parts: [Part]) -> [Part] {
  parts.filter(
    part => part
      is not :word(:keyword(_) | :before(_) | :between(_) | :after(_) | :opening(_) | :closing(_))
  )
}

// What a row has for one key, beside the position's value. Beside a NULL, any but `null` will do.
pub type Cell = null | less | equal | greater

// Where a cell sorts, in the key's own order: -1 before the position's value, and 1 after it.
spec fn place(cell: Cell, is_beside_null: Bool, direction: Direction, nulls: Nulls?) -> Int {
  null_place = if nulls == :nulls_last { 1 } else { -1 }
  if is_beside_null {
    return if cell == :null { 0 } else { -null_place }
  }

  match cell {
    :null => null_place
    :equal => 0
    :less => if direction == :ascending { -1 } else { 1 }
    :greater => if direction == :ascending { 1 } else { -1 }
  }
}

spec fn key_place(row: [Cell], position: Position, keys: [SortKey], at: Int) -> Int {
  require 0 <= at < keys.size, row.size == keys.size

  key = keys[at]
  place(
    row[at],
    value_in(entry_for(key, position.entries, keys[..at])) is none,
    key.direction,
    key.nulls,
  )
}

// Whether the first key that doesn't tie puts the row on the side that was asked for.
pub spec fn is_wanted(row: [Cell], position: Position, keys: [SortKey]) -> Bool {
  require row.size == keys.size

  any at in 0..keys.size {
    key_place(row, position, keys, at) == (if position.side == :after { 1 } else { -1 })
      and every earlier in 0..at { key_place(row, position, keys, earlier) == 0 }
  }
}

// Whether SQL finds the test true, and not false or NULL.
pub spec fn passes(row: [Cell], test: Test) -> Bool {
  match test {
    :compare(operator, from, to) => satisfies(first_difference(row, from, to), operator)
    :is_null(key) => row.get(key) is some(:null)
    :is_not_null(key) => row.get(key) is some(cell) and cell != :null
    :impossible => false
    :both(left, right) => passes(row, left) and passes(row, right)
    :either(left, right) => passes(row, left) or passes(row, right)
  }
}

// SQL compares rows by their first pair that isn't equal, and the result is NULL if that has a
// NULL.
spec fn first_difference(row: [Cell], from: Int, to: Int) -> Cell {
  decreases to - from

  if from >= to { return :equal }
  cell = row.get(from) else Cell.null
  if cell == :equal { first_difference(row, from + 1, to) } else { cell }
}

spec fn satisfies(cell: Cell, operator: Operator) -> Bool {
  match cell {
    :null => false
    :less => operator is :less | :at_most
    :equal => operator is :equal | :at_most | :at_least
    :greater => operator is :greater | :at_least
  }
}

// The test keeps just the rows that sort strictly on the position's side, whatever NULLs they hold,
// unless a key that's never NULL is.
pub proof fn test_keeps_the_wanted_rows(
  row: [Cell],
  position: Position,
  keys: [SortKey],
  has_row_comparisons: Bool,
) {
  require fits(position, keys), row.size == keys.size
  require every at, key in keys {
    if key.nulls == :never_null { row[at] != :null }
  }

  claim passes(row, test_for(outward_bounds(position, keys), has_row_comparisons))
    == is_wanted(row, position, keys)

  bounds = outward_bounds(position, keys)
  sign = if position.side == :after { 1 } else { -1 }
  each_key_takes_an_entry(position.entries, keys)
  test_is_right(row, bounds, has_row_comparisons)
  prove every at in 0..keys.size {
    outward_place(row, bounds, at) == sign * key_place(row, position, keys, at)
  }
}
