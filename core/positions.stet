// Checks a query's position, and works out the test that a row has to pass to lie beyond it.
import ./problem { Problem }
import ./supplied { Supplied }
import ./syntax { Direction, Nulls, Position, SortKey }
import ./words { Operator }

// A sort key's order, going outward from the position, with the position's value. None is NULL.
pub data Bound { direction: Direction, nulls: Nulls, value: Supplied? }

// A condition on the sort keys, which are known by their indexes. A key is only ever compared with
// its own value in the position.
pub type Test =
  | compare(Operator, key: Int)
  | is_null(key: Int)
  | is_not_null(key: Int)
  | impossible
  | both(Test, Test)
  | either(Test, Test)

// Returns a bound for each key.
pub fn bounds_of(position: Position, keys: [SortKey]) -> List<Bound> fails Problem {
  if keys.is_empty() { fail :position_without_order }

  var bounds = List<Bound>()
  for at, key in keys { bounds.push(bound_of(position, key, at + 1)) }

  for at, entry in position.entries {
    is_used = keys.any(key => key.term == entry.key) and position.entry(entry.key) == entry
    if not is_used { fail :stray_key_value(at + 1) }
  }

  bounds
}

fn bound_of(position: Position, key: SortKey, number: Int) -> Bound fails Problem {
  entry = position.entry(key.term) else fail :missing_key_value(number)
  nulls = key.nulls else fail :unstated_nulls(number)
  value: Supplied? = match entry.value {
    some(:value(supplied)) => supplied
    // It could turn out to be NULL, and then the test would silently lose rows.
    some(_) => fail :calculated_key_value(number)
    none if nulls == :never_null => fail :null_for_never_null(number)
    none => none
  }

  match position.side {
    :after => Bound { direction: key.direction, nulls, value }
    :before => Bound { direction: key.direction.reversed(), nulls: nulls.reversed(), value }
  }
}

// True for the rows that sort strictly after the bounds.
pub fn test_of(bounds: [Bound]) -> Test { follows(bounds, 0, bounds.size) }

// True if these keys sort a row strictly after their bounds. They're split in half, since SQLite
// can't parse a test that nests once for each key, and a flat one grows with their square.
fn follows(bounds: [Bound], from: Int, to: Int) -> Test {
  if to - from <= 1 { return key_follows(bounds[from], from) }
  middle = from + (to - from) / 2
  :either(
    follows(bounds, from, middle),
    :both(ties(bounds, from, middle), follows(bounds, middle, to)),
  )
}

fn ties(bounds: [Bound], from: Int, to: Int) -> Test {
  if to - from <= 1 {
    return if bounds[from].value is none { :is_null(from) } else { :compare(:equal, from) }
  }

  middle = from + (to - from) / 2
  :both(ties(bounds, from, middle), ties(bounds, middle, to))
}

fn key_follows(bound: Bound, key: Int) -> Test {
  if bound.value is none {
    return if bound.nulls == :nulls_last { :impossible } else { :is_not_null(key) }
  }

  compared: Test = :compare(if bound.direction == :ascending { :greater } else { :less }, key)
  if bound.nulls == :nulls_last { :either(compared, :is_null(key)) } else { compared }
}
