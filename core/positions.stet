// Checks a query's position, and works out the test that a row has to pass to lie beyond it.
import ./operators { Operator }
import ./position_rules as rules
import ./problem { Problem }
import ./supplied { Supplied }
import ./syntax { Direction, Entry, Nulls, Position, Side, SortKey }
import ./words { Word }

// A sort key's order, going outward from the position, with the position's value. None is NULL.
pub data Bound { direction: Direction, nulls: Nulls, value: Supplied? }

// A condition on the sort keys, which are known by their indexes. A key is only ever compared with
// its own value in the position. Several keys are compared as a row, from left to right.
pub type Test =
  | compare(Operator, from: Int, to: Int)
  | is_null(key: Int)
  | is_not_null(key: Int)
  | impossible
  | both(Test, Test)
  | either(Test, Test)

// Returns a bound for each key. Each takes the first entry for its term that's still unmatched.
pub fn bounds_of(position: Position, keys: [SortKey]) -> List<Bound> fails Problem {
  claim succeeds == rules.fits(position, keys)
  claim if succeeds { result == rules.outward_bounds(position, keys) }

  // Whatever those rules say, no key is compared with a value that was given for another.
  claim if succeeds {
    position.entries.size == keys.size and every at, key in keys {
      any entry in position.entries {
        entry.key == key.term and rules.value_in(entry) == result[at].value
      }
    }
  }

  if keys.is_empty() { fail :position_without_order }

  var bounds = List<Bound>(), unmatched = copy position.entries
  for at, key in keys {
    // Each key so far has moved one entry out of `unmatched`, and into its bound.
    invariant bounds == rules.outward_bounds(position, keys[..at])
    invariant unmatched == rules.unmatched(position.entries, keys[..at])
    invariant every entry in unmatched { position.entries.has(entry) }
    invariant every done in 0..at {
      rules.entry_for(keys[done], position.entries, keys[..done]) is some(entry)
        and rules.suits(entry, keys[done])
        and entry.key == keys[done].term
        and position.entries.has(entry)
    }

    found =
      unmatched.find_where(entry => entry.key == key.term) else fail :missing_key_value(at + 1)
    bounds.push(bound_of(key, unmatched.remove(found), position.side, at + 1))
  }

  if unmatched is [stray, ..] {
    index = position.entries.find_last_where(entry => entry == stray) else panic("it's one of them")
    fail :stray_key_value(index + 1)
  }

  bounds
}

fn bound_of(key: SortKey, entry: Entry, side: Side, number: Int) -> Bound fails Problem {
  claim succeeds == rules.suits(entry, key)
  claim if succeeds { result == rules.outward(key, rules.value_in(entry), side) }

  nulls = key.nulls else fail :unstated_nulls(number)
  value: Supplied? = match entry.value {
    some(:value(supplied)) => supplied
    // It could turn out to be NULL, and then the test would silently lose rows.
    some(_) => fail :calculated_key_value(number)
    none if nulls == :never_null => fail :null_for_never_null(number)
    none => none
  }

  match side {
    :after => Bound { direction: key.direction, nulls, value }
    :before => Bound { direction: key.direction.reversed(), nulls: nulls.reversed(), value }
  }
}

// True for the rows that sort strictly after the bounds.
pub fn test_of(bounds: [Bound], has_row_comparisons: Bool) -> Test {
  require not bounds.is_empty()
  claim result == rules.test_for(bounds, has_row_comparisons)

  // A database can't search an index by an OR, so the leading keys get a comparison of their own.
  longest = if has_row_comparisons { bounds.size } else { 1 }
  direction = bounds[0].direction
  leading = bounds[..longest].find_where(bound => not is_range(bound, direction)) else longest
  if leading == 0 { return follows(bounds, 0, bounds.size) }

  past: Test = :compare(past_operator(direction), 0, leading)
  if leading == bounds.size { return past }
  reached: Test = :compare(if direction == :ascending { :at_least } else { :at_most }, 0, leading)
  :both(reached, :either(past, follows(bounds, leading, bounds.size)))
}

// Whether a comparison in this direction finds all that follows the bound. It can't find a NULL.
fn is_range(bound: Bound, direction: Direction) -> Bool {
  bound.direction == direction and bound.value is not none and bound.nulls != :nulls_last
}

fn past_operator(direction: Direction) -> Operator {
  if direction == :ascending { :greater } else { :less }
}

// True if these keys sort a row strictly after their bounds. They're split in half, since SQLite
// can't parse a test that nests once for each key, and a flat one grows with their square.
// allow(deep-input): each call has half as many keys.
fn follows(bounds: [Bound], from: Int, to: Int) -> Test {
  proved require 0 <= from < to <= bounds.size
  claim result == rules.following(bounds, from, to)
  decreases to - from

  if to - from <= 1 { return key_follows(bounds[from], from) }
  middle = from + (to - from) / 2
  :either(
    follows(bounds, from, middle),
    :both(ties(bounds, from, middle), follows(bounds, middle, to)),
  )
}

// allow(deep-input): each call has half as many keys.
fn ties(bounds: [Bound], from: Int, to: Int) -> Test {
  proved require 0 <= from < to <= bounds.size
  claim result == rules.tying(bounds, from, to)
  decreases to - from

  if to - from <= 1 {
    return if bounds[from].value is none {
      :is_null(from)
    } else {
      :compare(:equal, from, from + 1)
    }
  }

  middle = from + (to - from) / 2
  :both(ties(bounds, from, middle), ties(bounds, middle, to))
}

fn key_follows(bound: Bound, key: Int) -> Test {
  if bound.value is none {
    return if bound.nulls == :nulls_last { :impossible } else { :is_not_null(key) }
  }

  compared: Test = :compare(past_operator(bound.direction), key, key + 1)
  if bound.nulls == :nulls_last { :either(compared, :is_null(key)) } else { compared }
}

// A part of a test's text: a fixed word, a sort key, or the position's value for one.
pub type Part = word(Word) | key(Int) | value(Int)

// allow(deep-input): a test's keys are halved at each level.
pub fn Test.parts(self) -> List<Part> {
  claim rules.without_fixed_words(result) == rules.operands_of(self)

  match self {
    :compare(operator, from, to) => {
      keys = List.filled_by(to - from, at => Part.key(from + at))
      values = List.filled_by(to - from, at => Part.value(from + at))
      row(keys) + [:word(:between(operator.usual_spelling))] + row(values)
    }
    :is_null(key) => [:key(key), :word(:after(:is_null_words))]
    :is_not_null(key) => [:key(key), :word(:after(:not_null_words))]
    :impossible => [:word(:before(:one_equals_zero))]
    :both(left, right) =>
      enclosed(left.parts()) + [:word(:between(:and_word))] + enclosed(right.parts())
    :either(left, right) =>
      enclosed(left.parts()) + [:word(:between(:or_word))] + enclosed(right.parts())
  }
}

fn row(items: [Part]) -> List<Part> {
  claim rules.without_fixed_words(result) == rules.without_fixed_words(items)

  var parts = List<Part>()
  for at, item in items {
    if at > 0 { parts.push(:word(:keyword(:comma))) }
    parts.push(item)
  }

  if items.size > 1 { enclosed(parts) } else { parts }
}

fn enclosed(take parts: List<Part>) -> List<Part> {
  claim rules.without_fixed_words(result) == rules.without_fixed_words(old parts)

  parts.insert(0, :word(:keyword(:open)))
  parts.push(:word(:keyword(:close)))
  parts
}
