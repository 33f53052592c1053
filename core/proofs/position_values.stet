// Follows a position's values into its bounds, and from there into its test.
part of value_rules

proof fn position_has_the_values(
  select: Select,
  scope: [Use],
  is_in_layer: Bool,
  dialect: Dialect,
  value: Value,
) {
  spec bounds = bounds_in(select)
  claim is_in_position(value, select)
    == (bounds.size > 0
      and binds(outline.marks_of_position(bounds, select, scope, is_in_layer, dialect), value))

  if select.position is some(position) and fits(position, select.order) {
    bounds_have_the_values(position, select.order, value)
    test = position_rules.test_for(bounds, dialect.has_row_comparisons)
    prove every at in 0..bounds.size {
      if bounds[at].value is not none { names_value(test, at) }
    } by {
      test_names_each_value(bounds, dialect.has_row_comparisons, at)
    }

    parts_have_their_values(
      position_rules.operands_of(test),
      bounds,
      select,
      scope,
      is_in_layer,
      value,
    )
  }
}

spec fn is_in_bounds(value: Value, bounds: [Bound], from: Int, to: Int) -> Bool {
  require 0 <= from, to <= bounds.size

  any at in from..to {
    bounds[at].value is some(supplied) and identical(value_of(supplied), value)
  }
}

proof fn bounds_have_the_values(position: Position, keys: [SortKey], value: Value) {
  claim is_in_entries(value, position.entries)
    == (is_in_bounds(value, position_rules.outward_bounds(position, keys), 0, keys.size)
      or is_in_entries(value, position_rules.unmatched(position.entries, keys)))

  if keys.last() is some(key) {
    earlier = keys[..keys.size - 1]
    bounds_have_the_values(position, earlier, value)
  }
}

spec fn names_value(test: Test, at: Int) -> Bool {
  position_rules.operands_of(test).has(:value(at))
}

proof fn test_names_each_value(bounds: [Bound], has_row_comparisons: Bool, at: Int) {
  require 0 <= at < bounds.size <= Int.max_value(), bounds[at].value is not none
  claim names_value(position_rules.test_for(bounds, has_row_comparisons), at)

  leading = position_rules.leading_count(bounds, has_row_comparisons)
  if at >= leading { halves_name_each_value(bounds, leading, bounds.size, at) }
}

proof fn halves_name_each_value(bounds: [Bound], from: Int, to: Int, at: Int) {
  require 0 <= from <= at < to <= bounds.size <= Int.max_value(), bounds[at].value is not none
  decreases to - from
  claim names_value(position_rules.following(bounds, from, to), at)

  middle = from + (to - from) / 2
  if at < middle { halves_name_each_value(bounds, from, middle, at) }
  if from < middle <= at { halves_name_each_value(bounds, middle, to, at) }
}

proof fn parts_have_their_values(
  parts: [Part],
  bounds: [Bound],
  select: Select,
  scope: [Use],
  is_in_layer: Bool,
  value: Value,
) {
  require bounds.size <= Int.max_value()
  claim binds(outline.marks_of_parts(parts, bounds, select, scope, is_in_layer), value)
    == any at in 0..bounds.size {
      parts.has(:value(at))
        and bounds[at].value is some(supplied)
        and identical(value_of(supplied), value)
    }

  if parts.last() is some(part) {
    parts_have_their_values(parts[..parts.size - 1], bounds, select, scope, is_in_layer, value)
    if part is :key(at) { key_has_no_value(at, select, scope, is_in_layer, value) }
  }
}

proof fn key_has_no_value(at: Int, select: Select, scope: [Use], is_in_layer: Bool, value: Value) {
  claim not binds(outline.marks_of_key(at, select, scope, is_in_layer), value)

  if select.order.get(at) is some(key) { columns_have_no_value(key.term, scope, value) }
}

proof fn columns_have_no_value(term: Term, scope: [Use], value: Value) {
  claim not binds(outline.marks_of_plain(term, scope), value)

  if term is :apply(_, operands) | :aggregate(_, operands) {
    prove every operand in operands {
      not binds(outline.marks_of_plain(operand, scope), value)
    } by {
      columns_have_no_value(operand, scope, value)
    }
  }
}
