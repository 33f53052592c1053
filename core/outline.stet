// What a query's statement has to hold, apart from its keywords, operators and punctuation: every
// value, name, alias and output number, from left to right. The writer's claims are written in
// these terms, which are never compiled and call none of the code that they judge.

part proofs/outline

import ./dialect { Dialect }
import ./draft { Mark, marks_of_word }
import ./grouping_rules { free_columns, has_groups, is_own, is_plain }
import ./position_rules { bounds_in, operands_of, test_for }
import ./positions { Bound, Part }
import ./supplied { value_of }
import ./syntax { Column, Output, Select, SortKey, Source, Term }

pub spec fn outline_of(select: Select, dialect: Dialect) -> [Mark] {
  Outline { marks: [], table_count: 0, dialect }.with_query(select, [], false).marks
}

// The marks so far, and how many aliases have been handed out.
pub spec data Outline { marks: List<Mark>, table_count: Int, dialect: Dialect }

// One use of a table, with the number of its alias. A scope is a list of those that are visible.
pub spec data Use { source: Source, number: Int }

// Each table of a FROM clause gets a number that nothing else in the statement has.
pub spec fn uses_of(sources: [Source], table_count: Int) -> [Use] {
  claim result.size == sources.size
  claim every at, use in result {
    use == Use { source: sources[at], number: table_count + at + 1 }
  }

  range_list(0, sources.size).map(at => Use { source: sources[at], number: table_count + at + 1 })
}

pub spec fn Outline.with_marks(self, marks: [Mark]) -> Outline {
  Outline { ..self, marks: @marks + marks }
}

pub spec fn Outline.with_query(self, select: Select, outer: [Use], is_table: Bool) -> Outline {
  own = uses_of(select.sources, @table_count)
  scope = outer + own
  numbered = Outline { ..self, table_count: @table_count + select.sources.size }
  numbered.with_select_list(select, scope, is_table)
    .with_sources(select.sources, outer, @table_count)
    .with_filter(select, scope)
    .with_group_keys(select.group_keys, select, scope)
    .with_condition(select.having, scope)
    .with_sorted_page(select, scope)
}

// Whether a query's rows are finished in a layer, before they're tested and sorted.
pub spec fn is_layered(select: Select, dialect: Dialect) -> Bool {
  not select.is_counted and any key in select.order {
    (select.position is not none and not is_testable(key.term, select))
      or (has_null_test(key, dialect)
        and (select.is_distinct or not (key.term is :column(column) and is_own(column, select))))
  }
}

pub spec fn is_testable(key: Term, select: Select) -> Bool {
  is_plain(key) and (select.group_keys.has(key) or not has_groups(select))
}

pub spec fn has_null_test(key: SortKey, dialect: Dialect) -> Bool {
  key.nulls is some(nulls) and nulls != :never_null and not dialect.has_nulls_order
}

pub spec fn is_reversed(select: Select) -> Bool {
  not select.is_counted and select.position is some(position) and position.side == :before
}

pub spec fn Outline.with_select_list(
  self,
  select: Select,
  scope: [Use],
  is_table: Bool,
) -> Outline {
  if is_layered(select, @dialect) or is_reversed(select) {
    return @with_layer_outputs(select.outputs, is_table)
      .with_outputs(select.outputs, scope, true)
      .with_unselected_keys(select.order, select, scope)
  }

  selected = @with_outputs(select.outputs, scope, is_table)
  if select.is_counted {
    selected.with_unselected_keys(select.order, select, scope)
  } else {
    selected
  }
}

// The SELECT around a layer has just the query's outputs, with the names that they would have had.
pub spec fn Outline.with_layer_outputs(self, outputs: [Output], is_table: Bool) -> Outline {
  output = outputs.last() else return self
  written = @with_layer_outputs(outputs[..outputs.size - 1], is_table)
    .with_marks([:column_alias(outputs.size)])
  if is_table { written } else { written.with_marks(marks_of_name(output)) }
}

pub spec fn marks_of_name(output: Output) -> [Mark] {
  match output {
    Output { name: some(name), .. } => [:name(name)]
    Output { term: :column(Column { field: :named(name), .. }), .. } => [:name(name)]
    Output { term: :column(Column { field: :output(some(index), _), .. }), .. } => [
      :column_alias(index + 1),
    ]
    else => []
  }
}

pub spec fn Outline.with_unselected_keys(
  self,
  keys: [SortKey],
  select: Select,
  scope: [Use],
) -> Outline {
  key = keys.last() else return self
  earlier = @with_unselected_keys(keys[..keys.size - 1], select, scope)
  if any output in select.outputs { output.term == key.term } { return earlier }
  earlier.with_term(key.term, scope).with_marks([:column_alias(select.outputs.size + keys.size)])
}

// A layer has a sort key where it's first selected, or else under the alias that's given just
// above.
pub spec fn column_of_key(key: Term, at: Int, select: Select) -> Int {
  1 + (select.outputs.find_where(output => output.term == key) else (select.outputs.size + at))
}

pub spec fn Outline.with_filter(self, select: Select, scope: [Use]) -> Outline {
  filtered = @with_condition(select.filter, scope)
  bounds = bounds_in(select)
  if bounds.size == 0 or select.is_counted or is_layered(select, @dialect) { return filtered }
  filtered.with_marks(marks_of_position(bounds, select, scope, false, @dialect))
}

pub spec fn Outline.with_sorted_page(self, select: Select, scope: [Use]) -> Outline {
  if select.is_counted { return self }
  bounds = bounds_in(select)
  is_in_layer = is_layered(select, @dialect)
  tested = if is_in_layer and bounds.size > 0 {
    @with_marks(marks_of_position(bounds, select, scope, true, @dialect))
  } else {
    self
  }

  paged = tested.with_order(select.order, select, scope, is_in_layer)
    .with_page(select.limit, select.offset)
  if is_reversed(select) { paged.with_order(select.order, select, scope, true) } else { paged }
}

pub spec fn marks_of_position(
  bounds: [Bound],
  select: Select,
  scope: [Use],
  is_in_layer: Bool,
  dialect: Dialect,
) -> [Mark] {
  require 0 < bounds.size <= Int.max_value()

  marks_of_parts(
    operands_of(test_for(bounds, dialect.has_row_comparisons)),
    bounds,
    select,
    scope,
    is_in_layer,
  )
}

pub spec fn marks_of_parts(
  parts: [Part],
  bounds: [Bound],
  select: Select,
  scope: [Use],
  is_in_layer: Bool,
) -> [Mark] {
  parts.flat_map(part => marks_of_part(part, bounds, select, scope, is_in_layer))
}

pub spec fn marks_of_part(
  part: Part,
  bounds: [Bound],
  select: Select,
  scope: [Use],
  is_in_layer: Bool,
) -> [Mark] {
  match part {
    :word(word) => marks_of_word(word)
    :key(at) => marks_of_key(at, select, scope, is_in_layer)
    :value(at) => if bounds.get(at) is some(bound) and bound.value is some(supplied) {
      [:value(value_of(supplied))]
    } else {
      []
    }
  }
}

// A key that's tested outside a layer has no value or subquery, so it's marked by its columns
// alone.
pub spec fn marks_of_key(at: Int, select: Select, scope: [Use], is_in_layer: Bool) -> [Mark] {
  key = select.order.get(at) else return []
  if is_in_layer {
    [:column_alias(column_of_key(key.term, at, select))]
  } else {
    marks_of_plain(key.term, scope)
  }
}

pub spec fn marks_of_plain(term: Term, scope: [Use]) -> [Mark] {
  match term {
    :column(column) => marks_of_column(column, scope)
    :apply(_, operands) | :aggregate(_, operands) =>
      operands.flat_map(operand => marks_of_plain(operand, scope))
    :value(_) | :subquery(_) | :exists(_) => []
  }
}

pub proof fn plain_term_adds_its_columns(start: Outline, term: Term, scope: [Use]) {
  require is_plain(term)
  claim identical(start.with_term(term, scope), start.with_marks(marks_of_plain(term, scope)))

  if term is :apply(_, operands) | :aggregate(_, operands) {
    plain_terms_add_their_columns(start, operands, scope)
  }
}

// A derived table's columns are named by their numbers.
pub spec fn Outline.with_outputs(self, outputs: [Output], scope: [Use], is_table: Bool) -> Outline {
  output = outputs.last() else return self
  written =
    @with_outputs(outputs[..outputs.size - 1], scope, is_table).with_term(output.term, scope)
  if is_table { return written.with_marks([:column_alias(outputs.size)]) }
  if output.name is some(name) { written.with_marks([:name(name)]) } else { written }
}

// `table_count` is what it was before these tables got their numbers. A derived table only sees the
// outer tables, and a join's condition doesn't see those that are joined later.
pub spec fn Outline.with_sources(
  self,
  sources: [Source],
  outer: [Use],
  table_count: Int,
) -> Outline {
  source = sources.last() else return self
  @with_sources(sources[..sources.size - 1], outer, table_count)
    .with_table(source, outer)
    .with_marks([:table_alias(table_count + sources.size)])
    .with_condition(source.on, outer + uses_of(sources, table_count))
}

pub spec fn Outline.with_table(self, source: Source, outer: [Use]) -> Outline {
  match source.table {
    :stored(some(schema), name, _) => @with_marks([:name(schema), :name(name)])
    :stored(none, name, _) => @with_marks([:name(name)])
    :derived(_, _) => if source.query is some(query) {
      @with_query(query, outer, true)
    } else {
      self
    }
  }
}

pub spec fn Outline.with_condition(self, condition: Term?, scope: [Use]) -> Outline {
  if condition is some(term) { @with_term(term, scope) } else { self }
}

pub spec fn Outline.with_group_keys(self, keys: [Term], select: Select, scope: [Use]) -> Outline {
  key = keys.last() else return self
  earlier = @with_group_keys(keys[..keys.size - 1], select, scope)
  copies = output_numbers_of(key, select)
  if copies.size == 0 { return earlier.with_term(key, scope) }
  earlier.with_marks(copies.map(number => Mark.output_number(number)))
}

pub spec fn Outline.with_order(
  self,
  keys: [SortKey],
  select: Select,
  scope: [Use],
  is_in_layer: Bool,
) -> Outline {
  key = keys.last() else return self
  at = keys.size - 1
  earlier = @with_order(keys[..at], select, scope, is_in_layer)
  tested = if has_null_test(key, @dialect) {
    earlier.with_key(key.term, at, select, scope, is_in_layer)
  } else {
    earlier
  }

  copies = output_numbers_of(key.term, select)
  if is_in_layer or copies.size == 0 {
    return tested.with_key(key.term, at, select, scope, is_in_layer)
  }

  tested.with_marks([:output_number(copies[0])])
}

pub spec fn Outline.with_key(
  self,
  key: Term,
  at: Int,
  select: Select,
  scope: [Use],
  is_in_layer: Bool,
) -> Outline {
  if is_in_layer {
    @with_marks([:column_alias(column_of_key(key, at, select))])
  } else {
    @with_term(key, scope)
  }
}

// Which outputs a key is, if it holds a value, a subquery or an outer query's column.
pub spec fn output_numbers_of(key: Term, select: Select) -> [Int] {
  if is_plain(key) and every column in free_columns(key) { is_own(column, select) } { return [] }
  range_list(1, select.outputs.size + 1).filter(number => select.outputs[number - 1].term == key)
}

pub spec fn Outline.with_page(self, limit: Int?, offset: Int?) -> Outline {
  if @dialect.paging == :offset_fetch { return @with_count(offset).with_count(limit) }
  @with_count(limit).with_count(offset)
}

pub spec fn Outline.with_count(self, count: Int?) -> Outline {
  if count is some(number) { @with_marks([:value(:integer(number))]) } else { self }
}

pub spec fn Outline.with_term(self, term: Term, scope: [Use]) -> Outline {
  match term {
    :column(column) => @with_marks(marks_of_column(column, scope))
    :value(supplied) => @with_marks([:value(value_of(supplied))])
    :apply(_, operands) | :aggregate(_, operands) => @with_terms(operands, scope)
    :subquery(select) | :exists(select) => @with_query(select, scope, false)
  }
}

pub spec fn Outline.with_terms(self, terms: [Term], scope: [Use]) -> Outline {
  term = terms.last() else return self
  @with_terms(terms[..terms.size - 1], scope).with_term(term, scope)
}

// A column has the alias of the visible use of its table. In a valid query there's exactly one.
pub spec fn marks_of_column(column: Column, scope: [Use]) -> [Mark] {
  at = scope.find_where(use => use.source.table == column.table) else return []
  use = scope[at]
  match column.field {
    :named(name) => [:table_alias(use.number), :name(name)]
    :output(some(index), _) => [:table_alias(use.number), :column_alias(index + 1)]
    :output(none, _) => []
  }
}
