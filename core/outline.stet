// What a query's statement has to hold, apart from its keywords, operators and punctuation: every
// value, name, alias and position, from left to right. The claims in writer.stet are written in
// these terms, which are never compiled and call none of the code that they judge.
import ./dialect { Paging }
import ./draft { Mark }
import ./grouping_rules { free_columns, is_own, is_plain }
import ./supplied { value_of }
import ./syntax { Column, Output, Select, SortKey, Source, Term }

pub spec fn outline_of(select: Select, paging: Paging) -> [Mark] {
  Outline { marks: [], table_count: 0, paging }.with_query(select, [], false).marks
}

// The marks so far, and how many aliases have been handed out.
pub spec data Outline { marks: List<Mark>, table_count: Int, paging: Paging }

// One use of a table, with the number of its alias. A scope is a list of those that are visible.
pub spec data Use { source: Source, number: Int }

// Each table of a FROM clause gets a number that nothing else in the statement has.
pub spec fn uses_of(sources: [Source], table_count: Int) -> [Use] {
  claim result.size == sources.size
  claim every at, use in result {
    use == Use { source: sources[at], number: table_count + at + 1 }
  }

  range_list(0, sources.size).map(at => Use { source: sources[at], number: table_count + at + 1 })
}

pub spec fn Outline.with_marks(self, marks: [Mark]) -> Outline {
  Outline { ..self, marks: @marks + marks }
}

pub spec fn Outline.with_query(self, select: Select, outer: [Use], is_table: Bool) -> Outline {
  own = uses_of(select.sources, @table_count)
  scope = outer + own
  Outline { ..self, table_count: @table_count + select.sources.size }.with_outputs(
    select.outputs, scope, is_table,
  )
    .with_sources(select.sources, outer, @table_count)
    .with_condition(select.filter, scope)
    .with_group_keys(select.group_keys, select, scope)
    .with_condition(select.having, scope)
    .with_sort_keys(select.order, select, scope)
    .with_page(select.limit, select.offset)
}

// A derived table's columns are named by their positions.
pub spec fn Outline.with_outputs(self, outputs: [Output], scope: [Use], is_table: Bool) -> Outline {
  output = outputs.last() else return self
  written =
    @with_outputs(outputs[..outputs.size - 1], scope, is_table).with_term(output.term, scope)
  if is_table { return written.with_marks([:column_alias(outputs.size)]) }
  if output.name is some(name) { written.with_marks([:name(name)]) } else { written }
}

// `table_count` is what it was before these tables got their numbers. A derived table only sees the
// outer tables, and a join's condition doesn't see those that are joined later.
pub spec fn Outline.with_sources(
  self,
  sources: [Source],
  outer: [Use],
  table_count: Int,
) -> Outline {
  source = sources.last() else return self
  @with_sources(sources[..sources.size - 1], outer, table_count)
    .with_table(source, outer)
    .with_marks([:table_alias(table_count + sources.size)])
    .with_condition(source.on, outer + uses_of(sources, table_count))
}

pub spec fn Outline.with_table(self, source: Source, outer: [Use]) -> Outline {
  match source.table {
    :stored(some(schema), name, _) => @with_marks([:name(schema), :name(name)])
    :stored(none, name, _) => @with_marks([:name(name)])
    :derived(_, _) => if source.query is some(query) {
      @with_query(query, outer, true)
    } else {
      self
    }
  }
}

pub spec fn Outline.with_condition(self, condition: Term?, scope: [Use]) -> Outline {
  if condition is some(term) { @with_term(term, scope) } else { self }
}

pub spec fn Outline.with_group_keys(self, keys: [Term], select: Select, scope: [Use]) -> Outline {
  key = keys.last() else return self
  earlier = @with_group_keys(keys[..keys.size - 1], select, scope)
  copies = positions_of(key, select)
  if copies.size == 0 { return earlier.with_term(key, scope) }
  earlier.with_marks(copies.map(position => Mark.position(position)))
}

pub spec fn Outline.with_sort_keys(self, keys: [SortKey], select: Select, scope: [Use]) -> Outline {
  key = keys.last() else return self
  earlier = @with_sort_keys(keys[..keys.size - 1], select, scope)
  copies = positions_of(key.term, select)
  if copies.size == 0 { return earlier.with_term(key.term, scope) }
  earlier.with_marks([:position(copies[0])])
}

// Where a key is selected, if it holds a value, a subquery or an outer query's column.
pub spec fn positions_of(key: Term, select: Select) -> [Int] {
  if is_plain(key) and every column in free_columns(key) { is_own(column, select) } { return [] }
  range_list(1, select.outputs.size + 1)
    .filter(position => select.outputs[position - 1].term == key)
}

pub spec fn Outline.with_page(self, limit: Int?, offset: Int?) -> Outline {
  if @paging == :offset_fetch { return @with_count(offset).with_count(limit) }
  @with_count(limit).with_count(offset)
}

pub spec fn Outline.with_count(self, count: Int?) -> Outline {
  if count is some(number) { @with_marks([:value(:integer(number))]) } else { self }
}

pub spec fn Outline.with_term(self, term: Term, scope: [Use]) -> Outline {
  match term {
    :column(column) => @with_marks(marks_of_column(column, scope))
    :value(supplied) => @with_marks([:value(value_of(supplied))])
    :apply(_, operands) | :aggregate(_, operands) => @with_terms(operands, scope)
    :subquery(select) | :exists(select) => @with_query(select, scope, false)
  }
}

pub spec fn Outline.with_terms(self, terms: [Term], scope: [Use]) -> Outline {
  term = terms.last() else return self
  @with_terms(terms[..terms.size - 1], scope).with_term(term, scope)
}

// A column has the alias of the visible use of its table. In a valid query there's exactly one.
pub spec fn marks_of_column(column: Column, scope: [Use]) -> [Mark] {
  at = scope.find_where(use => use.source.table == column.table) else return []
  use = scope[at]
  match column.field {
    :named(name) => [:table_alias(use.number), :name(name)]
    :output(some(index), _) => [:table_alias(use.number), :column_alias(index + 1)]
    :output(none, _) => []
  }
}
