// What it means for one query to be well grouped. The claims about grouping are written in these
// terms, which are never compiled and call none of the code that they judge.
import ./syntax { Column, Select, Source, Term }

pub spec fn is_well_grouped(select: Select) -> Bool {
  aggregates_nothing_early(select) and (not has_groups(select) or has_one_value_per_group(select))
}

pub spec fn has_groups(select: Select) -> Bool {
  select.group_keys.size > 0
    or select.having is not none
    or (any output in select.outputs { aggregates(output.term) })
    or (any key in select.order { aggregates(key.term) })
}

spec fn aggregates_nothing_early(select: Select) -> Bool {
  (every source in select.sources { not (source.on is some(on) and aggregates(on)) })
    and not (select.filter is some(filter) and aggregates(filter))
    and (every key in select.group_keys { not aggregates(key) })
}

spec fn has_one_value_per_group(select: Select) -> Bool {
  (every output in select.outputs { is_group_result(output.term, select) })
    and (if select.having is some(having) { is_per_group(having, select) } else { true })
    and (every key in select.order { is_group_result(key.term, select) })
}

pub spec fn is_group_result(term: Term, select: Select) -> Bool {
  is_per_group(term, select)
    or (select.group_keys.has(term) and any output in select.outputs { output.term == term })
}

pub spec fn is_per_group(term: Term, select: Select) -> Bool {
  (select.group_keys.has(term) and is_plain(term)) or match term {
    :value(_) => true
    :column(column) => is_fixed_in_group(column, select)
    :apply(_, operands) => every operand in operands { is_per_group(operand, select) }
    :aggregate(_, operands) => every operand in operands { can_aggregate(operand, select) }
    :subquery(_) | :exists(_) => every column in free_columns(term) {
      is_fixed_in_group(column, select)
    }
  }
}

pub spec fn is_fixed_in_group(column: Column, select: Select) -> Bool {
  not is_own(column, select) or select.group_keys.has(:column(column))
}

pub spec fn can_aggregate(operand: Term, select: Select) -> Bool {
  columns = free_columns(operand)
  not aggregates(operand)
    and (columns.size == 0 or any column in columns { is_own(column, select) })
}

pub spec fn is_own(column: Column, select: Select) -> Bool {
  any source in select.sources { source.table == column.table }
}

pub spec fn aggregates(term: Term) -> Bool {
  term is :aggregate(_, _)
    or (term is :apply(_, operands) and any operand in operands { aggregates(operand) })
}

// Whether a term has no values and no subqueries.
pub spec fn is_plain(term: Term) -> Bool {
  term is :column(_)
    or (term is :apply(_, operands) | :aggregate(_, operands)
      and every operand in operands { is_plain(operand) })
}

pub spec fn free_columns(term: Term) -> [Column] {
  match term {
    :value(_) => []
    :column(column) => [column]
    :apply(_, operands) | :aggregate(_, operands) =>
      operands.flat_map(operand => free_columns(operand))
    :subquery(select) | :exists(select) => free_in_query(select)
  }
}

pub spec fn free_in_query(select: Select) -> [Column] {
  used_in_query(select).filter(column => not is_own(column, select))
}

pub spec fn used_in_query(select: Select) -> [Column] {
  select.sources.flat_map(source => free_in_source(source))
    + select.outputs.flat_map(output => free_columns(output.term))
    + free_in_condition(select.filter)
    + select.group_keys.flat_map(key => free_columns(key))
    + free_in_condition(select.having)
    + select.order.flat_map(key => free_columns(key.term))
}

pub spec fn free_in_source(source: Source) -> [Column] {
  (if source.query is some(query) { free_in_query(query) } else { [] })
    + free_in_condition(source.on)
}

pub spec fn free_in_condition(condition: Term?) -> [Column] {
  if condition is some(term) { free_columns(term) } else { [] }
}
