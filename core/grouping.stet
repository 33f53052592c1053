// Checks that aggregates are only where SQL allows them, and that a grouped query asks for nothing
// on which the rows of a group could disagree.
import ./grouping_rules as rules
import ./problem { Problem }
import ./syntax { Column, Select, Source, Term }

// This is about one query. Its subqueries each need their own call.
pub fn check_grouping(select: Select) fails Problem {
  claim succeeds == rules.is_well_grouped(select)

  for source in select.sources {
    if source.on is some(on) { check_per_row(on) }
  }

  if select.filter is some(filter) { check_per_row(filter) }
  for key in select.group_keys { check_per_row(key) }

  if not is_grouped(select) { return }
  for output in select.outputs { check_result(output.term, select) }
  if select.having is some(having) { check_per_group(having, select) }
  for key in select.order { check_result(key.term, select) }
}

pub fn is_grouped(select: Select) -> Bool {
  claim result == rules.has_groups(select)

  not select.group_keys.is_empty()
    or select.having is not none
    or select.outputs.any(output => has_aggregate(output.term))
    or select.order.any(key => has_aggregate(key.term))
}

// Whether all the rows are one group, though nothing in the select list shows it.
pub fn is_implicitly_one_group(select: Select) -> Bool {
  is_grouped(select)
    and select.group_keys.is_empty()
    and not select.outputs.any(output => has_aggregate(output.term))
}

// An aggregate in a subquery belongs to that subquery, so it doesn't count.
fn has_aggregate(term: Term) -> Bool {
  claim result == rules.aggregates(term)

  match term {
    :column(_) | :value(_) | :subquery(_) | :exists(_) => false
    :apply(_, operands) => operands.any(operand => has_aggregate(operand))
    :aggregate(_, _) => true
  }
}

// Checks a term that's worked out for each row, before any grouping.
fn check_per_row(term: Term) fails Problem {
  if has_aggregate(term) { fail :misplaced_aggregate }
}

// Checks a term that's selected or sorted by. A selected key needn't be repeatable, since the
// writer can refer to it by its number in the select list.
fn check_result(term: Term, select: Select) fails Problem {
  claim succeeds == rules.is_group_result(term, select)

  if select.group_keys.has(term) and select.selects(term) { return }
  check_per_group(term, select)
}

// Checks a term that's worked out once for each group.
fn check_per_group(term: Term, select: Select) fails Problem {
  claim succeeds == rules.is_per_group(term, select)

  if select.group_keys.has(term) and term.is_repeatable() { return }

  match term {
    :column(column) => check_column(column, select)
    :value(_) => {}
    :apply(_, operands) => for operand in operands { check_per_group(operand, select) }
    :aggregate(_, operands) => for operand in operands { check_aggregated(operand, select) }
    // In a subquery, databases only recognize the keys that are plain columns.
    :subquery(_) | :exists(_) => for column in outside_columns(term) {
      check_column(column, select)
    }
  }
}

// A column of an outer query has one value for the whole of this one, so it needs no grouping.
fn check_column(column: Column, select: Select) fails Problem {
  claim succeeds == rules.is_fixed_in_group(column, select)

  if not select.reads(column.table) or select.group_keys.has(:column(column)) { return }

  // "Not grouped" alone would puzzle someone who has grouped by this very expression.
  if select.group_keys.any(key => not key.is_repeatable() and outside_columns(key).has(column)) {
    fail :unrepeatable_key(column.description())
  }

  fail :ungrouped(column.description())
}

fn check_aggregated(operand: Term, select: Select) fails Problem {
  claim succeeds == rules.can_aggregate(operand, select)

  check_per_row(operand)

  // SQL would give such an aggregate to the outer query, and so silently make that a grouped one.
  columns = outside_columns(operand)
  if columns is [first, ..] and not columns.any(column => select.reads(column.table)) {
    fail :outer_aggregate(first.description())
  }
}

// The columns that a term uses, apart from those of its subqueries' own tables.
pub fn outside_columns(term: Term) -> List<Column> {
  claim identical(result, rules.free_columns(term))

  match term {
    :column(column) => [column]
    :value(_) => []
    :apply(_, operands) | :aggregate(_, operands) => all_columns(operands)
    :subquery(inner) | :exists(inner) => correlated_columns(inner)
  }
}

// The columns that a query uses from the queries around it.
fn correlated_columns(select: Select) -> List<Column> {
  claim identical(result, rules.free_in_query(select))

  used_columns(select).filter(column => not select.reads(column.table))
}

fn used_columns(select: Select) -> List<Column> {
  claim identical(result, rules.used_in_query(select))

  var used = List<Column>()
  for at, source in select.sources {
    invariant identical(used, select.sources[..at].flat_map(each => rules.free_in_source(each)))

    used.append(source_columns(source))
  }

  spec in_sources = used
  for at, output in select.outputs {
    invariant identical(
      used,
      in_sources + select.outputs[..at].flat_map(each => rules.free_columns(each.term)),
    )

    used.append(outside_columns(output.term))
  }

  used.append(condition_columns(select.filter))
  used.append(all_columns(select.group_keys))
  used.append(condition_columns(select.having))

  spec before_order = used
  for at, key in select.order {
    invariant identical(
      used,
      before_order + select.order[..at].flat_map(each => rules.free_columns(each.term)),
    )

    used.append(outside_columns(key.term))
  }

  used
}

fn all_columns(terms: [Term]) -> List<Column> {
  claim identical(result, terms.flat_map(term => rules.free_columns(term)))

  var columns = List<Column>()
  for term in terms { columns.append(outside_columns(term)) }

  columns
}

fn source_columns(source: Source) -> List<Column> {
  claim identical(result, rules.free_in_source(source))

  in_query: List<Column> = if source.query is some(query) { correlated_columns(query) } else { [] }
  in_query + condition_columns(source.on)
}

fn condition_columns(condition: Term?) -> List<Column> {
  claim identical(result, rules.free_in_condition(condition))

  if condition is some(term) { outside_columns(term) } else { [] }
}
