// Checks that aggregates are only where SQL allows them, and that a grouped query asks for nothing
// on which the rows of a group could disagree.
import ./problem { Problem }
import ./syntax { Column, Select, Term }

// This is about one query. Its subqueries each need their own call.
pub fn check_grouping(select: Select) fails Problem {
  for source in select.sources {
    if source.on is some(on) { check_per_row(on) }
  }

  if select.filter is some(filter) { check_per_row(filter) }
  for key in select.group_keys { check_per_row(key) }

  if not is_grouped(select) { return }
  for output in select.outputs { check_result(output.term, select) }
  if select.having is some(having) { check_per_group(having, select) }
  for key in select.order { check_result(key.term, select) }
}

pub fn is_grouped(select: Select) -> Bool {
  not select.group_keys.is_empty()
    or select.having is not none
    or select.outputs.any(output => has_aggregate(output.term))
    or select.order.any(key => has_aggregate(key.term))
}

// An aggregate in a subquery belongs to that subquery, so it doesn't count.
fn has_aggregate(term: Term) -> Bool {
  match term {
    :column(_) | :value(_) | :subquery(_) | :exists(_) => false
    :apply(_, operands) => operands.any(operand => has_aggregate(operand))
    :aggregate(_, _) => true
  }
}

// Checks a term that's worked out for each row, before any grouping.
fn check_per_row(term: Term) fails Problem {
  if has_aggregate(term) { fail :misplaced_aggregate }
}

// Checks a term that's selected or sorted by. A selected key needn't be repeatable, since the
// writer can refer to it by its position.
fn check_result(term: Term, select: Select) fails Problem {
  if select.group_keys.has(term) and select.selects(term) { return }
  check_per_group(term, select)
}

// Checks a term that's worked out once for each group.
fn check_per_group(term: Term, select: Select) fails Problem {
  if select.group_keys.has(term) and term.is_repeatable() { return }

  match term {
    :column(column) => check_column(column, select)
    :value(_) => {}
    :apply(_, operands) => for operand in operands { check_per_group(operand, select) }
    :aggregate(_, operands) => for operand in operands { check_aggregated(operand, select) }
    // In a subquery, databases only recognize the keys that are plain columns.
    :subquery(_) | :exists(_) => for column in outside_columns(term) {
      check_column(column, select)
    }
  }
}

// A column of an outer query has one value for the whole of this one, so it needs no grouping.
fn check_column(column: Column, select: Select) fails Problem {
  if not select.reads(column.table) or select.group_keys.has(:column(column)) { return }

  // "Not grouped" alone would puzzle someone who has grouped by this very expression.
  if select.group_keys.any(key => not key.is_repeatable() and outside_columns(key).has(column)) {
    fail :unrepeatable_key(column.description())
  }

  fail :ungrouped(column.description())
}

fn check_aggregated(operand: Term, select: Select) fails Problem {
  check_per_row(operand)

  // SQL would give such an aggregate to the outer query, and so silently make that a grouped one.
  columns = outside_columns(operand)
  if columns is [first, ..] and not columns.any(column => select.reads(column.table)) {
    fail :outer_aggregate(first.description())
  }
}

// The columns that a term uses, apart from those of its subqueries' own tables.
pub fn outside_columns(term: Term) -> List<Column> {
  match term {
    :column(column) => [column]
    :value(_) => []
    :apply(_, operands) | :aggregate(_, operands) =>
      operands.flat_map(operand => outside_columns(operand))
    :subquery(inner) | :exists(inner) => correlated_columns(inner)
  }
}

// The columns that a query uses from the queries around it.
fn correlated_columns(select: Select) -> List<Column> {
  var columns = select.outputs.flat_map(output => outside_columns(output.term))
  for source in select.sources {
    if source.query is some(query) { columns.append(correlated_columns(query)) }
    if source.on is some(on) { columns.append(outside_columns(on)) }
  }

  if select.filter is some(filter) { columns.append(outside_columns(filter)) }
  for key in select.group_keys { columns.append(outside_columns(key)) }
  if select.having is some(having) { columns.append(outside_columns(having)) }
  for key in select.order { columns.append(outside_columns(key.term)) }
  columns.filter(column => not select.reads(column.table))
}
