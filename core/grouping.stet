// Checks that aggregates are only where SQL allows them, and that a grouped query asks for nothing
// on which the rows of a group could disagree.
import ./columns { outside_columns }
import ./grouping_rules as rules
import ./problem { Problem }
import ./syntax { Column, Select, Term }

// This is about one query. Its subqueries each need their own call.
pub fn check_grouping(select: Select) fails Problem {
  claim succeeds == rules.is_well_grouped(select)

  for source in select.sources {
    if source.on is some(on) { check_per_row(on) }
  }

  if select.filter is some(filter) { check_per_row(filter) }
  for key in select.group_keys { check_per_row(key) }

  if not select.is_grouped() { return }
  for output in select.outputs { check_result(output.term, select) }
  if select.having is some(having) { check_per_group(having, select) }
  for key in select.order { check_result(key.term, select) }
}

// Checks a term that's worked out for each row, before any grouping.
fn check_per_row(term: Term) fails Problem {
  if term.has_aggregate() { fail :misplaced_aggregate }
}

// Checks a term that's selected or sorted by. A selected key needn't be repeatable, since the
// writer can refer to it by its number in the select list.
fn check_result(term: Term, select: Select) fails Problem {
  claim succeeds == rules.is_group_result(term, select)

  if select.group_keys.has(term) and select.selects(term) { return }
  check_per_group(term, select)
}

// Checks a term that's worked out once for each group.
fn check_per_group(term: Term, select: Select) fails Problem {
  claim succeeds == rules.is_per_group(term, select)

  if select.group_keys.has(term) and term.is_repeatable() { return }

  match term {
    :column(column) => check_column(column, select)
    :value(_) => {}
    :apply(_, operands) => for operand in operands { check_per_group(operand, select) }
    :aggregate(_, operands) => for operand in operands { check_aggregated(operand, select) }
    // In a subquery, databases only recognize the keys that are plain columns.
    :subquery(_) | :exists(_) => for column in outside_columns(term) {
      check_column(column, select)
    }
  }
}

// A column of an outer query has one value for the whole of this one, so it needs no grouping.
fn check_column(column: Column, select: Select) fails Problem {
  claim succeeds == rules.is_fixed_in_group(column, select)

  if not select.reads(column.table) or select.group_keys.has(:column(column)) { return }

  // "Not grouped" alone would puzzle someone who has grouped by this very expression.
  if select.group_keys.any(key => not key.is_repeatable() and outside_columns(key).has(column)) {
    fail :unrepeatable_key(column.description())
  }

  fail :ungrouped(column.description())
}

fn check_aggregated(operand: Term, select: Select) fails Problem {
  claim succeeds == rules.can_aggregate(operand, select)

  check_per_row(operand)

  // SQL would give such an aggregate to the outer query, and so silently make that a grouped one.
  columns = outside_columns(operand)
  if columns is [first, ..] and not columns.any(column => select.reads(column.table)) {
    fail :outer_aggregate(first.description())
  }
}
