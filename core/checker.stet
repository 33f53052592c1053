// Checks a query and each of its subqueries: that every column is visible where it's used, and that
// the grouping rules are kept.
import ./grouping { check_grouping }
import ./problem { Problem }
import ./scope_rules as rules
import ./syntax { Column, Select, Source, Term }

// `outer` has the tables that are visible from the queries around this one.
pub fn check_query(select: Select, outer: [Source]) fails Problem {
  claim succeeds == rules.is_valid(select, outer)

  var visible = copy outer
  for at, source in select.sources {
    // The tables come into scope one at a time.
    invariant identical(visible, outer + select.sources[..at])
    invariant every done in 0..at {
      rules.is_valid_source(select.sources[done], outer, outer + select.sources[..done])
    }

    // A derived table can't see the other tables of its own FROM clause.
    if source.query is some(query) { check_query(query, outer) }

    // Otherwise a column of this table could mean either use of it.
    if visible.any(other => other.table == source.table) {
      fail :table_used_twice(source.table.description())
    }

    visible.push(copy source)

    // A join's condition can't see the tables that are joined after it.
    if source.on is some(on) { check_term(on, visible) }
  }

  for output in select.outputs { check_term(output.term, visible) }
  if select.filter is some(filter) { check_term(filter, visible) }
  for key in select.group_keys { check_term(key, visible) }
  if select.having is some(having) { check_term(having, visible) }
  for key in select.order { check_term(key.term, visible) }

  prove every key in select.group_keys { rules.is_valid_term(key, outer + select.sources) }

  check_grouping(select)
}

fn check_term(term: Term, visible: [Source]) fails Problem {
  claim succeeds == rules.is_valid_term(term, visible)

  match term {
    :column(column) => check_column(column, visible)
    :value(_) => {}
    :subquery(select) | :exists(select) => check_query(select, visible)
    :apply(_, operands) | :aggregate(_, operands) => for operand in operands {
      check_term(operand, visible)
    }
  }
}

fn check_column(column: Column, visible: [Source]) fails Problem {
  claim succeeds == any source in visible { rules.provides(source, column) }

  if visible.any(source => has_column(source, column)) { return }
  if visible.any(source => source.table == column.table) {
    fail :not_selected(column.description())
  }

  fail :out_of_scope(column.description())
}

fn has_column(source: Source, column: Column) -> Bool {
  if source.table != column.table { return false }
  :output(index, _) = column.field else return true
  index is some(at) and source.query is some(query) and 0 <= at < query.outputs.size
}
