// Checks a query and each of its subqueries: that every column is visible where it's used, and that
// the grouping rules are kept.
import ./grouping { check_grouping }
import ./problem { Problem }
import ./syntax { Column, Select, Source, Term }

// `outer` has the tables that are visible from the queries around this one.
pub fn check_query(select: Select, outer: [read Source]) fails Problem {
  var visible = copy outer
  for source in select.sources {
    // A derived table can't see the other tables of its own FROM clause.
    if source.query is some(query) { check_query(query, outer) }

    // Otherwise a column of this table could mean either use of it.
    if visible.any(other => other.table == source.table) {
      fail :table_used_twice(source.table.description())
    }

    visible.push(source)

    // A join's condition can't see the tables that are joined after it.
    if source.on is some(on) { check_term(on, visible) }
  }

  for output in select.outputs { check_term(output.term, visible) }
  if select.filter is some(filter) { check_term(filter, visible) }
  for key in select.group_keys { check_term(key, visible) }
  if select.having is some(having) { check_term(having, visible) }
  for key in select.order { check_term(key.term, visible) }

  check_grouping(select)
}

fn check_term(term: Term, visible: [read Source]) fails Problem {
  match term {
    :column(column) => check_column(column, visible)
    :value(_) => {}
    :subquery(select) | :exists(select) => check_query(select, visible)
    :apply(_, operands) | :aggregate(_, operands) => for operand in operands {
      check_term(operand, visible)
    }
  }
}

fn check_column(column: Column, visible: [read Source]) fails Problem {
  source = visible.first_where(source => source.table == column.table)
    else fail :out_of_scope(column.description())

  if column.field is :output(term) and not (source.query is some(query) and query.selects(term)) {
    fail :not_selected(column.description())
  }
}
