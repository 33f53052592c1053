// Checks that each column's table is visible where the column is used.
import ./problem { Problem }
import ./syntax { Select, TableId, Term }

// `outer` has the tables that are visible from the queries around this one.
pub fn check_scope(select: Select, outer: [TableId]) fails Problem {
  var visible = copy outer
  for source in select.sources {
    // Otherwise a column of this table could mean either use of it.
    if visible.has(source.table) { fail :table_used_twice(source.table.description()) }
    visible.push(source.table)

    // A join's condition can't see the tables that are joined after it.
    if source.on is some(on) { check_term(on, visible) }
  }

  for output in select.outputs { check_term(output.term, visible) }
  if select.filter is some(filter) { check_term(filter, visible) }
  for key in select.group_keys { check_term(key, visible) }
  if select.having is some(having) { check_term(having, visible) }
  for key in select.order { check_term(key.term, visible) }
}

fn check_term(term: Term, visible: [TableId]) fails Problem {
  match term {
    :column(column) => if not visible.has(column.table) { fail :out_of_scope(column.description()) }
    :value(_) => {}
    :subquery(select) | :exists(select) => check_scope(select, visible)
    :apply(_, operands) | :aggregate(_, operands) => for operand in operands {
      check_term(operand, visible)
    }
  }
}
