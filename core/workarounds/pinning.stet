// SQLite 3.40 splits an inner join's condition at each AND. If a part uses none of the query's
// tables, it tests that once, and returns no rows unless it's true. That's wrong where a right or
// full join follows. It leaves a part in its place if that calls RANDOM(), so the writer *pins*
// such a part, with a call that's never reached. The other parts stay as they are, for an index to
// use.
import ../columns { outside_columns }
import ../syntax { Column, Source, Term }

// The index of the last inner join that a right or full join follows.
pub fn last_join_at_risk(sources: [Source]) -> Int? {
  keeping = try sources.find_last_where(source => source.join is :right | :full)
  sources[..keeping].find_last_where(source => source.join == :inner)
}

// Whether a term has the same value for every row of these tables.
pub fn is_constant(term: Term, sources: [Source]) -> Bool {
  outside_columns(term).all(column => is_outer(column, sources))
}

// SQLite sees through a derived table that just passes an outer query's column on.
fn is_outer(column: Column, sources: [Source]) -> Bool {
  source = sources.first_where(each => each.table == column.table) else return true
  column.field is :output(some(index), _)
    and source.query is some(query)
    and query.outputs[index].term is :column(selected)
    and is_outer(selected, query.sources)
}
