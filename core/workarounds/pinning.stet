// SQLite 3.40 splits an inner join's condition at each AND. If a part uses none of the query's
// tables, it tests that once, and returns no rows unless it's true. That's wrong where a right or
// full join follows. It leaves a part in its place if that calls RANDOM(), so the writer *pins*
// such a part, with a call that's never reached. The other parts stay as they are, for an index to
// use.
import ../columns { outside_columns }
import ../syntax { Column, Source, Term }
import ../words { Wrapper }

// Whether this is an inner join that a right or full join follows, or a left join before one such.
// SQLite makes a left join an inner one, if a later inner join would drop its unmatched rows.
pub fn is_at_risk(sources: [Source], at: Int) -> Bool {
  require 0 <= at < sources.size

  if sources[at].join is not :inner | :left { return false }
  rest = sources[at..]
  inner = rest.find_where(source => source.join == :inner) else return false
  rest[inner..].any(source => source.join is :right | :full)
}

pub fn pin_for(part: Term, sources: [Source]) -> Wrapper? {
  if is_constant(part, sources) { :coalesce_with_random } else { none }
}

// Whether a term has the same value for every row of these tables.
fn is_constant(term: Term, sources: [Source]) -> Bool {
  outside_columns(term).all(column => is_outer(column, sources))
}

// SQLite sees through a derived table that just passes an outer query's column on.
fn is_outer(column: Column, sources: [Source]) -> Bool {
  source = sources.first_where(each => each.table == column.table) else return true
  column.field is :output(some(index), _)
    and source.query is some(query)
    and query.outputs[index].term is :column(selected)
    and is_outer(selected, query.sources)
}
