// A *fraction* is an average or a division. Of integers or decimals, Postgres works one out to more
// places than a float has, and sorts by all of them. A position only has the float, so its test
// would disagree with that order. So a query that's sorted by a fraction casts its fractions to
// floats, and so do the queries inside it. That's done where they're worked out, and not in the
// sort key, so that DISTINCT and GROUP BY can't keep two rows that no position tells apart.
import ../syntax { Column, Select, TableId, Term }

pub fn sorts_by_fraction(select: Select) -> Bool {
  traced(select.order.flat_map(key => origins_of(key.term)), select).has(:fraction)
}

// A sum of fractions is cast as a whole, since a sum of floats can change from one run to the next.
pub fn needs_cast(term: Term) -> Bool {
  term is :apply(:divide, _) | :aggregate(:average | :sum, _) and origins_of(term).has(:fraction)
}

// Where a number may get its value: from a fraction, or from a derived table's column.
type Origin = fraction | output(TableId, index: Int)

// A condition or a count gets nothing from the fractions in it.
fn origins_of(term: Term) -> List<Origin> {
  match term {
    :apply(:divide, _) | :aggregate(:average, _) => [:fraction]
    :column(Column { table, field: :output(some(index), _) }) => [:output(table, index)]
    :apply(:plus | :minus | :times | :coalesce | :case, operands)
      | :aggregate(:sum | :minimum | :maximum, operands) =>
        operands.flat_map(operand => origins_of(operand))
    :apply(:when, [_, chosen]) => origins_of(chosen)
    :subquery(inner) => traced(inner.outputs.flat_map(output => origins_of(output.term)), inner)
    else => []
  }
}

// Adds the origins that lie behind these, in the query's derived tables. Each table is followed
// once, however often its columns are used.
fn traced(take origins: List<Origin>, select: Select) -> List<Origin> {
  for source in select.sources {
    query = source.query else continue
    var behind = List<Origin>()
    for index, output in query.outputs {
      if origins.has(:output(source.table, index)) { behind.append(origins_of(output.term)) }
    }

    if not behind.is_empty() { origins.append(traced(behind, query)) }
  }

  origins
}
