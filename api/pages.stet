part of typedsql

// One sort key's value in a position. A position has one for each of the query's keys, in any
// order.
pub type KeyValue { entry: Entry }

// This sort key with a value, or with NULL for none. The value can come from `blob` or `parameter`,
// but a column or a calculation is refused.
pub fn Expr.at<T, V: Operand of T>(self, value: V?) -> KeyValue {
  claim result.entry.key == @term and (result.entry.value is none) == (value is none)

  KeyValue { entry: Entry { key: @term, value: value.map(given => given.expr().term) } }
}

pub fn Expr.at_null(self) -> KeyValue { KeyValue { entry: Entry { key: @term, value: none } } }

// Keeps the finished rows that sort strictly after this position, and counts the offset and the
// limit from there. It replaces any earlier position. Every sort key has to say where its NULLs go,
// and the last should be unique, since a row that ties with the position is left out.
pub fn Query.after(take self, position: [KeyValue]) -> Query {
  claim sets_position(self, result, :after, position)

  @with_position(:after, position)
}

// Like `after`, for the rows that sort strictly before the position. The offset and the limit count
// backward from there, and the rows still come in the query's own order.
pub fn Query.before(take self, position: [KeyValue]) -> Query {
  claim sets_position(self, result, :before, position)

  @with_position(:before, position)
}

// Whether `changed` is `original` with just this position in place of any other.
spec fn sets_position(original: Query, changed: Query, side: Side, values: [KeyValue]) -> Bool {
  changed.tree.position is some(position)
    and position.side == side
    and position.entries == values.map(each => each.entry)
    and changed == Query { ..original, tree: Select { ..original.tree, position } }
}

fn Query.with_position(take self, side: Side, position: [KeyValue]) -> Query {
  var tree = @tree
  tree.position = Position { side, entries: position.map(each => each.entry) }
  Query { ..self, tree }
}

// A query whose one row and column is the number of rows on all of this one's pages: those that it
// would return with no position, limit or offset. If this query is refused, so is its total.
pub fn Query.total(take self, name: Literal? = none) -> Query {
  claim result.own_tag == @own_tag

  rows = Query { tree: Select { ..@tree, is_counted: true } }
  Query { ..Query.from(rows.as_table("total")).select(count_rows(), name), own_tag: @own_tag }
}
