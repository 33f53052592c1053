part of typedsql

// A SELECT statement that's being built. Each call returns the longer query, so one query can be
// the start of several others. Nothing is checked until `render`.
pub type Query {
  tree: Select,
  // A subquery or a derived table only takes the tree, and so leaves this behind.
  own_tag: Tag = no_tag,
}

pub fn Query.from(table: any Rows) -> Query {
  claim result.own_tag.words.is_empty()

  Query { tree: Select { sources: [table.relation().source] } }
}

// Pairs each row so far with the table's rows that meet the condition. That can use this table and
// those before it.
pub fn Query.join(take self, table: any Rows, take on: Expr<Bool>) -> Query {
  claim adds_source(self, result, table.relation(), :inner, on.term)

  @with_source(:inner, table, on.term)
}

// A join that also keeps the rows so far that match nothing, with NULL in the table's columns.
pub fn Query.left_join(take self, table: any Rows, take on: Expr<Bool>) -> Query {
  claim adds_source(self, result, table.relation(), :left, on.term)

  @with_source(:left, table, on.term)
}

// A join that also keeps the table's rows that match nothing.
pub fn Query.right_join(take self, table: any Rows, take on: Expr<Bool>) -> Query {
  claim adds_source(self, result, table.relation(), :right, on.term)

  @with_source(:right, table, on.term)
}

// A join that also keeps the rows of both sides that match nothing.
pub fn Query.full_join(take self, table: any Rows, take on: Expr<Bool>) -> Query {
  claim adds_source(self, result, table.relation(), :full, on.term)

  @with_source(:full, table, on.term)
}

// Pairs each row so far with every row of the table.
pub fn Query.cross_join(take self, table: any Rows) -> Query {
  claim adds_source(self, result, table.relation(), :cross, none)

  @with_source(:cross, table, none)
}

// Whether `after` is `before` with this table joined at the end, and no other change.
spec fn adds_source(before: Query, after: Query, table: Relation, join: Join, on: Term?) -> Bool {
  after.tree.sources == before.tree.sources + [Source { ..table.source, join, on }]
    and after == Query { ..before, tree: Select { ..before.tree, sources: after.tree.sources } }
}

fn Query.with_source(take self, join: Join, table: any Rows, take on: Term?) -> Query {
  var tree = @tree
  tree.sources.push(Source { ..table.relation().source, join, on })
  Query { ..self, tree }
}

// Adds a column to the result. Give it a name if your driver reads rows by name.
pub fn Query.select<T>(take self, expr: Expr<T>, name: Literal? = none) -> Query {
  claim result.tree.outputs
    == @tree.outputs + [Output { term: expr.term, name: optional_name(name) }]
  claim result == Query { ..self, tree: Select { ..@tree, outputs: result.tree.outputs } }

  var tree = @tree
  tree.outputs.push(Output { term: expr.term, name: optional_name(name) })
  Query { ..self, tree }
}

// Keeps the rows that meet this condition, as well as any that were given before.
pub fn Query.where(take self, take condition: Expr<Bool>) -> Query {
  claim conditions_in(result.tree.filter)
    == conditions_in(@tree.filter) + conditions_in(condition.term)
  claim result == Query { ..self, tree: Select { ..@tree, filter: result.tree.filter } }

  var tree = @tree
  tree.filter = both(tree.filter.take(), condition.term)
  Query { ..self, tree }
}

// Makes one row of the rows that agree on this key and on any others. What's selected, sorted by or
// tested by `having` can then only use the keys and aggregates.
pub fn Query.group_by<T>(take self, key: Expr<T>) -> Query {
  claim result.tree.group_keys == @tree.group_keys + [key.term]
  claim result == Query { ..self, tree: Select { ..@tree, group_keys: result.tree.group_keys } }

  var tree = @tree
  tree.group_keys.push(key.term)
  Query { ..self, tree }
}

// Keeps the groups that meet this condition, as well as any that were given before.
pub fn Query.having(take self, take condition: Expr<Bool>) -> Query {
  claim conditions_in(result.tree.having)
    == conditions_in(@tree.having) + conditions_in(condition.term)
  claim result == Query { ..self, tree: Select { ..@tree, having: result.tree.having } }

  var tree = @tree
  tree.having = both(tree.having.take(), condition.term)
  Query { ..self, tree }
}

// Leaves out repeated rows. The query can then only be sorted by what it selects.
pub fn Query.distinct(take self) -> Query {
  claim result.own_tag == @own_tag

  Query { ..self, tree: Select { ..@tree, is_distinct: true } }
}

// Sorts by this key, among the rows that tie on the keys that were given before. Without
// `nulls`, the database chooses where NULLs go. `:never_null` is your promise, and isn't checked.
pub fn Query.order_by<T>(
  take self,
  key: Expr<T>,
  direction: Direction = :ascending,
  nulls: Nulls? = none,
) -> Query {
  claim result.tree.order == @tree.order + [SortKey { term: key.term, direction, nulls }]
  claim result == Query { ..self, tree: Select { ..@tree, order: result.tree.order } }

  var tree = @tree
  tree.order.push(SortKey { term: key.term, direction, nulls })
  Query { ..self, tree }
}

// Returns at most this many rows. It replaces any earlier limit.
pub fn Query.limit(take self, count: Int) -> Query {
  claim result.own_tag == @own_tag

  Query { ..self, tree: Select { ..@tree, limit: count } }
}

// Skips this many rows before the limit applies. It replaces any earlier offset.
pub fn Query.offset(take self, count: Int) -> Query {
  claim result.own_tag == @own_tag

  Query { ..self, tree: Select { ..@tree, offset: count } }
}

// Starts the statement with these words in a comment, so that you can find it in a database's log.
// The query's pages and its total have the tag too, but a subquery's or a derived table's is
// ignored. It replaces any earlier tag, and an empty one removes it. `render` refuses a tag that
// has `*/`, `/*` or a NUL.
pub fn Query.tag(take self, words: Literal) -> Query {
  claim result.own_tag.words == "{words}" and result.tree == @tree

  Query { ..self, own_tag: Tag(words) }
}

// What a row has to meet, to be kept by a clause.
spec fn conditions_in(clause: Term?) -> [Term] {
  if clause is some(term) { parts_of(:conjunction, term) } else { [] }
}

fn both(take earlier: Term?, take condition: Term) -> Term {
  if take earlier is some(term) { connect(:conjunction, term, condition) } else { condition }
}
