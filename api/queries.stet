part of typedsql

// A SELECT statement that's being built. Each call returns the longer query, so one query can be
// the start of several others. Nothing is checked until `render`.
pub type Query { tree: Select }

pub fn Query.from(table: Table) -> Query { Query { tree: Select { from: table.id } } }

// Adds a column to the result. Give it a name if your driver reads rows by name.
pub fn Query.select<T>(take self, take expr: Expr<T>, name: Literal? = none) -> Query {
  var tree = @tree
  tree.outputs.push(Output { term: expr.term, name })
  Query { tree }
}

// Keeps the rows that meet this condition, as well as any that were given before.
pub fn Query.where(take self, take condition: Expr<Bool>) -> Query {
  var tree = @tree
  tree.filter = both(tree.filter.take(), condition.term)
  Query { tree }
}

fn both(take earlier: Term?, take condition: Term) -> Term {
  if take earlier is some(term) { connect(:conjunction, term, condition) } else { condition }
}
