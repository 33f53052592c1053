part of typedsql

// A subquery can use the columns of the queries around it. If it reads a table that one of those
// reads too, give one of the two a label.

// True if the query has any rows. It needn't select anything.
pub fn Query.exists(take self) -> Expr<Bool> { Expr { term: :exists(@tree) } }

// The value of `output` in the query's one row, or NULL if it has no rows. The query mustn't select
// anything else. If it may have several rows, give it an order and a limit of 1.
pub fn Query.scalar<T>(take self, output: Expr<T>) -> Expr<T> {
  Expr { term: :subquery(@select(output).tree) }
}

// True if this equals `output` in some row of the query, which mustn't select anything else.
pub fn Expr.is_in_query(self, take query: Query, output: Expr<T>) -> Expr<Bool> {
  apply(:member, [@term, query.scalar(output).term])
}
