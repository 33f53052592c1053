part of typedsql

// The number of rows in a group. With no `group_by`, an aggregate treats all the rows as one group.
pub fn count_rows() -> Expr<Int> { aggregate(:count_rows, []) }

// The number of rows where this isn't NULL.
pub fn Expr.count(self) -> Expr<Int> { aggregate(:count, [@term]) }

// The number of different values, apart from NULL.
pub fn Expr.count_distinct(self) -> Expr<Int> { aggregate(:count_distinct, [@term]) }

// The total. Like the three below, it skips NULLs, and is NULL if that leaves nothing.
pub fn Expr.sum<T: Number>(self) -> Expr<T> { aggregate(:sum, [@term]) }

pub fn Expr.average<T: Number>(self) -> Expr<F64> { aggregate(:average, [@term]) }

pub fn Expr.min(self) -> Expr<T> { aggregate(:minimum, [@term]) }

pub fn Expr.max(self) -> Expr<T> { aggregate(:maximum, [@term]) }

fn aggregate<T>(function: Operator, take operands: List<Term>) -> Expr<T> {
  Expr { term: :aggregate(function, operands) }
}
