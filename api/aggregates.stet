part of typedsql

// The number of rows in a group. With no `group_by`, an aggregate treats all the rows as one group.
pub fn count_rows() -> Expr<Int> { aggregate(:count_rows, []) }

// The number of rows where this isn't NULL.
pub fn Expr.count(self) -> Expr<Int> { aggregate(:count, [@term]) }

// The number of different values, apart from NULL.
pub fn Expr.count_distinct(self) -> Expr<Int> { aggregate(:count_distinct, [@term]) }

// The total. Like the three below, it skips NULLs, and is NULL if that leaves nothing.
pub fn Expr.sum<T: Number>(self) -> Expr<T> { aggregate(:sum, [@term]) }

pub fn Expr.average<T: Number>(self) -> Expr<F64> { aggregate(:average, [@term]) }

// For a Bool, false comes before true.
pub fn Expr.min<T: MinMax>(self) -> Expr<T> {
  aggregate(if T.is_bool { :all_true } else { :minimum }, [@term])
}

pub fn Expr.max<T: MinMax>(self) -> Expr<T> {
  aggregate(if T.is_bool { :any_true } else { :maximum }, [@term])
}

fn aggregate<T>(function: Operator, take operands: List<Term>) -> Expr<T> {
  Expr { term: :aggregate(function, operands) }
}

// A type that has `min` and `max`. Bytes don't, since Postgres has neither for them. A type of your
// own needs a line such as `CustomerId is MinMax`.
pub trait MinMax {
  // Whether the database holds it as a Bool.
  const is_bool: Bool = false
}

pub Int is MinMax
pub F64 is MinMax
pub Text is MinMax
pub Moment is MinMax
pub Bool is MinMax { is_bool = true }

// A column can be declared as one of these too, and a caller can't give them a line.
pub i8 is MinMax
pub i16 is MinMax
pub i32 is MinMax
pub i128 is MinMax
pub u8 is MinMax
pub u16 is MinMax
pub u32 is MinMax
pub u64 is MinMax
pub F32 is MinMax
pub Str is MinMax
pub Char is MinMax
pub Duration is MinMax
