part of typedsql

// A column, a supplied value, or something computed from those. In the database it's a T or NULL.
// As in SQL, a comparison with NULL is neither true nor false, so it matches no row.
pub type Expr<T> { term: Term }

// What an operator accepts: an expression, or a value, which is bound to a placeholder. To use a
// type of your own, such as an id, give it a line that calls `parameter`.
pub trait Operand {
  type Type
  expr(self) -> Expr<Self.Type>
}

// An expression that's sent as this value.
pub fn parameter<T>(take value: Value) -> Expr<T> {
  claim result.term is :value(supplied) and identical(value_of(supplied), value)

  Expr { term: :value(Supplied(value)) }
}

// Binary data, for a column that's declared as a `List<u8>`.
pub fn blob(bytes: [u8]) -> Expr<List<u8>> { parameter(:bytes(bytes)) }

pub Expr<T> is Operand {
  fn expr(self) -> Expr<T> { self }
}

pub Int is Operand {
  fn expr(self) -> Expr<Int> { parameter(:integer(self)) }
}

pub F64 is Operand {
  fn expr(self) -> Expr<F64> { parameter(:float(self)) }
}

pub Str is Operand {
  fn expr(self) -> Expr<Text> { parameter(:text(self)) }
}

pub Text is Operand {
  fn expr(self) -> Expr<Text> { parameter(:text(self)) }
}

pub Bool is Operand {
  fn expr(self) -> Expr<Bool> { parameter(:boolean(self)) }
}

pub Moment is Operand {
  fn expr(self) -> Expr<Moment> { parameter(:time(self)) }
}

fn apply<T>(operator: Operator, take operands: List<Term>) -> Expr<T> {
  Expr { term: :apply(operator, operands) }
}

fn binary<T, Result>(operator: Operator, left: Expr<T>, right: any Operand of T) -> Expr<Result> {
  apply(operator, [left.term, right.expr().term])
}
