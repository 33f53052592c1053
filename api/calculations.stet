part of typedsql

pub fn Expr.plus<T: Number>(self, other: any Operand of T) -> Expr<T> { binary(:plus, self, other) }

pub fn Expr.minus<T: Number>(self, other: any Operand of T) -> Expr<T> {
  binary(:minus, self, other)
}

pub fn Expr.times<T: Number>(self, other: any Operand of T) -> Expr<T> {
  binary(:times, self, other)
}

// Divides, and keeps the fraction.
pub fn Expr.divided_by<T: Float>(self, other: any Operand of T) -> Expr<T> {
  binary(:divide, self, other)
}

// Only an Int has this trait.
trait Whole {}
pub Int is Whole

// Divides, and rounds toward 0.
pub fn Expr.quotient<T: Whole>(self, other: any Operand of T) -> Expr<T> {
  binary(:quotient, self, other)
}

pub fn Expr.lower<T: Textual>(self) -> Expr<T> { apply(:lower, [@term]) }

pub fn Expr.upper<T: Textual>(self) -> Expr<T> { apply(:upper, [@term]) }

// This, or the fallback where this is NULL.
pub fn Expr.or_else(self, fallback: any Operand of T) -> Expr<T> {
  binary(:coalesce, self, fallback)
}

// `if_true` where the condition holds, and `otherwise` where it's false or NULL.
pub fn choose<T, A: Operand of T>(
  condition: Expr<Bool>,
  if_true: A,
  otherwise: any Operand of T,
) -> Expr<T> {
  apply(:case, [:apply(:when, [condition.term, if_true.expr().term]), otherwise.expr().term])
}
