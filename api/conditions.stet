part of typedsql

pub fn Expr.equals(self, other: any Operand of T) -> Expr<Bool> { binary(:equal, self, other) }

pub fn Expr.differs_from(self, other: any Operand of T) -> Expr<Bool> {
  binary(:not_equal, self, other)
}

pub fn Expr.less_than(self, other: any Operand of T) -> Expr<Bool> { binary(:less, self, other) }

pub fn Expr.at_most(self, other: any Operand of T) -> Expr<Bool> { binary(:at_most, self, other) }

pub fn Expr.greater_than(self, other: any Operand of T) -> Expr<Bool> {
  binary(:greater, self, other)
}

pub fn Expr.at_least(self, other: any Operand of T) -> Expr<Bool> { binary(:at_least, self, other) }

pub fn Expr.is_null(self) -> Expr<Bool> { apply(:is_null, [@term]) }

pub fn Expr.is_not_null(self) -> Expr<Bool> { apply(:is_not_null, [@term]) }

// Only a Bool has this trait, so only a condition has `and`, `or` and `not`.
trait Truth {}
pub Bool is Truth

pub fn Expr.and<T: Truth>(take self, take other: Expr<Bool>) -> Expr<Bool> {
  claim is_always_false(result.term) == (is_always_false(@term) or is_always_false(other.term))

  Expr { term: connect(:conjunction, @term, other.term) }
}

pub fn Expr.or<T: Truth>(take self, take other: Expr<Bool>) -> Expr<Bool> {
  Expr { term: connect(:disjunction, @term, other.term) }
}

pub fn Expr.not<T: Truth>(take self) -> Expr<Bool> { apply(:negation, [@term]) }

// True if every condition is, and so true if there are none.
pub fn all_of(conditions: [Expr<Bool>]) -> Expr<Bool> {
  claim conditions.is_empty() or joins_all(result.term, :conjunction, conditions)

  connect_all(:conjunction, conditions, :truth)
}

// True if some condition is, and so false if there are none.
pub fn any_of(conditions: [Expr<Bool>]) -> Expr<Bool> {
  claim conditions.is_empty() or joins_all(result.term, :disjunction, conditions)

  connect_all(:disjunction, conditions, :falsehood)
}

// Whether a term joins just these conditions by this operator, with none left out.
spec fn joins_all(term: Term, operator: Operator, conditions: [Expr<Bool>]) -> Bool {
  parts_of(operator, term) == conditions.flat_map(condition => parts_of(operator, condition.term))
}

fn connect_all(operator: Operator, conditions: [Expr<Bool>], if_empty: Operator) -> Expr<Bool> {
  claim conditions.is_empty() or joins_all(result.term, operator, conditions)

  [first, ..] = conditions else return apply(if_empty, [])
  var term = first.term
  for at in 1..conditions.size { term = connect(operator, term, conditions[at].term) }

  Expr { term }
}

// True if this equals one of the items. With no items it's false, even for NULL, so its `not`
// matches every row.
pub fn Expr.is_in(self, items: [any Operand of T]) -> Expr<Bool> {
  claim is_always_false(result.term) == items.is_empty()

  Expr { term: membership(@term, items.map(item => item.expr().term)) }
}

// Only a Text has this trait.
trait Textual {}
pub Text is Textual

// Matches a LIKE pattern, where % and _ are wildcards. For what a person typed, use the three
// below.
pub fn Expr.like<T: Textual>(self, pattern: any Operand of Text) -> Expr<Bool> {
  apply(:like, [@term, pattern.expr().term])
}

// These match the text as it is, with no wildcards. The database decides whether case matters.
pub fn Expr.contains<T: Textual>(self, text: Str) -> Expr<Bool> {
  matches(@term, "%{escaped(text)}%")
}

pub fn Expr.starts_with<T: Textual>(self, text: Str) -> Expr<Bool> {
  matches(@term, "{escaped(text)}%")
}

pub fn Expr.ends_with<T: Textual>(self, text: Str) -> Expr<Bool> {
  matches(@term, "%{escaped(text)}")
}

fn matches(take term: Term, take pattern: Text) -> Expr<Bool> {
  apply(:escaped_like, [term, :value(:text(pattern))])
}

// The escape is ! and not a backslash, since databases differ on what that means in a string.
// SQLite ends a pattern at a NUL. With an escape just before that end it matches nothing, and not
// all that the start of the pattern would.
fn escaped(text: Str) -> Text {
  text.replace("!", "!!").replace("%", "!%").replace("_", "!_").replace("\u{0}", "!\u{0}")
}
