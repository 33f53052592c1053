// SQLite's parser can only nest about 23 CASEs, and an expression can only be 1,000 deep, where
// each AND or OR is a level. So the writer gives a long chain of choices a single CASE, and puts a
// long chain of conditions in groups. The limits here leave room for the query around a chain.
import ../columns { outside_columns }
import ../operators { Operator }
import ../syntax { Column, Term }
import ./brackets { Brackets, no_brackets }

const max_nested_choices = 10
const max_conditions = 100

// In a chain of choices, each is the "otherwise" of the one before.
pub fn is_too_long(operator: Operator, operands: [Term]) -> Bool {
  match operator {
    :case => operands is [_, otherwise] and has_choices(otherwise, max_nested_choices)
    :conjunction | :disjunction => operands.size > max_conditions
    else => false
  }
}

fn has_choices(term: Term, count: Size) -> Bool {
  count == 0 or (term is :apply(:case, [_, otherwise]) and has_choices(otherwise, count - 1))
}

// The groups for an AND or an OR that's too long.
pub fn groups_for(operator: Operator, operands: [Term]) -> Brackets {
  var groups = no_brackets
  if operator == :disjunction {
    split(edit groups, 0, operands.size)
    return groups
  }

  // SQLite's planner splits an AND through any parentheses, and often joins the parts up again in
  // one chain. So it's only shown a few, and each run of the others is hidden behind NOT NOT.
  var start = 0
  for end in shown(operands).sorted() + [operands.size] {
    if end > start + 1 {
      split(edit groups, start, end)
      groups.enclose(start, end, :not_not)
    }

    start = end + 1
  }

  groups
}

// Makes groups of these operands, and groups of those, until none has too many parts.
fn split(edit groups: Brackets, from: Int, to: Int) {
  var width = max_conditions
  while width < to - from {
    decreases to - from - width

    for start in from..to by width { groups.enclose(start, min(start + width, to), :parentheses) }
    width *= max_conditions
  }
}

// The indexes of the conditions that the planner may want. Of those that differ only in their
// values, it would search by just one. If that leaves too many, the least promising are left out.
fn shown(conditions: [Term]) -> List<Int> {
  var indexes = List<Int>(), shapes = List<Shape>()
  for promise in Promise.all {
    for at, condition in conditions {
      if indexes.size == max_conditions { return indexes }
      if promise_of(condition) != promise { continue }
      shape = shape_of(condition)
      if shapes.has(shape) { continue }
      shapes.push(shape)
      indexes.push(at)
    }
  }

  indexes
}

// How an index might serve a condition, best first. Any condition can be that of a partial index.
type Promise = lookup | search | partial_index

fn promise_of(condition: Term) -> Promise {
  :apply(operator, operands) = condition else return :partial_index
  if operator == :disjunction { return :search }
  if not operands.any(operand => operand.is_repeatable()) { return :partial_index }
  match operator {
    :equal | :member | :is_null => :lookup
    :less | :at_most | :greater | :at_least | :like | :escaped_like => :search
    else => :partial_index
  }
}

// What's left of a term without its values. All that matters of a list, a value or a subquery is
// what it holds, so `x IN (y)` has the shape of `x IN (SELECT y …)`.
type Shape = column(Column) | applied(Operator, List<Shape>) | holding(List<Shape>)

fn shape_of(term: Term) -> Shape {
  match term {
    :column(column) => :column(column)
    :value(_) | :subquery(_) | :exists(_) =>
      :holding(outside_columns(term).map(column => Shape.column(column)))
    :apply(:list, items) => :holding(shapes_of(items))
    :apply(operator, operands) | :aggregate(operator, operands) =>
      :applied(operator, shapes_of(operands))
  }
}

// A run of one shape counts once, so a list of values has the same shape at any length.
fn shapes_of(terms: [Term]) -> List<Shape> {
  var shapes = terms.map(term => shape_of(term))
  shapes.dedup()
  shapes
}
