// A slow, plain account of what a query means, over small tables of integers. It shares no code
// with the package, and knows nothing of SQL text.

// `table` numbers one use of a table within the whole query.
pub data Cell { table: Int, column: Int }

pub type Number =
  | cell(Cell)
  | constant(Int)
  | minus(Number, Number)
  | times(Number, Number)
  | choice(Condition, Number, Number)
  | count
  | sum(Number)
  | scalar(Plan)

pub type Condition =
  | less(Number, Number)
  | missing(Number)
  | listed(Number, List<Int>)
  | among(Number, Plan)
  | all(List<Condition>)
  | some_of(List<Condition>)
  | opposite(Condition)
  | exists(Plan)

pub type Origin = stored(Int) | derived(Plan)
pub type Join = inner | left | right | full | cross
pub data Input { table: Int, origin: Origin, join: Join = :cross, on: Condition = :all([]) }

// The rows are sorted by every output, so that a page of them is well defined.
pub data Page { is_descending: Bool, offset: Int, limit: Int }

pub data Plan {
  inputs: List<Input>,
  filter: Condition = :all([]),
  is_grouped: Bool = false,
  keys: List<Number> = [],
  having: Condition? = none,
  outputs: List<Number> = [],
  is_distinct: Bool = false,
  page: Page? = none,
}

pub type Row = List<Int?>

// Each table has two columns. The last has no rows.
pub const stored_tables: List<List<Row>> = [
  [[1, 2], [2, none], [2, 3], [none, 1]],
  [[1, 1], [3, 0], [1, 1]],
  [[0, 2], [none, none]],
  [],
]

// The current row of each table. A table that an outer join didn't match has none.
type Current = Map<Int, Row>

pub fn rows_of(plan: Plan, outer: Current = Map()) -> List<Row> {
  kept = joined(plan, outer).filter(current => truth(plan.filter, current, []) == true)
  var rows = List<Row>()
  for group in groups(plan, kept) {
    current = group.first() else outer
    if plan.having is some(having) and truth(having, current, group) != true { continue }
    row = plan.outputs.map(output => value(output, current, group))
    if not (plan.is_distinct and rows.has(row)) { rows.push(row) }
  }

  page = plan.page else return rows
  rows.sort_by(row => row.map(cell => cell else Int.min_value()))  // SQLite puts NULL first.
  if page.is_descending { rows.reverse() }
  copy rows[min(page.offset, rows.size)..].first_items(page.limit)
}

fn joined(plan: Plan, outer: Current) -> List<Current> {
  var so_far: List<Current> = [outer]
  for input in plan.inputs {
    rows = match input.origin {
      :stored(number) => stored_tables[number]
      :derived(inner) => rows_of(inner, outer)
    }

    var next = List<Current>(), matched = Set<Int>()
    for left in so_far {
      size_before = next.size
      for at, row in rows {
        pair = with_row(left, input.table, row)
        if truth(input.on, pair, []) != true { continue }
        next.push(pair)
        matched.add(at)
      }

      if next.size == size_before and input.join is :left | :full { next.push(left) }
    }

    for at, row in rows {
      if not matched.has(at) and input.join is :right | :full {
        next.push(with_row(outer, input.table, row))
      }
    }

    so_far = next
  }

  so_far
}

fn with_row(current: Current, table: Int, row: Row) -> Current {
  var next = copy current
  next[table] = row
  next
}

fn groups(plan: Plan, rows: [Current]) -> List<List<Current>> {
  if not plan.is_grouped { return rows.map(row => [row].list()) }
  if plan.keys.is_empty() { return [rows] }
  rows.group_by(row => plan.keys.map(key => value(key, row, []))).values()
}

// None stands for NULL, so each `try` passes a NULL on.
fn value(number: Number, current: Current, group: [Current]) -> Int? {
  match number {
    :cell(cell) => (try current.get(cell.table))[cell.column]
    :constant(n) => n
    :minus(a, b) => (try value(a, current, group)) - (try value(b, current, group))
    :times(a, b) => (try value(a, current, group)) * (try value(b, current, group))
    :choice(condition, a, b) =>
      value(if truth(condition, current, group) == true { a } else { b }, current, group)
    :count => group.size
    :sum(a) => {
      known = group.filter_map(row => value(a, row, []))
      if known.is_empty() { none } else { known.sum() }
    }
    :scalar(plan) => (try rows_of(plan, current).first())[0]
  }
}

// None stands for SQL's "unknown".
fn truth(condition: Condition, current: Current, group: [Current]) -> Bool? {
  match condition {
    :less(a, b) => (try value(a, current, group)) < (try value(b, current, group))
    :missing(a) => value(a, current, group) is none
    :listed(a, items) => is_among(value(a, current, group), items.map(item => some(item)))
    :among(a, plan) => is_among(value(a, current, group), rows_of(plan, current).map(row => row[0]))
    :all(parts) => decided_by(false, parts.map(part => truth(part, current, group)))
    :some_of(parts) => decided_by(true, parts.map(part => truth(part, current, group)))
    :opposite(part) => not (try truth(part, current, group))
    :exists(plan) => not rows_of(plan, current).is_empty()
  }
}

fn is_among(wanted: Int?, items: [Int?]) -> Bool? {
  decided_by(true, items.map(item => is_equal(wanted, item)))
}

fn is_equal(a: Int?, b: Int?) -> Bool? { (try a) == (try b) }

// One true decides an OR, and one false decides an AND.
fn decided_by(decisive: Bool, parts: [Bool?]) -> Bool? {
  if parts.has(decisive) { decisive } else if parts.has(none) { none } else { not decisive }
}
