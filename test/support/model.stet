// A slow, plain account of what a query means, over small tables. It shares no code with the
// package, and knows nothing of SQL text.

pub type Kind = number | text | truth
pub type Datum = number(Int) | text(Text) | truth(Bool)

// `table` numbers one use of a table within the whole query.
pub data Cell { table: Int, column: Int, kind: Kind }

pub type Arithmetic = plus | minus | times | quotient
pub type Comparison = equal | different | less | at_most | greater | at_least
pub type Search = contains | starts_with | ends_with
pub type Aggregate = count | count_distinct | sum | min | max

pub type Formula =
  | cell(Cell)
  | constant(Datum)
  | calculated(Formula, Arithmetic, Formula)
  | lower(Formula)
  | upper(Formula)
  | or_else(Formula, Formula)
  | choice(Formula, Formula, Formula)
  | count_rows
  | aggregate(Aggregate, Formula)
  | scalar(Plan)
  | compared(Formula, Comparison, Formula)
  | searched(Formula, Search, Text)
  | like(Formula, Formula)
  | missing(Formula)
  | present(Formula)
  | listed(Formula, List<Formula>)
  | among(Formula, Plan)
  | all(List<Formula>)
  | some_of(List<Formula>)
  | opposite(Formula)
  | exists(Plan)

pub fn Formula.kind(self) -> Kind {
  match self {
    :cell(cell) => cell.kind
    :or_else(a, _) | :choice(_, a, _) | :aggregate(:min | :max, a) => a.kind()
    :scalar(plan) => plan.outputs[0].kind()
    :constant(:number(_)) | :calculated(_, _, _) | :count_rows | :aggregate(_, _) => :number
    :constant(:text(_)) | :lower(_) | :upper(_) => :text
    else => :truth
  }
}

// A total has one row and one column.
pub type Origin = stored(Int) | derived(Plan) | total(Plan)
pub type Join = inner | left | right | full | cross

// Uses that can't see each other may share a label.
pub data Input {
  table: Int,
  label: Int,
  origin: Origin,
  join: Join = :cross,
  on: Formula = :all([]),
}

pub type Nulls = first | last | promised_absent

pub data SortKey { formula: Formula, is_descending: Bool, nulls: Nulls? = none }

// It has a value for each sort key.
pub data Position { values: Row, is_before: Bool }

// Every output is among the keys, so that a page of the rows is well defined.
pub data Page {
  keys: List<SortKey>,
  is_null_least: Bool,
  offset: Int,
  limit: Int,
  position: Position? = none,
}

pub data Plan {
  inputs: List<Input>,
  filter: Formula = :all([]),
  is_grouped: Bool = false,
  keys: List<Formula> = [],
  having: Formula? = none,
  outputs: List<Formula> = [],
  is_distinct: Bool = false,
  page: Page? = none,
}

// None stands for NULL, which is also SQL's "unknown".
pub type Row = List<Datum?>

pub const stored_kinds: List<Kind> = [:number, :number, :text, :truth]

// The last has no rows.
pub const stored_tables: List<List<Row>> = [
  [
    stored(1, 2, "a", true),
    stored(2, none, "B%", false),
    stored(2, 3, none, true),
    stored(none, 1, "a", none),
  ],
  [stored(1, 1, "ab", false), stored(3, 0, "", none), stored(1, 1, "ab", false)],
  [stored(0, -2, "_b", true), stored(none, none, none, none)],
  [],
]

fn stored(x: Int?, y: Int?, text: Str?, truth: Bool?) -> Row {
  [of_number(x), of_number(y), of_text(text), of_truth(truth)]
}

fn of_number(number: Int?) -> Datum? { :number(try number) }
fn of_text(text: Str?) -> Datum? { :text(try text) }
fn of_truth(truth: Bool?) -> Datum? { :truth(try truth) }

// The current row of each table. A table that an outer join didn't match has none.
type Current = Map<Int, Row>

pub fn rows_of(plan: Plan, outer: Current = Map()) -> List<Row> {
  var found = all_rows(plan, outer)
  page = plan.page else return found.map(each => each.row)
  found.sort_with((a, b) => comes_before(a.sorted_by, b.sorted_by, page))

  if page.position is some(position) {
    if position.is_before {
      found.retain(each => comes_before(each.sorted_by, position.values, page))
      return found[..max(found.size - page.offset, 0)].last_items(page.limit).map(each => each.row)
    }

    found.retain(each => comes_before(position.values, each.sorted_by, page))
  }

  found[min(page.offset, found.size)..].first_items(page.limit).map(each => each.row)
}

pub fn total_of(plan: Plan, outer: Current = Map()) -> Int { all_rows(plan, outer).size }

fn all_rows(plan: Plan, outer: Current) -> List<Found> {
  kept = joined(plan, outer).filter(current => truth(plan.filter, current, []) == true)
  sort_keys: [SortKey] = if plan.page is some(page) { page.keys } else { [] }
  var found = List<Found>()
  for group in groups(plan, kept) {
    current = group.first() else outer
    if plan.having is some(having) and truth(having, current, group) != true { continue }
    row = plan.outputs.map(output => value(output, current, group))
    if plan.is_distinct and found.any(earlier => earlier.row == row) { continue }
    found.push(Found { row, sorted_by: sort_keys.map(key => value(key.formula, current, group)) })
  }

  found
}

data Found { row: Row, sorted_by: Row }

fn comes_before(a: Row, b: Row, page: Page) -> Bool {
  for at, key in page.keys {
    if a[at] == b[at] { continue }
    if a[at] is none or b[at] is none {
      if key.nulls == :first { return a[at] is none }
      if key.nulls == :last { return b[at] is none }
    }

    (low, high) = if key.is_descending { (b[at], a[at]) } else { (a[at], b[at]) }
    if low is some(x) and high is some(y) { return rank(x) < rank(y) }
    return if page.is_null_least { low is none } else { high is none }
  }

  false
}

fn joined(plan: Plan, outer: Current) -> List<Current> {
  var so_far: List<Current> = [outer]
  for input in plan.inputs {
    rows: List<Row> = match input.origin {
      :stored(number) => stored_tables[number]
      :derived(inner) => rows_of(inner, outer)
      :total(inner) => [[of_number(total_of(inner, outer))]]
    }

    var next = List<Current>(), matched = Set<Int>()
    for left in so_far {
      size_before = next.size
      for at, row in rows {
        pair = with_row(left, input.table, row)
        if truth(input.on, pair, []) != true { continue }
        next.push(pair)
        matched.add(at)
      }

      if next.size == size_before and input.join is :left | :full { next.push(left) }
    }

    for at, row in rows {
      if not matched.has(at) and input.join is :right | :full {
        next.push(with_row(outer, input.table, row))
      }
    }

    so_far = next
  }

  so_far
}

fn with_row(current: Current, table: Int, row: Row) -> Current {
  var next = copy current
  next[table] = row
  next
}

fn groups(plan: Plan, rows: [Current]) -> List<List<Current>> {
  if not plan.is_grouped { return rows.map(row => [row].list()) }
  if plan.keys.is_empty() { return [rows] }
  rows.group_by(row => plan.keys.map(key => value(key, row, []))).values()
}

// Each `try` passes a NULL on.
fn value(formula: Formula, current: Current, group: [Current]) -> Datum? {
  match formula {
    :cell(cell) => (try current.get(cell.table))[cell.column]
    :constant(datum) => datum
    :calculated(a, arithmetic, b) =>
      :number(calculate(try number(a, current, group), arithmetic, try number(b, current, group)))
    :lower(a) => :text((try text_of(a, current, group)).lower_ascii())
    :upper(a) => :text((try text_of(a, current, group)).upper_ascii())
    :or_else(a, b) => value(a, current, group) else value(b, current, group)
    :choice(condition, a, b) =>
      value(if truth(condition, current, group) == true { a } else { b }, current, group)
    :count_rows => :number(group.size)
    :aggregate(function, a) => aggregate(function, group.filter_map(row => value(a, row, [])))
    :scalar(plan) => (try rows_of(plan, current).first())[0]
    :compared(a, comparison, b) =>
      :truth(compare(try value(a, current, group), comparison, try value(b, current, group)))
    :searched(a, search, wanted) => :truth(finds(try text_of(a, current, group), search, wanted))
    :like(a, b) => :truth(is_like(try text_of(a, current, group), try text_of(b, current, group)))
    :present(a) => :truth(value(a, current, group) is not none)
    :missing(a) => :truth(value(a, current, group) is none)
    :listed(a, items) =>
      is_among(value(a, current, group), items.map(item => value(item, current, group)))
    :among(a, plan) => is_among(value(a, current, group), rows_of(plan, current).map(row => row[0]))
    :all(parts) => decided_by(false, parts.map(part => truth(part, current, group)))
    :some_of(parts) => decided_by(true, parts.map(part => truth(part, current, group)))
    :opposite(part) => :truth(not (try truth(part, current, group)))
    :exists(plan) => :truth(not rows_of(plan, current).is_empty())
  }
}

fn number(formula: Formula, current: Current, group: [Current]) -> Int? {
  :number(found) = (try value(formula, current, group)) else panic("it's a number")
  found
}

fn text_of(formula: Formula, current: Current, group: [Current]) -> Text? {
  :text(found) = (try value(formula, current, group)) else panic("it's a text")
  found
}

fn truth(formula: Formula, current: Current, group: [Current]) -> Bool? {
  :truth(found) = (try value(formula, current, group)) else panic("it's a condition")
  found
}

fn calculate(a: Int, arithmetic: Arithmetic, b: Int) -> Int {
  match arithmetic {
    :plus => a + b
    :minus => a - b
    :times => a * b
    :quotient => a / b
  }
}

fn compare(a: Datum, comparison: Comparison, b: Datum) -> Bool {
  match comparison {
    :equal => a == b
    :different => a != b
    :less => rank(a) < rank(b)
    :at_most => rank(a) <= rank(b)
    :greater => rank(a) > rank(b)
    :at_least => rank(a) >= rank(b)
  }
}

fn finds(text: Str, search: Search, wanted: Str) -> Bool {
  match search {
    :contains => text.contains(wanted)
    :starts_with => text.starts_with(wanted)
    :ends_with => text.ends_with(wanted)
  }
}

fn is_like(text: [u8], pattern: [u8]) -> Bool {
  // The lengths of the starts of the text that match the pattern so far.
  var lengths: List<Int> = [0]
  for symbol in pattern {
    shortest = lengths.first() else return false
    lengths = if symbol == '%' {
      List.filled_by(text.size + 1 - shortest, more => shortest + more)
    } else {
      lengths
        .filter(at => at < text.size and (symbol == '_' or symbol == text[at]))
        .map(at => at + 1)
    }
  }

  lengths.has(text.size)
}

// `known` leaves out the NULLs.
fn aggregate(function: Aggregate, known: [Datum]) -> Datum? {
  match function {
    :count => :number(known.size)
    :count_distinct => :number(Set.of(known).size)
    :sum => if known.is_empty() { none } else { :number(known.sum(datum => rank(datum).0)) }
    :min => known.min_by(datum => rank(datum))
    :max => known.max_by(datum => rank(datum))
  }
}

// Data of one kind are in the order of their ranks.
fn rank(datum: Datum) -> (Int, Text) {
  match datum {
    :number(n) => (n, "")
    :text(text) => (0, text)
    :truth(is_true) => (if is_true { 1 } else { 0 }, "")
  }
}

fn is_among(wanted: Datum?, items: [Datum?]) -> Datum? {
  decided_by(true, items.map(item => is_equal(wanted, item)))
}

fn is_equal(a: Datum?, b: Datum?) -> Bool? { (try a) == (try b) }

// One true decides an OR, and one false decides an AND.
fn decided_by(decisive: Bool, parts: [Bool?]) -> Datum? {
  if parts.has(decisive) { return :truth(decisive) }
  if parts.has(none) { none } else { :truth(not decisive) }
}
