// Makes random plans that are correct by construction, apart from one mistake if that's asked for.
import random
import ./database { Database }
import ./model {
  Aggregate, Arithmetic, Cell, Comparison, Search, SortKey, Datum, Formula, Input, Join, Kind,
  Nulls, Origin, Page, Plan, Position, stored_kinds, stored_tables,
}

pub data Sample { plan: Plan, has_mistake: Bool }

// The mistake is a column in a place where it's out of scope, or not grouped. `has_paging` adds
// orders for NULL, positions and totals.
pub fn sample(seed: Int, database: Database, wants_mistake: Bool, has_paging: Bool) -> Sample {
  var maker = Maker {
    rng: random.new(seed),
    database,
    is_correct: not wants_mistake,
    wants_mistake,
    has_paging,
  }

  plan = maker.plan(Place { usable: [], table_count: 0 }, 3, maker.kinds(2))
  Sample { plan, has_mistake: wants_mistake and not maker.wants_mistake }
}

// The rows of a long chain of joins, or their count for each row of an outer query. With
// `selects_subqueries`, most of its tables select one, and the count adds how often each column
// isn't NULL.
pub fn join_chain(seed: Int, database: Database, selects_subqueries: Bool) -> Plan {
  var maker = Maker {
    rng: random.new(seed),
    database,
    is_correct: true,
    wants_mistake: false,
    selects_subqueries,
  }

  top = Place { usable: [], table_count: 0 }
  if maker.rng.chance(0.5) { return maker.chain(top) }

  outer = maker.input(top, 0, 0)
  var chain = maker.chain(Place { usable: cells_of(outer), table_count: 1 })
  var count = Formula.count_rows
  if selects_subqueries {
    for output in chain.outputs {
      count = :calculated(count, :plus, :aggregate(:count, output))
    }

    // This makes the chain run again for each outer row.
    chain.filter = :present(:or_else(:cell(cells_of(outer)[0]), :constant(:number(0))))
  }

  Plan { inputs: [outer], outputs: [:scalar(Plan { ..chain, is_grouped: true, outputs: [count] })] }
}

type Maker {
  rng: random.Rng,
  database: Database,
  is_correct: Bool,
  wants_mistake: Bool,
  has_paging: Bool = false,
  selects_subqueries: Bool = false,
  cells: List<Cell> = [],
  table_count: Int = 0,
}

// The cells that can be used as they are, those that can be aggregated, a computed group key that
// can be part of a formula, and how many tables are in scope.
data Place {
  usable: List<Cell>,
  aggregable: List<Cell> = [],
  key: Formula? = none,
  table_count: Int,
}

// Its first outputs are of these kinds.
fn Maker.plan(edit self, outer: Place, depth: Int, kinds: [Kind], is_scalar: Bool = false) -> Plan {
  // allow(may-not-terminate): every nested part has a smaller depth, and one at 0 is a leaf.
  var plan = Plan {
    inputs: List.filled_by(@rng.between(1, max(depth, 1)), at => @input(outer, at, depth)),
  }

  var own = List<Cell>(), place = Place { usable: outer.usable, table_count: outer.table_count }
  for at, edit input in plan.inputs {
    own.append(cells_of(input))
    place.usable.append(cells_of(input))
    place.table_count += 1
    if at > 0 { input.join = @pick(Join.all) }
    if input.join != :cross { input.on = @condition(place, depth - 1) }

    // Postgres only does a full join by an equality between its two sides.
    if input.join == :full and @database == :postgres {
      input.on = :all([equality(own[0], cells_of(input)[0]), input.on])
    }
  }

  if @rng.chance(0.6) { plan.filter = @condition(place, depth) }

  var extras = List<Formula>(), extra_keys = List<Formula>()
  if @rng.chance(0.4) {
    plan.is_grouped = true
    keys = @rng.sample(own, @rng.below(3))
    plan.keys = keys.map(key => Formula.cell(key))
    place = Place { ..place, usable: outer.usable + keys, aggregable: own }

    if @rng.chance(0.3) {
      // One that holds a value can only be selected whole.
      cell = @pick(own)
      other = @leaf(cell.kind, if @rng.chance(0.5) { own } else { [] })
      key = @combined(:cell(cell), other)
      if other is :cell(_) { place.key = key }
      plan.keys.push(key)
      extras.push(key)
    }

    if @rng.chance(0.4) { plan.having = @condition(place, depth - 1) }

    // With no keys, it takes a HAVING or an aggregate to make the query a grouped one.
    if plan.keys.is_empty() and (plan.having is none or @rng.chance(0.5)) {
      if @rng.chance(0.3) {
        extra_keys.push(:count_rows)
      } else {
        extras.push(:calculated(:count_rows, :minus, @formula(:number, place, depth - 1)))
      }
    }
  }

  for kind in kinds {
    plan.outputs.push(match extras.pop() {
      none => @formula(kind, place, depth)
      some(extra) if extra.kind() == kind => extra
      // Only an aggregate has to be used.
      some(_) if not plan.keys.is_empty() => @formula(kind, place, depth)
      some(extra) => :choice(:missing(extra), :constant(@datum(kind)), @formula(kind, place, depth))
    })
  }

  plan.outputs.append(extras)
  plan.is_distinct = extra_keys.is_empty() and @rng.chance(0.2)
  if is_scalar or not extra_keys.is_empty() or @rng.chance(if @has_paging { 0.7 } else { 0.3 }) {
    // SQLite won't sort by an outer column that isn't selected.
    if @is_correct and @database == :sqlite { place.usable.retain(cell => own.has(cell)) }
    keys = @sort_keys(plan, extra_keys, place, depth - 1)
    var page = Page {
      keys,
      is_null_least: @database == :sqlite,
      offset: @rng.below(2),
      limit: if is_scalar { 1 } else { @rng.below(5) },
    }

    if @has_paging { @add_paging(edit page) }
    plan.page = page
  }

  plan
}

fn Maker.add_paging(edit self, edit page: Page) {
  has_position = not page.keys.is_empty() and @rng.chance(0.7)
  var values = List<Datum?>()
  for edit key in page.keys {
    formula = key.formula
    is_known = formula is :count_rows | :constant(_) | :missing(_) | :present(_) | :exists(_)
    if has_position or @rng.chance(0.8) {
      key.nulls = @pick(if is_known { Nulls.all.list() } else { [Nulls.first, :last].list() })
    }

    values.push(if is_known or @rng.chance(0.7) { @datum(formula.kind()) } else { none })
  }

  if has_position {
    page.position = Position { values, is_before: @rng.chance(0.5) }
  }
}

// Three to five tables, joined in any way. Some parts of the conditions use none of those tables.
fn Maker.chain(edit self, outer: Place) -> Plan {
  var plan = Plan { inputs: [] }, place = copy outer
  for at in 0..@rng.between(3, 5) {
    // SQLite can get an outer join wrong if its derived table has an outer query's column.
    var input = @input(Place { usable: [], table_count: outer.table_count }, at, 1)
    if @selects_subqueries and @rng.chance(0.7) {
      input.origin = :derived(@subquery_table(outer.table_count))
      plan.outputs.push(:cell(cells_of(input)[1]))
    }

    cell = cells_of(input)[0]
    place.usable.append(cells_of(input))
    place.table_count += 1
    if at > 0 { input.join = @pick(Join.all) }
    if input.join != :cross {
      var parts = List.filled_by(@rng.below(3), _ => {
        usable = if @rng.chance(0.5) { outer.usable } else { place.usable }
        @condition(Place { usable, table_count: place.table_count }, @rng.below(2))
      })

      if @rng.chance(0.8) or (input.join == :full and @database == :postgres) {
        parts.push(equality(cells_of(@pick(plan.inputs))[0], cell))
      }

      input.on = :all(@rng.sample(parts, parts.size))
    }

    plan.inputs.push(input)
    plan.outputs.push(:cell(cell))
  }

  plan
}

// Selects a column and a subquery, maybe by way of more derived tables. It's simple enough for
// SQLite to merge into the query around it.
fn Maker.subquery_table(edit self, table_count: Int) -> Plan {
  top = Place { usable: [], table_count }
  stored = @input(top, 0, 0)
  cells = cells_of(stored)
  place = Place { usable: if @rng.chance(0.3) { cells } else { [] }, table_count: table_count + 1 }
  subquery: Formula = match @rng.below(4) {
    0 => :exists(@plan(place, 0, []))
    1 => @formula(@kind(), place, 1)
    else => :scalar(@plan(place, 0, [@kind()], is_scalar: true))
  }

  first: Formula = :cell(cells[0])
  var plan = Plan {
    inputs: [stored],
    outputs: [first, if subquery == first { :missing(first) } else { subquery }],
  }

  for _ in 0..@rng.below(3) {
    table = Input { ..@input(top, 0, 0), origin: :derived(plan) }
    plan = Plan { inputs: [table], outputs: cells_of(table).map(cell => Formula.cell(cell)) }
  }

  plan
}

fn equality(a: Cell, b: Cell) -> Formula {
  if a.kind == b.kind { return :compared(:cell(a), :equal, :cell(b)) }
  :compared(:missing(:cell(a)), :equal, :missing(:cell(b)))
}

// A formula of two others of one kind, with no value of its own.
fn Maker.combined(edit self, a: Formula, b: Formula) -> Formula {
  match @rng.below(3) {
    0 => :or_else(a, b)
    1 if a.kind() == :number => :calculated(a, @pick([Arithmetic.plus, :minus, :times]), b)
    1 if a.kind() == :text => :upper(:or_else(a, b))
    else => :compared(a, @pick(Comparison.all), b)
  }
}

// Some keys that needn't be selected, and then the outputs in any order.
fn Maker.sort_keys(
  edit self,
  plan: Plan,
  extras: [Formula],
  place: Place,
  depth: Int,
) -> List<SortKey> {
  other_count = if plan.is_distinct { 0 } else { @rng.below(3) }
  others = @kinds(other_count).map(kind => @formula(kind, place, depth))
  formulas = extras + others + @rng.sample(plan.outputs, plan.outputs.size)
  formulas.map(formula => SortKey { formula, is_descending: @rng.chance(0.5) })
}

fn Maker.input(edit self, outer: Place, at: Int, depth: Int) -> Input {
  origin: Origin = if depth > 0 and @rng.chance(0.2) {
    // A derived table's column is known by what it selects, so two equal ones would be one column.
    var plan = @plan(outer, depth - 1, @kinds(2))
    if plan.outputs[0] == plan.outputs[1] { plan.outputs[1] = :missing(plan.outputs[0]) }
    if @has_paging and @rng.chance(0.3) { :total(plan) } else { :derived(plan) }
  } else if @rng.chance(0.05) {
    :stored(stored_tables.size - 1)
  } else {
    :stored(@rng.below(stored_tables.size - 1))
  }

  @table_count += 1

  // A correct plan has as few labels as it can, so a subquery often has the same table and label as
  // a neighbor or a later join. That could give a misplaced column a meaning.
  label = if @is_correct { outer.table_count + at } else { @table_count }
  input = Input { table: @table_count, label, origin }
  @cells.append(cells_of(input))
  input
}

fn cells_of(input: Input) -> List<Cell> {
  kinds: List<Kind> = match input.origin {
    :stored(_) => stored_kinds
    :derived(plan) => plan.outputs.map(output => output.kind())
    :total(_) => [:number]
  }

  List.filled_by(kinds.size, column => Cell { table: input.table, column, kind: kinds[column] })
}

fn Maker.formula(edit self, kind: Kind, place: Place, depth: Int) -> Formula {
  if @mistake(kind, place) is some(cell) {
    // A bare cell could happen to complete a copy of the key, which wouldn't be a mistake.
    return if place.key is none { :cell(cell) } else { :choice(:all([]), :cell(cell), :cell(cell)) }
  }

  if place.key is some(key) and key.kind() == kind and @rng.chance(0.3) { return copy key }
  if kind == :truth and depth >= 0 and @rng.chance(0.6) { return @test(place, depth) }

  below = depth - 1
  match @rng.below(if depth > 0 { 12 } else { 7 }) {
    0 => :constant(@datum(kind))
    1 | 2 | 3 if not place.aggregable.is_empty() => @aggregate(kind, place, below)
    7 | 8 if kind == :number => @calculation(place, below)
    7 if kind == :text => :lower(@formula(kind, place, below))
    8 if kind == :text => :upper(@formula(kind, place, below))
    9 => :or_else(@formula(kind, place, below), @formula(kind, place, below))
    10 => :choice(
      @condition(place, below),
      @formula(kind, place, below),
      @formula(kind, place, below),
    )
    11 => :scalar(@plan(place, below, [kind], is_scalar: true))
    else => @leaf(kind, place.usable)
  }
}

fn Maker.calculation(edit self, place: Place, depth: Int) -> Formula {
  (a, b) = (@formula(:number, place, depth), @formula(:number, place, depth))
  arithmetic = @pick(Arithmetic.all)
  if arithmetic != :quotient { return :calculated(a, arithmetic, b) }

  // Databases differ on dividing by 0, and a square is never 2.
  divisor: Formula = :calculated(:calculated(b, :times, b), :minus, :constant(:number(2)))
  :calculated(a, :quotient, divisor)
}

fn Maker.mistake(edit self, kind: Kind, place: Place) -> Cell? {
  if not (@wants_mistake and @rng.chance(0.1)) { return none }
  cell = try @rng.choice(@cells.filter(cell => cell.kind == kind and not place.usable.has(cell)))
  @wants_mistake = false
  cell
}

fn Maker.leaf(edit self, kind: Kind, cells: [Cell]) -> Formula {
  cell = @rng.choice(cells.filter(cell => cell.kind == kind)) else return :constant(@datum(kind))
  :cell(cell)
}

fn Maker.aggregate(edit self, kind: Kind, place: Place, depth: Int) -> Formula {
  if kind == :number and @rng.chance(0.2) { return :count_rows }
  function = if kind == :number { @pick(Aggregate.all) } else { @pick([Aggregate.min, :max]) }
  operand_kind = if function is :count | :count_distinct { @kind() } else { kind }
  :aggregate(function, @aggregated(operand_kind, place, depth))
}

// It has a column of the query's own, or the aggregate would belong to an outer query.
fn Maker.aggregated(edit self, kind: Kind, place: Place, depth: Int) -> Formula {
  own = @leaf(kind, place.aggregable)
  if own is :cell(_) and @rng.chance(0.5) { return own }
  each_row = Place {
    usable: (copy place.usable) + (copy place.aggregable),
    table_count: place.table_count,
  }

  :choice(:missing(:cell(@pick(place.aggregable))), own, @formula(kind, each_row, depth))
}

fn Maker.condition(edit self, place: Place, depth: Int) -> Formula {
  if @rng.chance(0.15) { @formula(:truth, place, depth) } else { @test(place, depth) }
}

// A condition that's more than a column or a value.
fn Maker.test(edit self, place: Place, depth: Int) -> Formula {
  kind = @kind()
  below = depth - 1
  match @rng.below(if depth > 0 { 13 } else { 8 }) {
    0 | 1 | 2 =>
      :compared(@formula(kind, place, below), @pick(Comparison.all), @formula(kind, place, below))
    3 => :missing(@formula(kind, place, below))
    4 => :present(@formula(kind, place, below))
    5 => :listed(
      @formula(kind, place, below),
      List.filled_by(@rng.below(4), _ => @formula(kind, place, below)),
    )
    6 => :searched(@formula(:text, place, below), @pick(Search.all), @pick(texts))
    7 => :like(@formula(:text, place, below), @formula(:text, place, below))
    8 => :all(List.filled_by(@rng.below(4), _ => @condition(place, below)))
    9 => :some_of(List.filled_by(@rng.below(4), _ => @condition(place, below)))
    10 => :opposite(@condition(place, below))
    11 => :exists(@plan(place, below, []))
    else => :among(@formula(kind, place, below), @plan(place, below, [kind]))
  }
}

fn Maker.datum(edit self, kind: Kind) -> Datum {
  match kind {
    :number => :number(@rng.between(-1, 3))
    :text => :text(@pick(texts))
    :truth => :truth(@rng.chance(0.5))
  }
}

const texts: List<Text> = ["", "a", "b", "B", "ab", "%", "_b", "!", "'"]

// The stored tables have twice as many numbers, and so do the formulas.
fn Maker.kind(edit self) -> Kind { @pick(stored_kinds) }

fn Maker.kinds(edit self, count: Int) -> List<Kind> { List.filled_by(count, _ => @kind()) }

fn Maker.pick<T: Copy>(edit self, items: [T]) -> T {
  @rng.choice(items) else panic("there's something to pick")
}
