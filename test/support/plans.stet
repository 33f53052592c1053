// Makes random plans that are correct by construction, apart from one mistake if that's asked for.
import random
import ./model { Cell, Condition, Input, Join, Number, Origin, Page, Plan, stored_tables }

pub data Sample { plan: Plan, has_mistake: Bool }

// The mistake is a column in a place where it's out of scope, or not grouped.
pub fn sample(seed: Int, wants_mistake: Bool) -> Sample {
  var maker = Maker { rng: random.new(seed), wants_mistake }
  plan = maker.plan([], 3, 2)
  Sample { plan, has_mistake: wants_mistake and not maker.wants_mistake }
}

type Maker { rng: random.Rng, wants_mistake: Bool, cells: List<Cell> = [], table_count: Int = 0 }

// The cells that can be used as they are, and those that can be aggregated.
data Place { usable: List<Cell>, aggregable: List<Cell> = [] }

fn Maker.plan(edit self, outer: [Cell], depth: Int, width: Int) -> Plan {
  // allow(may-not-terminate): every nested part has a smaller depth, and one at 0 is a leaf.
  var plan = Plan {
    inputs: List.filled_by(@rng.between(1, max(depth, 1)), _ => @input(outer, depth)),
  }

  var own = List<Cell>()
  for at, edit input in plan.inputs {
    own.append(cells_of(input.table))
    if at > 0 { input.join = @pick(Join.all) }
    if input.join != :cross {
      input.on = @condition(Place { usable: outer + copy own }, depth - 1)
    }
  }

  if plan.inputs is [_, Input { join: :inner, .. }, Input { join: :right | :full, .. }] {
    plan.inputs[1].on = not_constant(plan.inputs[1].on, own[0])
  }

  var place = Place { usable: outer + own }
  if @rng.chance(0.6) { plan.filter = @condition(place, depth) }

  if @rng.chance(0.4) {
    plan.is_grouped = true
    keys = @rng.sample(own, @rng.below(3))
    plan.keys = keys.map(key => Number.cell(key))
    place = Place { usable: outer + keys, aggregable: own }

    if @rng.chance(0.3) {
      key: Number =
        :times(:cell(@pick(own)), if @rng.chance(0.5) { :constant(2) } else { :cell(@pick(own)) })
      plan.keys.push(key)
      plan.outputs.push(key)
    }

    if @rng.chance(0.4) { plan.having = @condition(place, depth - 1) }

    // With no keys, it takes an aggregate to make the query a grouped one.
    if plan.keys.is_empty() { plan.outputs.push(:minus(:count, @number(place, depth - 1))) }
  }

  while plan.outputs.size < width { plan.outputs.push(@number(place, depth)) }
  plan.is_distinct = @rng.chance(0.2)
  if @rng.chance(0.2) { plan.page = @page(@rng.below(4)) }
  plan
}

// The same condition, in a form that mentions a column. SQLite 3.40 wrongly returns no rows for
// `a JOIN b ON 1 = 0 RIGHT JOIN c`, since it moves a constant condition to the WHERE clause.
fn not_constant(condition: Condition, cell: Cell) -> Condition {
  :less(:constant(0), :choice(condition, :constant(1), :minus(:cell(cell), :cell(cell))))
}

fn Maker.page(edit self, limit: Int) -> Page {
  Page { is_descending: @rng.chance(0.5), offset: @rng.below(2), limit }
}

fn Maker.input(edit self, outer: [Cell], depth: Int) -> Input {
  origin: Origin = if depth > 0 and @rng.chance(0.2) {
    // A derived table's column is known by what it selects, so two equal ones would be one column.
    var plan = @plan(outer, depth - 1, 2)
    if plan.outputs[0] == plan.outputs[1] {
      plan.outputs[1] = :minus(plan.outputs[0], :constant(1))
    }

    :derived(plan)
  } else if @rng.chance(0.05) {
    :stored(stored_tables.size - 1)
  } else {
    :stored(@rng.below(stored_tables.size - 1))
  }

  @table_count += 1
  @cells.append(cells_of(@table_count))
  Input { table: @table_count, origin }
}

fn cells_of(table: Int) -> List<Cell> { [Cell { table, column: 0 }, Cell { table, column: 1 }] }

fn Maker.number(edit self, place: Place, depth: Int) -> Number {
  if @wants_mistake and @rng.chance(0.1) {
    if @rng.choice(@cells.filter(cell => not place.usable.has(cell))) is some(cell) {
      @wants_mistake = false
      return :cell(cell)
    }
  }

  match @rng.below(if depth > 0 { 10 } else { 7 }) {
    0 => :constant(@rng.below(4))
    1 if not place.aggregable.is_empty() => :count
    2 | 3 if not place.aggregable.is_empty() => {
      each_row = Place { usable: (copy place.usable) + (copy place.aggregable) }
      :sum(:minus(:cell(@pick(place.aggregable)), @number(each_row, depth - 1)))
    }
    7 => :minus(@number(place, depth - 1), @number(place, depth - 1))
    8 => :choice(@condition(place, depth - 1), @number(place, depth - 1), @number(place, depth - 1))
    9 => :scalar(Plan { ..@plan(place.usable, depth - 1, 1), page: @page(1) })
    else => if @rng.choice(place.usable) is some(cell) { :cell(cell) } else { :constant(1) }
  }
}

fn Maker.condition(edit self, place: Place, depth: Int) -> Condition {
  match @rng.below(if depth > 0 { 9 } else { 4 }) {
    0 | 1 => :less(@number(place, depth - 1), @number(place, depth - 1))
    2 => :missing(@number(place, depth - 1))
    3 => :listed(@number(place, depth - 1), List.filled_by(@rng.below(4), _ => @rng.below(4)))
    4 => :all(List.filled_by(@rng.below(3), _ => @condition(place, depth - 1)))
    5 => :some_of(List.filled_by(@rng.below(4), _ => @condition(place, depth - 1)))
    6 => :opposite(@condition(place, depth - 1))
    7 => :exists(@plan(place.usable, depth - 1, 0))
    else => :among(@number(place, depth - 1), @plan(place.usable, depth - 1, 1))
  }
}

fn Maker.pick<T: Copy>(edit self, items: [T]) -> T {
  @rng.choice(items) else panic("there's something to pick")
}
