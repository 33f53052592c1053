// Turns a plan into the package's calls.
import typedsql {
  Direction, Expr, KeyValue, MinMax, Nulls, Query, Rows, Table, Value, all_of, any_of, choose,
  count_rows, parameter,
}
import ./model { Aggregate, Cell, Datum, Formula, Input, Plan }

pub const table_names: List<Literal> = ["a", "b", "c", "d"]
const column_names: List<Literal> = ["x", "y", "word", "flag"]

// A `shift` other than 0 changes every supplied value, and keeps different ones different. The
// query and each one inside it start with the tag.
pub fn build(plan: Plan, shift: Int = 0, tag: Literal = "") -> Query {
  var builder = Builder { shift, tag }
  builder.query(plan)
}

fn value_of(datum: Datum, shift: Int) -> Value {
  match datum {
    :number(n) => :integer(n + shift)
    :text(text) => :text(shifted(text, shift))
    :truth(is_true) => :boolean(is_true == (shift == 0))
  }
}

fn shifted(text: Str, shift: Int) -> Text {
  if shift == 0 { text } else { "{shift}'{text}" }
}

// It remembers each table that it has met.
type Builder { shift: Int, tag: Literal, inputs: Map<Int, Input> = Map() }

fn Builder.query(edit self, plan: Plan) -> Query {
  // allow(may-not-terminate): it walks the plan, and a cell only leads to an earlier table.
  var query = @without_outputs(plan)
  for output in plan.outputs { query = @add(query, :select, output) }
  query
}

fn Builder.without_outputs(edit self, plan: Plan) -> Query {
  tables = plan.inputs.map(input => @table(input))
  var query = Query.from(tables[0])
  if not @tag.is_empty() { query = query.tag(@tag) }
  for at in 1..tables.size {
    on = @expr<Bool>(plan.inputs[at].on)
    query = match plan.inputs[at].join {
      :inner => query.join(tables[at], on)
      :left => query.left_join(tables[at], on)
      :right => query.right_join(tables[at], on)
      :full => query.full_join(tables[at], on)
      :cross => query.cross_join(tables[at])
    }
  }

  query = query.where(@expr<Bool>(plan.filter))
  for key in plan.keys { query = @add(query, :group_by, key) }
  if plan.having is some(having) { query = query.having(@expr<Bool>(having)) }
  if plan.is_distinct { query = query.distinct() }

  page = plan.page else return query

  // A mistake may use a column of an output's subquery, so those have to be met first.
  for output in plan.outputs { _ = @add(copy query, :select, output) }

  for key in page.keys {
    direction: Direction = if key.is_descending { :descending } else { :ascending }
    query = @add(query, :order_by(direction, nulls_of(key.nulls)), key.formula)
  }

  if page.position is some(position) {
    values =
      List.filled_by(page.keys.size, at => @key_value(page.keys[at].formula, position.values[at]))
    query = if position.is_before { query.before(values) } else { query.after(values) }
  }

  extra = @shift.abs()
  query.limit(page.limit + extra).offset(page.offset + extra)
}

fn nulls_of(nulls: model.Nulls?) -> Nulls? {
  match try nulls {
    :first => :nulls_first
    :last => :nulls_last
    :promised_absent => :never_null
  }
}

fn Builder.key_value(edit self, key: Formula, datum: Datum?) -> KeyValue {
  value = datum.map(given => value_of(given, @shift))
  match key.kind() {
    :number => with_value(@expr<Int>(key), value)
    :text => with_value(@expr<Text>(key), value)
    :truth => with_value(@expr<Bool>(key), value)
  }
}

fn with_value<T>(key: Expr<T>, value: Value?) -> KeyValue {
  key.at(value.map(given => parameter<T>(given)))
}

type Clause = select | group_by | order_by(Direction, Nulls?)

fn Builder.add(edit self, take query: Query, clause: Clause, formula: Formula) -> Query {
  match formula.kind() {
    :number => with_clause(query, clause, @expr<Int>(formula))
    :text => with_clause(query, clause, @expr<Text>(formula))
    :truth => with_clause(query, clause, @expr<Bool>(formula))
  }
}

fn with_clause<T>(take query: Query, clause: Clause, expr: Expr<T>) -> Query {
  match clause {
    :select => query.select(expr)
    :group_by => query.group_by(expr)
    :order_by(direction, nulls) => query.order_by(expr, direction, nulls)
  }
}

type AnyTable { relation: typedsql.Relation }

AnyTable is Rows {
  fn relation(self) -> typedsql.Relation { @relation }
}

fn Builder.table(edit self, input: Input) -> AnyTable {
  @inputs[input.table] = input
  relation = match input.origin {
    :stored(number) => Table(table_names[number], label_of(input)).relation()
    :derived(plan) => @query(plan).as_table(label_of(input)).relation()
    :total(plan) => @query(plan).total().as_table(label_of(input)).relation()
  }

  AnyTable { relation }
}

fn label_of(input: Input) -> Text { "use {input.label}" }

fn Builder.column<T: Built>(edit self, cell: Cell) -> Expr<T> {
  input = @inputs.get(cell.table) else panic("a plan only uses tables that come earlier in it")
  match input.origin {
    :stored(number) =>
      Table(table_names[number], label_of(input)).column<T>(column_names[cell.column])
    :derived(plan) =>
      @query(plan).as_table(label_of(input)).column(@expr<T>(plan.outputs[cell.column]))
    :total(plan) => @query(plan).total().as_table(label_of(input)).column(@expr<T>(:count_rows))
  }
}

fn Builder.expr<T: Built>(edit self, formula: Formula) -> Expr<T> {
  // allow(may-not-terminate): it walks the formula, and a cell only leads to an earlier table.
  match formula {
    :cell(cell) => @column<T>(cell)
    :constant(datum) => parameter(value_of(datum, @shift))
    :or_else(a, b) => @expr<T>(a).or_else(@expr<T>(b))
    :aggregate(:min, a) => @expr<T>(a).min()
    :aggregate(:max, a) => @expr<T>(a).max()
    :choice(condition, a, b) => choose(@expr<Bool>(condition), @expr<T>(a), @expr<T>(b))
    :scalar(plan) => @without_outputs(plan).scalar(@expr<T>(plan.outputs[0]))
    else => T.build(edit self, formula)
  }
}

// Makes the calls that give only this type.
trait Built: MinMax { build(edit builder: Builder, formula: Formula) -> Expr<Self> }

Int is Built {
  fn build(edit builder: Builder, formula: Formula) -> Expr<Int> {
    match formula {
      :calculated(a, arithmetic, b) => {
        (left, right) = (builder.expr<Int>(a), builder.expr<Int>(b))
        match arithmetic {
          :plus => left.plus(right)
          :minus => left.minus(right)
          :times => left.times(right)
          :quotient => left.quotient(right)
        }
      }
      :count_rows => count_rows()
      :aggregate(:sum, a) => builder.expr<Int>(a).sum()
      :aggregate(function, a) => match a.kind() {
        :number => counted(function, builder.expr<Int>(a))
        :text => counted(function, builder.expr<Text>(a))
        :truth => counted(function, builder.expr<Bool>(a))
      }
      else => panic("it's a number")
    }
  }
}

fn counted<T>(function: Aggregate, expr: Expr<T>) -> Expr<Int> {
  if function == :count_distinct { expr.count_distinct() } else { expr.count() }
}

Text is Built {
  fn build(edit builder: Builder, formula: Formula) -> Expr<Text> {
    match formula {
      :lower(a) => builder.expr<Text>(a).lower()
      :upper(a) => builder.expr<Text>(a).upper()
      else => panic("it's a text")
    }
  }
}

Bool is Built {
  fn build(edit builder: Builder, formula: Formula) -> Expr<Bool> {
    match formula {
      :all([a, b]) => builder.expr<Bool>(a).and(builder.expr<Bool>(b))
      :some_of([a, b]) => builder.expr<Bool>(a).or(builder.expr<Bool>(b))
      :all(parts) => all_of(parts.map(part => builder.expr<Bool>(part)))
      :some_of(parts) => any_of(parts.map(part => builder.expr<Bool>(part)))
      :opposite(part) => builder.expr<Bool>(part).not()
      :exists(plan) => builder.query(plan).exists()
      :like(a, b) => builder.expr<Text>(a).like(builder.expr<Text>(b))
      :searched(a, search, text) => {
        (searched, wanted) = (builder.expr<Text>(a), shifted(text, builder.shift))
        match search {
          :contains => searched.contains(wanted)
          :starts_with => searched.starts_with(wanted)
          :ends_with => searched.ends_with(wanted)
        }
      }
      :compared(a, _, _)
        | :missing(a)
        | :present(a)
        | :listed(a, _)
        | :among(a, _) => match a.kind() {
          :number => builder.test(builder.expr<Int>(a), formula)
          :text => builder.test(builder.expr<Text>(a), formula)
          :truth => builder.test(builder.expr<Bool>(a), formula)
        }
      else => panic("it's a condition")
    }
  }
}

// `tested` is the formula's first operand.
fn Builder.test<T: Built>(edit self, tested: Expr<T>, formula: Formula) -> Expr<Bool> {
  match formula {
    :compared(_, :equal, b) => tested.equals(@expr<T>(b))
    :compared(_, :different, b) => tested.differs_from(@expr<T>(b))
    :compared(_, :less, b) => tested.less_than(@expr<T>(b))
    :compared(_, :at_most, b) => tested.at_most(@expr<T>(b))
    :compared(_, :greater, b) => tested.greater_than(@expr<T>(b))
    :compared(_, :at_least, b) => tested.at_least(@expr<T>(b))
    :present(_) => tested.is_not_null()
    :missing(_) => tested.is_null()
    :listed(_, items) => tested.is_in(items.map(item => @expr<T>(item)))
    :among(_, plan) => tested.is_in_query(@without_outputs(plan), @expr<T>(plan.outputs[0]))
    else => panic("it tests an operand")
  }
}
