// Builds random queries. Each correct one has to give the model's rows on a real SQLite, and each
// one with a misplaced column has to be refused.
import typedsql {
  Dialect, Expr, Placeholders, Query, Rows, Table, all_of, any_of, choose, count_rows, sqlite,
}
import ./support/database { Trial }
import ./support/model { Cell, Condition, Input, Number, Plan, Row, rows_of, stored_tables }
import ./support/plans { sample }

// With 100,000 seeds, five queries meet a fault in SQLite 3.40: where a derived table selects a
// bare column of an outer query, an outer join that finds no match doesn't make that column NULL.
const seed_count = 3000
const table_names: List<Literal> = ["a", "b", "c", "d"]

fn main() -> u8 {
  var trial = Trial(:sqlite), refusals = 0
  for at, rows in stored_tables {
    trial.execute("create table {table_names[at]} (x integer, y integer)")
    for row in rows {
      trial.execute("insert into {table_names[at]} values ({show(row)})")
    }
  }

  for seed in 0..seed_count {
    for wants_mistake in [false, true] {
      made = sample(seed, wants_mistake)
      if made.has_mistake != wants_mistake { continue }

      dialect = Dialect { ..sqlite, placeholders: Placeholders.all[seed % Placeholders.all.size] }
      statement = build(made.plan).render(dialect) catch problem {
        if not (made.has_mistake
            and problem is :out_of_scope(_) | :ungrouped(_) | :unrepeatable_key(_)) {
          panic("seed {seed} was refused: {problem}")
        }

        refusals += 1
        continue
      }

      if made.has_mistake { panic("seed {seed} wasn't refused: {statement.text}") }
      if build(made.plan, shift: 1000).render(dialect).text != statement.text {
        panic("seed {seed} has a text that depends on its values")
      }

      trial.returns(statement, rows_of(made.plan).map(show), made.plan.page is not none)
    }
  }

  if refusals < seed_count / 4 { panic("only {refusals} queries had a mistake") }
  trial.run()
}

fn show(row: Row) -> Text {
  row.map(cell => if cell is some(n) { "{n}" } else { "null" }).join(",")
}

// `shift` is added to every supplied value.
fn build(plan: Plan, shift: Int = 0) -> Query {
  var builder = Builder { shift }
  builder.query(plan)
}

// Turns a plan into the package's calls, and remembers the columns of each table that it has met.
type Builder { shift: Int, columns: Map<Cell, Expr<Int>> = Map() }

fn Builder.query(edit self, plan: Plan) -> Query {
  var query = @without_outputs(plan)
  for output in plan.outputs { query = query.select(@number(output)) }
  query
}

fn Builder.without_outputs(edit self, plan: Plan) -> Query {
  tables = plan.inputs.map(input => @table(input))
  var query = Query.from(tables[0])
  for at in 1..tables.size {
    on = @condition(plan.inputs[at].on)
    query = match plan.inputs[at].join {
      :inner => query.join(tables[at], on)
      :left => query.left_join(tables[at], on)
      :right => query.right_join(tables[at], on)
      :full => query.full_join(tables[at], on)
      :cross => query.cross_join(tables[at])
    }
  }

  query = query.where(@condition(plan.filter))
  for key in plan.keys { query = query.group_by(@number(key)) }
  if plan.having is some(having) { query = query.having(@condition(having)) }

  // A mistake may use a column of an output's subquery, so those have to be met in order.
  outputs = plan.outputs.map(output => @number(output))
  if plan.is_distinct { query = query.distinct() }
  page = plan.page else return query
  for output in outputs {
    query = query.order_by(output, if page.is_descending { :descending } else { :ascending })
  }

  query.limit(page.limit + @shift).offset(page.offset + @shift)
}

type AnyTable { relation: typedsql.Relation }

AnyTable is Rows {
  fn relation(self) -> typedsql.Relation { @relation }
}

fn Builder.table(edit self, input: Input) -> AnyTable {
  label = "use {input.table}"
  match input.origin {
    :stored(number) => {
      table = Table(table_names[number], label)
      @remember(input, [table.column("x"), table.column("y")])
      AnyTable { relation: table.relation() }
    }
    :derived(plan) => {
      table = @query(plan).as_table(label)
      @remember(input, plan.outputs.map(output => table.column(@number(output))))
      AnyTable { relation: table.relation() }
    }
  }
}

fn Builder.remember(edit self, input: Input, columns: [Expr<Int>]) {
  for column, expr in columns { @columns[Cell { table: input.table, column }] = expr }
}

fn Builder.number(edit self, number: Number) -> Expr<Int> {
  match number {
    :cell(cell) => @columns.get(cell) else panic("a plan only uses tables that come earlier in it")
    :constant(n) => typedsql.parameter(:integer(n + @shift))
    :minus(a, b) => @number(a).minus(@number(b))
    :times(a, b) => @number(a).times(@number(b))
    :choice(condition, a, b) => choose(@condition(condition), @number(a), @number(b))
    :count => count_rows()
    :sum(a) => @number(a).sum()
    :scalar(plan) => @without_outputs(plan).scalar(@number(plan.outputs[0]))
  }
}

fn Builder.condition(edit self, condition: Condition) -> Expr<Bool> {
  match condition {
    :less(a, b) => @number(a).less_than(@number(b))
    :missing(a) => @number(a).is_null()
    :listed(a, items) => @number(a).is_in(items.map(item => item + @shift))
    :among(a, plan) => @number(a).is_in_query(@without_outputs(plan), @number(plan.outputs[0]))
    :all(parts) => all_of(parts.map(part => @condition(part)))
    :some_of(parts) => any_of(parts.map(part => @condition(part)))
    :opposite(part) => @condition(part).not()
    :exists(plan) => @query(plan).exists()
  }
}
