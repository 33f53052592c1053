// Builds random queries. Each correct one has to give the model's rows on a real database, and each
// one with a misplaced column has to be refused.
import ./support/calls { build, table_names }
import ./support/database { Comparison, Database, Trial, without_nulls_order }
import ./support/model { Datum, Row, rows_of, stored_tables, total_of }
import ./support/plans { join_chain, sample }

// With tens of thousands of seeds, a few queries meet the faults in SQLite 3.40 that README.md
// lists.
const seed_count = 3000

// Each query is rendered again with its numbers moved by one of these, and its other values
// changed.
const shifts = [1000, -1000, 1 << 40, -(1 << 62)]

fn main() -> u8 {
  database = Database.chosen()
  var trial = Trial(database), refusals = 0
  trial.execute(match database {
    :sqlite => "pragma case_sensitive_like = on"
    :postgres => "set jit = off"  // Compiling each query would take minutes in all.
  })

  for at, rows in stored_tables {
    trial.execute("create table {table_names[at]} (x integer, y integer, word text, flag boolean)")
    for row in rows {
      trial.execute("insert into {table_names[at]} values ({row.map(literal).join(", ")})")
    }
  }

  dialects = database.dialects()
  for seed in 0..2 * seed_count {
    has_paging = seed >= seed_count
    for wants_mistake in [false, true] {
      made = sample(seed, database, wants_mistake, has_paging)
      if made.has_mistake != wants_mistake { continue }

      var dialect = dialects[seed % dialects.size]
      if seed % 5 < 2 { dialect = without_nulls_order(dialect) }

      statement = build(made.plan).render(dialect) catch problem {
        if not (made.has_mistake
            and problem is :out_of_scope(_) | :ungrouped(_) | :unrepeatable_key(_)) {
          panic("seed {seed} was refused: {problem}")
        }

        refusals += 1
        continue
      }

      if made.has_mistake { panic("seed {seed} wasn't refused: {statement.text}") }
      if build(made.plan, shifts[seed % shifts.size]).render(dialect).text != statement.text {
        panic("seed {seed} has a text that depends on its values")
      }

      tagged = build(made.plan, tag: "screen").render(dialect)
      if tagged.text != "/* screen */ {statement.text}" or tagged.values != statement.values {
        panic("seed {seed} has the wrong statement when it's tagged: {tagged.text}")
      }

      compare: Comparison = if made.plan.page is none { :in_any_order } else { :in_order }
      trial.returns(statement, rows_of(made.plan).map(show), compare)
      if has_paging {
        trial.returns(build(made.plan).total().render(dialect), ["{total_of(made.plan)}"])
      }
    }
  }

  for seed in 0..2 * seed_count {
    plan = join_chain(seed, database, selects_subqueries: seed >= seed_count)
    statement = build(plan).render(database.dialect())
    if build(plan, shifts[seed % shifts.size]).render(database.dialect()).text != statement.text {
      panic("the joins of seed {seed} have a text that depends on their values")
    }

    trial.returns(statement, rows_of(plan).map(show), :in_any_order)
  }

  if refusals < seed_count / 2 { panic("only {refusals} queries had a mistake") }
  trial.run()
}

fn literal(cell: Datum?) -> Text {
  match cell {
    none => "null"
    some(:number(n)) => "{n}"
    some(:text(text)) => "'{text}'"
    some(:truth(is_true)) => "{is_true}"
  }
}

fn show(row: Row) -> Text {
  row
    .map(cell => match cell {
      some(:text(text)) => text
      some(:truth(is_true)) => if is_true { "1" } else { "0" }
      else => literal(cell)
    })
    .join(",")
}
