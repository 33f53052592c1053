// Runs long chains of choices and of conditions on a real database.
import typedsql { Expr, Query, Table, any_of, choose }
import ./support/database { Database, Trial }

const items = Table("items")
const id = items.column<Int>("id")
const ids = Query.from(items).select(id).order_by(id)

fn main() -> u8 {
  var trial = Trial(Database.chosen())
  trial.execute("create table items (id integer)")
  trial.execute("insert into items values (1), (2), (50), (5000)")

  mapped_codes(edit trial)
  many_filters(edit trial)
  trial.run()
}

// Ten times a code that's below `count`, and otherwise the code itself.
fn mapped(code: Expr<Int>, count: Int) -> Expr<Int> {
  var chain = copy code
  for i in 0..count { chain = choose(code.equals(i), 10 * i, chain) }
  chain
}

// The outermost choice that holds wins.
fn mapped_codes(edit trial: Trial) {
  chain = mapped(id, 250)
  by_id = Query.from(items).order_by(id)
  trial.finds((copy by_id).select(chain), ["10", "20", "500", "5000"])
  trial.finds(by_id.select(choose(id.at_least(50), -1, chain)), ["10", "20", "-1", "-1"])
}

fn many_filters(edit trial: Trial) {
  trial.finds(ids.where(any_of(List.filled_by(3000, i => id.equals(i)))), ["1", "2", "50"])

  var narrowed = ids
  for i in 3..=3002 { narrowed = narrowed.where(id.differs_from(i)) }
  trial.finds(narrowed, ["1", "2", "5000"])
  trial.finds(narrowed.total(), ["3"])
}
