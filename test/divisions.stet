// Divides floats on a real database, over columns of several SQL types.
import typedsql { Expr, Query, Table, choose, parameter }
import ./support/database { Database, Trial }

const sales = Table("sales")
const sale_id = sales.column<Int>("id")
const price = sales.column<F64>("price")
const quantity = sales.column<F64>("quantity")
const unit_price = price.divided_by(quantity)

fn main() -> u8 {
  var trial = Trial(Database.chosen())
  whole_decimals(edit trial)
  every_division(edit trial)
  indexed_division(edit trial)
  trial.run()
}

// SQLite stores 5.0 in a decimal column as the integer 5.
fn whole_decimals(edit trial: Trial) {
  trial.execute("create temp table sales (id integer, price decimal(10,2), quantity decimal(10,2))")
  trial.execute(
    "insert into sales values (1, 5.0, 2.0), (2, 7.0, 2.0), (3, 1.0, 4.0), (4, null, 2.0)"
  )

  by_id = Query.from(sales).order_by(sale_id)
  trial.finds((copy by_id).select(unit_price), ["2.5", "3.5", "0.25", "null"], :as_numbers)
  trial.finds(
    Query.from(sales).select(price.sum().divided_by(quantity.sum())),
    ["1.3"],
    :as_numbers,
  )
  trial.finds((copy by_id).select(sale_id).where(unit_price.greater_than(2.0)), ["1", "2"])
  trial.finds(by_id.select(sale_id.quotient(2)), ["0", "1", "1", "2"])
}

// Whatever SQL types hold 5 and 2, and however they reach a division, it gives 2.5 in every clause.
fn every_division(edit trial: Trial) {
  types = ["integer", "decimal(10,2)", "real", "double precision"]
  for (above, below) in types.flat_map(a => types.map(b => (a, b))) {
    trial.execute("drop table sales")
    trial.execute("create temp table sales (id integer, price {above}, quantity {below})")
    trial.execute("insert into sales values (1, 5, 2)")
    for dividend in ways_to_get(price, 5.0) {
      for divisor in ways_to_get(quantity, 2.0) {
        is_halved(edit trial, dividend.divided_by(divisor))
      }
    }

    for dividend in [price.sum(), price.max(), price.average()] {
      for divisor in [quantity.sum(), quantity.min(), quantity.average()] {
        groups = Query.from(sales).having(dividend.divided_by(divisor).equals(2.5))
        trial.finds(groups.select(dividend.divided_by(divisor)), ["2.5"], :as_numbers)
      }
    }
  }
}

fn ways_to_get(column: Expr<F64>, value: F64) -> List<Expr<F64>> {
  bound = parameter<F64>(:float(value))
  [
    column,
    bound,
    column.or_else(bound),
    choose(sale_id.is_null(), bound, column),
    column.plus(column).minus(column),
    column.times(column).divided_by(column),
    Query.from(Table("sales", "other")).scalar(column),
  ]
}

fn is_halved(edit trial: Trial, division: Expr<F64>) {
  rows = Query.from(sales).select(division)
  table = (copy rows).as_table("halves")
  for query in [
    (copy rows).where(division.equals(2.5)),
    (copy rows).join(Table("sales", "joined"), division.equals(2.5)),
    (copy rows).group_by(division),
    rows.order_by(division, nulls: :never_null).after([division.at(2.25)]),
    Query.from(table).select(table.column(division)),
  ] {
    trial.finds(query, ["2.5"], :as_numbers)
  }
}

// Postgres sees through what's added to a division. SQLite's index has to have the same text.
fn indexed_division(edit trial: Trial) {
  indexed = if trial.database == :sqlite { "price * 1.0 / quantity" } else { "price / quantity" }
  trial.execute("drop table sales")
  trial.execute("create temp table sales (id integer, price float8, quantity float8)")
  trial.fill("sales", "n, n, 2", 1, 20_000)
  trial.execute("create index by_unit_price on sales (({indexed}))")
  trial.execute("analyze")

  page = Query.from(sales).select(sale_id).order_by(unit_price, nulls: :never_null).limit(2)
  trial.finds(page.after([unit_price.at(9000.0)]), ["18001", "18002"], index_use: :reads_few_rows)
}
