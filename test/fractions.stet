// Runs averages and divisions on a real database, over columns of several SQL types.
import typedsql { Expr, KeyValue, Query, Table }
import ./support/database { Database, Trial }
import ./support/shop { orders }

fn main() -> u8 {
  var trial = Trial(Database.chosen())
  equal_averages(edit trial)
  trial.run()
}

// Postgres works out these two averages to different numbers of places.
fn equal_averages(edit trial: Trial) {
  trial.execute(
    "create temp table orders (customer_id integer, cents integer, price decimal(10,2))"
  )
  for (customer, count, cents) in [
    (2, 6, 10_000),
    (2, 1, 15_000),
    (1, 12, 10_000),
    (1, 2, 15_000),
  ] {
    for _ in 0..count {
      trial.execute("insert into orders values ({customer}, {cents}, {cents / 100}.00)")
    }
  }

  customer = orders.customer_id
  for average in [orders.cents.average(), orders.table.column<F64>("price").average()] {
    query = Query.from(orders.table)
      .group_by(customer)
      .select(customer)
      .select(average)
      .order_by(average, :descending, :never_null)
      .order_by(customer, nulls: :never_null)
    rows = trial.rows_of(query)
    if rows.size != 2 { panic("there are two customers, and not {rows}") }
    (first, second) = (position(rows[0], customer, average), position(rows[1], customer, average))
    page = query.limit(1)
    trial.finds(page, [rows[0]])
    trial.finds((copy page).after(first), [rows[1]])
    trial.finds((copy page).after(second), [])
    trial.finds((copy page).before(second), [rows[0]])
    trial.finds(page.total(), ["2"])
  }
}

// Passes back a row's id, and its key as a float.
fn position(row: Str, id: Expr<Int>, key: Expr<F64>) -> List<KeyValue> {
  (id_cell, key_cell) = row.cut(',')
  [id.at(id_cell.to_int()), key.at(key_cell?.to_float())]
}
