// Binds each type of value on a real database, and takes the `min` and `max` of each that has them.
import typedsql { Expr, MinMax, Operand, Query, Table, blob }
import ./support/database { Database, Trial }
import ./support/rows { add_events, add_three_customers, later }
import ./support/shop { customers, events, orders }

fn main() -> u8 {
  var trial = Trial(Database.chosen())
  add_three_customers(edit trial)
  add_events(edit trial)
  bound_values(edit trial)
  least_and_greatest(edit trial)
  paid_orders(edit trial)
  trial.run()
}

// A Bool, an F64, bytes and a Moment each find the row that they were stored in.
fn bound_values(edit trial: Trial) {
  for search in [
    events.column<Bool>("is_open").equals(true),
    events.column<F64>("score").at_most(0.1),
    events.column<List<u8>>("photo").equals(blob([0, 255])),
    events.column<Moment>("at").is_in([later]),
  ] {
    trial.finds(Query.from(events).select(events.column<Int>("id")).where(search), ["2"])
  }
}

// Every type but bytes has a least and a greatest value.
fn least_and_greatest(edit trial: Trial) {
  spans(edit trial, events, events.column<Int>("id"), 1, 2)
  spans(edit trial, events, events.column<Bool>("is_open"), false, true)
  spans(edit trial, events, events.column<F64>("score"), 0.1, 0.25)
  spans(edit trial, events, events.column<Moment>("at"), Moment.epoch(), later)
  spans(edit trial, customers.table, customers.name, "Ann", "Cy")
}

fn spans<T: MinMax, V: Operand of T>(
  edit trial: Trial,
  table: Table,
  column: Expr<T>,
  least: V,
  greatest: V,
) {
  query = Query.from(table).select(column.min().equals(least)).select(column.max().equals(greatest))
  trial.finds(query, ["1,1"])
}

// False comes before true, and NULLs are skipped.
fn paid_orders(edit trial: Trial) {
  trial.execute("drop table orders")
  trial.execute("create table orders (customer_id integer, cents integer, paid boolean)")
  trial.execute("insert into orders values (1, 500, true), (1, 700, false), (1, 100, null)")
  trial.execute("insert into orders values (2, 300, false), (3, 200, null)")

  by_customer = Query.from(orders.table)
    .group_by(orders.customer_id)
    .order_by(orders.customer_id)
    .select(orders.customer_id)
    .select(orders.paid.min())
    .select(orders.paid.max())
    .select(orders.cents.at_least(500).max())
  trial.finds(by_customer, ["1,0,1,1", "2,0,0,0", "3,null,null,0"])
  trial.finds(by_customer.having(orders.paid.max()), ["1,0,1,1"])
}
