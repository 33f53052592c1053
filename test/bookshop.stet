// Runs the queries of a small shop's screens on a real database.
import typedsql { Expr, Query, Table, any_of, count_rows, parameter }
import ./support/database { Database, Trial }
import ./support/shop { customers, orders }

const products = Table("products")
const product_id = products.column<Int>("id")
const kind = products.column<Text>("kind")

fn main() -> u8 {
  var trial = Trial(Database.chosen())
  trial.execute("create table customers (id integer primary key, name text)")
  trial.execute("insert into customers values (1, 'Ann'), (2, 'Bo'), (3, 'Cy')")
  trial.execute("create table products (id integer primary key, kind text not null)")
  trial.execute("insert into products values (1, 'book')")
  trial.execute(
    "create table orders (customer_id integer, product_id integer, cents integer, paid boolean)"
  )
  trial.execute(
    "insert into orders values (1, 1, 500, true), (1, 1, 700, false), (1, 1, 100, null)"
  )
  trial.execute("insert into orders values (2, 1, 300, false), (3, 1, 200, null)")

  ticked_kinds(edit trial)
  outer_columns(edit trial)
  paid_orders(edit trial)
  many_products(edit trial)
  trial.run()
}

// Every customer is listed, whatever is ticked.
fn ticked_kinds(edit trial: Trial) {
  none_ticked = kind.is_in(List<Text>())
  for wanted in [kind.is_in(["toy"]), none_ticked, any_of([]), parameter<Bool>(:boolean(false))] {
    lists_customers(edit trial, wanted, ["Ann,null", "Bo,null", "Cy,null"])
  }

  for wanted in [kind.is_in(["book"]), none_ticked.not(), parameter<Bool>(:boolean(true))] {
    lists_customers(edit trial, wanted, ["Ann,500", "Ann,700", "Ann,100", "Bo,300", "Cy,200"])
  }
}

// An outer query's column is a constant to its subquery, even by way of derived tables.
fn outer_columns(edit trial: Trial) {
  inner = Query.from(products).select(orders.cents).as_table("inner")
  outer = Query.from(inner).select(inner.column(orders.cents)).as_table("outer")
  cents = outer.column(inner.column(orders.cents))
  for tested in [orders.cents, cents] {
    listed = Query.from(products)
      .join(outer, tested.is_in(List<Int>()))
      .right_join(customers.table, customers.id.equals(product_id))
    trial.finds(Query.from(orders.table).select(listed.scalar(count_rows())).distinct(), ["3"])
  }
}

// False comes before true, and NULLs are skipped.
fn paid_orders(edit trial: Trial) {
  by_customer = Query.from(orders.table)
    .group_by(orders.customer_id)
    .order_by(orders.customer_id)
    .select(orders.customer_id)
    .select(orders.paid.min())
    .select(orders.paid.max())
    .select(orders.cents.at_least(500).max())
  trial.finds(by_customer, ["1,0,1,1", "2,0,0,0", "3,null,null,0"])
  trial.finds(by_customer.having(orders.paid.max()), ["1,0,1,1"])
}

// Without an index, SQLite would take far more steps than support/database.py allows. This replaces
// the orders, so it comes last.
fn many_products(edit trial: Trial) {
  count = 20_000
  trial.fill("products", "n, 'book'", 2, count)
  trial.execute("delete from orders")
  trial.execute("insert into orders select 1, id, 500, true from products")

  for wanted in [kind.is_in(["book"]), parameter<Bool>(:boolean(true))] {
    lists_customers(
      edit trial,
      wanted,
      List<Text>.filled(count, "Ann,500") + ["Bo,null", "Cy,null"],
    )
  }

  lists_customers(edit trial, kind.is_in(List<Text>()), ["Ann,null", "Bo,null", "Cy,null"])
}

// Each customer with their orders of the wanted products, by a right join and by a full one.
fn lists_customers(edit trial: Trial, wanted: Expr<Bool>, expected: List<Text>) {
  sales = Query.from(orders.table)
    .join(products, product_id.equals(orders.product_id).and(wanted))
    .select(customers.name)
    .select(orders.cents)
  placed = customers.id.equals(orders.customer_id)
  for query in [
    sales.right_join(customers.table, placed),
    sales.full_join(customers.table, placed),
  ] {
    trial.finds(query, expected, :in_any_order)
  }
}
