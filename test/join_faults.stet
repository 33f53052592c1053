// Runs joins that SQLite 3.40 would get wrong without a workaround, on a real database.
import typedsql { Expr, Query, Table, any_of, count_rows, parameter }
import ./support/database { Database, Trial }
import ./support/shop { customers, orders }

const products = Table("products")
const product_id = products.column<Int>("id")
const kind = products.column<Text>("kind")

const a = Table("a")
const a_x = a.column<Int>("x")
const b = Table("b")
const b_x = b.column<Int>("x")
const other = Table("b", "other")
const greatest = Query.from(other).scalar(other.column<Int>("x").max())

fn main() -> u8 {
  var trial = Trial(Database.chosen())
  constant_conditions(edit trial)
  selected_subqueries(edit trial)
  trial.run()
}

// A part of an inner join's condition that uses none of the tables mustn't lose a later join's
// rows.
fn constant_conditions(edit trial: Trial) {
  trial.execute("create table customers (id integer primary key, name text)")
  trial.execute("insert into customers values (1, 'Ann'), (2, 'Bo'), (3, 'Cy')")
  trial.execute("create table products (id integer primary key, kind text not null)")
  trial.execute("insert into products values (1, 'book')")
  trial.execute(
    "create table orders (customer_id integer, product_id integer, cents integer, paid boolean)"
  )
  trial.execute(
    "insert into orders values (1, 1, 500, true), (1, 1, 700, false), (1, 1, 100, null)"
  )
  trial.execute("insert into orders values (2, 1, 300, false), (3, 1, 200, null)")

  ticked_kinds(edit trial)
  outer_columns(edit trial)
  many_products(edit trial)
}

// Every customer is listed, whatever is ticked.
fn ticked_kinds(edit trial: Trial) {
  none_ticked = kind.is_in(List<Text>())
  for wanted in [kind.is_in(["toy"]), none_ticked, any_of([]), parameter<Bool>(:boolean(false))] {
    lists_customers(edit trial, wanted, ["Ann,null", "Bo,null", "Cy,null"])
  }

  for wanted in [kind.is_in(["book"]), none_ticked.not(), parameter<Bool>(:boolean(true))] {
    lists_customers(edit trial, wanted, ["Ann,500", "Ann,700", "Ann,100", "Bo,300", "Cy,200"])
  }
}

// An outer query's column is a constant to its subquery, even by way of derived tables.
fn outer_columns(edit trial: Trial) {
  inner = Query.from(products).select(orders.cents).as_table("inner")
  outer = Query.from(inner).select(inner.column(orders.cents)).as_table("outer")
  cents = outer.column(inner.column(orders.cents))
  for tested in [orders.cents, cents] {
    listed = Query.from(products)
      .join(outer, tested.is_in(List<Int>()))
      .right_join(customers.table, customers.id.equals(product_id))
    trial.finds(Query.from(orders.table).select(listed.scalar(count_rows())).distinct(), ["3"])
  }
}

// Without an index, SQLite would take far more steps than support/database.py allows. This replaces
// the orders, so it comes last.
fn many_products(edit trial: Trial) {
  count = 20_000
  trial.fill("products", "n, 'book'", 2, count)
  trial.execute("delete from orders")
  trial.execute("insert into orders select 1, id, 500, true from products")

  for wanted in [kind.is_in(["book"]), parameter<Bool>(:boolean(true))] {
    lists_customers(
      edit trial,
      wanted,
      List<Text>.filled(count, "Ann,500") + ["Bo,null", "Cy,null"],
    )
  }

  lists_customers(edit trial, kind.is_in(List<Text>()), ["Ann,null", "Bo,null", "Cy,null"])
}

// Each customer with their orders of the wanted products, by a right join and by a full one.
fn lists_customers(edit trial: Trial, wanted: Expr<Bool>, expected: List<Text>) {
  sales = Query.from(orders.table)
    .join(products, product_id.equals(orders.product_id).and(wanted))
    .select(customers.name)
    .select(orders.cents)
  placed = customers.id.equals(orders.customer_id)
  for query in [
    sales.right_join(customers.table, placed),
    sales.full_join(customers.table, placed),
  ] {
    trial.finds(query, expected, :in_any_order)
  }
}

// A row that matches nothing mustn't leave a derived table's subquery NULL for the rows after it.
fn selected_subqueries(edit trial: Trial) {
  trial.execute("create table a (x integer)")
  trial.execute("insert into a values (1), (2), (1)")
  trial.execute("create table b (x integer not null)")
  trial.execute("insert into b values (1)")

  is_one_where_matched(edit trial, greatest)
  is_one_where_matched(edit trial, Query.from(other).exists())

  // SQLite knows that b.x is never NULL, so it doesn't count this as a use of the column.
  is_one_where_matched(edit trial, Query.from(other).where(b_x.is_not_null()).exists())
  is_one_where_matched(edit trial, Query.from(other).where(b_x.is_in(List<Int>()).not()).exists())
  if trial.database == :sqlite { uses_index(edit trial) }
}

// The row between the two that match has NULL.
fn is_one_where_matched<T>(edit trial: Trial, subquery: Expr<T>) {
  table = Query.from(b).select(b_x).select(subquery).as_table("derived")
  on = table.column(b_x).equals(a_x)
  for joined in [
    Query.from(a).left_join(table, on),
    Query.from(a).full_join(table, on),
    Query.from(table).right_join(a, on),
  ] {
    trial.finds(
      joined.select(a_x).select(table.column(subquery)),
      ["1,1", "2,null", "1,1"],
      :in_any_order,
    )
  }
}

// The derived table isn't worked out in full.
fn uses_index(edit trial: Trial) {
  trial.fill("b", "n", 3, 20_000)
  trial.execute("create index by_x on b (x)")

  table = Query.from(b).select(b_x).select(greatest).as_table("derived")
  joined = Query.from(a).left_join(table, table.column(b_x).equals(a_x))
  trial.finds(
    joined.select(table.column(greatest)),
    ["20000", "null", "20000"],
    index_use: :reads_few_rows,
  )
}
