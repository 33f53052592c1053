import typedsql { Query, Table, mysql, sqlite }
import ./helpers { sql }
import /test/support/shop { Customers, customers, orders }

const placed = orders.customer_id.equals(customers.id)
const names = Query.from(customers.table).select(customers.name)
const referrers = Customers("referrer")

test "each kind of join" {
  start = "SELECT t1.name FROM customers AS t1"
  rest = "JOIN orders AS t2 ON t2.customer_id = t1.id"
  expect sql(names.join(orders.table, placed)) == "{start} {rest}"
  expect sql(names.left_join(orders.table, placed)) == "{start} LEFT {rest}"
  expect sql(names.right_join(orders.table, placed)) == "{start} RIGHT {rest}"
  expect sql(names.full_join(orders.table, placed)) == "{start} FULL {rest}"
  expect sql(names.cross_join(orders.table)) == "{start} CROSS JOIN orders AS t2"
}

test "a full join is refused for a dialect that has none" {
  expect names.full_join(orders.table, placed).render(mysql) fails :no_full_join
}

test "a label gives a table a second alias, and stays out of the SQL" (label: Text) {
  referrer = Customers("x{label}")
  query =
    names.join(referrer.table, referrer.id.equals(customers.referrer_id)).select(referrer.name)
  expect sql(query)
    == "SELECT t1.name, t2.name FROM customers AS t1 JOIN customers AS t2 ON t2.id = t1.referrer_id"
}

test "a table can't be joined twice under one label" {
  expect sql(names.cross_join(customers.table)) fails :table_used_twice("customers")
  twice = names.cross_join(referrers.table).cross_join(referrers.table)
  expect sql(twice) fails :table_used_twice("customers[referrer]")
}

test "a column belongs to one use of its table" {
  expect sql(names.select(referrers.name)) fails :out_of_scope("customers[referrer].name")
  archived = Table("customers", schema: "archive").column<Int>("id")
  expect sql(names.select(archived)) fails :out_of_scope("archive.customers.id")
}

test "a join's condition can't use a table that's joined later" {
  query = names.join(referrers.table, referrers.id.equals(orders.id)).join(orders.table, placed)
  expect sql(query) fails :out_of_scope("orders.id")
}

test "a condition may be given before the join that it needs" {
  query = names.where(orders.cents.equals(1)).join(orders.table, orders.id.equals(2))
  expect query.render(sqlite).values == [:integer(2), :integer(1)]
}
