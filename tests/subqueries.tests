import typedsql { Query, count_rows, sqlite }
import ./helpers { condition_sql, sql }
import /test/support/numbers { a, b, x, y }
import /test/support/shop { Customers, customers, orders }

const names = Query.from(customers.table).select(customers.name)
const their_orders = Query.from(orders.table).where(orders.customer_id.equals(customers.id))

test "a subquery can use the columns of the query around it" {
  rest = "FROM orders AS t2 WHERE t2.customer_id = t1.id"
  expect condition_sql(their_orders.exists().not()) == "NOT (EXISTS (SELECT 1 {rest}))"
  expect condition_sql(their_orders.scalar(orders.cents.sum()).at_least(1))
    == "(SELECT SUM(t2.cents) {rest}) >= $1"
  expect condition_sql(customers.id.is_in_query(their_orders, orders.id))
    == "t1.id IN (SELECT t2.id {rest})"
  expect condition_sql(their_orders.having(count_rows().at_least(2)).exists())
    == "EXISTS (SELECT COUNT(*) {rest} HAVING COUNT(*) >= $1)"
}

test "a list of one subquery isn't written as if it were the subquery's rows" {
  first = their_orders.limit(1).scalar(orders.id)
  expect condition_sql(customers.id.is_in([first])) == condition_sql(customers.id.equals(first))
  expect condition_sql(customers.id.is_in([first, first])).starts_with("t1.id IN ((SELECT")
}

test "each copy of a subquery has its own aliases and values" {
  is_large = their_orders.where(orders.cents.at_least(2)).exists()
  query = names.where(customers.id.at_least(1).and(is_large)).select(is_large).limit(3)
  expect query.render(sqlite).values == [:integer(2), :integer(1), :integer(2), :integer(3)]
  expect sql(query).count("orders AS t2") == 1 and sql(query).count("orders AS t3") == 1
}

test "a subquery's columns aren't visible outside it, or in its neighbor" {
  query = names.where(their_orders.exists())
  expect sql(query.order_by(orders.id)) fails :out_of_scope("orders.id")
  neighbor = Query.from(Customers("other").table).where(orders.id.is_null())
  expect sql(query.where(neighbor.exists())) fails :out_of_scope("orders.id")
}

test "a correlated subquery can't be rendered alone" {
  expect sql(their_orders.select(orders.id)) fails :out_of_scope("customers.id")
}

test "a subquery can't hide a table of the query around it" {
  hiding = Query.from(customers.table).where(customers.referrer_id.equals(customers.id))
  expect sql(names.where(hiding.exists())) fails :table_used_twice("customers")

  friends = Customers("friend")
  referred = Query.from(friends.table).where(friends.referrer_id.equals(customers.id))
  expect condition_sql(referred.exists())
    == "EXISTS (SELECT 1 FROM customers AS t2 WHERE t2.referrer_id = t1.id)"
}

test "a subquery in a join has its own copy of a table that's joined later" {
  query = names.join(Customers("other").table, their_orders.exists()).cross_join(orders.table)
  expect sql(query.where(orders.id.is_null())).ends_with(
    "FROM orders AS t4 WHERE t4.customer_id = t1.id) CROSS JOIN orders AS t3 WHERE t3.id IS NULL"
  )
}

test "a subquery for a value selects only that" {
  wide = their_orders.select(orders.cents)
  expect sql(names.select(wide.scalar(orders.id))) fails :subquery_too_wide
  expect sql(names.where(customers.id.is_in_query(wide, orders.id))) fails :subquery_too_wide
}

test "a subquery for a list can't already select its column" {
  listed = x.is_in_query(Query.from(b).select(y), y)
  expect sql(Query.from(a).select(x).where(listed)) fails :subquery_too_wide
}

test "a subquery can't reach an ungrouped column of a grouped query" {
  order_count = their_orders.scalar(count_rows())
  by_name = names.group_by(customers.name)
  query = each(
    by_name.select(order_count),
    by_name.having(their_orders.exists()),
    by_name.order_by(order_count),
  )
  expect sql(query) fails :ungrouped("customers.id")
  expect sql(query.group_by(customers.id)) succeeds
  expect sql(by_name.where(their_orders.exists()).select(order_count.sum())) succeeds
}

test "a grouped subquery is checked too, and needn't group outer columns" {
  expect sql(names.select(their_orders.scalar(count_rows().plus(customers.id)))) succeeds
  expect sql(names.select(their_orders.scalar(count_rows().plus(orders.id)))) fails :ungrouped(
    "orders.id"
  )
}

test "an aggregate of only outer columns is refused" {
  expect sql(names.select(their_orders.scalar(customers.id.sum()))) fails :outer_aggregate(
    "customers.id"
  )
  expect sql(names.select(their_orders.scalar(customers.id.plus(orders.id).sum()))) succeeds
}

test "a selected sort key that uses an outer column is named by its number" {
  gap = orders.id.minus(customers.id)
  expect sql(names.select(their_orders.order_by(gap).limit(1).scalar(gap)))
    .contains("ORDER BY 1 LIMIT")
}

test "an EXISTS with keys selects a constant, so that DISTINCT merges its rows" {
  groups = their_orders.group_by(orders.cents).distinct()
  expect condition_sql(groups.exists()).starts_with("EXISTS (SELECT DISTINCT 1 FROM")
}

test "a subquery can't sort by an ungrouped column of a grouped query" {
  nearest = Query.from(orders.table).order_by(orders.id.minus(customers.id)).limit(1)
  query = names.group_by(customers.name).select(nearest.scalar(orders.id))
  expect sql(query) fails :ungrouped("customers.id")
}
