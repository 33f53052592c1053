import typedsql { Query, count_rows, mysql, parameter, sqlite }
import ./helpers { sql }
import /test/support/shop { Orders, customers, orders }

const all_orders = Query.from(orders.table)
const by_customer = all_orders.group_by(orders.customer_id).select(orders.customer_id)

test "a grouped query can use its keys and aggregates" {
  query = by_customer.select(orders.cents.sum())
    .having(count_rows().at_least(2))
    .having(orders.customer_id.plus(1).less_than(orders.id.max()))
    .order_by(orders.cents.average())

  expect sql(query)
    == "SELECT t1.customer_id, SUM(t1.cents) FROM orders AS t1 GROUP BY t1.customer_id"
      + " HAVING (COUNT(*) >= $1) AND ((t1.customer_id + $2) < MAX(t1.id))"
      + " ORDER BY CAST(AVG(t1.cents) AS DOUBLE PRECISION)"
}

test "aggregates with no keys" {
  query =
    all_orders.select(orders.id.count()).select(orders.id.count_distinct()).select(orders.id.min())
  expect sql(query) == "SELECT COUNT(t1.id), COUNT(DISTINCT t1.id), MIN(t1.id) FROM orders AS t1"
}

test "a column that's neither grouped nor aggregated is refused in each clause" {
  query = each(
    by_customer.select(orders.cents),
    by_customer.select(orders.cents.sum().plus(orders.cents)),
    by_customer.having(orders.cents.is_null()),
    by_customer.having(orders.cents.is_in(List<Int>())),
    by_customer.order_by(orders.cents),
  )

  expect sql(query) fails :ungrouped("orders.cents")
}

test "an aggregate or a HAVING groups a query that has no keys" {
  ids = all_orders.select(orders.id)
  query = each(
    ids.select(count_rows()),
    ids.select(count_rows().is_in(List<Int>())),
    ids.order_by(count_rows()),
    ids.having(typedsql.all_of([])),
  )

  expect sql(query) fails :ungrouped("orders.id")
}

test "for MySQL, as for SQLite, a query that's one group selects an aggregate" {
  query = all_orders.select(parameter<Int>(:integer(1))).order_by(count_rows())
  expect query.render(sqlite).text
    == `SELECT CASE WHEN COUNT(*) >= 0 THEN ? END FROM "orders" AS t1 ORDER BY COUNT(*)`
  expect query.render(mysql).text == query.render(sqlite).text.replace(`"`, "`")
}

test "grouping one use of a table doesn't group another" {
  other = Orders("other")
  query = by_customer.cross_join(other.table).select(other.customer_id)
  expect sql(query) fails :ungrouped("orders[other].customer_id")
}

test "an aggregate is refused where there are no groups yet" {
  is_many = count_rows().greater_than(1)
  query = each(
    by_customer.where(is_many),
    by_customer.join(customers.table, is_many),
    by_customer.group_by(is_many),
    by_customer.select(count_rows().plus(1).max()),
  )

  expect sql(query) fails :misplaced_aggregate
}

test "keys, conditions and aggregates have to be in scope" {
  id = customers.id
  query =
    each(by_customer.group_by(id), by_customer.having(id.is_null()), by_customer.select(id.sum()))
  expect sql(query) fails :out_of_scope("customers.id")
}

test "grouping by an expression doesn't group its columns" {
  key = orders.cents.plus(orders.id)
  grouped = all_orders.group_by(key)
  expect sql(grouped.select(key.times(2)))
    == "SELECT (t1.cents + t1.id) * $1 FROM orders AS t1 GROUP BY t1.cents + t1.id"
  expect sql(grouped.select(orders.cents)) fails :ungrouped("orders.cents")
}

test "a key that's an AND is refused inside a longer AND, and an OR inside an OR" {
  (a, b, other) = (orders.cents.is_null(), orders.id.is_null(), count_rows().at_least(2))
  by_both = all_orders.group_by(a.and(b)).select(count_rows())
  by_either = all_orders.group_by(a.or(b)).select(count_rows())
  expect sql(each(by_both.having(a.and(b)), by_both.having(a.and(b).or(other)))) succeeds

  query = each(
    by_both.having(a.and(b)).having(other),
    by_both.having(other.and(a.and(b))),
    by_either.having(a.or(b).or(other)),
    by_either.having(other.or(a.or(b))),
  )

  expect sql(query) fails :ungrouped("orders.cents")
}

test "a key that has a value is written once, and then named by its number" {
  bonus = orders.cents.plus(100)
  grouped = all_orders.group_by(bonus).select(count_rows())
  expect sql(grouped).ends_with("GROUP BY t1.cents + $1")
  expect sql(grouped.select(bonus).order_by(bonus))
    == "SELECT COUNT(*), t1.cents + $1 FROM orders AS t1 GROUP BY 2 ORDER BY 2"
  expect sql(grouped.select(bonus).select(bonus)).ends_with("GROUP BY 2, 3")
  expect sql(grouped.select(orders.cents.plus(99))) fails :unrepeatable_key("orders.cents")

  query = each(grouped.order_by(bonus), grouped.select(bonus).having(bonus.is_null()))
  expect sql(query) fails :unrepeatable_key("orders.cents")
}

test "a key that holds NaN is the same key each time that it's used" {
  gap = orders.table.column<F64>("score").minus(0.0 / 0.0)
  expect sql(all_orders.group_by(gap).select(gap).distinct().order_by(gap))
    .ends_with("GROUP BY 1 ORDER BY 1")
}
