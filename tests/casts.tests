import typedsql { Query, choose, mysql, postgres, sqlite }
import ./helpers { sql }
import /test/support/shop { orders }

const average = orders.cents.average()
const by_customer = Query.from(orders.table).group_by(orders.customer_id)
const averages = by_customer.select(orders.customer_id).select(average)

test "for Postgres alone, a query that's sorted by an average has it as a float" {
  cast = "CAST(AVG(t1.cents) AS DOUBLE PRECISION)"
  expect sql(averages.order_by(average))
    == "SELECT t1.customer_id, {cast} FROM orders AS t1 GROUP BY t1.customer_id ORDER BY {cast}"
  expect not averages.order_by(average).render(each(sqlite, mysql)).text.contains("CAST")
}

test "nothing is cast unless a sort key gets its value from a fraction" {
  table = averages.as_table("averages")
  query = each(
    averages,
    averages.order_by(orders.customer_id),
    averages.order_by(orders.cents.sum()),
    averages.order_by(choose(average.at_least(1.0), 1, 0)),
    Query.from(table).select(table.column(average)).order_by(table.column(orders.customer_id)),
  )

  expect not sql(query).contains("CAST")
}

test "fractions are added up exactly, and a sum of integers isn't cast" {
  share = orders.table.column<F64>("price").divided_by(2.0)
  query = by_customer.select(choose(share.at_least(1.0), 1, 0).sum()).order_by(share.sum())
  expect sql(query).starts_with("SELECT SUM(CASE ")
  expect sql(query).ends_with("ORDER BY CAST(SUM(t1.price / $5) AS DOUBLE PRECISION)")
}

test "a key is followed through forty derived tables that each use it twice" {
  var query = by_customer, key = average
  for _ in 0..40 {
    table = query.select(key).as_table("table")
    (query, key) = (Query.from(table), table.column(key).plus(table.column(key)))
  }

  expect query.select(key).order_by(key).render(postgres).text.count("CAST(AVG(") == 1
}
