import typedsql { Query, count_rows, sqlite }
import ./helpers { sql }
import /test/support/numbers { b, y }
import /test/support/shop { customers, orders }

const spent = orders.cents.sum()
const by_customer = Query.from(orders.table).group_by(orders.customer_id)
const totals = by_customer.select(orders.customer_id).select(spent, "ignored").as_table("totals")

test "a query's rows can be joined as a table" {
  query = Query.from(customers.table)
    .left_join(totals, totals.column(orders.customer_id).equals(customers.id))
    .select(totals.column(spent))

  expect sql(query)
    == "SELECT t2.c2 FROM customers AS t1 LEFT JOIN (SELECT t3.customer_id AS c1, SUM(t3.cents) AS c2"
      + " FROM orders AS t3 GROUP BY t3.customer_id) AS t2 ON t2.c1 = t1.id"
}

test "a derived table's column loses its name, unless it's named again" {
  table = Query.from(b).select(y, "n").as_table("named")
  rest = "FROM (SELECT t2.y AS c1 FROM b AS t2) AS t1"
  expect sql(Query.from(table).select(table.column(y))) == "SELECT t1.c1 {rest}"
  expect sql(Query.from(table).select(table.column(y), "n")) == "SELECT t1.c1 AS n {rest}"
}

test "an aggregate is a plain column from outside" {
  query = Query.from(totals).where(totals.column(spent).at_least(1))
  expect sql(query.select(totals.column(spent).max())).starts_with("SELECT MAX(t1.c2) FROM (")
  expect sql(query.select(count_rows()).select(totals.column(spent))) fails :ungrouped(
    "a column of [totals]"
  )
}

test "only what a derived table selects is visible" {
  query = Query.from(totals)
  expect sql(query.select(orders.customer_id)) fails :out_of_scope("orders.customer_id")
  expect sql(query.select(totals.column(orders.id))) fails :not_selected("[totals].id")
}

test "one query can't be joined twice under one label, or lend its columns to another" {
  namesake = by_customer.select(count_rows()).as_table("totals")
  query = Query.from(totals).select(totals.column(spent))
  expect sql(query.cross_join(totals)) fails :table_used_twice("[totals]")
  expect sql(query.select(namesake.column(count_rows()))) fails :out_of_scope(
    "a column of [totals]"
  )
}

test "a column of a derived table that isn't read is refused, though its namesake is read" {
  amounts = Query.from(orders.table).select(orders.cents)
  large = amounts.where(orders.cents.at_least(200)).as_table("amounts")
  small = amounts.where(orders.cents.less_than(200)).as_table("amounts")
  expect sql(Query.from(large).select(small.column(orders.cents))) fails :out_of_scope(
    "[amounts].cents"
  )
}

test "a derived table sees the outer queries, but not its neighbors" {
  theirs = Query.from(orders.table)
    .where(orders.customer_id.equals(customers.id))
    .select(orders.id)
    .as_table("theirs")
  names = Query.from(customers.table).select(customers.name)

  expect sql(names.cross_join(theirs)) fails :out_of_scope("customers.id")
  expect sql(names.where(Query.from(theirs).exists())).contains("WHERE t3.customer_id = t1.id")
  expect sql(names.group_by(customers.name).having(Query.from(theirs).exists())) fails :ungrouped(
    "customers.id"
  )
}

test "a derived table can read the same table as its neighbor" {
  expect sql(Query.from(orders.table).cross_join(totals).select(orders.id))
    .starts_with("SELECT t1.id ")
}

test "a derived table is checked as any query is" {
  counted = Query.from(by_customer.select(orders.id).as_table("bad")).select(count_rows())
  expect sql(counted) fails :ungrouped("orders.id")
  expect sql(Query.from(by_customer.as_table("empty")).select(count_rows())) fails :nothing_selected
}

test "a derived table's values are bound once, where it's written" {
  bonus = orders.cents.plus(2)
  bonuses = Query.from(orders.table).select(bonus).as_table("bonuses")
  key = bonuses.column(bonus)
  query = Query.from(bonuses).group_by(key).having(key.at_least(3)).select(key.plus(1))
  expect query.render(sqlite).values == [:integer(1), :integer(2), :integer(3)]
}

test "a derived table's column is found by a value's bits, even if that's NaN or -0" {
  score = orders.table.column<F64>("score")
  scaled = [0.0, -0.0, 0.0 / 0.0].map(factor => score.times(factor))
  scores = Query.from(orders.table)
    .select(scaled[0])
    .select(scaled[1])
    .select(scaled[2])
    .as_table("scores")
  at = each(0..3)
  expect sql(Query.from(scores).select(scores.column(scaled[at])))
    .starts_with("SELECT t1.c{at + 1} ")
}
