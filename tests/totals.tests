import typedsql { Query, count_rows, mysql, postgres, sqlite }
import ./helpers { refusal, sql }
import /test/support/shop { customers, orders }

const id = customers.id
const ids = Query.from(customers.table).select(id)
const by_city = ids.order_by(customers.city, nulls: :nulls_last)

test "a total doesn't sort, and ignores the position, the limit and the offset" {
  query = by_city.where(id.at_least(3))
  expect sql(query.total("n"))
    == "SELECT COUNT(*) AS n FROM (SELECT t2.id AS c1, t2.city AS c2 FROM customers AS t2"
      + " WHERE t2.id >= $1) AS t1"

  position = [customers.city.at("Oslo")]
  page = each(query.after(position), query.before(position)).limit(5).offset(2)
  dialect = each(postgres, sqlite, mysql)
  expect page.total().render(dialect) == query.total().render(dialect)
  expect not page.distinct()
    .select(customers.city)
    .total()
    .render(dialect).text
    .contains("ORDER BY")
}

test "if a query is refused, so is its total, and for the same reason" {
  theirs = Query.from(orders.table).where(orders.customer_id.equals(id))
  query = each(
    Query.from(customers.table),
    ids.order_by(orders.cents),
    ids.order_by(count_rows()),
    ids.group_by(id).order_by(customers.city),
    ids.order_by(theirs.limit(-1).scalar(orders.id)),
    ids.order_by(theirs.select(orders.cents).scalar(orders.id)),
    by_city.distinct(),
    by_city.limit(-1),
    by_city.offset(-1),
    by_city.after([]),
    by_city.before([customers.city.at("Oslo"), id.at(1)]),
    ids.after([id.at(1)]),
  )

  expect refusal(query) is not none
  expect refusal(query.total()) == refusal(query)
}

test "a total can be a derived table, and differs from a count of one page" {
  page = by_city.limit(2)
  total = page.total().as_table("same")
  of_page = Query.from(page.as_table("total")).select(count_rows()).as_table("same")
  expect sql(Query.from(total).select(total.column(count_rows()))) succeeds
  expect sql(Query.from(total).select(of_page.column(count_rows()))) fails :out_of_scope(_)
}
