// What's written so that SQLite gets an outer join right.
import typedsql { DerivedTable, Expr, Query, any_of, mysql, parameter, postgres, sqlite }
import ./helpers { sql }
import /test/support/shop { Customers, customers, orders }

const placed = orders.customer_id.equals(customers.id)
const names = Query.from(customers.table).select(customers.name)
const referrers = Customers("referrer")
const referred = referrers.id.equals(customers.referrer_id)

test "for SQLite alone, a constant part of a join's condition is pinned before a right join" {
  wanted = parameter<Bool>(:boolean(each(false, true)))
  query = names.join(orders.table, placed.and(wanted)).right_join(referrers.table, referred)
  start =
    `SELECT t1."name" FROM "customers" AS t1 JOIN "orders" AS t2 ON (t2."customer_id" = t1."id")`
  rest = `RIGHT JOIN "customers" AS t3 ON t3."id" = t1."referrer_id"`
  expect query.render(sqlite).text == "{start} AND COALESCE(?, 0, RANDOM()) {rest}"
  expect query.render(postgres).text == "{start} AND $1 {rest}"
  expect query.render(mysql).text == "{start} AND ? {rest}".replace(`"`, "`")
}

test "nothing is pinned unless a right or full join follows an inner one" {
  nothing = any_of([])
  query = each(
    names.join(orders.table, nothing),
    names.join(orders.table, nothing).left_join(referrers.table, referred),
    names.left_join(orders.table, nothing).right_join(referrers.table, referred),
    names.full_join(referrers.table, nothing).join(orders.table, nothing),
  )

  expect query.render(sqlite).text == query.render(postgres).text
}

const dearest = Query.from(orders.table).scalar(orders.cents.max())

fn selecting(subquery: Expr<Int>) -> DerivedTable {
  Query.from(referrers.table).select(subquery).as_table("derived")
}

test "for SQLite alone, a derived table's subquery is shielded from an outer join" {
  on = any_of([])
  query = each(
    names.left_join(selecting(dearest), on),
    names.full_join(selecting(dearest), on),
    Query.from(selecting(dearest)).right_join(customers.table, on).select(customers.name),
  )

  expect query.render(sqlite).text.contains("(SELECT COALESCE((SELECT MAX(")
  expect not sql(query).contains("COALESCE")
}

test "nothing is shielded unless it may run once, and its table may match nothing" {
  on = any_of([])
  theirs = Query.from(orders.table).where(orders.customer_id.equals(referrers.id))
  query = each(
    names.join(selecting(dearest), on),
    names.right_join(selecting(dearest), on),
    names.left_join(selecting(theirs.scalar(orders.cents.max())), on),
    names.left_join(selecting(dearest.plus(referrers.id)), on),
    names.left_join(referrers.table, dearest.is_null()).select(dearest),
  )

  expect query.render(sqlite).text == query.render(postgres).text
}
