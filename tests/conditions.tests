import typedsql { Query, all_of, any_of, sqlite }
import ./helpers { condition_sql, sql }
import /test/support/shop { customers, orders }

const ids = Query.from(customers.table).select(customers.id)

test "each item of a list has its own placeholder" {
  cities = customers.city.is_in(["Oslo", "Rome", "Oslo"])
  expect condition_sql(cities) == "t1.city IN ($1, $2, $3)"
  expect ids.where(cities).render(sqlite).values == [:text("Oslo"), :text("Rome"), :text("Oslo")]
  expect condition_sql(customers.id.is_in([customers.referrer_id])) == "t1.id IN (t1.referrer_id)"
}

test "an empty list gives a condition that's always false" {
  nothing = customers.id.is_in(List<Int>())
  expect condition_sql(nothing) == "(t1.id IS NULL) AND (1 = 0)"
  expect condition_sql(nothing.not()) == "NOT ((t1.id IS NULL) AND (1 = 0))"
}

test "an empty list doesn't hide a column that's out of scope" {
  expect sql(ids.where(orders.id.is_in(List<Int>()))) fails :out_of_scope("orders.id")
}

test "all or any of some conditions" {
  (a, b) = (customers.id.is_null(), customers.city.is_null())
  expect condition_sql(all_of([])) == "1 = 1"
  expect condition_sql(any_of([])) == "1 = 0"
  expect condition_sql(any_of([a])) == "t1.id IS NULL"
  expect condition_sql(any_of([a, b])) == "(t1.id IS NULL) OR (t1.city IS NULL)"
  expect condition_sql(all_of([a, b])) == "(t1.id IS NULL) AND (t1.city IS NULL)"
}

test "wildcards in a search text are escaped, and those in a pattern aren't" {
  name = customers.name
  expect condition_sql(name.contains("a")) == "t1.name LIKE $1 ESCAPE '!'"
  expect condition_sql(name.like("a")) == "t1.name LIKE $1"

  search =
    any_of([name.contains("5%_!"), name.starts_with("%"), name.ends_with("_"), name.like("a%_")])
  expect ids.where(search).render(sqlite).values
    == [:text("%5!%!_!!%"), :text("!%%"), :text("%!_"), :text("a%_")]
}
