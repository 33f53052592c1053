import typedsql { Dialect, Query, mysql, postgres, sqlite }
import ./helpers { clauses_sql, sql }
import /test/support/shop { customers, orders }

const cities = Query.from(customers.table).select(customers.city)

test "later keys break ties" {
  query = cities.order_by(customers.city, :descending).order_by(customers.id)
  expect sql(query) == "SELECT t1.city FROM customers AS t1 ORDER BY t1.city DESC, t1.id"
}

test "a sort key has to be in scope" {
  expect sql(cities.order_by(orders.id)) fails :out_of_scope("orders.id")
}

test "distinct rows can only be sorted by what's selected" {
  expect sql(cities.distinct().order_by(customers.city))
    == "SELECT DISTINCT t1.city FROM customers AS t1 ORDER BY t1.city"
  expect sql(cities.order_by(customers.id).distinct()) fails :sort_key_not_selected
}

test "a selected sort key that has a value is named by its number" {
  key = customers.id.plus(1)
  expect sql(cities.select(key).distinct().order_by(key))
    == "SELECT DISTINCT t1.city, t1.id + $1 FROM customers AS t1 ORDER BY 2"
  expect sql(cities.select(key).order_by(customers.id.plus(2))).ends_with("ORDER BY t1.id + $2")
}

test "a page in each style" {
  page = cities.offset(7).offset(40).limit(5).limit(20)
  expect clauses_sql(page, postgres) == "LIMIT $1 OFFSET $2"
  expect page.render(postgres).values == [:integer(20), :integer(40)]

  standard = Dialect { placeholders: :colon_number, quotes: :double_quotes, paging: :offset_fetch }
  expect clauses_sql(page, standard) == "OFFSET :1 ROWS FETCH NEXT :2 ROWS ONLY"
  expect page.render(standard).values == [:integer(40), :integer(20)]
}

test "an offset with no limit" {
  expect clauses_sql(cities.offset(3), postgres) == "OFFSET $1"
  expect clauses_sql(cities.offset(3), each(sqlite, mysql)) == "LIMIT 9223372036854775807 OFFSET ?"
}

test "a negative limit or offset is refused" {
  expect sql(cities.limit(-1)) fails :negative_row_count(-1)
  expect sql(cities.offset(-20)) fails :negative_row_count(-20)
  expect clauses_sql(cities.limit(0), sqlite) == "LIMIT ?"
}

test "NULLs come first or last, and a key that's never NULL is written as before" {
  query = cities
    .order_by(customers.city, :descending, :nulls_last)
    .order_by(customers.name, nulls: :nulls_first)
    .order_by(customers.id, nulls: :never_null)
  expect query.render(each(postgres, sqlite)).text
    == `SELECT t1."city" FROM "customers" AS t1`
      + ` ORDER BY t1."city" DESC NULLS LAST, t1."name" NULLS FIRST, t1."id"`
  expect clauses_sql(query, mysql)
    == "ORDER BY CASE WHEN t1.city IS NULL THEN 1 ELSE 0 END, t1.city DESC,"
      + " CASE WHEN t1.name IS NULL THEN 0 ELSE 1 END, t1.name, t1.id"

  (key, dialect) = (customers.id.plus(1), each(postgres, sqlite, mysql))
  expect cities.order_by(key, nulls: :never_null).render(dialect)
    == cities.order_by(key).render(dialect)
}

test "for MySQL, DISTINCT rows are finished before they're tested for NULL" {
  query = cities.distinct().order_by(customers.city, nulls: :nulls_last).limit(3)
  expect sql(query, mysql)
    == "SELECT t0.c1 AS city FROM (SELECT DISTINCT t1.city AS c1 FROM customers AS t1) AS t0"
      + " ORDER BY CASE WHEN t0.c1 IS NULL THEN 1 ELSE 0 END, t0.c1 LIMIT ?"
}

test "for MySQL, a calculated key is written once, and isn't in the result" {
  query = cities.select(customers.id, "n").order_by(customers.id.plus(1), nulls: :nulls_first)
  expect sql(query, mysql)
    == "SELECT t0.c1 AS city, t0.c2 AS n FROM (SELECT t1.city AS c1, t1.id AS c2, t1.id + ? AS c3"
      + " FROM customers AS t1) AS t0 ORDER BY CASE WHEN t0.c3 IS NULL THEN 0 ELSE 1 END, t0.c3"
}
