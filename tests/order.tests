import typedsql { Dialect, Query, mysql, postgres, sqlite }
import ./helpers { sql }
import /test/support/shop { customers, orders }

const cities = Query.from(customers.table).select(customers.city)

fn ending(query: Query, dialect: Dialect) -> Text {
  query.render(dialect).text.cut_text(" AS t1 ").1 else panic("something follows the table")
}

test "later keys break ties" {
  query = cities.order_by(customers.city, :descending).order_by(customers.id)
  expect sql(query) == "SELECT t1.city FROM customers AS t1 ORDER BY t1.city DESC, t1.id"
}

test "a sort key has to be in scope" {
  expect sql(cities.order_by(orders.id)) fails :out_of_scope("orders.id")
}

test "distinct rows can only be sorted by what's selected" {
  expect sql(cities.distinct().order_by(customers.city))
    == "SELECT DISTINCT t1.city FROM customers AS t1 ORDER BY t1.city"
  expect sql(cities.order_by(customers.id).distinct()) fails :sort_key_not_selected
}

test "a selected sort key that has a value is named by its position" {
  key = customers.id.plus(1)
  expect sql(cities.select(key).distinct().order_by(key))
    == "SELECT DISTINCT t1.city, t1.id + $1 FROM customers AS t1 ORDER BY 2"
  expect sql(cities.select(key).order_by(customers.id.plus(2))).ends_with("ORDER BY t1.id + $2")
}

test "a page in each style" {
  page = cities.offset(7).offset(40).limit(5).limit(20)
  expect ending(page, postgres) == "LIMIT $1 OFFSET $2"
  expect page.render(postgres).values == [:integer(20), :integer(40)]

  standard = Dialect { placeholders: :colon_number, quotes: :double_quotes, paging: :offset_fetch }
  expect ending(page, standard) == "OFFSET :1 ROWS FETCH NEXT :2 ROWS ONLY"
  expect page.render(standard).values == [:integer(40), :integer(20)]
}

test "an offset with no limit" {
  expect ending(cities.offset(3), postgres) == "OFFSET $1"
  expect ending(cities.offset(3), each(sqlite, mysql)) == "LIMIT 9223372036854775807 OFFSET ?"
}

test "a negative limit or offset is refused" {
  expect sql(cities.limit(-1)) fails :negative_row_count(-1)
  expect sql(cities.offset(-20)) fails :negative_row_count(-20)
  expect ending(cities.limit(0), sqlite) == "LIMIT ?"
}
