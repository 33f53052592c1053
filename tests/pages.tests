import typedsql { KeyValue, Query, Value, blob, count_rows, mysql, parameter, postgres, sqlite }
import ./helpers { sql }
import /test/support/shop { customers, orders }

const id = customers.id
const city = customers.city
const ids = Query.from(customers.table).select(id, "n")

const by_city =
  ids.order_by(city, :descending, :nulls_last).order_by(id, nulls: :never_null).limit(2)

const oslo: List<KeyValue> = [city.at("Oslo"), id.at(1)]

test "a position is tested beside the query's own conditions" {
  query = by_city.after(oslo).where(id.at_least(7).or(id.is_null()))
  expect sql(query)
    == "SELECT t1.id AS n FROM customers AS t1 WHERE ((t1.id >= $1) OR (t1.id IS NULL))"
      + " AND (((t1.city < $2) OR (t1.city IS NULL)) OR ((t1.city = $3) AND (t1.id > $4)))"
      + " ORDER BY t1.city DESC NULLS LAST, t1.id LIMIT $5"
  expect query.render(postgres).values
    == [:integer(7), :text("Oslo"), :text("Oslo"), :integer(1), :integer(2)]
}

test "a position's values aren't in the text" (name: Text, number: Int) {
  dialect = each(postgres, sqlite, mysql)
  text = by_city.after(oslo).render(dialect).text
  expect by_city.after([city.at("'; --"), id.at(77)]).render(dialect).text == text
  expect by_city.after([city.at(name), id.at(number)]).render(dialect).text == text
  expect by_city.before([city.at(name), id.at(number)]).render(dialect).text
    == by_city.before(oslo).render(dialect).text
}

test "a value that's none is NULL" {
  (blank, filled): (Text?, Text?) = (none, "Oslo")
  expect sql(by_city.after([city.at(blank), id.at(1)]))
    == sql(by_city.after([city.at_null(), id.at(1)]))
  expect by_city.after([city.at(filled), id.at(1)]).render(sqlite)
    == by_city.after(oslo).render(sqlite)
}

test "the order of the calls and of the values doesn't matter, and a later position wins" {
  query = each(
    ids.after(oslo)
      .limit(2)
      .order_by(city, :descending, :nulls_last)
      .order_by(id, nulls: :never_null),
    by_city.after(oslo.reversed()),
    by_city.after([orders.id.at(3)]).after(oslo),
    by_city.before(oslo).after(oslo),
  )
  expect query.render(postgres) == by_city.after(oslo).render(postgres)
}

test "groups are finished before an aggregate is tested" {
  query = Query.from(customers.table)
    .group_by(city)
    .select(city)
    .order_by(count_rows(), nulls: :never_null)
    .after([count_rows().at(2)])
  expect sql(query)
    == "SELECT t0.c1 AS city FROM (SELECT t1.city AS c1, COUNT(*) AS c2 FROM customers AS t1"
      + " GROUP BY t1.city) AS t0 WHERE t0.c2 > $1 ORDER BY t0.c2"
}

test "the rows before a position are found in reverse, and then sorted again" {
  expect sql(by_city.after(oslo).before([city.at_null(), id.at(5)]))
    == "SELECT t0.c1 AS n FROM (SELECT t1.id AS c1, t1.city AS c2 FROM customers AS t1"
      + " WHERE (t1.city IS NOT NULL) OR ((t1.city IS NULL) AND (t1.id < $1))"
      + " ORDER BY t1.city NULLS FIRST, t1.id DESC LIMIT $2) AS t0"
      + " ORDER BY t0.c2 DESC NULLS LAST, t0.c1"
}

test "the leading keys have a comparison that an index can serve" {
  sorted = ids.order_by(city, nulls: :never_null).order_by(id, nulls: :never_null)
  expect sql(sorted.after(oslo)).contains("WHERE (t1.city, t1.id) > ($1, $2) ORDER")
  expect sql(sorted.before(oslo)).contains("WHERE (t1.city, t1.id) < ($1, $2) ORDER")
  expect sql(sorted.after(oslo), mysql)
    .contains("WHERE (t1.city >= ?) AND ((t1.city > ?) OR (t1.id > ?)) ORDER")
}

test "a column keeps its name, even if it wasn't given one" {
  table = Query.from(customers.table).select(city).select(id).as_table("all")
  key = table.column(id)
  derived = Query.from(table).select(key).order_by(key, nulls: :never_null)
  expect sql(derived.before([key.at(1)])).starts_with("SELECT t0.c1 AS c2 FROM (")
  expect sql(by_city.select(city).before(oslo))
    .starts_with("SELECT t0.c1 AS n, t0.c2 AS city FROM (")
}

test "a position has to fit the sort keys" {
  expect sql(ids.after(each(oslo, []))) fails :position_without_order
  expect sql(by_city.after([])) fails :missing_key_value(1)
  expect sql(by_city.after([city.at("Oslo")])) fails :missing_key_value(2)
  expect sql(by_city.after(oslo + [customers.name.at("Ann")])) fails :stray_key_value(3)
  expect sql(by_city.after(oslo + [id.at(2)])) fails :stray_key_value(3)
  expect sql(by_city.after([city.at("Oslo"), id.at_null()])) fails :null_for_never_null(2)

  unstated = ids.order_by(city, :descending).order_by(id, nulls: :never_null)
  expect sql(each(unstated.after(oslo), unstated.before(oslo))) fails :unstated_nulls(1)
}

test "a position is checked in a subquery and a derived table too" {
  bad = by_city.after([city.at("Oslo")])
  query = each(Query.from(orders.table).where(bad.exists()), Query.from(bad.as_table("bad")))
  expect sql(query.select(count_rows())) fails :missing_key_value(2)
}

test "a key that's sorted by twice takes two values, in order" {
  twice = ids.order_by(id, nulls: :never_null).order_by(id, nulls: :never_null)
  expect twice.after([id.at(5), id.at(3)]).render(sqlite).values == [:integer(5), :integer(3)]
  expect sql(twice.after([id.at(5)])) fails :missing_key_value(2)
  expect sql(twice.after([id.at(5), id.at(5), id.at(5)])) fails :stray_key_value(3)
}

test "a position takes bytes and parameters, but no column or calculation" {
  photo = customers.table.column<List<u8>>("photo")
  by_photo = ids.order_by(photo, nulls: :never_null)
  expect by_photo.after([photo.at(blob([7]))]).render(sqlite).values == [Value.bytes([7])]

  value = each(customers.referrer_id, parameter<Int>(:integer(1)).plus(1))
  expect sql(by_city.after([city.at("Oslo"), id.at(value)])) fails :calculated_key_value(2)
}
