import typedsql { Dialect, MinMax, choose, mysql, postgres, sqlite }
import ./helpers { condition_sql, output_sql }
import /test/support/shop { customers }

test "arithmetic is done in the order of the calls" {
  id = customers.id
  expect output_sql(id.plus(1).times(2)) == "(t1.id + $1) * $2"
  expect output_sql(id.minus(id.minus(1))) == "t1.id - (t1.id - $1)"
  expect output_sql(customers.table.column<F64>("score").divided_by(2.0)) == "t1.score / $1"
}

test "each dialect divides integers in its own way" {
  tens = customers.id.quotient(10).times(10)
  expect output_sql(tens, sqlite) == "(t1.id / ?) * ?"
  expect output_sql(tens, mysql) == "(t1.id DIV ?) * ?"
  expect output_sql(tens, postgres) == "DIV(t1.id, $1) * $2"
}

test "each dialect keeps the fraction in its own way" {
  (a, b) = (customers.table.column<F64>("a"), customers.table.column<F64>("b"))
  expect output_sql(a.divided_by(b), sqlite) == "t1.a * 1.0 / t1.b"
  expect output_sql(a.divided_by(b), mysql) == "t1.a / t1.b"
  expect output_sql(a.divided_by(b), postgres) == "CASE WHEN TRUE THEN t1.a ELSE 0.0 END / t1.b"
  expect output_sql(a.average().divided_by(b.sum()), postgres) == "AVG(t1.a) / SUM(t1.b)"
}

test "functions of text and of NULL" {
  expect condition_sql(customers.name.lower().equals(customers.city.upper()))
    == "LOWER(t1.name) = UPPER(t1.city)"
  expect output_sql(customers.city.or_else("unknown")) == "COALESCE(t1.city, $1)"
}

test "a choice between two values" {
  expect output_sql(choose(customers.city.is_null(), "unknown", customers.name))
    == "CASE WHEN t1.city IS NULL THEN $1 ELSE t1.name END"
}

type CustomerId = distinct Int
CustomerId is MinMax

type Consent = distinct Bool
Consent is MinMax { is_bool = true }

fn min_and_max<T: MinMax>(dialect: Dialect) -> Text {
  column = customers.table.column<T>("a")
  "{output_sql(column.min(), dialect)} {output_sql(column.max(), dialect)}"
}

test "min and max are spelled alike in every dialect" {
  dialect = each(postgres, sqlite, mysql)
  text = each(
    min_and_max<Int>(dialect),
    min_and_max<F64>(dialect),
    min_and_max<Text>(dialect),
    min_and_max<Moment>(dialect),
    min_and_max<CustomerId>(dialect),
  )

  expect text == "MIN(t1.a) MAX(t1.a)"
}

test "Postgres has its own words for the min and max of a Bool" {
  expect min_and_max<Bool>(postgres) == "BOOL_AND(t1.a) BOOL_OR(t1.a)"
  expect min_and_max<Consent>(postgres) == "BOOL_AND(t1.a) BOOL_OR(t1.a)"
  expect min_and_max<Bool>(each(sqlite, mysql)) == "MIN(t1.a) MAX(t1.a)"
}
