import typedsql { Expr, Operand, Query, Statement, Table, mysql, postgres, sqlite }
import ./helpers { condition_sql, sql }
import /test/support/shop { customers, orders }

test "one query is rendered for each dialect" {
  query = Query.from(customers.table)
    .select(customers.name, "who")
    .where(customers.city.equals("Oslo"))
    .where(customers.id.at_least(7))

  expect query.render(postgres) == Statement {
    text: `SELECT t1."name" AS "who" FROM "customers" AS t1 WHERE (t1."city" = $1) AND (t1."id" >= $2)`,
    values: [:text("Oslo"), :integer(7)],
  }

  expect query.render(sqlite).text
    == query.render(postgres).text.replace("$1", "?").replace("$2", "?")
  expect query.render(mysql).text == query.render(sqlite).text.replace(`"`, "`")
}

test "values follow the text, and not the order of the calls" {
  query = Query.from(customers.table).where(customers.id.equals(1)).select(customers.id.equals(2))
  expect query.render(sqlite).values == [:integer(2), :integer(1)]
}

test "no supplied text changes the SQL" (name: Text) {
  query = Query.from(customers.table).select(customers.id).where(customers.name.equals(name))
  expect sql(query) == "SELECT t1.id FROM customers AS t1 WHERE t1.name = $1"
  expect query.render(postgres).values == [:text(name)]

  borrowed: Str = name[..]
  expect query.where(customers.city.equals(borrowed)).render(postgres).values
    == [:text(name), :text(name)]
}

test "no value of another type changes the SQL, and each is bound unchanged" (
  number: Int,
  float: F64,
  truth: Bool,
  bytes: List<u8>,
  time: Moment,
) {
  table = customers.table
  query = Query.from(table)
    .select(table.column<Int>("a").equals(number))
    .select(table.column<F64>("b").equals(float))
    .select(table.column<Bool>("c").equals(truth))
    .select(table.column<List<u8>>("d").equals(typedsql.blob(bytes)))
    .select(table.column<Moment>("e").equals(time))

  expect sql(query)
    == "SELECT t1.a = $1, t1.b = $2, t1.c = $3, t1.d = $4, t1.e = $5 FROM customers AS t1"
  values = query.render(postgres).values
  expect values[1] is :float(bound) and bound.bits() == float.bits()
  expect values[0] == :integer(number)
    and values[2..] == [:boolean(truth), :bytes(bytes), :time(time)]
}

test "each comparison" {
  id = customers.id
  expect condition_sql(id.differs_from(customers.referrer_id)) == "t1.id <> t1.referrer_id"
  expect condition_sql(id.less_than(1)) == "t1.id < $1"
  expect condition_sql(id.at_most(1)) == "t1.id <= $1"
  expect condition_sql(id.greater_than(1)) == "t1.id > $1"
  expect condition_sql(id.is_null()) == "t1.id IS NULL"
  expect condition_sql(id.is_not_null()) == "t1.id IS NOT NULL"
}

test "an OR stays inside the AND or NOT that it's part of" {
  either = customers.id.is_null().or(customers.city.is_null())
  written = "(t1.id IS NULL) OR (t1.city IS NULL)"
  expect condition_sql(either.and(customers.name.is_null())) == "({written}) AND (t1.name IS NULL)"
  expect condition_sql(either.not()) == "NOT ({written})"
  expect condition_sql(either.or(either)) == "{written} OR {written}"
}

type Ticket = distinct Int

Ticket is Operand {
  fn expr(self) -> Expr<Ticket> { typedsql.parameter(:integer(Int(self))) }
}

test "each type of value is bound as itself" {
  events = Table("events", schema: "audit")
  query = Query.from(events)
    .select(events.column<Ticket>("ticket").equals(Ticket(4)))
    .select(events.column<F64>("score").equals(0.5))
    .select(events.column<Bool>("is_open").equals(true))
    .select(events.column<Moment>("at").equals(Moment.epoch()))

  statement = query.render(postgres)
  expect statement.values == [:integer(4), :float(0.5), :boolean(true), :time(Moment.epoch())]
  expect statement.text.ends_with(`FROM "audit"."events" AS t1`)
}

test "a query that selects nothing is refused" {
  expect sql(Query.from(customers.table)) fails :nothing_selected
}

test "a column of another table is refused" {
  query = Query.from(customers.table).select(customers.id)
  expect sql(query.select(orders.id)) fails :out_of_scope("orders.id")
  expect sql(query.where(customers.id.equals(orders.id).not())) fails :out_of_scope("orders.id")
}

test "bytes are bound as bytes" {
  photo = customers.table.column<List<u8>>("photo")
  query = Query.from(customers.table).select(photo.equals(typedsql.blob([1, 2])))
  expect query.render(sqlite).values == [:bytes([1, 2])]
}

test "values can be printed" {
  values: List<typedsql.Value> = [
    :integer(1),
    :float(0.5),
    :text("a"),
    :boolean(true),
    :bytes([2]),
    :time(Moment.epoch()),
  ]
  expect "{values}" == `[1, 0.5, "a", true, [2], 1970-01-01T00:00:00.000Z]`
}

test "a refusal says which column is at fault" {
  message = sql(Query.from(customers.table).select(orders.id)) catch problem { "{problem}" }
  expect message == "orders.id is used where its table isn't in scope"
}
