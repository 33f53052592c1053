// A label doesn't say which derived table is meant, so these give every one the same label.
import typedsql { Expr, Query, Table, Value, count_rows, parameter, postgres }
import ./helpers { sql }
import /test/support/shop { Customers, customers, orders }

const key = orders.customer_id
const grouped = Query.from(orders.table).group_by(key).select(key)

type Choices = List<u8> where it.size <= 3

test "a column is only accepted from a table that has the same query" (choices: Choices) {
  set_time_limit(120s)
  var start = grouped
  for at, choice in choices {
    longer = with_one_more_call(start, "{at}")
    start = longer[Int(choice) % longer.size]
  }

  queries = with_one_more_call(start, "last")
  statements = queries.map(query => query.render(postgres))
  tables = queries.map(query => query.as_table("same"))
  rebuilt = with_one_more_call(start, "last").map(query => query.as_table("same"))
  for read_at, table in tables {
    for named_at, named in rebuilt {
      query = Query.from(table).select(named.column(key))
      if read_at == named_at {
        expect sql(query) succeeds
      } else if statements[read_at] != statements[named_at] {
        expect sql(query) fails :out_of_scope("[same].customer_id")
      }
    }
  }
}

test "one value is enough to tell two derived tables apart" (values: List<Value>) {
  tables = values.map(value => grouped.select(parameter<Int>(value)).as_table("same"))
  for at in 1..values.size {
    if "{values[at - 1]}" == "{values[at]}" { continue }
    expect sql(Query.from(tables[at - 1]).select(tables[at].column(key))) fails :out_of_scope(_)
  }
}

test "a position is enough to tell two derived tables apart" {
  sorted = grouped.order_by(key, nulls: :nulls_last)
  pages = [
    sorted,
    sorted.after([key.at(1)]),
    sorted.after([key.at(2)]),
    sorted.before([key.at(2)]),
    sorted.after([key.at_null()]),
  ]
  (joined, named) = (each(0..pages.size), each(0..pages.size))
  query =
    Query.from(pages[joined].as_table("same")).select(pages[named].as_table("same").column(key))
  if joined == named {
    expect sql(query) succeeds
  } else {
    expect sql(query) fails :out_of_scope(_)
  }
}

// Some of these differ only in one part of one clause. The label is for a table that they join.
fn with_one_more_call(query: Query, label: Str) -> List<Query> {
  other = Customers(label)
  on = other.id.equals(key)
  derived = [1, 2].map(count => grouped.limit(count).as_table(label))
  clauses: List<Query> = [
    query,
    query.distinct(),
    query.limit(1),
    query.limit(2),
    query.offset(1),
    query.select(key),
    query.select(count_rows()),
    query.group_by(orders.id),
    query.group_by(orders.cents),
    query.order_by(key),
    query.order_by(key, :descending),
    query.order_by(key, nulls: :nulls_first),
    query.order_by(key, nulls: :nulls_last),
    query.select(count_rows()).order_by(count_rows()),
    query.select(count_rows()).order_by(key),
    query.having(key.is_null()),
    query.join(other.table, on),
    query.join(other.table, on.not()),
    query.left_join(other.table, on),
    query.cross_join(other.table),
    query.cross_join(Table("cities", label)),
    query.cross_join(Table("cities", label, schema: "archive")),
    query.cross_join(Table("towns", label)),
    query.cross_join(derived[0]),
    query.cross_join(derived[1]),
    query.select(key, "one"),
    query.select(key, "other"),
    query.select(orders.id.min()),
    query.select(orders.id.max()),
  ]

  clauses + conditions().map(condition => query.where(condition))
}

fn conditions() -> List<Expr<Bool>> {
  (a, b) = (Customers("a"), Customers("b"))
  pairs = Query.from(a.table).cross_join(b.table)
  both = Query.from(customers.table).select(customers.id).select(customers.referrer_id)
  inner = both.as_table("inner")
  [
    key.is_null(),
    key.is_not_null(),
    orders.id.is_null(),
    key.equals(1),
    key.equals(2),
    key.equals(parameter<Int>(:text("1"))),
    key.is_in([1, 23]),
    key.is_in([12, 3]),
    key.is_null().and(key.is_null().or(key.is_null())).and(key.is_null()),
    key.is_null().and(key.is_null().or(key.is_null()).or(key.is_null())),
    pairs.select(a.id.is_null()).exists(),
    pairs.scalar(a.id.is_null()),
    pairs.scalar(b.id.is_null()),
    Query.from(inner).scalar(inner.column(customers.id).is_null()),
    Query.from(inner).scalar(inner.column(customers.referrer_id).is_null()),
  ]
}
