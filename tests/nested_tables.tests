// Derived tables can be nested deeply, with each one reading the one before.
import tasks
import typedsql { Expr, Query, choose, postgres }
import /test/support/shop { orders }

// The statements here are a few kilobytes long.
const limits = tasks.Limits { memory: 16 << 20 }
const depth = 40

// How a table uses the column of the one before. Each way uses it more than once.
type Use = calculated | aggregated | grouped | filtered | sorted | correlated

test "forty derived tables that each use a column twice need little memory" {
  expect nested([:aggregated]).count("MAX(") == depth
}

test "derived tables need little memory, however they use the one before" (
  first: Use,
  others: List<Use>,
) {
  set_time_limit(120s)
  expect nested([first].list() + others).count(" AS c1") == depth
}

// The tables take turns at these uses.
fn nested(uses: [Use]) -> Text {
  tasks.isolated(limits: limits, () => {
    var query = Query.from(orders.table), value = orders.cents
    for at in 0..depth {
      table = query.select(value).as_table("table")
      (query, value) = next_table(Query.from(table), table.column(value), uses[at % uses.size])
    }

    query.select(value).render(postgres).text
  })
}

// Returns the table's query, and what it should select.
fn next_table(rows: Query, column: Expr<Int>, use: Use) -> (Query, Expr<Int>) {
  match use {
    :calculated => (rows, choose(column.at_least(0), column, 0))
    :aggregated => (rows, column.max().minus(column.min()))
    :grouped => (rows.group_by(column).having(column.count().at_least(2)), column)
    :filtered => (rows.where(column.at_least(1).and(column.at_most(9))), column)
    :sorted => (rows.distinct().order_by(column).limit(9), column)
    :correlated => {
      larger = Query.from(orders.table).where(orders.cents.greater_than(column))
      (rows, larger.scalar(orders.cents.min()).or_else(column))
    }
  }
}
