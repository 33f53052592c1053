// A query can be built in layers, each of which reads the one before as a derived table.
import tasks
import typedsql { Expr, Query, choose, postgres }
import /test/support/shop { orders }

// The statements here are a few kilobytes long.
const limits = tasks.Limits { memory: 16 << 20 }
const layer_count = 40

// How a layer uses the column of the one before. Each way uses it more than once.
type Use = calculated | aggregated | grouped | filtered | sorted | correlated

test "forty layers that each use a column twice need little memory" {
  expect layered([:aggregated]).count("MAX(") == layer_count
}

test "layers need little memory, however they use the one before" (first: Use, others: List<Use>) {
  set_time_limit(120s)
  expect layered([first].list() + others).count(" AS c1") == layer_count
}

// The layers take turns at these uses.
fn layered(uses: [Use]) -> Text {
  tasks.isolated(limits: limits, () => {
    var query = Query.from(orders.table), value = orders.cents
    for at in 0..layer_count {
      layer = query.select(value).as_table("layer")
      (query, value) = next_layer(Query.from(layer), layer.column(value), uses[at % uses.size])
    }

    query.select(value).render(postgres).text
  })
}

// Returns the layer's query, and what it should select.
fn next_layer(rows: Query, column: Expr<Int>, use: Use) -> (Query, Expr<Int>) {
  match use {
    :calculated => (rows, choose(column.at_least(0), column, 0))
    :aggregated => (rows, column.max().minus(column.min()))
    :grouped => (rows.group_by(column).having(column.count().at_least(2)), column)
    :filtered => (rows.where(column.at_least(1).and(column.at_most(9))), column)
    :sorted => (rows.distinct().order_by(column).limit(9), column)
    :correlated => {
      larger = Query.from(orders.table).where(orders.cents.greater_than(column))
      (rows, larger.scalar(orders.cents.min()).or_else(column))
    }
  }
}
