// A query can be built in layers, each of which reads the one before as a derived table.
import tasks
import typedsql { Query, postgres }
import /test/support/shop { orders }

// The statements here are a few kilobytes long.
const limits = tasks.Limits { memory: 16 << 20 }

test "forty layers that each use a column twice need little memory" {
  text = tasks.isolated(limits: limits, () => {
    var query = Query.from(orders.table), value = orders.cents
    for _ in 0..40 {
      layer = query.select(value).as_table("layer")
      query = Query.from(layer)
      value = layer.column(value).max().minus(layer.column(value).min())
    }

    query.select(value).render(postgres).text
  })

  expect text.count("MAX(") == 40
}
