import typedsql { Query }
import ./helpers { sql }
import /test/support/shop { Orders, customers }

table Join | keyword: Str {
  inner    | "JOIN"
  left     | "LEFT JOIN"
  right    | "RIGHT JOIN"
  full     | "FULL JOIN"
  cross    | "CROSS JOIN"
}

data Step { join: Join, direction: typedsql.Direction }

// No claim covers the keywords, so this follows each join's kind and each key's direction into the
// text. The steps are repeated, to make the query a long one.
test "a long query keeps every join, output and key" (first: Step, rest: List<Step>) {
  steps = [first].list() + rest
  var query = Query.from(customers.table), joins = ""
  var outputs = List<Text>(), keys = List<Text>(), order = List<Text>()
  for at in 0..100 {
    step = steps[at % steps.size]
    use = Orders("{at}")
    on = use.id.equals(customers.id)
    query = match step.join {
      :inner => query.join(use.table, on)
      :left => query.left_join(use.table, on)
      :right => query.right_join(use.table, on)
      :full => query.full_join(use.table, on)
      :cross => query.cross_join(use.table)
    }

    query = query.select(use.id, "n").group_by(use.id).order_by(use.id, step.direction)

    alias = "t{at + 2}"
    joins.add(" {step.join.keyword} orders AS {alias}")
    if step.join != :cross { joins.add(" ON {alias}.id = t1.id") }
    outputs.push("{alias}.id AS n")
    keys.push("{alias}.id")
    order.push(if step.direction == :descending { "{alias}.id DESC" } else { "{alias}.id" })
  }

  expect sql(query)
    == "SELECT {outputs.join(", ")} FROM customers AS t1{joins}"
      + " GROUP BY {keys.join(", ")} ORDER BY {order.join(", ")}"
}
