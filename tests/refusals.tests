// Which reason is given for a query that has several problems.
import typedsql { Query }
import ./helpers { sql }
import /test/support/numbers { a, p, x, y }

test "scope comes first, and then grouping, the limit and the tag" {
  groups = Query.from(a).group_by(x).tag("*/")
  expect sql(groups.select(p).where(y.equals(1)).limit(-1)) fails :out_of_scope("b.y")
  expect sql(groups.select(p).limit(-1)) fails :ungrouped("a.p")
  expect sql(groups.select(x).limit(-1)) fails :negative_row_count(-1)
  expect sql(groups.select(x)) fails :unsafe_tag("*/")
}

test "a position comes before a DISTINCT query's keys, and those before the limit" {
  query = Query.from(a).distinct().select(x).order_by(p).limit(-1)
  expect sql(query) fails :sort_key_not_selected
  expect sql(query.after([p.at(1.0)])) fails :unstated_nulls(1)
}
