import typedsql { Expr, Query, all_of, any_of, choose, mysql, postgres, sqlite }
import ./helpers { condition_sql }
import /test/support/shop { customers }

const id = customers.id
const ids = Query.from(customers.table).select(id)

fn choices(count: Int) -> Expr<Bool> {
  var chain = id.is_not_null()
  for _ in 0..count { chain = choose(id.is_null(), id.is_null(), chain) }
  chain
}

test "a short chain has the same text for SQLite as for Postgres" {
  conditions = List.filled(100, id.is_null())
  chain = each(choices(10), all_of(conditions), any_of(conditions))
  expect condition_sql(chain, sqlite) == condition_sql(chain)
}

test "a longer chain of choices is one CASE" {
  expect condition_sql(choices(11), sqlite)
    == "CASE {"WHEN t1.id IS NULL THEN t1.id IS NULL ".repeat(11)}ELSE t1.id IS NOT NULL END"
}

test "a longer OR is written in groups, and groups of groups" {
  group = "({List<Text>.filled(100, "(t1.id IS NULL)").join(" OR ")})"
  expect condition_sql(any_of(List.filled(200, id.is_null())), sqlite) == "{group} OR {group}"

  groups = "({List.filled(100, group).join(" OR ")})"
  expect condition_sql(any_of(List.filled(20_000, id.is_null())), sqlite) == "{groups} OR {groups}"
}

test "a longer AND only shows the first of the conditions that differ just in their values" {
  others = List.filled_by(60, i => id.differs_from(i))
  hidden = List<Text>.filled(59, "(t1.id <> ?)").join(" AND ")
  expect condition_sql(all_of(others + [id.equals(1)] + others[1..]), sqlite)
    == "(t1.id <> ?) AND NOT NOT ({hidden}) AND (t1.id = ?) AND NOT NOT ({hidden})"
}

test "other dialects keep a long chain as it is" {
  dialect = each(postgres, mysql)
  expect ids.where(choices(250)).render(dialect).text.count("CASE") == 250

  conditions = List.filled(3000, id.is_null())
  chain = each(all_of(conditions), any_of(conditions))
  expect ids.where(chain).render(dialect).text.count("(") == 3000
}
