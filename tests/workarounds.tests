// Where a workaround ends, and what's written where two meet.
import typedsql { Dialect, Query, Value, all_of, mysql, postgres, sqlite }
import ./helpers { sql }
import /test/support/numbers {
  a, b, greatest, long_choice_of_a_division, outer_join_to_one_group, p, two_averages, x,
}

test "a cast ends with its subquery" {
  cast = "CAST(AVG(t2.y) AS DOUBLE PRECISION)"
  expect sql(two_averages())
    == "SELECT (SELECT {cast} FROM b AS t2 GROUP BY t2.y ORDER BY {cast} DESC LIMIT $1),"
      + " AVG(t1.x) FROM a AS t1"
}

test "a shield ends with its table" {
  rows = Query.from(b).select(greatest)
  query = Query.from(a)
    .left_join(rows.as_table("first"), all_of([]))
    .cross_join(rows.as_table("second"))
    .select(x)

  expect sql(query, sqlite)
    == "SELECT t1.x FROM a AS t1"
      + " LEFT JOIN (SELECT COALESCE((SELECT MAX(t5.z) FROM c AS t5), NULL) AS c1 FROM b AS t4) AS t2"
      + " ON 1 = 1 CROSS JOIN (SELECT (SELECT MAX(t7.z) FROM c AS t7) AS c1 FROM b AS t6) AS t3"
}

test "a shield goes inside the CASE that makes a query one group" {
  subquery = "(SELECT MAX(t4.z) FROM c AS t4)"
  (dialect, output) = each(
    (sqlite, "CASE WHEN COUNT(*) >= 0 THEN COALESCE({subquery}, NULL) END"),
    (mysql, "CASE WHEN COUNT(*) >= 0 THEN {subquery} END"),
    (postgres, subquery),
  )

  expect sql(outer_join_to_one_group(), dialect).contains("JOIN (SELECT {output} AS c1 FROM b ")
}

test "a division at the end of a long chain keeps its spelling and its cast" {
  query = long_choice_of_a_division()
  expect query.render(each(sqlite, postgres)).values
    == List.filled_by(11, i => Value.integer(20 - i))
  expect sql(query, sqlite)
    == "SELECT CASE {"WHEN t1.x = ? THEN t1.p ".repeat(11)}ELSE t1.p * 1.0 / (t1.p + t1.p) END"
      + " FROM a AS t1 ORDER BY 1"

  choices = List.filled_by(11, i => "CASE WHEN t1.x = ${i + 1} THEN t1.p ELSE ").join("")
  expect sql(query)
    == "SELECT {choices}CAST(CASE WHEN TRUE THEN t1.p ELSE 0.0 END / (t1.p + t1.p)"
      + " AS DOUBLE PRECISION){" END".repeat(11)} FROM a AS t1 ORDER BY 1"
}

test "a dialect that's described from scratch has no workarounds, and a variant keeps them" {
  query = Query.from(a)
    .select(p.divided_by(p))
    .select(x.quotient(x))
    .order_by(x, :descending, :nulls_last)
    .offset(2)

  standard = Dialect { placeholders: :colon_number, quotes: :double_quotes, paging: :offset_fetch }
  expect sql(query, standard)
    == "SELECT t1.p / t1.p, t1.x / t1.x FROM a AS t1"
      + " ORDER BY CASE WHEN t1.x IS NULL THEN 1 ELSE 0 END, t1.x DESC OFFSET :1 ROWS"
  expect sql(query, Dialect { ..sqlite, quotes: :backticks })
    == "SELECT t1.p * 1.0 / t1.p, t1.x / t1.x FROM a AS t1"
      + " ORDER BY t1.x DESC NULLS LAST LIMIT 9223372036854775807 OFFSET ?"
}
