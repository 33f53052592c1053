// Everything that a statement's text is made of, apart from its placeholders. No word can hold text
// from run time, and that's what keeps supplied values out of the SQL.
import ./dialect { Dialect }
import ./name { Name }

pub type Word =
  | keyword(Keyword)
  | before(Operator)
  | between(Operator)
  | after(Operator)
  | quoted(Name)
  | table_alias(Int)
  | column_alias(Int)
  | output_position(Int)

pub table Keyword | sql: Str {
  select          | "SELECT "
  from            | " FROM "
  where           | " WHERE "
  named           | " AS "
  comma           | ", "
  dot             | "."
  open            | "("
  close           | ")"
  inner_join      | " JOIN "
  left_join       | " LEFT JOIN "
  right_join      | " RIGHT JOIN "
  full_join       | " FULL JOIN "
  cross_join      | " CROSS JOIN "
  on              | " ON "
  distinct        | "DISTINCT "
  order_by        | " ORDER BY "
  descending      | " DESC"
  nulls_first     | " NULLS FIRST"
  nulls_last      | " NULLS LAST"
  if_null         | "CASE WHEN "
  then_first      | " IS NULL THEN 0 ELSE 1 END, "
  then_last       | " IS NULL THEN 1 ELSE 0 END, "
  limit           | " LIMIT "
  limit_to_all    | " LIMIT 9223372036854775807"
  offset          | " OFFSET "
  rows            | " ROWS"
  fetch_next      | " FETCH NEXT "
  rows_only       | " ROWS ONLY"
  group_by        | " GROUP BY "
  having          | " HAVING "
  exists          | "EXISTS "
  one             | "1"
  select_all_from | "SELECT * FROM "
  for_the_group   | "CASE WHEN COUNT(*) >= 0 THEN "
  end             | " END"
  pin             | "COALESCE("
  end_pin         | ", 0, RANDOM())"
  shield          | "COALESCE("
  end_shield      | ", NULL)"
  hide            | "NOT NOT ("
  next_choice     | " "
  from_layer      | " FROM ("
  end_layer       | ") AS t0"
  in_layer        | "t0."
  cast            | "CAST("
  as_float        | " AS DOUBLE PRECISION)"
}

// An operator is written as `before`, its operands with `between` between them, and `after`. Where
// one that isn't enclosed is an operand of another such, it gets parentheses, since databases
// differ on precedence.
pub table Operator | before: Str            | between: Str       | after: Str     | is_enclosed: Bool {
  equal            | ""                     | " = "              | ""             | false
  not_equal        | ""                     | " <> "             | ""             | false
  less             | ""                     | " < "              | ""             | false
  at_most          | ""                     | " <= "             | ""             | false
  greater          | ""                     | " > "              | ""             | false
  at_least         | ""                     | " >= "             | ""             | false
  is_null          | ""                     | ""                 | " IS NULL"     | false
  is_not_null      | ""                     | ""                 | " IS NOT NULL" | false
  conjunction      | ""                     | " AND "            | ""             | false
  disjunction      | ""                     | " OR "             | ""             | false
  negation         | "NOT "                 | ""                 | ""             | false
  truth            | "1 = 1"                | ""                 | ""             | false
  falsehood        | "1 = 0"                | ""                 | ""             | false
  member           | ""                     | " IN "             | ""             | false
  list             | "("                    | ", "               | ")"            | true
  like             | ""                     | " LIKE "           | ""             | false
  escaped_like     | ""                     | " LIKE "           | " ESCAPE '!'"  | false
  plus             | ""                     | " + "              | ""             | false
  minus            | ""                     | " - "              | ""             | false
  times            | ""                     | " * "              | ""             | false
  divide           | ""                     | " / "              | ""             | false
  divide_times_one | ""                     | " * 1.0 / "        | ""             | false
  divide_widened   | "CASE WHEN TRUE THEN " | " ELSE 0.0 END / " | ""             | false
  quotient         | ""                     | " DIV "            | ""             | false
  quotient_call    | "DIV("                 | ", "               | ")"            | true
  lower            | "LOWER("               | ""                 | ")"            | true
  upper            | "UPPER("               | ""                 | ")"            | true
  coalesce         | "COALESCE("            | ", "               | ")"            | true
  case             | "CASE "                | " ELSE "           | " END"         | true
  when             | "WHEN "                | " THEN "           | ""             | true
  count_rows       | "COUNT(*)"             | ""                 | ""             | true
  count            | "COUNT("               | ""                 | ")"            | true
  count_distinct   | "COUNT(DISTINCT "      | ""                 | ")"            | true
  sum              | "SUM("                 | ""                 | ")"            | true
  average          | "AVG("                 | ""                 | ")"            | true
  minimum          | "MIN("                 | ""                 | ")"            | true
  maximum          | "MAX("                 | ""                 | ")"            | true
  all_true         | "BOOL_AND("            | ""                 | ")"            | true
  any_true         | "BOOL_OR("             | ""                 | ")"            | true
}

pub fn Word.sql(self, dialect: Dialect) -> Text {
  match self {
    :keyword(keyword) => keyword.sql
    :before(operator) => operator.before
    :between(operator) => operator.between
    :after(operator) => operator.after
    :quoted(name) => dialect.quoted(name.spelling)
    :table_alias(number) => "t{number}"
    :column_alias(number) => "c{number}"
    :output_position(number) => "{number}"
  }
}
