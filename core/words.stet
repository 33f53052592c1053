// Everything that a statement's text is made of, apart from its placeholders. No word can hold text
// from run time, and that's what keeps supplied values out of the SQL.
import ./dialect { Dialect }
import ./name { Name }

pub type Word =
  | keyword(Keyword)
  | before(Spelling)
  | between(Spelling)
  | after(Spelling)
  | opening(Wrapper)
  | closing(Wrapper)
  | quoted(Name)
  | table_alias(Int)
  | column_alias(Int)
  | output_number(Int)

pub table Keyword   | sql: Str {
  select            | "SELECT "
  from              | " FROM "
  where             | " WHERE "
  named             | " AS "
  comma             | ", "
  dot               | "."
  open              | "("
  close             | ")"
  inner_join        | " JOIN "
  left_join         | " LEFT JOIN "
  right_join        | " RIGHT JOIN "
  full_join         | " FULL JOIN "
  cross_join        | " CROSS JOIN "
  on                | " ON "
  distinct          | "DISTINCT "
  order_by          | " ORDER BY "
  descending        | " DESC"
  nulls_first       | " NULLS FIRST"
  nulls_last        | " NULLS LAST"
  if_null           | "CASE WHEN "
  then_first        | " IS NULL THEN 0 ELSE 1 END, "
  then_last         | " IS NULL THEN 1 ELSE 0 END, "
  limit             | " LIMIT "
  limit_to_all      | " LIMIT 9223372036854775807"
  offset            | " OFFSET "
  rows              | " ROWS"
  fetch_next        | " FETCH NEXT "
  rows_only         | " ROWS ONLY"
  group_by          | " GROUP BY "
  having            | " HAVING "
  exists            | "EXISTS "
  one               | "1"
  select_all_from   | "SELECT * FROM "
  space_before_when | " "
  from_layer        | " FROM ("
  end_layer         | ") AS t0"
  in_layer          | "t0."
}

// How an operator is written: `before`, its operands with `between` between them, and `after`.
// Where one that isn't enclosed is an operand of another such, it gets parentheses, since databases
// differ on precedence.
pub table Spelling    | before: Str            | between: Str       | after: Str     | is_enclosed: Bool {
  equals_sign         | ""                     | " = "              | ""             | false
  unequal_sign        | ""                     | " <> "             | ""             | false
  less_sign           | ""                     | " < "              | ""             | false
  at_most_sign        | ""                     | " <= "             | ""             | false
  greater_sign        | ""                     | " > "              | ""             | false
  at_least_sign       | ""                     | " >= "             | ""             | false
  is_null_words       | ""                     | ""                 | " IS NULL"     | false
  not_null_words      | ""                     | ""                 | " IS NOT NULL" | false
  and_word            | ""                     | " AND "            | ""             | false
  or_word             | ""                     | " OR "             | ""             | false
  not_word            | "NOT "                 | ""                 | ""             | false
  one_equals_one      | "1 = 1"                | ""                 | ""             | false
  one_equals_zero     | "1 = 0"                | ""                 | ""             | false
  in_word             | ""                     | " IN "             | ""             | false
  commas              | "("                    | ", "               | ")"            | true
  like_word           | ""                     | " LIKE "           | ""             | false
  like_and_escape     | ""                     | " LIKE "           | " ESCAPE '!'"  | false
  plus_sign           | ""                     | " + "              | ""             | false
  minus_sign          | ""                     | " - "              | ""             | false
  star                | ""                     | " * "              | ""             | false
  slash               | ""                     | " / "              | ""             | false
  times_one_slash     | ""                     | " * 1.0 / "        | ""             | false
  widening_slash      | "CASE WHEN TRUE THEN " | " ELSE 0.0 END / " | ""             | false
  div_word            | ""                     | " DIV "            | ""             | false
  div_call            | "DIV("                 | ", "               | ")"            | true
  lower_call          | "LOWER("               | ""                 | ")"            | true
  upper_call          | "UPPER("               | ""                 | ")"            | true
  coalesce_call       | "COALESCE("            | ", "               | ")"            | true
  case_else           | "CASE "                | " ELSE "           | " END"         | true
  when_then           | "WHEN "                | " THEN "           | ""             | true
  count_star          | "COUNT(*)"             | ""                 | ""             | true
  count_call          | "COUNT("               | ""                 | ")"            | true
  count_distinct_call | "COUNT(DISTINCT "      | ""                 | ")"            | true
  sum_call            | "SUM("                 | ""                 | ")"            | true
  avg_call            | "AVG("                 | ""                 | ")"            | true
  min_call            | "MIN("                 | ""                 | ")"            | true
  max_call            | "MAX("                 | ""                 | ")"            | true
  bool_and_call       | "BOOL_AND("            | ""                 | ")"            | true
  bool_or_call        | "BOOL_OR("             | ""                 | ")"            | true
}

// What can be written around a term or a query. All but the first are for workarounds/.
pub table Wrapper      | opening: Str                    | closing: Str {
  parentheses          | "("                             | ")"
  cast_to_float        | "CAST("                         | " AS DOUBLE PRECISION)"
  not_not              | "NOT NOT ("                     | ")"
  select_all_from      | "SELECT * FROM ("               | ")"
  when_rows_counted    | "CASE WHEN COUNT(*) >= 0 THEN " | " END"
  coalesce_with_random | "COALESCE("                     | ", 0, RANDOM())"
  coalesce_with_null   | "COALESCE("                     | ", NULL)"
}

pub fn Word.sql(self, dialect: Dialect) -> Text {
  match self {
    :keyword(keyword) => keyword.sql
    :before(spelling) => spelling.before
    :between(spelling) => spelling.between
    :after(spelling) => spelling.after
    :opening(wrapper) => wrapper.opening
    :closing(wrapper) => wrapper.closing
    :quoted(name) => dialect.quoted(name.spelling)
    :table_alias(number) => "t{number}"
    :column_alias(number) => "c{number}"
    :output_number(number) => "{number}"
  }
}
