// Describes how one database's SQL differs from another's. A description only chooses among fixed
// spellings, so it can't carry outside text into a statement.

pub table Placeholders | mark: Str | is_numbered: Bool {
  question_mark        | "?"       | false
  question_mark_number | "?"       | true
  dollar_number        | "$"       | true
  colon_number         | ":"       | true
}

// What surrounds the name of a table or a column.
pub table Quotes | mark: Str {
  double_quotes  | "\""
  backticks      | "`"
}

// How to divide integers and drop the remainder. A plain / keeps the fraction in MySQL, and in
// Postgres too if it's given a SUM.
pub type Quotients = slash | div_operator | div_function

// How to divide floats and keep the fraction, if a plain / drops it for two integers. SQLite stores
// a whole decimal as an integer, so it needs `* 1.0`. For Postgres, a CASE widens just an integer,
// and leaves any other type and its indexes as they are.
pub type Divisions = slash | times_one | widening_case

// How to ask for some of the rows. With `limit_required`, there's no OFFSET without a LIMIT.
pub type Paging = limit_offset | limit_required | offset_fetch

// Callers set these fields by name, so the three kinds stay in one record.
pub data Dialect {
  // How things are spelled.
  placeholders: Placeholders,
  quotes: Quotes,
  paging: Paging = :limit_offset,
  quotients: Quotients = :slash,
  divisions: Divisions = :slash,

  // Which parts of SQL the database has.
  has_full_join: Bool = true,
  // Whether MIN and MAX take a Bool. Postgres has BOOL_AND and BOOL_OR instead.
  has_bool_min_max: Bool = true,
  // Whether it has NULLS FIRST and NULLS LAST. If not, rows are sorted by whether the key is NULL.
  has_nulls_order: Bool = false,
  // Whether an index can be searched by a test such as `(a, b) > (?, ?)`.
  has_row_comparisons: Bool = false,

  // Which workarounds it needs. Only workarounds/context.stet reads these.
  // SQLite miscounts the OFFSET of a DISTINCT subquery, unless that's wrapped in another SELECT.
  wraps_distinct_offset: Bool = false,
  // Whether a query with no keys is only taken as one group if it selects an aggregate.
  needs_selected_aggregate: Bool = false,
  // SQLite loses a right or full join's rows if an earlier join's condition has a false constant.
  pins_join_constants: Bool = false,
  // SQLite can overwrite a derived table's subquery with NULL, if an outer join matches nothing.
  shields_subqueries: Bool = false,
  // SQLite refuses a long chain of choices or of conditions, unless it's made shallower.
  flattens_long_chains: Bool = false,
  // Postgres can give an average or a division more places than a position's float has.
  casts_sorted_fractions: Bool = false,
}

pub const postgres = Dialect {
  placeholders: :dollar_number,
  quotes: :double_quotes,
  quotients: :div_function,
  divisions: :widening_case,
  has_bool_min_max: false,
  has_nulls_order: true,
  has_row_comparisons: true,
  casts_sorted_fractions: true,
}

pub const sqlite = Dialect {
  placeholders: :question_mark,
  quotes: :double_quotes,
  paging: :limit_required,
  divisions: :times_one,
  has_nulls_order: true,
  has_row_comparisons: true,
  wraps_distinct_offset: true,
  needs_selected_aggregate: true,
  pins_join_constants: true,
  shields_subqueries: true,
  flattens_long_chains: true,
}

pub const mysql = Dialect {
  placeholders: :question_mark,
  quotes: :backticks,
  paging: :limit_required,
  quotients: :div_operator,
  has_full_join: false,
  needs_selected_aggregate: true,
}

// The placeholder for the value with this number, counting from 1.
pub fn Dialect.placeholder(self, number: Int) -> Text {
  if @placeholders.is_numbered { "{@placeholders.mark}{number}" } else { @placeholders.mark }
}

pub fn Dialect.quoted(self, name: Str) -> Text {
  mark = @quotes.mark
  "{mark}{name.replace(mark, mark.repeat(2))}{mark}"
}
