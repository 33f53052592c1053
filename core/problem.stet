// Why a query is refused.

pub type Problem =
  | nothing_selected
  | out_of_scope(column: Text)
  | not_selected(column: Text)
  | table_used_twice(table: Text)
  | ungrouped(column: Text)
  | unrepeatable_key(column: Text)
  | misplaced_aggregate
  | outer_aggregate(column: Text)
  | subquery_too_wide
  | sort_key_not_selected
  | negative_row_count(Int)
  | no_full_join

Problem is Shown {
  fn text(self) -> Text {
    match self {
      :nothing_selected => "the query selects nothing"
      :out_of_scope(column) => "{column} is used where its table isn't in scope"
      :not_selected(column) => "{column} is used, but the derived table's query doesn't select it"
      :table_used_twice(table) =>
        "{table} is already in scope, so give this use of it its own label"
      :ungrouped(column) => "{column} is neither grouped nor aggregated"
      :unrepeatable_key(column) =>
        "{column} is only grouped inside a key that has a value or a subquery, "
          + "and such a key can only be selected whole, and then sorted by"
      :misplaced_aggregate =>
        "an aggregate can't be in a join, a WHERE, a group key or another aggregate"
      :outer_aggregate(column) => "a subquery aggregates {column}, and no column of its own"
      :subquery_too_wide =>
        "a subquery that stands for a value or a list can't select anything else"
      :sort_key_not_selected => "a DISTINCT query can only be sorted by what it selects"
      :negative_row_count(count) => "a limit or an offset can't be {count}"
      :no_full_join => "this dialect has no FULL JOIN"
    }
  }
}
