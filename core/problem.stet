// Why a query is refused.

pub type Problem =
  | nothing_selected
  | out_of_scope(column: Text)
  | table_used_twice(table: Text)
  | ungrouped(column: Text)
  | group_key_repeated(column: Text)
  | misplaced_aggregate
  | sort_key_not_selected
  | negative_row_count(Int)
  | no_full_join

Problem is Shown {
  fn text(self) -> Text {
    match self {
      :nothing_selected => "the query selects nothing"
      :out_of_scope(column) => "{column} is used where its table isn't in scope"
      :table_used_twice(table) =>
        "{table} is already in scope, so give this use of it its own label"
      :ungrouped(column) => "{column} is neither grouped nor aggregated"
      :group_key_repeated(column) => "the group key that uses {column} can only be selected whole, and then sorted by, since the database won't recognize it elsewhere"
      :misplaced_aggregate =>
        "an aggregate can't be in a join, a WHERE, a group key or another aggregate"
      :sort_key_not_selected => "a DISTINCT query can only be sorted by what it selects"
      :negative_row_count(count) => "a limit or an offset can't be {count}"
      :no_full_join => "this dialect has no FULL JOIN"
    }
  }
}
