// Why a query is refused.

pub type Problem =
  | nothing_selected
  | out_of_scope(column: Text)
  | table_used_twice(table: Text)
  | no_full_join

Problem is Shown {
  fn text(self) -> Text {
    match self {
      :nothing_selected => "the query selects nothing"
      :out_of_scope(column) => "{column} is used where its table isn't in scope"
      :table_used_twice(table) =>
        "{table} is already in scope, so give this use of it its own label"
      :no_full_join => "this dialect has no FULL JOIN"
    }
  }
}
