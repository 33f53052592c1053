// Why a query is refused.

pub type Problem = nothing_selected | out_of_scope(column: Text)

Problem is Shown {
  fn text(self) -> Text {
    match self {
      :nothing_selected => "the query selects nothing"
      :out_of_scope(column) => "{column} is used where its table isn't in scope"
    }
  }
}
