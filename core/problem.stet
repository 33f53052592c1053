// Why a query is refused. Sort keys, and the values in a position, are numbered from 1.

pub type Problem =
  | nothing_selected
  | out_of_scope(column: Text)
  | not_selected(column: Text)
  | table_used_twice(table: Text)
  | ungrouped(column: Text)
  | unrepeatable_key(column: Text)
  | misplaced_aggregate
  | outer_aggregate(column: Text)
  | subquery_too_wide
  | sort_key_not_selected
  | negative_row_count(Int)
  | no_full_join
  | position_without_order
  | missing_key_value(key: Int)
  | stray_key_value(value: Int)
  | calculated_key_value(key: Int)
  | unstated_nulls(key: Int)
  | null_for_never_null(key: Int)
  | unsafe_tag(tag: Text)

Problem is Shown {
  fn text(self) -> Text {
    match self {
      :nothing_selected => "the query selects nothing"
      :out_of_scope(column) => "{column} is used where its table isn't in scope"
      :not_selected(column) => "{column} is used, but the derived table's query doesn't select it"
      :table_used_twice(table) =>
        "{table} is already in scope, so give this use of it its own label"
      :ungrouped(column) => "{column} is neither grouped nor aggregated"
      :unrepeatable_key(column) =>
        "{column} is only grouped inside a key that has a value or a subquery, "
          + "and such a key can only be selected whole, and then sorted by"
      :misplaced_aggregate =>
        "an aggregate can't be in a join, a WHERE, a group key or another aggregate"
      :outer_aggregate(column) => "a subquery aggregates {column}, and no column of its own"
      :subquery_too_wide =>
        "a subquery that stands for a value or a list can't select anything else"
      :sort_key_not_selected => "a DISTINCT query can only be sorted by what it selects"
      :negative_row_count(count) => "a limit or an offset can't be {count}"
      :no_full_join => "this dialect has no FULL JOIN"
      :position_without_order => "a position needs a sort key, so give the query an order_by"
      :missing_key_value(key) =>
        "the position lacks sort key {key}, so give it a value or NULL for that key"
      :stray_key_value(value) =>
        "value {value} of the position belongs to no sort key, or to one that already has a value, "
          + "so leave it out or sort by its key"
      :calculated_key_value(key) =>
        "the position has a column or a calculation for sort key {key}, so give it a plain value"
      :unstated_nulls(key) => "a position needs to know where NULL sorts, "
        + "so give sort key {key} :nulls_first, :nulls_last or :never_null"
      :null_for_never_null(key) =>
        "the position has NULL for sort key {key}, which is :never_null, "
          + "so give it a value, or give the key :nulls_first or :nulls_last"
      :unsafe_tag(tag) =>
        "the tag \"{tag}\" has */, /* or a NUL, which would break its comment, so leave that out"
    }
  }
}
