// A sort key can't always be written a second time, to test it. Its placeholders would differ from
// its group key's, and DISTINCT only sorts by what's selected. The writer then makes the query a
// *layer*: a derived table that also selects its sort keys, which a SELECT around it reads as plain
// columns. That SELECT names nothing else, so every layer can have the same alias.
import ./dialect { Dialect }
import ./syntax { Select, SortKey, Term }

// Whether the rows have to be finished in a layer before they're sorted.
pub fn needs_layer(select: Select, dialect: Dialect) -> Bool {
  select.order.any(
    key => sorts_by_null_test(key, dialect) and not can_sort_by_test(key.term, select)
  )
}

pub fn sorts_by_null_test(key: SortKey, dialect: Dialect) -> Bool {
  not dialect.has_nulls_order and key.nulls is some(:nulls_first | :nulls_last)
}

// MySQL doesn't recognize a calculated group key inside a larger expression.
fn can_sort_by_test(key: Term, select: Select) -> Bool {
  not select.is_distinct and key is :column(column) and select.reads(column.table)
}

// The number of the layer's column that holds this sort key.
pub fn layer_column(select: Select, at: Int) -> Int {
  selected = select.outputs.find_where(output => output.term == select.order[at].term)
  1 + (selected else (select.outputs.size + at))
}
