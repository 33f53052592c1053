// A sort key can't always be written a second time, to test it. Its placeholders would differ from
// its group key's, and DISTINCT only sorts by what's selected. The writer then makes the query a
// *layer*: a derived table that also selects its sort keys, which a SELECT around it reads as plain
// columns. That SELECT names nothing else, so every layer can have the same alias.
import ./dialect { Dialect }
import ./outline
import ./syntax { Select, SortKey, Term }

// How a query is written.
pub data Layout {
  // Its rows are finished in a layer, and then tested and sorted.
  is_layered: Bool = false,
  // Its page is found backward from the position, in a layer, and then sorted again.
  is_reversed: Bool = false,
}

pub fn layout_of(select: Select, dialect: Dialect) -> Layout {
  claim result.is_layered == outline.is_layered(select, dialect)
  claim result.is_reversed == outline.is_reversed(select)

  if select.is_counted { return Layout {} }
  Layout { is_layered: needs_layer(select, dialect), is_reversed: select.position?.side == :before }
}

fn needs_layer(select: Select, dialect: Dialect) -> Bool {
  select.order.any(
    key => (select.position is not none and not can_filter_by(key.term, select))
      or (sorts_by_null_test(key, dialect) and not can_sort_by_test(key.term, select))
  )
}

// Whether a test of this key can be in the query's own WHERE, which lets an index serve its order
// and its limit too. A test of a group key keeps or drops each group whole.
fn can_filter_by(key: Term, select: Select) -> Bool {
  key.is_repeatable() and (select.group_keys.has(key) or not select.is_grouped())
}

pub fn sorts_by_null_test(key: SortKey, dialect: Dialect) -> Bool {
  not dialect.has_nulls_order and key.nulls is some(:nulls_first | :nulls_last)
}

// MySQL doesn't recognize a calculated group key inside a larger expression.
fn can_sort_by_test(key: Term, select: Select) -> Bool {
  not select.is_distinct and key is :column(column) and select.reads(column.table)
}

// The number of the layer's column that holds this sort key.
pub fn layer_column(select: Select, at: Int) -> Int {
  require 0 <= at < select.order.size
  claim result == outline.column_of_key(select.order[at].term, at, select)

  selected = select.outputs.find_where(output => output.term == select.order[at].term)
  1 + (selected else (select.outputs.size + at))
}
