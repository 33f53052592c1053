// Which values a query was given, wherever they are, and the proof that its outline has those and
// no others. The outline leaves out a key that's written as an output's number, and this shows
// that that loses no value.

part proofs/value_rules
part proofs/position_values

import ./dialect { Dialect }
import ./draft { Value, binds }
import ./outline { Outline, Use, outline_of, uses_of }
import ./position_rules { bounds_in, fits, value_in }
import ./positions { Bound, Part, Test }
import ./supplied { value_of }
import ./syntax { Entry, Output, Position, Select, SortKey, Source, Term }

pub spec fn is_in_query(value: Value, select: Select) -> Bool {
  (any output in select.outputs { is_in_term(value, output.term) })
    or (any source in select.sources { is_in_source(value, source) })
    or (select.filter is some(filter) and is_in_term(value, filter))
    or (any key in select.group_keys { is_in_term(value, key) })
    or (select.having is some(having) and is_in_term(value, having))
    or (any key in select.order { is_in_term(value, key.term) })
    or (not select.is_counted and is_in_page(value, select))
}

// A query whose position doesn't fit is refused, so it has no values to bind.
spec fn is_in_page(value: Value, select: Select) -> Bool {
  (value is :integer(count) and (select.limit == count or select.offset == count))
    or is_in_position(value, select)
}

spec fn is_in_position(value: Value, select: Select) -> Bool {
  select.position is some(position)
    and fits(position, select.order)
    and is_in_entries(value, position.entries)
}

spec fn is_in_entries(value: Value, entries: [Entry]) -> Bool {
  any entry in entries {
    entry.value is some(:value(supplied)) and identical(value_of(supplied), value)
  }
}

spec fn is_in_source(value: Value, source: Source) -> Bool {
  (source.table is :derived(_, _) and source.query is some(query) and is_in_query(value, query))
    or (source.on is some(on) and is_in_term(value, on))
}

pub spec fn is_in_term(value: Value, term: Term) -> Bool {
  match term {
    :column(_) => false
    :value(supplied) => identical(value_of(supplied), value)
    :apply(_, operands) | :aggregate(_, operands) => any operand in operands {
      is_in_term(value, operand)
    }
    :subquery(select) | :exists(select) => is_in_query(value, select)
  }
}

pub proof fn outline_has_the_values(select: Select, dialect: Dialect, value: Value) {
  claim binds(outline_of(select, dialect), value) == is_in_query(value, select)

  query_adds(Outline { marks: [], table_count: 0, dialect }, select, [], false, value)
}
