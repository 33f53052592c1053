// Which values a query was given, wherever they are, and the proof that its outline has those and
// no others. The outline leaves out a key that's written as a position, and this shows that that
// loses no value.

part proofs/value_rules

import ./dialect { Paging }
import ./draft { Value, binds }
import ./outline { Outline, Use, outline_of, uses_of }
import ./supplied { value_of }
import ./syntax { Output, Select, SortKey, Source, Term }

pub spec fn is_in_query(value: Value, select: Select) -> Bool {
  (any output in select.outputs { is_in_term(value, output.term) })
    or (any source in select.sources { is_in_source(value, source) })
    or (select.filter is some(filter) and is_in_term(value, filter))
    or (any key in select.group_keys { is_in_term(value, key) })
    or (select.having is some(having) and is_in_term(value, having))
    or (any key in select.order { is_in_term(value, key.term) })
    or (value is :integer(count) and (select.limit == count or select.offset == count))
}

spec fn is_in_source(value: Value, source: Source) -> Bool {
  (source.table is :derived(_, _) and source.query is some(query) and is_in_query(value, query))
    or (source.on is some(on) and is_in_term(value, on))
}

pub spec fn is_in_term(value: Value, term: Term) -> Bool {
  match term {
    :column(_) => false
    :value(supplied) => identical(value_of(supplied), value)
    :apply(_, operands) | :aggregate(_, operands) => any operand in operands {
      is_in_term(value, operand)
    }
    :subquery(select) | :exists(select) => is_in_query(value, select)
  }
}

pub proof fn outline_has_the_values(select: Select, paging: Paging, value: Value) {
  claim binds(outline_of(select, paging), value) == is_in_query(value, select)

  query_adds(Outline { marks: [], table_count: 0, paging }, select, [], false, value)
}
