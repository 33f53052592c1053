// What it means for a whole query to be valid. The claims in checker.stet are written in these
// terms, which are never compiled and call none of the code that they judge.
import ./grouping_rules { is_well_grouped }
import ./syntax { Column, Select, Source, Term }

// `outer` has the tables that are visible from the queries around this one.
pub spec fn is_valid(select: Select, outer: [Source]) -> Bool {
  visible = outer + select.sources
  (every at, source in select.sources {
    is_valid_source(source, outer, outer + select.sources[..at])
  })
    and (every output in select.outputs { is_valid_term(output.term, visible) })
    and (if select.filter is some(filter) { is_valid_term(filter, visible) } else { true })
    and (every key in select.group_keys { is_valid_term(key, visible) })
    and (if select.having is some(having) { is_valid_term(having, visible) } else { true })
    and (every key in select.order { is_valid_term(key.term, visible) })
    and is_well_grouped(select)
}

// `earlier` has the outer tables, and those before this one in its FROM clause.
pub spec fn is_valid_source(source: Source, outer: [Source], earlier: [Source]) -> Bool {
  (every other in earlier { other.table != source.table })
    and (if source.query is some(query) { is_valid(query, outer) } else { true })
    and (if source.on is some(on) { is_valid_term(on, earlier + [source]) } else { true })
}

pub spec fn is_valid_term(term: Term, visible: [Source]) -> Bool {
  match term {
    :value(_) => true
    :column(column) => any source in visible { provides(source, column) }
    :apply(_, operands) | :aggregate(_, operands) => every operand in operands {
      is_valid_term(operand, visible)
    }
    :subquery(select) | :exists(select) => is_valid(select, visible)
  }
}

pub spec fn provides(source: Source, column: Column) -> Bool {
  source.table == column.table and match column.field {
    :named(_) => true
    :output(none, _) => false
    :output(some(index), _) => source.query is some(query) and query.outputs.get(index) is not none
  }
}
