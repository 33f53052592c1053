// What a valid query also needs before it can be written. The writer's claims are written in
// these terms, which are never compiled and call none of the code that they judge.
import ./dialect { Dialect }
import ./position_rules { fits }
import ./syntax { Select, Source, Term }

// What the rows of a query are for.
pub type Role = result | derived_table | value | existence

pub spec fn is_writable(select: Select, role: Role, dialect: Dialect) -> Bool {
  (select.outputs.size > 0 or role == :existence)
    and (select.outputs.size <= 1 or role != :value)
    and (every output in select.outputs { is_writable_term(output.term, dialect) })
    and (every source in select.sources { is_writable_source(source, dialect) })
    and (if select.filter is some(filter) { is_writable_term(filter, dialect) } else { true })
    and (every key in select.group_keys { is_writable_term(key, dialect) })
    and (if select.having is some(having) { is_writable_term(having, dialect) } else { true })
    and (every key in select.order {
      is_writable_term(key.term, dialect) and can_sort_by(key.term, select)
    })
    and (if select.position is some(position) { fits(position, select.order) } else { true })
    and (select.limit else 0) >= 0
    and (select.offset else 0) >= 0
}

pub spec fn can_sort_by(key: Term, select: Select) -> Bool {
  not select.is_distinct or any output in select.outputs { output.term == key }
}

pub spec fn is_writable_source(source: Source, dialect: Dialect) -> Bool {
  (source.join != :full or dialect.has_full_join)
    and (if source.table is :derived(_, _) and source.query is some(query) {
      is_writable(query, :derived_table, dialect)
    } else {
      true
    })
    and (if source.on is some(on) { is_writable_term(on, dialect) } else { true })
}

pub spec fn is_writable_term(term: Term, dialect: Dialect) -> Bool {
  match term {
    :column(_) | :value(_) => true
    :apply(_, operands) | :aggregate(_, operands) => every operand in operands {
      is_writable_term(operand, dialect)
    }
    :subquery(select) => is_writable(select, :value, dialect)
    :exists(select) => is_writable(select, :existence, dialect)
  }
}
