// Finds the columns that a term uses, through any subqueries.
import ./grouping_rules as rules
import ./syntax { Column, Select, Source, Term }

// The columns that a term uses, apart from those of its subqueries' own tables.
pub fn outside_columns(term: Term) -> List<Column> {
  claim identical(result, rules.free_columns(term))

  match term {
    :column(column) => [column]
    :value(_) => []
    :apply(_, operands) | :aggregate(_, operands) => all_columns(operands)
    :subquery(inner) | :exists(inner) => correlated_columns(inner)
  }
}

// The columns that a query uses from the queries around it.
fn correlated_columns(select: Select) -> List<Column> {
  claim identical(result, rules.free_in_query(select))

  used_columns(select).filter(column => not select.reads(column.table))
}

fn used_columns(select: Select) -> List<Column> {
  claim identical(result, rules.used_in_query(select))

  var used = List<Column>()
  for at, source in select.sources {
    invariant identical(used, select.sources[..at].flat_map(each => rules.free_in_source(each)))

    used.append(source_columns(source))
  }

  spec in_sources = used
  for at, output in select.outputs {
    invariant identical(
      used,
      in_sources + select.outputs[..at].flat_map(each => rules.free_columns(each.term)),
    )

    used.append(outside_columns(output.term))
  }

  used.append(condition_columns(select.filter))
  used.append(all_columns(select.group_keys))
  used.append(condition_columns(select.having))

  spec before_order = used
  for at, key in select.order {
    invariant identical(
      used,
      before_order + select.order[..at].flat_map(each => rules.free_columns(each.term)),
    )

    used.append(outside_columns(key.term))
  }

  used
}

fn all_columns(terms: [Term]) -> List<Column> {
  claim identical(result, terms.flat_map(term => rules.free_columns(term)))

  var columns = List<Column>()
  for term in terms { columns.append(outside_columns(term)) }

  columns
}

fn source_columns(source: Source) -> List<Column> {
  claim identical(result, rules.free_in_source(source))

  in_query: List<Column> = if source.query is some(query) { correlated_columns(query) } else { [] }
  in_query + condition_columns(source.on)
}

fn condition_columns(condition: Term?) -> List<Column> {
  claim identical(result, rules.free_in_condition(condition))

  if condition is some(term) { outside_columns(term) } else { [] }
}
