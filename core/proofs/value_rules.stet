// Follows the outline, one clause at a time.
part of value_rules

// Whether `after` binds the value just when `before` did, or `is_added`.
spec fn adds(before: Outline, after: Outline, value: Value, is_added: Bool) -> Bool {
  binds(after.marks, value) == (binds(before.marks, value) or is_added)
}

proof fn query_adds(start: Outline, select: Select, outer: [Use], is_table: Bool, value: Value) {
  claim adds(start, start.with_query(select, outer, is_table), value, is_in_query(value, select))

  scope = outer + uses_of(select.sources, start.table_count)
  numbered = Outline { ..start, table_count: start.table_count + select.sources.size }
  outputs_add(numbered, select.outputs, scope, is_table, value)
  selected = numbered.with_outputs(select.outputs, scope, is_table)
  sources_add(selected, select.sources, outer, start.table_count, value)
  joined = selected.with_sources(select.sources, outer, start.table_count)
  if select.filter is some(filter) { term_adds(joined, filter, scope, value) }
  filtered = joined.with_condition(select.filter, scope)
  group_keys_add(filtered, select.group_keys, select, scope, value)
  grouped = filtered.with_group_keys(select.group_keys, select, scope)
  if select.having is some(having) { term_adds(grouped, having, scope, value) }
  sort_keys_add(grouped.with_condition(select.having, scope), select.order, select, scope, value)
}

proof fn outputs_add(
  start: Outline,
  outputs: [Output],
  scope: [Use],
  is_table: Bool,
  value: Value,
) {
  claim adds(start, start.with_outputs(outputs, scope, is_table), value, any output in outputs {
    is_in_term(value, output.term)
  })

  if outputs.last() is some(output) {
    earlier = outputs[..outputs.size - 1]
    outputs_add(start, earlier, scope, is_table, value)
    term_adds(start.with_outputs(earlier, scope, is_table), output.term, scope, value)
  }
}

proof fn sources_add(
  start: Outline,
  sources: [Source],
  outer: [Use],
  table_count: Int,
  value: Value,
) {
  claim adds(start, start.with_sources(sources, outer, table_count), value, any source in sources {
    is_in_source(value, source)
  })

  if sources.last() is some(source) {
    earlier = sources[..sources.size - 1]
    sources_add(start, earlier, outer, table_count, value)
    joined = start.with_sources(earlier, outer, table_count)
    if source.query is some(query) { query_adds(joined, query, outer, true, value) }
    named = joined.with_table(source, outer).with_marks([:table_alias(table_count + sources.size)])
    if source.on is some(on) {
      term_adds(named, on, outer + uses_of(sources, table_count), value)
    }
  }
}

proof fn group_keys_add(start: Outline, keys: [Term], select: Select, scope: [Use], value: Value) {
  require if any output in select.outputs { is_in_term(value, output.term) } {
    binds(start.marks, value)
  }

  claim adds(start, start.with_group_keys(keys, select, scope), value, any key in keys {
    is_in_term(value, key)
  })

  if keys.last() is some(key) {
    earlier = keys[..keys.size - 1]
    group_keys_add(start, earlier, select, scope, value)
    term_adds(start.with_group_keys(earlier, select, scope), key, scope, value)
  }
}

proof fn sort_keys_add(
  start: Outline,
  keys: [SortKey],
  select: Select,
  scope: [Use],
  value: Value,
) {
  require if any output in select.outputs { is_in_term(value, output.term) } {
    binds(start.marks, value)
  }

  claim adds(start, start.with_sort_keys(keys, select, scope), value, any key in keys {
    is_in_term(value, key.term)
  })

  if keys.last() is some(key) {
    earlier = keys[..keys.size - 1]
    sort_keys_add(start, earlier, select, scope, value)
    term_adds(start.with_sort_keys(earlier, select, scope), key.term, scope, value)
  }
}

proof fn term_adds(start: Outline, term: Term, scope: [Use], value: Value) {
  claim adds(start, start.with_term(term, scope), value, is_in_term(value, term))

  if term is :apply(_, operands) | :aggregate(_, operands) {
    terms_add(start, operands, scope, value)
  }

  if term is :subquery(select) | :exists(select) { query_adds(start, select, scope, false, value) }
}

proof fn terms_add(start: Outline, terms: [Term], scope: [Use], value: Value) {
  claim adds(start, start.with_terms(terms, scope), value, any term in terms {
    is_in_term(value, term)
  })

  if terms.last() is some(term) {
    earlier = terms[..terms.size - 1]
    terms_add(start, earlier, scope, value)
    term_adds(start.with_terms(earlier, scope), term, scope, value)
  }
}
