// Follows the outline, one clause at a time.
part of value_rules

// Whether `after` binds the value just when `before` did, or `is_added`.
spec fn adds(before: Outline, after: Outline, value: Value, is_added: Bool) -> Bool {
  after.dialect == before.dialect
    and binds(after.marks, value) == (binds(before.marks, value) or is_added)
}

proof fn query_adds(start: Outline, select: Select, outer: [Use], is_table: Bool, value: Value) {
  claim adds(start, start.with_query(select, outer, is_table), value, is_in_query(value, select))

  scope = outer + uses_of(select.sources, start.table_count)
  numbered = Outline { ..start, table_count: start.table_count + select.sources.size }
  select_list_adds(numbered, select, scope, is_table, value)
  selected = numbered.with_select_list(select, scope, is_table)
  sources_add(selected, select.sources, outer, start.table_count, value)
  joined = selected.with_sources(select.sources, outer, start.table_count)
  filter_adds(joined, select, scope, value)
  filtered = joined.with_filter(select, scope)
  group_keys_add(filtered, select.group_keys, select, scope, value)
  grouped = filtered.with_group_keys(select.group_keys, select, scope)
  if select.having is some(having) { term_adds(grouped, having, scope, value) }
  sorted_page_adds(grouped.with_condition(select.having, scope), select, scope, value)
}

spec fn is_in_outputs(value: Value, select: Select) -> Bool {
  any output in select.outputs { is_in_term(value, output.term) }
}

spec fn is_in_order(value: Value, select: Select) -> Bool {
  any key in select.order { is_in_term(value, key.term) }
}

proof fn select_list_adds(
  start: Outline,
  select: Select,
  scope: [Use],
  is_table: Bool,
  value: Value,
) {
  spec has_layer = outline.is_layered(select, start.dialect) or outline.is_reversed(select)
  claim adds(
    start,
    start.with_select_list(select, scope, is_table),
    value,
    is_in_outputs(value, select)
      or ((has_layer or select.is_counted) and is_in_order(value, select)),
  )

  layer_outputs_add(start, select.outputs, is_table, value)
  opened = if has_layer { start.with_layer_outputs(select.outputs, is_table) } else { start }
  outputs_add(opened, select.outputs, scope, has_layer or is_table, value)
  unselected_keys_add(
    opened.with_outputs(select.outputs, scope, has_layer or is_table),
    select.order,
    select,
    scope,
    value,
  )
}

proof fn layer_outputs_add(start: Outline, outputs: [Output], is_table: Bool, value: Value) {
  claim adds(start, start.with_layer_outputs(outputs, is_table), value, false)

  if outputs.size > 0 {
    layer_outputs_add(start, outputs[..outputs.size - 1], is_table, value)
  }
}

proof fn unselected_keys_add(
  start: Outline,
  keys: [SortKey],
  select: Select,
  scope: [Use],
  value: Value,
) {
  require if is_in_outputs(value, select) { binds(start.marks, value) }
  claim adds(start, start.with_unselected_keys(keys, select, scope), value, any key in keys {
    is_in_term(value, key.term)
  })

  if keys.last() is some(key) {
    earlier = keys[..keys.size - 1]
    unselected_keys_add(start, earlier, select, scope, value)
    term_adds(start.with_unselected_keys(earlier, select, scope), key.term, scope, value)
  }
}

proof fn filter_adds(start: Outline, select: Select, scope: [Use], value: Value) {
  spec is_tested = not select.is_counted and not outline.is_layered(select, start.dialect)
  claim adds(
    start,
    start.with_filter(select, scope),
    value,
    (select.filter is some(filter) and is_in_term(value, filter))
      or (is_tested and is_in_position(value, select)),
  )

  if select.filter is some(filter) { term_adds(start, filter, scope, value) }
  position_has_the_values(select, scope, false, start.dialect, value)
}

proof fn sorted_page_adds(start: Outline, select: Select, scope: [Use], value: Value) {
  require if is_in_outputs(value, select) { binds(start.marks, value) }

  spec is_in_layer = outline.is_layered(select, start.dialect)
  claim adds(
    start,
    start.with_sorted_page(select, scope),
    value,
    not select.is_counted
      and ((if is_in_layer { is_in_position(value, select) } else { is_in_order(value, select) })
        or (value is :integer(count) and (select.limit == count or select.offset == count))),
  )

  position_has_the_values(select, scope, true, start.dialect, value)
  bounds = bounds_in(select)
  tested = if is_in_layer and bounds.size > 0 {
    start.with_marks(outline.marks_of_position(bounds, select, scope, true, start.dialect))
  } else {
    start
  }

  order_adds(tested, select.order, select, scope, is_in_layer, value)
  sorted = tested.with_order(select.order, select, scope, is_in_layer)
  paged = sorted.with_page(select.limit, select.offset)
  prove adds(
    sorted,
    paged,
    value,
    value is :integer(count) and (select.limit == count or select.offset == count),
  )
  order_adds(paged, select.order, select, scope, true, value)
}

proof fn outputs_add(
  start: Outline,
  outputs: [Output],
  scope: [Use],
  is_table: Bool,
  value: Value,
) {
  claim adds(start, start.with_outputs(outputs, scope, is_table), value, any output in outputs {
    is_in_term(value, output.term)
  })

  if outputs.last() is some(output) {
    earlier = outputs[..outputs.size - 1]
    outputs_add(start, earlier, scope, is_table, value)
    term_adds(start.with_outputs(earlier, scope, is_table), output.term, scope, value)
  }
}

proof fn sources_add(
  start: Outline,
  sources: [Source],
  outer: [Use],
  table_count: Int,
  value: Value,
) {
  claim adds(start, start.with_sources(sources, outer, table_count), value, any source in sources {
    is_in_source(value, source)
  })

  if sources.last() is some(source) {
    earlier = sources[..sources.size - 1]
    sources_add(start, earlier, outer, table_count, value)
    joined = start.with_sources(earlier, outer, table_count)
    if source.query is some(query) { query_adds(joined, query, outer, true, value) }
    named = joined.with_table(source, outer).with_marks([:table_alias(table_count + sources.size)])
    if source.on is some(on) {
      term_adds(named, on, outer + uses_of(sources, table_count), value)
    }
  }
}

proof fn group_keys_add(start: Outline, keys: [Term], select: Select, scope: [Use], value: Value) {
  require if any output in select.outputs { is_in_term(value, output.term) } {
    binds(start.marks, value)
  }

  claim adds(start, start.with_group_keys(keys, select, scope), value, any key in keys {
    is_in_term(value, key)
  })

  if keys.last() is some(key) {
    earlier = keys[..keys.size - 1]
    group_keys_add(start, earlier, select, scope, value)
    term_adds(start.with_group_keys(earlier, select, scope), key, scope, value)
  }
}

proof fn order_adds(
  start: Outline,
  keys: [SortKey],
  select: Select,
  scope: [Use],
  is_in_layer: Bool,
  value: Value,
) {
  require if any output in select.outputs { is_in_term(value, output.term) } {
    binds(start.marks, value)
  }

  claim adds(
    start,
    start.with_order(keys, select, scope, is_in_layer),
    value,
    not is_in_layer and any key in keys { is_in_term(value, key.term) },
  )

  if keys.last() is some(key) {
    earlier = keys[..keys.size - 1]
    order_adds(start, earlier, select, scope, is_in_layer, value)
    sorted = start.with_order(earlier, select, scope, is_in_layer)
    term_adds(sorted, key.term, scope, value)
    term_adds(sorted.with_term(key.term, scope), key.term, scope, value)
  }
}

proof fn term_adds(start: Outline, term: Term, scope: [Use], value: Value) {
  claim adds(start, start.with_term(term, scope), value, is_in_term(value, term))

  if term is :apply(_, operands) | :aggregate(_, operands) {
    terms_add(start, operands, scope, value)
  }

  if term is :subquery(select) | :exists(select) { query_adds(start, select, scope, false, value) }
}

proof fn terms_add(start: Outline, terms: [Term], scope: [Use], value: Value) {
  claim adds(start, start.with_terms(terms, scope), value, any term in terms {
    is_in_term(value, term)
  })

  if terms.last() is some(term) {
    earlier = terms[..terms.size - 1]
    terms_add(start, earlier, scope, value)
    term_adds(start.with_terms(earlier, scope), term, scope, value)
  }
}
