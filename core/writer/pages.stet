// Adds what a page or a total needs to the clauses: the test for its position, and any layers.
part of writer

// Writes all that comes before the query's FROM, and opens its layers.
fn Writer.select_list(edit self, select: Select, role: Role, layout: Layout, context: Context) {
  proved require is_layout_of(layout, select, @dialect)
  proved require every output in select.outputs { is_valid_term(output.term, sources_of(@scope)) }
  proved require every key in select.order { is_valid_term(key.term, sources_of(@scope)) }
  claim succeeds
    == ((every output in select.outputs { is_writable_term(output.term, @dialect) })
      and (if layout.is_layered or layout.is_reversed or select.is_counted {
        has_writable_keys(select, @dialect)
      }))

  claim if succeeds {
    identical(
      @outline(),
      (old self).outline().with_select_list(select, @scope, role == :derived_table),
    )
  }

  has_layer = layout.is_layered or layout.is_reversed
  if has_layer { @open_layer(select.outputs, role) }
  if layout.is_layered and layout.is_reversed {
    @keyword(:select_all_from)
    @keyword(:open)
  }

  @outputs(select, if has_layer { :derived_table } else { role }, context)

  // A total selects the keys too, since an aggregate in one is enough to make the rows one group.
  if has_layer or select.is_counted { @unselected_keys(select, context) }
}

// Starts the SELECT around a layer, which passes on just what the query selects. See layers.stet.
fn Writer.open_layer(edit self, outputs: [Output], role: Role) {
  claim identical(
    @outline(),
    (old self).outline().with_layer_outputs(outputs, role == :derived_table),
  )

  @keyword(:select)
  if outputs.is_empty() { @keyword(:one) }
  for at, output in outputs {
    invariant identical(
      @outline(),
      (old self).outline().with_layer_outputs(outputs[..at], role == :derived_table),
    )

    if at > 0 { @keyword(:comma) }
    @keyword(:in_layer)
    @draft.add(:column_alias(at + 1))

    // A derived table's columns already have the names that they need.
    if role != :derived_table and result_name(output) is some(name) {
      @keyword(:named)
      @draft.add(name)
    }
  }

  @keyword(:from_layer)
}

// What the output's column is called without a layer, unless the database would invent a name.
fn result_name(output: Output) -> Word? {
  if output.name is some(name) { return :quoted(name) }
  :column(column) = output.term else return none
  match column.field {
    :named(name) => :quoted(name)
    :output(index, _) => :column_alias((try index) + 1)
  }
}

// Adds the sort keys that a layer lacks to its select list.
fn Writer.unselected_keys(edit self, select: Select, context: Context) {
  proved require every key in select.order { is_valid_term(key.term, sources_of(@scope)) }
  proved require every output in select.outputs { is_writable_term(output.term, @dialect) }
  claim succeeds == has_writable_keys(select, @dialect)
  claim if succeeds {
    identical(@outline(), (old self).outline().with_unselected_keys(select.order, select, @scope))
  }

  for at, key in select.order {
    invariant @keeps(old self)
    invariant identical(
      @outline(),
      (old self).outline().with_unselected_keys(select.order[..at], select, @scope),
    )

    if select.selects(key.term) { continue }
    @keyword(:comma)
    @term(key.term, context)
    @keyword(:named)
    @draft.add(:column_alias(layer_column(select, at)))
  }
}

// Writes the query's WHERE, with the test for its position if that belongs there.
fn Writer.filter(edit self, select: Select, bounds: [Bound], layout: Layout, context: Context) {
  proved require bounds == bounds_in(select) and is_layout_of(layout, select, @dialect)
  proved require if select.filter is some(filter) { is_valid_term(filter, sources_of(@scope)) }
  proved require every key in select.order { is_valid_term(key.term, sources_of(@scope)) }
  spec is_filter_writable = if select.filter is some(filter) {
    is_writable_term(filter, old @dialect)
  } else {
    true
  }

  claim if succeeds {
    is_filter_writable
  } else {
    not (is_filter_writable and has_writable_keys(select, @dialect))
  }

  claim if succeeds {
    identical(@outline(), (old self).outline().with_filter(select, @scope))
  }

  if bounds.is_empty() or layout.is_layered or select.is_counted {
    return @condition(:where, select.filter, context)
  }

  @keyword(:where)
  filter = select.filter else return @test(select, bounds, context, is_layered: false)
  @operand(filter, context)
  @draft.add(:between(:and_word))
  @keyword(:open)
  @test(select, bounds, context, is_layered: false)
  @keyword(:close)
}

// Writes all that follows the query's HAVING, and closes its layers.
fn Writer.sorted_page(
  edit self,
  select: Select,
  bounds: [Bound],
  layout: Layout,
  context: Context,
) {
  proved require bounds == bounds_in(select) and is_layout_of(layout, select, @dialect)
  proved require every key in select.order { is_valid_term(key.term, sources_of(@scope)) }
  proved require every output in select.outputs { is_writable_term(output.term, @dialect) }
  claim succeeds
    == ((select.limit else 0) >= 0
      and (select.offset else 0) >= 0
      and (layout.is_layered or select.is_counted or has_writable_keys(select, @dialect)))
  claim if succeeds {
    identical(@outline(), (old self).outline().with_sorted_page(select, @scope))
  }

  if select.is_counted {
    check_row_count(select.limit else 0)
    check_row_count(select.offset else 0)
    return
  }

  if layout.is_layered {
    @keyword(:end_layer)
    if not bounds.is_empty() {
      @keyword(:where)
      @test(select, bounds, context, is_layered: true)
    }
  }

  @order(select, context, layout.is_layered, layout.is_reversed)
  @limit_and_offset(select.limit, select.offset)
  if layout.is_reversed {
    @keyword(:end_layer)
    @order(select, context, is_layered: true, is_reversed: false)
  }
}

// Writes the test that keeps the rows beyond these bounds.
fn Writer.test(edit self, select: Select, bounds: [Bound], context: Context, is_layered: Bool) {
  proved require bounds.size > 0 and (is_layered or has_plain_keys(select, @scope))
  claim if is_layered or has_writable_keys(select, @dialect) { succeeds }
  claim if succeeds {
    identical(
      @outline(),
      (old self).outline()
        .with_marks(marks_of_position(bounds, select, @scope, is_layered, @dialect)),
    )
  }

  parts = test_of(bounds, @dialect.has_row_comparisons).parts()
  for at, part in parts {
    invariant @keeps(old self)
    invariant identical(
      @outline(),
      (old self).outline().with_marks(
        marks_of_parts(without_fixed_words(parts[..at]), bounds, select, @scope, is_layered)
      ),
    )

    match part {
      :word(word) => @draft.add(word)
      :key(key) => @key_operand(select, key, context, is_layered)
      :value(key) =>
        @draft.bind((bounds[key].value else panic("nothing is compared with NULL")).value())
    }
  }
}

// Writes a sort key, or the layer's column that holds it.
fn Writer.key(edit self, select: Select, at: Int, context: Context, is_layered: Bool) {
  proved require 0 <= at < select.order.size
  proved require is_layered or is_valid_term(select.order[at].term, sources_of(@scope))
  claim succeeds == (is_layered or is_writable_term(select.order[at].term, @dialect))
  claim if succeeds {
    identical(
      @outline(),
      (old self).outline().with_key(select.order[at].term, at, select, @scope, is_layered),
    )
  }

  if is_layered {
    @keyword(:in_layer)
    @draft.add(:column_alias(layer_column(select, at)))
  } else {
    @term(select.order[at].term, context)
  }
}

fn Writer.key_operand(edit self, select: Select, at: Int, context: Context, is_layered: Bool) {
  proved require is_layered or has_plain_keys(select, @scope)
  claim if is_layered or has_writable_keys(select, @dialect) { succeeds }
  claim if succeeds {
    identical(
      @outline(),
      (old self).outline().with_marks(marks_of_key(at, select, @scope, is_layered)),
    )
  }

  key = select.order[at].term
  if is_layered { return @key(select, at, context, is_layered) }
  proof plain_term_adds_its_columns(@outline(), key, @scope)
  @operand(key, context)
}

spec fn is_layout_of(layout: Layout, select: Select, dialect: Dialect) -> Bool {
  layout.is_layered == outline.is_layered(select, dialect)
    and layout.is_reversed == outline.is_reversed(select)
}

spec fn has_plain_keys(select: Select, scope: [Use]) -> Bool {
  every key in select.order {
    is_plain(key.term) and is_valid_term(key.term, sources_of(scope))
  }
}

spec fn has_writable_keys(select: Select, dialect: Dialect) -> Bool {
  every key in select.order { is_writable_term(key.term, dialect) }
}
