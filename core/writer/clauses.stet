// Writes a query's clauses, in the order that they're here.
part of writer

fn Writer.outputs(edit self, select: Select, role: Role, context: Context) {
  proved require every output in select.outputs { is_valid_term(output.term, sources_of(@scope)) }
  claim succeeds == (every output in select.outputs { is_writable_term(output.term, @dialect) })
  claim if succeeds {
    identical(
      @outline(),
      (old self).outline().with_outputs(select.outputs, @scope, role == :derived_table),
    )
  }

  @keyword(:select)
  if select.is_distinct { @keyword(:distinct) }

  // Only EXISTS allows this.
  if select.outputs.is_empty() { @draft.add(stand_in_output(select)) }

  for at, output in select.outputs {
    invariant @keeps(old self)
    invariant identical(
      @outline(),
      (old self).outline().with_outputs(select.outputs[..at], @scope, role == :derived_table),
    )

    if at > 0 { @keyword(:comma) }
    @wrapped(output.term, context.around_output(select, at), context)
    if role == :derived_table {
      @keyword(:named)
      @draft.add(:column_alias(at + 1))
    } else if output.name is some(name) {
      @keyword(:named)
      @draft.add(:quoted(name))
    }
  }
}

fn Writer.sources(
  edit self,
  sources: [Source],
  outer: ProofOnly<List<Use>>,
  table_count: ProofOnly<Int>,
  context: Context,
) {
  proved require @scope == outer + uses_of(sources, table_count)
  proved require every at, source in sources {
    is_valid_source(source, sources_of(outer), sources_of(outer) + sources[..at])
  }

  claim succeeds == (every source in sources { is_writable_source(source, @dialect) })
  claim if succeeds {
    identical(@outline(), (old self).outline().with_sources(sources, outer, table_count))
  }

  for at, source in sources {
    invariant @keeps(old self)
    invariant identical(
      @outline(),
      (old self).outline().with_sources(sources[..at], outer, table_count),
    )

    if source.join == :full and not @dialect.has_full_join { fail Problem.no_full_join }
    @keyword(source.join.keyword)
    @scope = proof_only(outer)
    @table(source, context.in_table(sources, at))

    @scope = proof_only(outer + uses_of(sources[..=at], table_count))
    prove sources_of(@scope) == sources_of(outer) + sources[..at] + [source]
    prove is_found(@scope[outer.size + at], @aliases)
    @keyword(:named)
    number = @alias(source.table).number
    @draft.add(:table_alias(number))
    if source.on is some(on) and context.needs_pins(sources, at) {
      @pinned_condition(on, sources, context)
    } else {
      @condition(:on, source.on, context)
    }

    @scope = proof_only(old @scope)
  }
}

fn Writer.table(edit self, source: Source, context: Context) {
  proved require if source.query is some(query) { is_valid(query, sources_of(@scope)) }
  claim succeeds
    == (if source.table is :derived(_, _) and source.query is some(query) {
      is_writable(query, :derived_table, @dialect)
    } else {
      true
    })

  claim if succeeds {
    identical(@outline(), (old self).outline().with_table(source, @scope))
  }

  match source.table {
    :stored(schema, name, _) => {
      if schema is some(prefix) {
        @draft.add(:quoted(prefix))
        @keyword(:dot)
      }

      @draft.add(:quoted(name))
    }
    :derived(_, _) =>
      @subquery(source.query else panic("a derived table has a query"), :derived_table, context)
  }
}

fn Writer.condition(edit self, keyword: Keyword, condition: Term?, context: Context) {
  proved require if condition is some(term) { is_valid_term(term, sources_of(@scope)) }
  claim succeeds == if condition is some(term) { is_writable_term(term, @dialect) } else { true }
  claim if succeeds {
    identical(@outline(), (old self).outline().with_condition(condition, @scope))
  }

  term = condition else return
  @keyword(keyword)
  @term(term, context)
}

fn Writer.group_keys(edit self, select: Select, context: Context) {
  proved require every key in select.group_keys { is_valid_term(key, sources_of(@scope)) }
  proved require every output in select.outputs { is_writable_term(output.term, @dialect) }
  claim succeeds == (every key in select.group_keys { is_writable_term(key, @dialect) })
  claim if succeeds {
    identical(@outline(), (old self).outline().with_group_keys(select.group_keys, select, @scope))
  }

  for at, key in select.group_keys {
    invariant identical(
      @outline(),
      (old self).outline().with_group_keys(select.group_keys[..at], select, @scope),
    )

    @keyword(if at == 0 { :group_by } else { :comma })

    // To the database each selected copy is a different expression, so each has to be a key.
    copies = output_numbers(select, key)

    // A key that's named by its number was written as an output.
    prove if copies.size > 0 {
      select.outputs[copies[0] - 1].term == key and is_writable_term(key, @dialect)
    }

    if copies.is_empty() { @term(key, context) }
    spec before = @outline()
    for index, number in copies {
      invariant identical(
        @outline(),
        before.with_marks(copies[..index].map(each => Mark.output_number(each))),
      )

      if index > 0 { @keyword(:comma) }
      @draft.add(:output_number(number))
    }
  }
}

// The numbers of the outputs to write in place of a key, counting from 1. There are none if
// the key can just be written again.
fn output_numbers(select: Select, key: Term) -> List<Int> {
  claim result == output_numbers_of(key, select)

  var found = List<Int>()

  // SQLite doesn't look in outer queries for the columns of a key.
  is_local = outside_columns(key).all(column => select.reads(column.table))
  if is_local and key.is_repeatable() { return found }

  for at, output in select.outputs {
    if output.term == key { found.push(at + 1) }
  }

  found
}

fn Writer.order(edit self, select: Select, context: Context, is_layered: Bool, is_reversed: Bool) {
  proved require every key in select.order { is_valid_term(key.term, sources_of(@scope)) }
  proved require every output in select.outputs { is_writable_term(output.term, @dialect) }
  claim succeeds == (is_layered or has_writable_keys(select, @dialect))
  claim if succeeds {
    identical(@outline(), (old self).outline().with_order(select.order, select, @scope, is_layered))
  }

  for at, key in select.order {
    invariant @keeps(old self)
    invariant identical(
      @outline(),
      (old self).outline().with_order(select.order[..at], select, @scope, is_layered),
    )

    direction = if is_reversed { key.direction.reversed() } else { key.direction }
    nulls = if is_reversed { key.nulls?.reversed() } else { key.nulls }
    @keyword(if at == 0 { :order_by } else { :comma })
    if sorts_by_null_test(key, @dialect) {
      @keyword(:if_null)
      @key(select, at, context, is_layered)
      @keyword(if nulls == :nulls_first { :then_first } else { :then_last })
    }

    if not is_layered and output_numbers(select, key.term) is [first, ..] {
      @draft.add(:output_number(first))
    } else {
      @key(select, at, context, is_layered)
    }

    if direction == :descending { @keyword(:descending) }
    if @dialect.has_nulls_order {
      match nulls {
        some(:nulls_first) => @keyword(:nulls_first)
        some(:nulls_last) => @keyword(:nulls_last)
        some(:never_null) | none => {}
      }
    }
  }
}

fn Writer.limit_and_offset(edit self, limit: Int?, offset: Int?) {
  claim succeeds == ((limit else 0) >= 0 and (offset else 0) >= 0)
  claim if succeeds {
    identical(@outline(), (old self).outline().with_page(limit, offset))
  }

  match @dialect.paging {
    :limit_offset | :limit_required => {
      if limit is some(count) {
        @row_count(:limit, count)
      } else if offset is not none and @dialect.paging == :limit_required {
        @keyword(:limit_to_all)
      }

      if offset is some(count) { @row_count(:offset, count) }
    }
    :offset_fetch => {
      if offset is some(count) {
        @row_count(:offset, count)
        @keyword(:rows)
      }

      if limit is some(count) {
        @row_count(:fetch_next, count)
        @keyword(:rows_only)
      }
    }
  }
}

fn Writer.row_count(edit self, keyword: Keyword, count: Int) {
  claim succeeds == (count >= 0)
  claim if succeeds {
    identical(@outline(), (old self).outline().with_count(count))
  }

  check_row_count(count)
  @keyword(keyword)
  @draft.bind(:integer(count))
}

// SQLite would take a negative limit to mean every row.
fn check_row_count(count: Int) {
  if count < 0 { fail Problem.negative_row_count(count) }
}
