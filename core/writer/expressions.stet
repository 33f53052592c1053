// Writes terms, with their operands and subqueries.
part of writer

fn Writer.term(edit self, term: Term, around: Context) {
  proved require is_valid_term(term, sources_of(@scope))
  claim succeeds == is_writable_term(term, @dialect)
  claim if succeeds {
    identical(@outline(), (old self).outline().with_term(term, @scope))
  }

  (is_cast, context) = around.enter(term)
  if is_cast { @keyword(:cast) }
  match term {
    :column(column) => @column(column)
    :value(supplied) => @draft.bind(supplied.value())
    :apply(:case, operands) if @dialect.flattens_long_chains and is_long_choice(term) => {
      @draft.add(:before(:case_else))
      @choices(operands, context)
      @draft.add(:after(:case_else))
    }
    :apply(operator, operands) | :aggregate(operator, operands) =>
      @apply(operator, operands, context)
    :subquery(select) => @subquery(select, :value, context)
    :exists(select) => {
      @keyword(:exists)
      @subquery(select, :existence, context)
    }
  }

  if is_cast { @keyword(:as_float) }
}

fn Writer.apply(edit self, operator: Operator, operands: [Term], context: Context) {
  proved require every operand in operands { is_valid_term(operand, sources_of(@scope)) }
  claim succeeds == (every operand in operands { is_writable_term(operand, @dialect) })
  claim if succeeds {
    identical(@outline(), (old self).outline().with_terms(operands, @scope))
  }

  spelling = operator.spelling(operands, @dialect)
  brackets = @brackets(operator, operands)
  @draft.add(:before(spelling))
  for at, operand in operands {
    invariant @keeps(old self)
    invariant identical(@outline(), (old self).outline().with_terms(operands[..at], @scope))

    if at > 0 { @draft.add(:between(spelling)) }
    @keywords(brackets.before(at))
    if spelling.is_enclosed { @term(operand, context) } else { @operand(operand, context) }
    @keywords(brackets.after(at))
  }

  @draft.add(:after(spelling))
}

fn Writer.brackets(self, operator: Operator, operands: [Term]) -> Brackets {
  if @dialect.flattens_long_chains { brackets_for(operator, operands) } else { no_brackets() }
}

fn Writer.operand(edit self, term: Term, context: Context) {
  proved require is_valid_term(term, sources_of(@scope))
  claim succeeds == is_writable_term(term, @dialect)
  claim if succeeds {
    identical(@outline(), (old self).outline().with_term(term, @scope))
  }

  needs_parentheses = match term {
    :apply(operator, operands) => not operator.spelling(operands, @dialect).is_enclosed
    :exists(_) => true
    :column(_) | :value(_) | :aggregate(_, _) | :subquery(_) => false
  }

  if needs_parentheses { @keyword(:open) }
  @term(term, context)
  if needs_parentheses { @keyword(:close) }
}

fn Writer.subquery(edit self, select: Select, role: Role, context: Context) {
  proved require is_valid(select, sources_of(@scope))
  claim succeeds == is_writable(select, role, @dialect)
  claim if succeeds {
    identical(@outline(), (old self).outline().with_query(select, @scope, role == :derived_table))
  }

  is_wrapped = @dialect.wraps_distinct_offset and select.is_distinct and select.offset is not none
  @keyword(:open)
  if is_wrapped {
    @keyword(:select_all_from)
    @keyword(:open)
  }

  @select(select, role, context)
  if is_wrapped { @keyword(:close) }
  @keyword(:close)
}

// Writes a choice's WHEN, and then carries on in the same CASE if its "otherwise" is a choice too.
fn Writer.choices(edit self, operands: [Term], context: Context) {
  proved require every operand in operands { is_valid_term(operand, sources_of(@scope)) }
  claim succeeds == (every operand in operands { is_writable_term(operand, @dialect) })
  claim if succeeds {
    identical(@outline(), (old self).outline().with_terms(operands, @scope))
  }

  for at, operand in operands {
    invariant @keeps(old self)
    invariant identical(@outline(), (old self).outline().with_terms(operands[..at], @scope))

    if operand is :apply(:case, rest) {
      @keyword(:space_before_when)
      @choices(rest, context)
    } else {
      if at > 0 { @draft.add(:between(:case_else)) }
      @term(operand, context)
    }
  }
}

// Writes a join's condition, and pins each part that uses none of these tables. See pinning.stet.
fn Writer.pinned_condition(edit self, term: Term, sources: [Source], context: Context) {
  proved require is_valid_term(term, sources_of(@scope))
  claim succeeds == is_writable_term(term, @dialect)
  claim if succeeds {
    identical(@outline(), (old self).outline().with_term(term, @scope))
  }

  @keyword(:on)
  :apply(:conjunction, parts) = term else {
    if is_constant(term, sources) { @pinned(term, context) } else { @term(term, context) }
    return
  }

  brackets = @brackets(:conjunction, parts)
  for at, part in parts {
    invariant identical(@outline(), (old self).outline().with_terms(parts[..at], @scope))

    if at > 0 { @draft.add(:between(:and_word)) }
    @keywords(brackets.before(at))
    if is_constant(part, sources) { @pinned(part, context) } else { @operand(part, context) }
    @keywords(brackets.after(at))
  }
}

fn Writer.pinned(edit self, term: Term, context: Context) {
  proved require is_valid_term(term, sources_of(@scope))
  claim succeeds == is_writable_term(term, @dialect)
  claim if succeeds {
    identical(@outline(), (old self).outline().with_term(term, @scope))
  }

  @keyword(:pin)
  @term(term, context)
  @keyword(:end_pin)
}
