// Writes terms, with their operands and subqueries.
part of writer

fn Writer.term(edit self, term: Term) {
  proved require is_valid_term(term, sources_of(@scope))
  claim succeeds == is_writable_term(term, @dialect)
  claim if succeeds {
    identical(@outline(), (old self).outline().with_term(term, @scope))
  }

  is_cast = @is_casting and needs_cast(term)
  if is_cast { @keyword(:cast) }
  match term {
    :column(column) => @column(column)
    :value(supplied) => @draft.bind(supplied.value())
    :apply(:case, operands) if @dialect.flattens_long_chains and is_long_choice(term) => {
      @draft.add(:before(:case_else))
      @choices(operands)
      @draft.add(:after(:case_else))
    }
    :apply(operator, operands) => @apply(operator, operands)
    :aggregate(function, operands) => {
      // What's added up stays exact.
      was_casting = @is_casting
      @is_casting = was_casting and not is_cast
      @apply(function, operands)
      @is_casting = was_casting
    }
    :subquery(select) => @subquery(select, :value)
    :exists(select) => {
      @keyword(:exists)
      @subquery(select, :existence)
    }
  }

  if is_cast { @keyword(:as_float) }
}

fn Writer.apply(edit self, operator: Operator, operands: [Term]) {
  proved require every operand in operands { is_valid_term(operand, sources_of(@scope)) }
  claim succeeds == (every operand in operands { is_writable_term(operand, @dialect) })
  claim if succeeds {
    identical(@outline(), (old self).outline().with_terms(operands, @scope))
  }

  spelling = operator.spelling(operands, @dialect)
  brackets = @brackets(operator, operands)
  @draft.add(:before(spelling))
  for at, operand in operands {
    invariant @keeps(old self)
    invariant identical(@outline(), (old self).outline().with_terms(operands[..at], @scope))

    if at > 0 { @draft.add(:between(spelling)) }
    @keywords(brackets.before(at))
    if spelling.is_enclosed { @term(operand) } else { @operand(operand) }
    @keywords(brackets.after(at))
  }

  @draft.add(:after(spelling))
}

fn Writer.brackets(self, operator: Operator, operands: [Term]) -> Brackets {
  if @dialect.flattens_long_chains { brackets_for(operator, operands) } else { no_brackets() }
}

fn Writer.operand(edit self, term: Term) {
  proved require is_valid_term(term, sources_of(@scope))
  claim succeeds == is_writable_term(term, @dialect)
  claim if succeeds {
    identical(@outline(), (old self).outline().with_term(term, @scope))
  }

  needs_parentheses = match term {
    :apply(operator, operands) => not operator.spelling(operands, @dialect).is_enclosed
    :exists(_) => true
    :column(_) | :value(_) | :aggregate(_, _) | :subquery(_) => false
  }

  if needs_parentheses { @keyword(:open) }
  @term(term)
  if needs_parentheses { @keyword(:close) }
}

fn Writer.subquery(edit self, select: Select, role: Role) {
  proved require is_valid(select, sources_of(@scope))
  claim succeeds == is_writable(select, role, @dialect)
  claim if succeeds {
    identical(@outline(), (old self).outline().with_query(select, @scope, role == :derived_table))
  }

  is_wrapped = @dialect.wraps_distinct_offset and select.is_distinct and select.offset is not none
  @keyword(:open)
  if is_wrapped {
    @keyword(:select_all_from)
    @keyword(:open)
  }

  was_shielding = @is_shielding
  @is_shielding = was_shielding and role == :derived_table
  @select(select, role)
  @is_shielding = was_shielding
  if is_wrapped { @keyword(:close) }
  @keyword(:close)
}

// Writes a choice's WHEN, and then carries on in the same CASE if its "otherwise" is a choice too.
fn Writer.choices(edit self, operands: [Term]) {
  proved require every operand in operands { is_valid_term(operand, sources_of(@scope)) }
  claim succeeds == (every operand in operands { is_writable_term(operand, @dialect) })
  claim if succeeds {
    identical(@outline(), (old self).outline().with_terms(operands, @scope))
  }

  for at, operand in operands {
    invariant @keeps(old self)
    invariant identical(@outline(), (old self).outline().with_terms(operands[..at], @scope))

    if operand is :apply(:case, rest) {
      @keyword(:space_before_when)
      @choices(rest)
    } else {
      if at > 0 { @draft.add(:between(:case_else)) }
      @term(operand)
    }
  }
}

// Writes a join's condition, and pins each part that uses none of these tables. See pinning.stet.
fn Writer.pinned_condition(edit self, term: Term, sources: [Source]) {
  proved require is_valid_term(term, sources_of(@scope))
  claim succeeds == is_writable_term(term, @dialect)
  claim if succeeds {
    identical(@outline(), (old self).outline().with_term(term, @scope))
  }

  @keyword(:on)
  :apply(:conjunction, parts) = term else {
    if is_constant(term, sources) { @pinned(term) } else { @term(term) }
    return
  }

  brackets = @brackets(:conjunction, parts)
  for at, part in parts {
    invariant identical(@outline(), (old self).outline().with_terms(parts[..at], @scope))

    if at > 0 { @draft.add(:between(:and_word)) }
    @keywords(brackets.before(at))
    if is_constant(part, sources) { @pinned(part) } else { @operand(part) }
    @keywords(brackets.after(at))
  }
}

fn Writer.pinned(edit self, term: Term) {
  proved require is_valid_term(term, sources_of(@scope))
  claim succeeds == is_writable_term(term, @dialect)
  claim if succeeds {
    identical(@outline(), (old self).outline().with_term(term, @scope))
  }

  @keyword(:pin)
  @term(term)
  @keyword(:end_pin)
}
