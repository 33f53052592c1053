// The two workarounds that take more than a wrapper around one term or query.
part of writer

// Writes a chain in a shallower form. See workarounds/chains.stet.
fn Writer.long_chain(edit self, operator: Operator, operands: [Term], context: Context) {
  proved require every operand in operands { is_valid_term(operand, sources_of(@scope)) }
  claim succeeds == (every operand in operands { is_writable_term(operand, @dialect) })
  claim if succeeds {
    identical(@outline(), (old self).outline().with_terms(operands, @scope))
  }

  if operator != :case {
    return @apply(operator, operands, context, groups_for(operator, operands))
  }

  @draft.add(:before(:case_else))
  @choices(operands, context)
  @draft.add(:after(:case_else))
}

// Writes a choice's WHEN, and then carries on in the same CASE if its "otherwise" is a choice too.
fn Writer.choices(edit self, operands: [Term], context: Context) {
  proved require every operand in operands { is_valid_term(operand, sources_of(@scope)) }
  claim succeeds == (every operand in operands { is_writable_term(operand, @dialect) })
  claim if succeeds {
    identical(@outline(), (old self).outline().with_terms(operands, @scope))
  }

  for at, operand in operands {
    invariant @keeps(old self)
    invariant identical(@outline(), (old self).outline().with_terms(operands[..at], @scope))

    if operand is :apply(:case, rest) {
      @keyword(:space_before_when)
      @choices(rest, context)
    } else {
      if at > 0 { @draft.add(:between(:case_else)) }
      @term(operand, context)
    }
  }
}

// Writes a join's condition, and pins each constant part. See workarounds/pinning.stet.
fn Writer.pinned_condition(edit self, term: Term, sources: [Source], context: Context) {
  proved require is_valid_term(term, sources_of(@scope))
  claim succeeds == is_writable_term(term, @dialect)
  claim if succeeds {
    identical(@outline(), (old self).outline().with_term(term, @scope))
  }

  @keyword(:on)
  if term is :apply(:conjunction, parts) {
    is_long = context.is_long_chain(:conjunction, parts)
    var brackets = if is_long { groups_for(:conjunction, parts) } else { no_brackets }
    brackets.replace_parentheses(parts.map(part => pin_for(part, sources)))
    @apply(:conjunction, parts, context, brackets)
  } else if pin_for(term, sources) is some(pin) {
    @wrapped(term, [pin], context)
  } else {
    @term(term, context)
  }
}
