// Writes a chain that's too long for the database in a shallower form. This is the one workaround
// that takes more than a wrapper. See workarounds/chains.stet.
part of writer

fn Writer.long_chain(edit self, operator: Operator, operands: [Term], context: Context) {
  proved require every operand in operands { is_valid_term(operand, sources_of(@scope)) }
  claim succeeds == (every operand in operands { is_writable_term(operand, @dialect) })
  claim if succeeds {
    identical(@outline(), (old self).outline().with_terms(operands, @scope))
  }

  if operator != :case {
    return @apply(operator, operands, context, groups_for(operator, operands))
  }

  @draft.add(:before(:case_else))
  @choices(operands, context)
  @draft.add(:after(:case_else))
}

// Writes a choice's WHEN, and then carries on in the same CASE if its "otherwise" is a choice too.
fn Writer.choices(edit self, operands: [Term], context: Context) {
  proved require every operand in operands { is_valid_term(operand, sources_of(@scope)) }
  claim succeeds == (every operand in operands { is_writable_term(operand, @dialect) })
  claim if succeeds {
    identical(@outline(), (old self).outline().with_terms(operands, @scope))
  }

  for at, operand in operands {
    invariant @keeps(old self)
    invariant identical(@outline(), (old self).outline().with_terms(operands[..at], @scope))

    if operand is :apply(:case, rest) {
      @keyword(:space_before_when)
      @choices(rest, context)
    } else {
      if at > 0 { @draft.add(:between(:case_else)) }
      @term(operand, context)
    }
  }
}
