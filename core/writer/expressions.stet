// Writes terms, with their operands and subqueries.
part of writer

fn Writer.term(edit self, term: Term, context: Context) {
  proved require is_valid_term(term, sources_of(@scope))
  claim succeeds == is_writable_term(term, @dialect)
  claim if succeeds {
    identical(@outline(), (old self).outline().with_term(term, @scope))
  }

  match term {
    :column(column) => @column(column)
    :value(supplied) => @draft.bind(supplied.value())
    :apply(operator, operands) | :aggregate(operator, operands) => {
      (wrappers, inside) = context.enter(term)
      @open(wrappers)
      if context.is_long_chain(operator, operands) {
        @long_chain(operator, operands, inside)
      } else {
        @apply(operator, operands, inside)
      }

      @close(wrappers)
    }
    :subquery(select) => @subquery(select, :value, context.in_subquery())
    :exists(select) => {
      @keyword(:exists)
      @subquery(select, :existence, context.in_subquery())
    }
  }
}

// This and the next two are inline so that a level of a deep expression takes one stack frame.
inline fn Writer.apply(
  edit self,
  operator: Operator,
  operands: [Term],
  context: Context,
  brackets: Brackets = no_brackets,
) {
  proved require every operand in operands { is_valid_term(operand, sources_of(@scope)) }
  claim succeeds == (every operand in operands { is_writable_term(operand, @dialect) })
  claim if succeeds {
    identical(@outline(), (old self).outline().with_terms(operands, @scope))
  }

  spelling = operator.spelling(operands, @dialect)
  @draft.add(:before(spelling))
  for at, operand in operands {
    invariant identical(@outline(), (old self).outline().with_terms(operands[..at], @scope))

    if at > 0 { @draft.add(:between(spelling)) }
    edges = brackets.edges_at(at)
    @open(edges.starting)
    if brackets.replacement_at(at) is some(wrapper) {
      @wrapped(operand, [wrapper], context)
    } else if spelling.is_enclosed {
      @term(operand, context)
    } else {
      @operand(operand, context)
    }

    @close(edges.ending)
  }

  @draft.add(:after(spelling))
}

inline fn Writer.operand(edit self, term: Term, context: Context) {
  proved require is_valid_term(term, sources_of(@scope))
  claim succeeds == is_writable_term(term, @dialect)
  claim if succeeds {
    identical(@outline(), (old self).outline().with_term(term, @scope))
  }

  needs_parentheses = match term {
    :apply(operator, operands) => not operator.spelling(operands, @dialect).is_enclosed
    :exists(_) => true
    :column(_) | :value(_) | :aggregate(_, _) | :subquery(_) => false
  }

  @wrapped(term, if needs_parentheses { [:parentheses] } else { [] }, context)
}

inline fn Writer.wrapped(edit self, term: Term, wrappers: [Wrapper], context: Context) {
  proved require is_valid_term(term, sources_of(@scope))
  claim succeeds == is_writable_term(term, @dialect)
  claim if succeeds {
    identical(@outline(), (old self).outline().with_term(term, @scope))
  }

  @open(wrappers)
  @term(term, context)
  @close(wrappers)
}

fn Writer.subquery(edit self, select: Select, role: Role, context: Context) {
  proved require is_valid(select, sources_of(@scope))
  claim succeeds == is_writable(select, role, @dialect)
  claim if succeeds {
    identical(@outline(), (old self).outline().with_query(select, @scope, role == :derived_table))
  }

  wrappers = context.around_subquery(select)
  @keyword(:open)
  @open(wrappers)
  @select(select, role, context)
  @close(wrappers)
  @keyword(:close)
}
