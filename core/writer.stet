// Writes a query that has passed its checks, and invents its aliases.
import ./dialect { Dialect }
import ./draft { Draft, Statement }
import ./syntax { Select, TableId, Term }
import ./words { Keyword }

type Writer { draft: Draft }

pub fn write(select: Select, dialect: Dialect) -> Statement {
  var writer = Writer { draft: Draft() }
  writer.select(select)
  writer.draft.finish(dialect)
}

fn Writer.select(edit self, select: Select) {
  for at, output in select.outputs {
    @keyword(if at == 0 { :select } else { :comma })
    @term(output.term)
    if output.name is some(name) {
      @keyword(:named)
      @draft.add(:quoted(name))
    }
  }

  @keyword(:from)
  @table(select.from)
  @condition(:where, select.filter)
}

fn Writer.table(edit self, table: TableId) {
  if table.schema is some(schema) {
    @draft.add(:quoted(schema))
    @keyword(:dot)
  }

  @draft.add(:quoted(table.name))
  @keyword(:named)
  @draft.add(:table_alias(1))
}

fn Writer.condition(edit self, keyword: Keyword, condition: Term?) {
  term = condition else return
  @keyword(keyword)
  @term(term)
}

fn Writer.term(edit self, term: Term) {
  match term {
    :column(column) => {
      @draft.add(:table_alias(1))
      @keyword(:dot)
      @draft.add(:quoted(column.name))
    }
    :value(value) => @draft.bind(value)
    :apply(operator, operands) => {
      @draft.add(:before(operator))
      for at, operand in operands {
        if at > 0 { @draft.add(:between(operator)) }
        @operand(operand)
      }

      @draft.add(:after(operator))
    }
  }
}

fn Writer.operand(edit self, term: Term) {
  needs_parentheses = term is :apply(operator, _) and not operator.is_enclosed
  if needs_parentheses { @keyword(:open) }
  @term(term)
  if needs_parentheses { @keyword(:close) }
}

fn Writer.keyword(edit self, keyword: Keyword) { @draft.add(:keyword(keyword)) }
