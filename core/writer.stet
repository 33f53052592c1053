// Writes a query that has passed its checks, and invents its aliases.
import ./dialect { Dialect }
import ./draft { Draft, Statement }
import ./grouping { is_grouped, outside_columns }
import ./problem { Problem }
import ./syntax { Column, Output, Select, Source, TableId, Term }
import ./words { Keyword, Operator, Word }

// `aliases` has the tables of the query that's being written, after those of the queries around it.
type Writer { dialect: Dialect, draft: Draft, aliases: List<Alias> = [], table_count: Int = 0 }

// Only a derived table has outputs.
type Alias { table: TableId, number: Int, outputs: List<Output> }

// What the rows of a query are for.
type Role = result | derived_table | value | existence

pub fn write(select: Select, dialect: Dialect) -> Statement fails Problem {
  claim if succeeds {
    last Draft.finish returned finished and identical(finished, result)
  }

  var writer = Writer { dialect, draft: Draft() }
  writer.select(select, :result)
  writer.draft.finish(dialect)
}

fn Writer.select(edit self, select: Select, role: Role) {
  // allow(deep-input): it goes no deeper than the query, which the checker has already walked.
  claim terminates

  if select.outputs.is_empty() and role != :existence { fail Problem.nothing_selected }
  if select.outputs.size > 1 and role == :value { fail Problem.subquery_too_wide }

  outer_count = @aliases.size
  for source in select.sources {
    @table_count += 1
    outputs: List<Output> = if source.query is some(query) { query.outputs } else { [] }
    @aliases.push(Alias { table: source.table, number: @table_count, outputs })
  }

  @outputs(select, role)
  for source in select.sources { @source(source) }
  @condition(:where, select.filter)
  @group_keys(select)
  @condition(:having, select.having)
  @order(select)
  @page(select.limit, select.offset)
  @aliases.truncate(outer_count)
}

fn Writer.subquery(edit self, select: Select, role: Role) {
  is_wrapped = @dialect.wraps_distinct_offset and select.is_distinct and select.offset is not none
  @keyword(:open)
  if is_wrapped {
    @keyword(:select_all_from)
    @keyword(:open)
  }

  @select(select, role)
  if is_wrapped { @keyword(:close) }
  @keyword(:close)
}

fn Writer.outputs(edit self, select: Select, role: Role) {
  @keyword(:select)
  if select.is_distinct { @keyword(:distinct) }

  // Only EXISTS allows this. SQLite won't group without a key unless an aggregate is selected.
  if select.outputs.is_empty() {
    if select.group_keys.is_empty() and is_grouped(select) {
      @draft.add(:before(:count_rows))
    } else {
      @keyword(:one)
    }
  }

  for at, output in select.outputs {
    if at > 0 { @keyword(:comma) }
    @term(output.term)
    if role == :derived_table {
      @keyword(:named)
      @draft.add(:column_alias(at + 1))
    } else if output.name is some(name) {
      @keyword(:named)
      @draft.add(:quoted(name))
    }
  }
}

fn Writer.source(edit self, source: Source) {
  if source.join == :full and not @dialect.has_full_join { fail Problem.no_full_join }
  @keyword(source.join.keyword)
  match source.table {
    :stored(schema, name, _) => {
      if schema is some(prefix) {
        @draft.add(:quoted(prefix))
        @keyword(:dot)
      }

      @draft.add(:quoted(name))
    }
    :derived(_) => @subquery(source.query else panic("a derived table has a query"), :derived_table)
  }

  @keyword(:named)
  number = @alias(source.table).number
  @draft.add(:table_alias(number))
  @condition(:on, source.on)
}

// An earlier alias for the same table would be one that isn't visible here, such as a later join's.
fn Writer.alias(self, table: TableId) -> read Alias {
  @aliases.last_where(alias => alias.table == table) else panic("the scope was checked")
}

fn Writer.column(edit self, column: Column) {
  alias = @alias(column.table)
  table: Word = :table_alias(alias.number)
  name: Word = match column.field {
    :named(name) => :quoted(name)
    :output(term) => {
      at = alias.outputs.find_where(output => output.term == term)
        else panic("the scope was checked")
      :column_alias(at + 1)
    }
  }

  @draft.add(table)
  @keyword(:dot)
  @draft.add(name)
}

fn Writer.condition(edit self, keyword: Keyword, condition: Term?) {
  term = condition else return
  @keyword(keyword)
  @term(term)
}

// The positions in the select list to write in place of a key, counting from 1. There are none if
// the key can just be written again.
fn positions(select: Select, key: Term) -> List<Int> {
  var found = List<Int>()

  // SQLite doesn't look in outer queries for the columns of a key.
  is_local = outside_columns(key).all(column => select.reads(column.table))
  if is_local and key.is_repeatable() { return found }

  for at, output in select.outputs {
    if output.term == key { found.push(at + 1) }
  }

  found
}

fn Writer.group_keys(edit self, select: Select) {
  for at, key in select.group_keys {
    @keyword(if at == 0 { :group_by } else { :comma })

    // To the database each selected copy is a different expression, so each has to be a key.
    copies = positions(select, key)
    if copies.is_empty() { @term(key) }
    for index, position in copies {
      if index > 0 { @keyword(:comma) }
      @draft.add(:output_position(position))
    }
  }
}

fn Writer.order(edit self, select: Select) {
  for at, key in select.order {
    // Rows that DISTINCT merges could disagree on such a key.
    if select.is_distinct and not select.selects(key.term) { fail Problem.sort_key_not_selected }

    @keyword(if at == 0 { :order_by } else { :comma })
    if positions(select, key.term) is [first, ..] {
      @draft.add(:output_position(first))
    } else {
      @term(key.term)
    }

    if key.direction == :descending { @keyword(:descending) }
  }
}

fn Writer.page(edit self, limit: Int?, offset: Int?) {
  match @dialect.paging {
    :limit_offset | :limit_required => {
      if limit is some(count) {
        @row_count(:limit, count)
      } else if offset is not none and @dialect.paging == :limit_required {
        @keyword(:limit_to_all)
      }

      if offset is some(count) { @row_count(:offset, count) }
    }
    :offset_fetch => {
      if offset is some(count) {
        @row_count(:offset, count)
        @keyword(:rows)
      }

      if limit is some(count) {
        @row_count(:fetch_next, count)
        @keyword(:rows_only)
      }
    }
  }
}

fn Writer.row_count(edit self, keyword: Keyword, count: Int) {
  // SQLite would take a negative limit to mean every row.
  if count < 0 { fail Problem.negative_row_count(count) }
  @keyword(keyword)
  @draft.bind(:integer(count))
}

fn Writer.term(edit self, term: Term) {
  match term {
    :column(column) => @column(column)
    :value(supplied) => @draft.bind(supplied.value())
    :apply(operator, operands) => @apply(@spelling(operator), operands)
    :aggregate(function, operands) => @apply(function, operands)
    :subquery(select) => @subquery(select, :value)
    :exists(select) => {
      @keyword(:exists)
      @subquery(select, :existence)
    }
  }
}

fn Writer.spelling(self, operator: Operator) -> Operator {
  if operator != :quotient { return operator }

  match @dialect.quotients {
    :slash => :divide
    :div_operator => :quotient
    :div_function => :quotient_call
  }
}

fn Writer.apply(edit self, operator: Operator, operands: [Term]) {
  @draft.add(:before(operator))
  for at, operand in operands {
    if at > 0 { @draft.add(:between(operator)) }
    if operator.is_enclosed { @term(operand) } else { @operand(operand) }
  }

  @draft.add(:after(operator))
}

fn Writer.operand(edit self, term: Term) {
  needs_parentheses = match term {
    :apply(operator, _) => not @spelling(operator).is_enclosed
    :exists(_) => true
    :column(_) | :value(_) | :aggregate(_, _) | :subquery(_) => false
  }

  if needs_parentheses { @keyword(:open) }
  @term(term)
  if needs_parentheses { @keyword(:close) }
}

fn Writer.keyword(edit self, keyword: Keyword) { @draft.add(:keyword(keyword)) }
