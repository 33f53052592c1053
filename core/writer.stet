// Writes a query that has passed its checks, and invents its aliases.
import ./columns { outside_columns }
import ./dialect { Dialect }
import ./draft { Draft, Mark, Statement, Value, has_value, marks_have_the_values, spell }
import ./grouping_rules { is_plain }
import ./layers { Layout, layer_column, layout_of, sorts_by_null_test }
import ./operators { Operator }
import ./outline {
  Outline, Use, outline_of, marks_of_column, marks_of_key, marks_of_parts, marks_of_position,
  plain_term_adds_its_columns, output_numbers_of, uses_of,
}
import ./position_rules { bounds_in, without_fixed_words }
import ./positions { Bound, bounds_of, test_of }
import ./problem { Problem }
import ./scope_rules { is_valid, is_valid_source, is_valid_term }
import ./syntax { Column, Output, Select, Source, TableId, Term }
import ./value_rules { is_in_query, outline_has_the_values }
import ./words { Keyword, Word }
import ./workarounds/casting { needs_cast, sorts_by_fraction }
import ./workarounds/chains { Brackets, brackets_for, is_long_choice, no_brackets }
import ./workarounds/one_group { is_implicitly_one_group }
import ./workarounds/pinning { is_constant, last_join_at_risk }
import ./workarounds/shielding { may_be_unmatched, may_run_once }
import ./writing_rules { Role, is_writable, is_writable_source, is_writable_term }

// `aliases` has the tables of the query that's being written, after those of the queries around it.
// `scope` has just those that are visible at this point.
type Writer {
  dialect: Dialect,
  draft: Draft,
  aliases: List<Alias> = [],
  table_count: Int = 0,
  // Whether averages and divisions are cast to floats at this point. See casting.stet.
  is_casting: Bool = false,
  // Whether the query's columns may come out of an outer join as NULL. See shielding.stet.
  is_shielding: Bool = false,
  scope: ProofOnly<List<Use>> = proof_only([]),
}
  claim every use in @scope { is_found(use, @aliases) }
  // No table of this query or of one around it, visible or not, has another's alias. So whichever
  // of them a database searches, it can't take a column for another use's.
  claim are_different(@aliases, @table_count)
  claim every method { @dialect == old @dialect and (fails or @keeps(old self)) }

spec fn Writer.keeps(self, before: Writer) -> Bool {
  @dialect == before.dialect
    and @aliases == before.aliases
    and @scope == before.scope
    and @table_count >= before.table_count
}

// Whether the last alias for this use's table is its own.
spec fn is_found(use: Use, aliases: [Alias]) -> Bool {
  aliases.find_last_where(alias => alias.table == use.source.table) is some(at)
    and aliases[at].number == use.number
}

spec fn are_different(aliases: [Alias], table_count: Int) -> Bool {
  every at, alias in aliases {
    alias.number <= table_count
      and every earlier in aliases[..at] { earlier.number != alias.number }
  }
}

spec fn sources_of(scope: [Use]) -> [Source] { scope.map(use => use.source) }

spec fn Writer.outline(self) -> Outline {
  Outline { marks: @draft.marks(), table_count: @table_count, dialect: @dialect }
}

spec fn is_layout_of(layout: Layout, select: Select, dialect: Dialect) -> Bool {
  layout.is_layered == outline.is_layered(select, dialect)
    and layout.is_reversed == outline.is_reversed(select)
}

spec fn has_plain_keys(select: Select, scope: [Use]) -> Bool {
  every key in select.order {
    is_plain(key.term) and is_valid_term(key.term, sources_of(scope))
  }
}

spec fn has_writable_keys(select: Select, dialect: Dialect) -> Bool {
  every key in select.order { is_writable_term(key.term, dialect) }
}

type Alias { table: TableId, number: Int }

// Whether the statement is this comment, and then the text and the values of a draft that has
// exactly these marks.
pub spec fn spells(statement: Statement, comment: [u8], marks: [Mark], dialect: Dialect) -> Bool {
  any draft: Draft {
    statement.text == comment + spell(draft.pieces, dialect).bytes
      and identical(statement.values, draft.values)
      and identical(draft.marks(), marks)
  }
}

pub fn write(select: Select, dialect: Dialect) -> Statement fails Problem {
  proved require is_valid(select, [])
  claim succeeds == is_writable(select, :result, dialect)
  claim if succeeds {
    last Draft.finish returned finished and identical(finished, result)
  }

  claim if succeeds { spells(result, [], outline_of(select, dialect), dialect) }
  claim if succeeds {
    every value: Value {
      has_value(result.values, value) == is_in_query(value, select)
    }
  }

  var writer = Writer { dialect, draft: Draft() }
  writer.select(select, :result)
  prove every value: Value {
    has_value(writer.draft.values, value) == is_in_query(value, select)
  } by {
    marks_have_the_values(writer.draft, value)
    outline_has_the_values(select, dialect, value)
  }

  writer.draft.finish(dialect)
}

fn Writer.select(edit self, select: Select, role: Role) {
  proved require is_valid(select, sources_of(@scope))
  claim succeeds == is_writable(select, role, @dialect)
  claim if succeeds {
    identical(@outline(), (old self).outline().with_query(select, @scope, role == :derived_table))
  }

  // allow(deep-input): it goes no deeper than the query, which the checker has already walked.
  claim terminates

  if select.outputs.is_empty() and role != :existence { fail Problem.nothing_selected }
  if select.outputs.size > 1 and role == :value { fail Problem.subquery_too_wide }

  bounds: List<Bound> = if select.position is some(position) {
    bounds_of(position, select.order)
  } else {
    []
  }

  layout = layout_of(select, @dialect)
  was_casting = @is_casting
  @is_casting = was_casting or (@dialect.casts_sorted_fractions and sorts_by_fraction(select))

  spec outer = @scope
  spec own = uses_of(select.sources, @table_count)
  outer_count = @aliases.size
  for at, source in select.sources {
    invariant @table_count == old @table_count + at
    invariant every use in outer + own[..at] { is_found(use, @aliases) }

    @table_count += 1
    @aliases.push(Alias { table: source.table, number: @table_count })
  }

  @scope = proof_only(outer + own)
  prove sources_of(@scope) == sources_of(outer) + select.sources
  @select_list(select, role, layout)
  @sources(select.sources, proof_only(outer), proof_only(old @table_count))
  @filter(select, bounds, layout)
  @group_keys(select)
  @condition(:having, select.having)

  // Rows that DISTINCT merges could disagree on such a key.
  if select.is_distinct and not select.order.all(key => select.selects(key.term)) {
    fail Problem.sort_key_not_selected
  }

  @sorted_page(select, bounds, layout)
  @is_casting = was_casting
  @aliases.truncate(outer_count)
  @scope = proof_only(outer)
}

fn Writer.subquery(edit self, select: Select, role: Role) {
  proved require is_valid(select, sources_of(@scope))
  claim succeeds == is_writable(select, role, @dialect)
  claim if succeeds {
    identical(@outline(), (old self).outline().with_query(select, @scope, role == :derived_table))
  }

  is_wrapped = @dialect.wraps_distinct_offset and select.is_distinct and select.offset is not none
  @keyword(:open)
  if is_wrapped {
    @keyword(:select_all_from)
    @keyword(:open)
  }

  was_shielding = @is_shielding
  @is_shielding = was_shielding and role == :derived_table
  @select(select, role)
  @is_shielding = was_shielding
  if is_wrapped { @keyword(:close) }
  @keyword(:close)
}

// Writes all that comes before the query's FROM, and opens its layers.
fn Writer.select_list(edit self, select: Select, role: Role, layout: Layout) {
  proved require is_layout_of(layout, select, @dialect)
  proved require every output in select.outputs { is_valid_term(output.term, sources_of(@scope)) }
  proved require every key in select.order { is_valid_term(key.term, sources_of(@scope)) }
  claim succeeds
    == ((every output in select.outputs { is_writable_term(output.term, @dialect) })
      and (if layout.is_layered or layout.is_reversed or select.is_counted {
        has_writable_keys(select, @dialect)
      }))

  claim if succeeds {
    identical(
      @outline(),
      (old self).outline().with_select_list(select, @scope, role == :derived_table),
    )
  }

  has_layer = layout.is_layered or layout.is_reversed
  if has_layer { @open_layer(select.outputs, role) }
  if layout.is_layered and layout.is_reversed {
    @keyword(:select_all_from)
    @keyword(:open)
  }

  @outputs(select, if has_layer { :derived_table } else { role })

  // A total selects the keys too, since an aggregate in one is enough to make the rows one group.
  if has_layer or select.is_counted { @unselected_keys(select) }
}

fn Writer.outputs(edit self, select: Select, role: Role) {
  proved require every output in select.outputs { is_valid_term(output.term, sources_of(@scope)) }
  claim succeeds == (every output in select.outputs { is_writable_term(output.term, @dialect) })
  claim if succeeds {
    identical(
      @outline(),
      (old self).outline().with_outputs(select.outputs, @scope, role == :derived_table),
    )
  }

  @keyword(:select)
  if select.is_distinct { @keyword(:distinct) }

  // Some databases won't group without a key unless an aggregate is selected, so one is added.
  lacks_aggregate = is_implicitly_one_group(select)

  // Only EXISTS allows this.
  if select.outputs.is_empty() {
    if lacks_aggregate { @draft.add(:before(:count_star)) } else { @keyword(:one) }
  }

  for at, output in select.outputs {
    invariant @keeps(old self)
    invariant identical(
      @outline(),
      (old self).outline().with_outputs(select.outputs[..at], @scope, role == :derived_table),
    )

    if at > 0 { @keyword(:comma) }
    is_wrapped = at == 0 and lacks_aggregate and @dialect.needs_selected_aggregate
    if is_wrapped { @keyword(:when_rows_counted) }
    is_shielded = @is_shielding and may_run_once(output.term)
    if is_shielded { @keyword(:shield) }
    @term(output.term)
    if is_shielded { @keyword(:end_shield) }
    if is_wrapped { @keyword(:end) }
    if role == :derived_table {
      @keyword(:named)
      @draft.add(:column_alias(at + 1))
    } else if output.name is some(name) {
      @keyword(:named)
      @draft.add(:quoted(name))
    }
  }
}

// Starts the SELECT around a layer, which passes on just what the query selects. See layers.stet.
fn Writer.open_layer(edit self, outputs: [Output], role: Role) {
  claim identical(
    @outline(),
    (old self).outline().with_layer_outputs(outputs, role == :derived_table),
  )

  @keyword(:select)
  if outputs.is_empty() { @keyword(:one) }
  for at, output in outputs {
    invariant identical(
      @outline(),
      (old self).outline().with_layer_outputs(outputs[..at], role == :derived_table),
    )

    if at > 0 { @keyword(:comma) }
    @keyword(:in_layer)
    @draft.add(:column_alias(at + 1))

    // A derived table's columns already have the names that they need.
    if role != :derived_table and result_name(output) is some(name) {
      @keyword(:named)
      @draft.add(name)
    }
  }

  @keyword(:from_layer)
}

// What the output's column is called without a layer, unless the database would invent a name.
fn result_name(output: Output) -> Word? {
  if output.name is some(name) { return :quoted(name) }
  :column(column) = output.term else return none
  match column.field {
    :named(name) => :quoted(name)
    :output(index, _) => :column_alias((try index) + 1)
  }
}

// Adds the sort keys that a layer lacks to its select list.
fn Writer.unselected_keys(edit self, select: Select) {
  proved require every key in select.order { is_valid_term(key.term, sources_of(@scope)) }
  proved require every output in select.outputs { is_writable_term(output.term, @dialect) }
  claim succeeds == has_writable_keys(select, @dialect)
  claim if succeeds {
    identical(@outline(), (old self).outline().with_unselected_keys(select.order, select, @scope))
  }

  for at, key in select.order {
    invariant @keeps(old self)
    invariant identical(
      @outline(),
      (old self).outline().with_unselected_keys(select.order[..at], select, @scope),
    )

    if select.selects(key.term) { continue }
    @keyword(:comma)
    @term(key.term)
    @keyword(:named)
    @draft.add(:column_alias(layer_column(select, at)))
  }
}

fn Writer.sources(
  edit self,
  sources: [Source],
  outer: ProofOnly<List<Use>>,
  table_count: ProofOnly<Int>,
) {
  proved require @scope == outer + uses_of(sources, table_count)
  proved require every at, source in sources {
    is_valid_source(source, sources_of(outer), sources_of(outer) + sources[..at])
  }

  claim succeeds == (every source in sources { is_writable_source(source, @dialect) })
  claim if succeeds {
    identical(@outline(), (old self).outline().with_sources(sources, outer, table_count))
  }

  last_pinned = if @dialect.pins_join_constants { last_join_at_risk(sources) } else { none }
  for at, source in sources {
    invariant @keeps(old self)
    invariant identical(
      @outline(),
      (old self).outline().with_sources(sources[..at], outer, table_count),
    )

    if source.join == :full and not @dialect.has_full_join { fail Problem.no_full_join }
    @keyword(source.join.keyword)
    @scope = proof_only(outer)
    was_shielding = @is_shielding
    @is_shielding = was_shielding or (@dialect.shields_subqueries and may_be_unmatched(sources, at))
    @table(source)
    @is_shielding = was_shielding

    @scope = proof_only(outer + uses_of(sources[..=at], table_count))
    prove sources_of(@scope) == sources_of(outer) + sources[..at] + [source]
    prove is_found(@scope[outer.size + at], @aliases)
    @keyword(:named)
    number = @alias(source.table).number
    @draft.add(:table_alias(number))

    // SQLite makes a left join an inner one, if a later inner join would drop its unmatched rows.
    needs_pins = source.join is :inner | :left and last_pinned is some(last) and at <= last
    if needs_pins and source.on is some(on) {
      @pinned_condition(on, sources)
    } else {
      @condition(:on, source.on)
    }

    @scope = proof_only(old @scope)
  }
}

fn Writer.table(edit self, source: Source) {
  proved require if source.query is some(query) { is_valid(query, sources_of(@scope)) }
  claim succeeds
    == (if source.table is :derived(_, _) and source.query is some(query) {
      is_writable(query, :derived_table, @dialect)
    } else {
      true
    })

  claim if succeeds {
    identical(@outline(), (old self).outline().with_table(source, @scope))
  }

  match source.table {
    :stored(schema, name, _) => {
      if schema is some(prefix) {
        @draft.add(:quoted(prefix))
        @keyword(:dot)
      }

      @draft.add(:quoted(name))
    }
    :derived(_, _) =>
      @subquery(source.query else panic("a derived table has a query"), :derived_table)
  }
}

// An earlier alias for the same table would be one that isn't visible here, such as a later join's.
fn Writer.alias(self, table: TableId) -> read Alias {
  @aliases.last_where(alias => alias.table == table) else panic("the scope was checked")
}

fn Writer.column(edit self, column: Column) {
  proved require is_valid_term(:column(column), sources_of(@scope))
  claim identical(@outline(), (old self).outline().with_marks(marks_of_column(column, @scope)))

  table: Word = :table_alias(@alias(column.table).number)
  name: Word = match column.field {
    :named(name) => :quoted(name)
    :output(index, _) => :column_alias((index else panic("the scope was checked")) + 1)
  }

  @draft.add(table)
  @keyword(:dot)
  @draft.add(name)
}

fn Writer.condition(edit self, keyword: Keyword, condition: Term?) {
  proved require if condition is some(term) { is_valid_term(term, sources_of(@scope)) }
  claim succeeds == if condition is some(term) { is_writable_term(term, @dialect) } else { true }
  claim if succeeds {
    identical(@outline(), (old self).outline().with_condition(condition, @scope))
  }

  term = condition else return
  @keyword(keyword)
  @term(term)
}

// Writes the query's WHERE, with the test for its position if that belongs there.
fn Writer.filter(edit self, select: Select, bounds: [Bound], layout: Layout) {
  proved require bounds == bounds_in(select) and is_layout_of(layout, select, @dialect)
  proved require if select.filter is some(filter) { is_valid_term(filter, sources_of(@scope)) }
  proved require every key in select.order { is_valid_term(key.term, sources_of(@scope)) }
  spec is_filter_writable = if select.filter is some(filter) {
    is_writable_term(filter, old @dialect)
  } else {
    true
  }

  claim if succeeds {
    is_filter_writable
  } else {
    not (is_filter_writable and has_writable_keys(select, @dialect))
  }

  claim if succeeds {
    identical(@outline(), (old self).outline().with_filter(select, @scope))
  }

  if bounds.is_empty() or layout.is_layered or select.is_counted {
    return @condition(:where, select.filter)
  }

  @keyword(:where)
  filter = select.filter else return @test(select, bounds, is_layered: false)
  @operand(filter)
  @draft.add(:between(:and_word))
  @keyword(:open)
  @test(select, bounds, is_layered: false)
  @keyword(:close)
}

// Writes the test that keeps the rows beyond these bounds.
fn Writer.test(edit self, select: Select, bounds: [Bound], is_layered: Bool) {
  proved require bounds.size > 0 and (is_layered or has_plain_keys(select, @scope))
  claim if is_layered or has_writable_keys(select, @dialect) { succeeds }
  claim if succeeds {
    identical(
      @outline(),
      (old self).outline()
        .with_marks(marks_of_position(bounds, select, @scope, is_layered, @dialect)),
    )
  }

  parts = test_of(bounds, @dialect.has_row_comparisons).parts()
  for at, part in parts {
    invariant @keeps(old self)
    invariant identical(
      @outline(),
      (old self).outline().with_marks(
        marks_of_parts(without_fixed_words(parts[..at]), bounds, select, @scope, is_layered)
      ),
    )

    match part {
      :word(word) => @draft.add(word)
      :key(key) => @key_operand(select, key, is_layered)
      :value(key) =>
        @draft.bind((bounds[key].value else panic("nothing is compared with NULL")).value())
    }
  }
}

// Writes a join's condition, and pins each part that uses none of these tables. See pinning.stet.
fn Writer.pinned_condition(edit self, term: Term, sources: [Source]) {
  proved require is_valid_term(term, sources_of(@scope))
  claim succeeds == is_writable_term(term, @dialect)
  claim if succeeds {
    identical(@outline(), (old self).outline().with_term(term, @scope))
  }

  @keyword(:on)
  :apply(:conjunction, parts) = term else {
    if is_constant(term, sources) { @pinned(term) } else { @term(term) }
    return
  }

  brackets = @brackets(:conjunction, parts)
  for at, part in parts {
    invariant identical(@outline(), (old self).outline().with_terms(parts[..at], @scope))

    if at > 0 { @draft.add(:between(:and_word)) }
    @keywords(brackets.before(at))
    if is_constant(part, sources) { @pinned(part) } else { @operand(part) }
    @keywords(brackets.after(at))
  }
}

fn Writer.pinned(edit self, term: Term) {
  proved require is_valid_term(term, sources_of(@scope))
  claim succeeds == is_writable_term(term, @dialect)
  claim if succeeds {
    identical(@outline(), (old self).outline().with_term(term, @scope))
  }

  @keyword(:pin)
  @term(term)
  @keyword(:end_pin)
}

// The numbers of the outputs to write in place of a key, counting from 1. There are none if
// the key can just be written again.
fn output_numbers(select: Select, key: Term) -> List<Int> {
  claim result == output_numbers_of(key, select)

  var found = List<Int>()

  // SQLite doesn't look in outer queries for the columns of a key.
  is_local = outside_columns(key).all(column => select.reads(column.table))
  if is_local and key.is_repeatable() { return found }

  for at, output in select.outputs {
    if output.term == key { found.push(at + 1) }
  }

  found
}

fn Writer.group_keys(edit self, select: Select) {
  proved require every key in select.group_keys { is_valid_term(key, sources_of(@scope)) }
  proved require every output in select.outputs { is_writable_term(output.term, @dialect) }
  claim succeeds == (every key in select.group_keys { is_writable_term(key, @dialect) })
  claim if succeeds {
    identical(@outline(), (old self).outline().with_group_keys(select.group_keys, select, @scope))
  }

  for at, key in select.group_keys {
    invariant identical(
      @outline(),
      (old self).outline().with_group_keys(select.group_keys[..at], select, @scope),
    )

    @keyword(if at == 0 { :group_by } else { :comma })

    // To the database each selected copy is a different expression, so each has to be a key.
    copies = output_numbers(select, key)

    // A key that's named by its number was written as an output.
    prove if copies.size > 0 {
      select.outputs[copies[0] - 1].term == key and is_writable_term(key, @dialect)
    }

    if copies.is_empty() { @term(key) }
    spec before = @outline()
    for index, number in copies {
      invariant identical(
        @outline(),
        before.with_marks(copies[..index].map(each => Mark.output_number(each))),
      )

      if index > 0 { @keyword(:comma) }
      @draft.add(:output_number(number))
    }
  }
}

// Writes all that follows the query's HAVING, and closes its layers.
fn Writer.sorted_page(edit self, select: Select, bounds: [Bound], layout: Layout) {
  proved require bounds == bounds_in(select) and is_layout_of(layout, select, @dialect)
  proved require every key in select.order { is_valid_term(key.term, sources_of(@scope)) }
  proved require every output in select.outputs { is_writable_term(output.term, @dialect) }
  claim succeeds
    == ((select.limit else 0) >= 0
      and (select.offset else 0) >= 0
      and (layout.is_layered or select.is_counted or has_writable_keys(select, @dialect)))
  claim if succeeds {
    identical(@outline(), (old self).outline().with_sorted_page(select, @scope))
  }

  if select.is_counted {
    check_row_count(select.limit else 0)
    check_row_count(select.offset else 0)
    return
  }

  if layout.is_layered {
    @keyword(:end_layer)
    if not bounds.is_empty() {
      @keyword(:where)
      @test(select, bounds, is_layered: true)
    }
  }

  @order(select, layout.is_layered, layout.is_reversed)
  @page(select.limit, select.offset)
  if layout.is_reversed {
    @keyword(:end_layer)
    @order(select, is_layered: true, is_reversed: false)
  }
}

fn Writer.order(edit self, select: Select, is_layered: Bool, is_reversed: Bool) {
  proved require every key in select.order { is_valid_term(key.term, sources_of(@scope)) }
  proved require every output in select.outputs { is_writable_term(output.term, @dialect) }
  claim succeeds == (is_layered or has_writable_keys(select, @dialect))
  claim if succeeds {
    identical(@outline(), (old self).outline().with_order(select.order, select, @scope, is_layered))
  }

  for at, key in select.order {
    invariant @keeps(old self)
    invariant identical(
      @outline(),
      (old self).outline().with_order(select.order[..at], select, @scope, is_layered),
    )

    direction = if is_reversed { key.direction.reversed() } else { key.direction }
    nulls = if is_reversed { key.nulls?.reversed() } else { key.nulls }
    @keyword(if at == 0 { :order_by } else { :comma })
    if sorts_by_null_test(key, @dialect) {
      @keyword(:if_null)
      @key(select, at, is_layered)
      @keyword(if nulls == :nulls_first { :then_first } else { :then_last })
    }

    if not is_layered and output_numbers(select, key.term) is [first, ..] {
      @draft.add(:output_number(first))
    } else {
      @key(select, at, is_layered)
    }

    if direction == :descending { @keyword(:descending) }
    if @dialect.has_nulls_order {
      match nulls {
        some(:nulls_first) => @keyword(:nulls_first)
        some(:nulls_last) => @keyword(:nulls_last)
        some(:never_null) | none => {}
      }
    }
  }
}

// Writes a sort key, or the layer's column that holds it.
fn Writer.key(edit self, select: Select, at: Int, is_layered: Bool) {
  proved require 0 <= at < select.order.size
  proved require is_layered or is_valid_term(select.order[at].term, sources_of(@scope))
  claim succeeds == (is_layered or is_writable_term(select.order[at].term, @dialect))
  claim if succeeds {
    identical(
      @outline(),
      (old self).outline().with_key(select.order[at].term, at, select, @scope, is_layered),
    )
  }

  if is_layered {
    @keyword(:in_layer)
    @draft.add(:column_alias(layer_column(select, at)))
  } else {
    @term(select.order[at].term)
  }
}

fn Writer.key_operand(edit self, select: Select, at: Int, is_layered: Bool) {
  proved require is_layered or has_plain_keys(select, @scope)
  claim if is_layered or has_writable_keys(select, @dialect) { succeeds }
  claim if succeeds {
    identical(
      @outline(),
      (old self).outline().with_marks(marks_of_key(at, select, @scope, is_layered)),
    )
  }

  key = select.order[at].term
  if is_layered { return @key(select, at, is_layered) }
  proof plain_term_adds_its_columns(@outline(), key, @scope)
  @operand(key)
}

fn Writer.page(edit self, limit: Int?, offset: Int?) {
  claim succeeds == ((limit else 0) >= 0 and (offset else 0) >= 0)
  claim if succeeds {
    identical(@outline(), (old self).outline().with_page(limit, offset))
  }

  match @dialect.paging {
    :limit_offset | :limit_required => {
      if limit is some(count) {
        @row_count(:limit, count)
      } else if offset is not none and @dialect.paging == :limit_required {
        @keyword(:limit_to_all)
      }

      if offset is some(count) { @row_count(:offset, count) }
    }
    :offset_fetch => {
      if offset is some(count) {
        @row_count(:offset, count)
        @keyword(:rows)
      }

      if limit is some(count) {
        @row_count(:fetch_next, count)
        @keyword(:rows_only)
      }
    }
  }
}

fn Writer.row_count(edit self, keyword: Keyword, count: Int) {
  claim succeeds == (count >= 0)
  claim if succeeds {
    identical(@outline(), (old self).outline().with_count(count))
  }

  check_row_count(count)
  @keyword(keyword)
  @draft.bind(:integer(count))
}

// SQLite would take a negative limit to mean every row.
fn check_row_count(count: Int) {
  if count < 0 { fail Problem.negative_row_count(count) }
}

fn Writer.term(edit self, term: Term) {
  proved require is_valid_term(term, sources_of(@scope))
  claim succeeds == is_writable_term(term, @dialect)
  claim if succeeds {
    identical(@outline(), (old self).outline().with_term(term, @scope))
  }

  is_cast = @is_casting and needs_cast(term)
  if is_cast { @keyword(:cast) }
  match term {
    :column(column) => @column(column)
    :value(supplied) => @draft.bind(supplied.value())
    :apply(:case, operands) if @dialect.flattens_long_chains and is_long_choice(term) => {
      @draft.add(:before(:case_else))
      @choices(operands)
      @draft.add(:after(:case_else))
    }
    :apply(operator, operands) => @apply(operator, operands)
    :aggregate(function, operands) => {
      // What's added up stays exact.
      was_casting = @is_casting
      @is_casting = was_casting and not is_cast
      @apply(function, operands)
      @is_casting = was_casting
    }
    :subquery(select) => @subquery(select, :value)
    :exists(select) => {
      @keyword(:exists)
      @subquery(select, :existence)
    }
  }

  if is_cast { @keyword(:as_float) }
}

fn Writer.apply(edit self, operator: Operator, operands: [Term]) {
  proved require every operand in operands { is_valid_term(operand, sources_of(@scope)) }
  claim succeeds == (every operand in operands { is_writable_term(operand, @dialect) })
  claim if succeeds {
    identical(@outline(), (old self).outline().with_terms(operands, @scope))
  }

  spelling = operator.spelling(operands, @dialect)
  brackets = @brackets(operator, operands)
  @draft.add(:before(spelling))
  for at, operand in operands {
    invariant @keeps(old self)
    invariant identical(@outline(), (old self).outline().with_terms(operands[..at], @scope))

    if at > 0 { @draft.add(:between(spelling)) }
    @keywords(brackets.before(at))
    if spelling.is_enclosed { @term(operand) } else { @operand(operand) }
    @keywords(brackets.after(at))
  }

  @draft.add(:after(spelling))
}

fn Writer.brackets(self, operator: Operator, operands: [Term]) -> Brackets {
  if @dialect.flattens_long_chains { brackets_for(operator, operands) } else { no_brackets() }
}

// Writes a choice's WHEN, and then carries on in the same CASE if its "otherwise" is a choice too.
fn Writer.choices(edit self, operands: [Term]) {
  proved require every operand in operands { is_valid_term(operand, sources_of(@scope)) }
  claim succeeds == (every operand in operands { is_writable_term(operand, @dialect) })
  claim if succeeds {
    identical(@outline(), (old self).outline().with_terms(operands, @scope))
  }

  for at, operand in operands {
    invariant @keeps(old self)
    invariant identical(@outline(), (old self).outline().with_terms(operands[..at], @scope))

    if operand is :apply(:case, rest) {
      @keyword(:space_before_when)
      @choices(rest)
    } else {
      if at > 0 { @draft.add(:between(:case_else)) }
      @term(operand)
    }
  }
}

fn Writer.operand(edit self, term: Term) {
  proved require is_valid_term(term, sources_of(@scope))
  claim succeeds == is_writable_term(term, @dialect)
  claim if succeeds {
    identical(@outline(), (old self).outline().with_term(term, @scope))
  }

  needs_parentheses = match term {
    :apply(operator, operands) => not operator.spelling(operands, @dialect).is_enclosed
    :exists(_) => true
    :column(_) | :value(_) | :aggregate(_, _) | :subquery(_) => false
  }

  if needs_parentheses { @keyword(:open) }
  @term(term)
  if needs_parentheses { @keyword(:close) }
}

fn Writer.keyword(edit self, keyword: Keyword) {
  claim identical(@outline(), (old self).outline())

  @draft.add(:keyword(keyword))
}

fn Writer.keywords(edit self, keywords: [Keyword]) {
  claim identical(@outline(), (old self).outline())

  for keyword in keywords { @keyword(keyword) }
}
