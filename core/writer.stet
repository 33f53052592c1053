// Writes a query that has passed its checks. `Writer.select` is the place to start reading.

part writer/aliases
part writer/clauses
part writer/pages
part writer/expressions
part writer/workarounds

import ./columns { outside_columns }
import ./dialect { Dialect }
import ./draft { Draft, Mark, Statement, Value, has_value, marks_have_the_values, spell }
import ./grouping_rules { is_plain }
import ./layers { Layout, layer_column, layout_of, sorts_by_null_test }
import ./operators { Operator }
import ./outline {
  Outline, Use, outline_of, marks_of_column, marks_of_key, marks_of_parts, marks_of_position,
  plain_term_adds_its_columns, output_numbers_of, uses_of,
}
import ./position_rules { bounds_in, without_fixed_words }
import ./positions { Bound, bounds_of, test_of }
import ./problem { Problem }
import ./scope_rules { is_valid, is_valid_source, is_valid_term }
import ./syntax { Column, Output, Select, Source, TableId, Term }
import ./value_rules { is_in_query, outline_has_the_values }
import ./words { Keyword, Word, Wrapper }
import ./workarounds/brackets { Brackets, no_brackets }
import ./workarounds/chains { groups_for }
import ./workarounds/context { Context }
import ./workarounds/one_group { stand_in_output }
import ./workarounds/pinning { pin_for }
import ./writing_rules { Role, is_writable, is_writable_source, is_writable_term }

// `aliases` has the tables of the query that's being written, after those of the queries around it.
// `scope` has just those that are visible at this point.
type Writer {
  dialect: Dialect,
  draft: Draft,
  aliases: List<Alias> = [],
  table_count: Int = 0,
  scope: ProofOnly<List<Use>> = proof_only([]),
}
  claim every use in @scope { is_found(use, @aliases) }
  // No table of this query or of one around it, visible or not, has another's alias. So whichever
  // of them a database searches, it can't take a column for another use's.
  claim are_different(@aliases, @table_count)
  claim every method { @dialect == old @dialect and (fails or @keeps(old self)) }

spec fn Writer.keeps(self, before: Writer) -> Bool {
  @dialect == before.dialect
    and @aliases == before.aliases
    and @scope == before.scope
    and @table_count >= before.table_count
}

spec fn sources_of(scope: [Use]) -> [Source] { scope.map(use => use.source) }

spec fn Writer.outline(self) -> Outline {
  Outline { marks: @draft.marks(), table_count: @table_count, dialect: @dialect }
}

// Whether the statement is this comment, and then the text and the values of a draft that has
// exactly these marks.
pub spec fn spells(statement: Statement, comment: [u8], marks: [Mark], dialect: Dialect) -> Bool {
  any draft: Draft {
    statement.text == comment + spell(draft.pieces, dialect).bytes
      and identical(statement.values, draft.values)
      and identical(draft.marks(), marks)
  }
}

pub fn write(select: Select, dialect: Dialect) -> Statement fails Problem {
  proved require is_valid(select, [])
  claim succeeds == is_writable(select, :result, dialect)
  claim if succeeds {
    last Draft.finish returned finished and identical(finished, result)
  }

  claim if succeeds { spells(result, [], outline_of(select, dialect), dialect) }
  claim if succeeds {
    every value: Value {
      has_value(result.values, value) == is_in_query(value, select)
    }
  }

  var writer = Writer { dialect, draft: Draft() }
  writer.select(select, :result, Context(dialect))
  prove every value: Value {
    has_value(writer.draft.values, value) == is_in_query(value, select)
  } by {
    marks_have_the_values(writer.draft, value)
    outline_has_the_values(select, dialect, value)
  }

  writer.draft.finish(dialect)
}

fn Writer.select(edit self, select: Select, role: Role, around: Context) {
  proved require is_valid(select, sources_of(@scope))
  claim succeeds == is_writable(select, role, @dialect)
  claim if succeeds {
    identical(@outline(), (old self).outline().with_query(select, @scope, role == :derived_table))
  }

  // allow(deep-input): it goes no deeper than the query, which the checker has already walked.
  claim terminates

  if select.outputs.is_empty() and role != :existence { fail Problem.nothing_selected }
  if select.outputs.size > 1 and role == :value { fail Problem.subquery_too_wide }

  bounds: List<Bound> = if select.position is some(position) {
    bounds_of(position, select.order)
  } else {
    []
  }

  layout = layout_of(select, @dialect)
  context = around.in_query(select)

  spec outer = @scope
  outer_count = @aliases.size
  bring_into_scope(edit self, select.sources)
  prove sources_of(@scope) == sources_of(outer) + select.sources
  @select_list(select, role, layout, context)
  @sources(select.sources, proof_only(outer), proof_only(old @table_count), context)
  @filter(select, bounds, layout, context)
  @group_keys(select, context)
  @condition(:having, select.having, context)

  // Rows that DISTINCT merges could disagree on such a key.
  if select.is_distinct and not select.order.all(key => select.selects(key.term)) {
    fail Problem.sort_key_not_selected
  }

  @sorted_page(select, bounds, layout, context)
  @aliases.truncate(outer_count)
  @scope = proof_only(outer)
}

fn Writer.keyword(edit self, keyword: Keyword) {
  claim identical(@outline(), (old self).outline())

  @draft.add(:keyword(keyword))
}

// The outermost wrapper comes first, here and in `close`.
fn Writer.open(edit self, wrappers: [Wrapper]) {
  claim identical(@outline(), (old self).outline())

  for wrapper in wrappers { @draft.add(:opening(wrapper)) }
}

fn Writer.close(edit self, wrappers: [Wrapper]) {
  claim identical(@outline(), (old self).outline())

  for wrapper in reverse wrappers { @draft.add(:closing(wrapper)) }
}
