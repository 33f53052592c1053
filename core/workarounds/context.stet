// Which workarounds apply at one point in a statement. The writer hands a Context down to each part
// that it writes, and never changes one, so a workaround can't outlast the part that needs it. It
// asks the Context what to put around a part, and for a dialect with no faults that's nothing. Each
// of the other files here explains one fault, and finds the queries that would meet it.
import ../dialect { Dialect }
import ../operators { Operator }
import ../syntax { Select, Source, Term }
import ../words { Wrapper }
import ./casting { needs_cast, sorts_by_fraction }
import ./chains { is_too_long }
import ./distinct_offset { has_distinct_offset }
import ./one_group { is_implicitly_one_group }
import ./pinning { is_at_risk }
import ./shielding { may_be_unmatched, may_run_once }

pub type Context {
  dialect: Dialect,
  // Whether averages and divisions are cast to floats.
  is_casting: Bool = false,
  // Whether the query's columns may come out of an outer join as NULL.
  is_shielding: Bool = false,
}

pub fn Context.new(dialect: Dialect) -> Context { Context { dialect } }

pub fn Context.in_query(self, select: Select) -> Context {
  is_casting = @is_casting or (@dialect.casts_sorted_fractions and sorts_by_fraction(select))
  Context { ..self, is_casting }
}

pub fn Context.in_table(self, sources: [Source], at: Int) -> Context {
  require 0 <= at < sources.size

  if sources[at].table is :stored(_, _, _) { return self }
  is_shielding = @is_shielding or (@dialect.shields_subqueries and may_be_unmatched(sources, at))
  Context { ..self, is_shielding }
}

// A subquery's own columns don't come out of any join around it.
pub fn Context.in_subquery(self) -> Context { Context { ..self, is_shielding: false } }

// Returns what goes around a calculation or an aggregate, and the context for its operands.
pub fn Context.enter(self, term: Term) -> ([Wrapper], Context) {
  if not (@is_casting and needs_cast(term)) { return ([], self) }

  // What's added up stays exact.
  ([:cast_to_float], Context { ..self, is_casting: term is not :aggregate(_, _) })
}

pub fn Context.around_output(self, select: Select, at: Int) -> List<Wrapper> {
  require 0 <= at < select.outputs.size

  var wrappers = List<Wrapper>()
  if @dialect.needs_selected_aggregate and at == 0 and is_implicitly_one_group(select) {
    wrappers.push(:when_rows_counted)
  }

  if @is_shielding and may_run_once(select.outputs[at].term) { wrappers.push(:coalesce_with_null) }
  wrappers
}

pub fn Context.around_subquery(self, select: Select) -> [Wrapper] {
  if @dialect.wraps_distinct_offset and has_distinct_offset(select) {
    [:select_all_from]
  } else {
    []
  }
}

pub fn Context.is_long_chain(self, operator: Operator, operands: [Term]) -> Bool {
  @dialect.flattens_long_chains and is_too_long(operator, operands)
}

pub fn Context.needs_pins(self, sources: [Source], at: Int) -> Bool {
  require 0 <= at < sources.size

  @dialect.pins_join_constants and is_at_risk(sources, at)
}
