// Which workarounds apply at one point in a statement. The writer hands a Context down to each part
// that it writes, and never changes one, so a workaround can't outlast the part that needs it.
import ../dialect { Dialect }
import ../syntax { Select, Source, Term }
import ./casting { needs_cast, sorts_by_fraction }
import ./shielding { may_be_unmatched, may_run_once }

pub type Context {
  dialect: Dialect,
  // Whether averages and divisions are cast to floats.
  is_casting: Bool = false,
  // Whether the query's columns may come out of an outer join as NULL.
  is_shielding: Bool = false,
}

pub fn Context.new(dialect: Dialect) -> Context { Context { dialect } }

pub fn Context.in_query(self, select: Select) -> Context {
  is_casting = @is_casting or (@dialect.casts_sorted_fractions and sorts_by_fraction(select))
  Context { ..self, is_casting }
}

pub fn Context.in_table(self, sources: [Source], at: Int) -> Context {
  require 0 <= at < sources.size

  is_shielding = @is_shielding or (@dialect.shields_subqueries and may_be_unmatched(sources, at))
  Context { ..self, is_shielding }
}

// Returns whether a term is cast, and the context for its parts.
pub fn Context.enter(self, term: Term) -> (Bool, Context) {
  is_cast = @is_casting and needs_cast(term)

  // What's added up stays exact. A subquery's own columns don't come out of the join.
  is_casting = @is_casting and not (is_cast and term is :aggregate(_, _))
  (is_cast, Context { ..self, is_casting, is_shielding: false })
}

pub fn Context.shields(self, output: Term) -> Bool { @is_shielding and may_run_once(output) }
