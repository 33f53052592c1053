// Builds SELECT statements from typed columns, joins and subqueries. Declare each `Table` and its
// columns once, start a query with `Query.from`, and finish it with `render`.

pub module

part api/tables
part api/expressions
part api/conditions
part api/calculations
part api/aggregates
part api/queries
part api/subqueries
part api/pages

import ./core/checker { check_query }
import ./core/dialect
import ./core/draft
import ./core/fingerprint { fingerprint_of }
import ./core/name { Name }
import ./core/operators { Operator }
import ./core/outline { outline_of }
import ./core/problem
import ./core/scope_rules
import ./core/supplied { Supplied, value_of }
import ./core/syntax {
  Column, Entry, Join, Output, Position, Select, Side, SortKey, Source, TableId, Term, connect,
  is_always_false, membership, parts_of,
}
import ./core/tag { Tag, no_tag }
import ./core/tag_rules
import ./core/value_rules
import ./core/writer { spells, write }
import ./core/writing_rules

// How a database's SQL is spelled. Start from one of the three below to describe another.
pub type Dialect = dialect.Dialect
pub type Placeholders = dialect.Placeholders
pub type Quotes = dialect.Quotes
pub type Paging = dialect.Paging
pub type Quotients = dialect.Quotients
pub type Divisions = dialect.Divisions

pub const postgres: Dialect = dialect.postgres
pub const sqlite: Dialect = dialect.sqlite
pub const mysql: Dialect = dialect.mysql

// SQL text, and the values to bind to its placeholders, in order.
pub type Statement = draft.Statement
pub type Value = draft.Value

pub type Direction = syntax.Direction
pub type Nulls = syntax.Nulls

// Why `render` refused a query.
pub type Problem = problem.Problem

// Checks the query, and returns its SQL text with the values to bind.
pub fn Query.render(self, target: Dialect) -> Statement fails Problem {
  // A query is rendered if it keeps the rules, and otherwise it's refused.
  claim succeeds
    == (scope_rules.is_valid(@tree, [])
      and writing_rules.is_writable(@tree, :result, target)
      and tag_rules.is_allowed(@own_tag.words))

  // Whatever those rules say, no column is selected from a table that the query doesn't read, or
  // from an arbitrary row of a group.
  claim if succeeds {
    every output in @tree.outputs {
      if output.term is :column(column) {
        (any source in @tree.sources { source.table == column.table })
          and (@tree.group_keys.is_empty() or @tree.group_keys.has(output.term))
      }
    }
  }

  // It starts with its tag's comment. Then, apart from fixed words, it has just the query's own
  // values, names, aliases and output numbers, in order. So a value is only ever bound, and a
  // column has the alias of the use that's in scope.
  claim if succeeds {
    spells(result, tag_rules.comment_of(@own_tag.words), outline_of(@tree, target), target)
  }

  // Whatever that outline says, no supplied value is lost or changed, and no other is bound.
  claim if succeeds {
    every value: Value {
      draft.has_value(result.values, value) == value_rules.is_in_query(value, @tree)
    }
  }

  check_query(@tree, [])
  statement = write(@tree, target)

  // The tag is checked last, so that it never hides another reason for a refusal.
  comment = @own_tag.comment()
  if comment.is_empty() { return statement }
  Statement { ..statement, text: comment + statement.text }
}
