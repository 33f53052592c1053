// Builds SELECT statements from typed columns, joins and subqueries.

pub module

import ./core/dialect
import ./core/draft

pub type Quotes = dialect.Quotes

pub type Placeholders = dialect.Placeholders

// How a database's SQL is spelled. Start from one of the three below to describe another.
pub type Dialect = dialect.Dialect

pub const postgres: Dialect = dialect.postgres
pub const sqlite: Dialect = dialect.sqlite
pub const mysql: Dialect = dialect.mysql

// SQL text, and the values to bind to its placeholders, in order.
pub type Statement = draft.Statement
pub type Value = draft.Value
