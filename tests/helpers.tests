import typedsql { Dialect, Expr, Query, postgres }
import /test/support/shop { customers }

// Renders a query, and leaves out the quotes so that the text is easier to read.
pub fn sql(query: Query, dialect: Dialect = postgres) -> Text {
  query.render(dialect).text.replace(dialect.quotes.mark, "")
}

// All that follows the first table of a query.
pub fn clauses_sql(query: Query, dialect: Dialect = postgres) -> Text {
  sql(query, dialect).cut_text(" AS t1 ").1 else panic("something follows the table")
}

// What a condition on customers is rendered as.
pub fn condition_sql(condition: Expr<Bool>, dialect: Dialect = postgres) -> Text {
  query = Query.from(customers.table).select(customers.id).where(condition)
  clauses_sql(query, dialect).strip_prefix("WHERE ") else panic("the query has a condition")
}

// What an output of customers is rendered as.
pub fn output_sql<T>(output: Expr<T>, dialect: Dialect = postgres) -> Text {
  sql(Query.from(customers.table).select(output), dialect)
    .cut_text(" FROM ").0
    .trim_prefix("SELECT ")
}

pub fn refusal(query: Query) -> typedsql.Problem? {
  _ = query.render(postgres) catch problem { return problem }
  none
}
