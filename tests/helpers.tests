import typedsql { Dialect, Expr, Query, postgres }
import /test/support/shop { customers }

// Renders a query, and leaves out the quotes so that the text is easier to read.
pub fn sql(query: Query, dialect: Dialect = postgres) -> Text {
  query.render(dialect).text.replace(dialect.quotes.mark, "")
}

// What a condition on customers is rendered as.
pub fn condition_sql(condition: Expr<Bool>) -> Text {
  text = sql(Query.from(customers.table).select(customers.id).where(condition))
  text.cut_text(" WHERE ").1 else panic("the query has a condition")
}

pub fn refusal(query: Query) -> typedsql.Problem? {
  _ = query.render(postgres) catch problem { return problem }
  none
}
