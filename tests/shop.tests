// The tables that the tests query.
import typedsql { Expr, Query, Table }

pub data Customers {
  table: Table,
  id: Expr<Int>,
  name: Expr<Text>,
  city: Expr<Text>,
  referrer_id: Expr<Int>,
}

pub fn Customers.new(label: Str = "") -> Customers {
  table = Table("customers", label)
  Customers {
    table,
    id: table.column("id"),
    name: table.column("name"),
    city: table.column("city"),
    referrer_id: table.column("referrer_id"),
  }
}

pub data Orders { table: Table, id: Expr<Int>, customer_id: Expr<Int>, cents: Expr<Int> }

pub fn Orders.new(label: Str = "") -> Orders {
  table = Table("orders", label)
  Orders {
    table,
    id: table.column("id"),
    customer_id: table.column("customer_id"),
    cents: table.column("cents"),
  }
}

pub const customers = Customers()
pub const orders = Orders()

// Renders a query for Postgres, and leaves out the quotes so that the text is easier to read.
pub fn sql(query: Query) -> Text { query.render(typedsql.postgres).text.replace(`"`, "") }

// What a condition on customers is rendered as.
pub fn condition_sql(condition: Expr<Bool>) -> Text {
  text = sql(Query.from(customers.table).select(customers.id).where(condition))
  text.cut_text(" WHERE ").1 else panic("the query has a condition")
}
