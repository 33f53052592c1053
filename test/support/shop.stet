// The tables that the tests query.
import typedsql { Expr, Table }

pub data Customers {
  table: Table,
  id: Expr<Int>,
  name: Expr<Text>,
  city: Expr<Text>,
  referrer_id: Expr<Int>,
}

pub fn Customers.new(label: Str = "") -> Customers {
  table = Table("customers", label)
  Customers {
    table,
    id: table.column("id"),
    name: table.column("name"),
    city: table.column("city"),
    referrer_id: table.column("referrer_id"),
  }
}

pub data Orders {
  table: Table,
  id: Expr<Int>,
  customer_id: Expr<Int>,
  product_id: Expr<Int>,
  cents: Expr<Int>,
  paid: Expr<Bool>,
}

pub fn Orders.new(label: Str = "") -> Orders {
  table = Table("orders", label)
  Orders {
    table,
    id: table.column("id"),
    customer_id: table.column("customer_id"),
    product_id: table.column("product_id"),
    cents: table.column("cents"),
    paid: table.column("paid"),
  }
}

pub const customers = Customers()
pub const orders = Orders()
pub const events = Table("events")
