// A search screen for customers. Each mix of filters gets its own query.
import typedsql { Expr, KeyValue, Query, Table, any_of, count_rows, postgres }

data Customers {
  table: Table,
  id: Expr<Int>,
  name: Expr<Text>,
  city: Expr<Text>,
  referrer_id: Expr<Int>,
}

// A second use of the table, as in a self-join, passes a label.
fn Customers.new(label: Str = "") -> Customers {
  table = Table("customers", label)
  Customers {
    table,
    id: table.column("id"),
    name: table.column("name"),
    city: table.column("city"),
    referrer_id: table.column("referrer_id"),
  }
}

data Orders { table: Table, customer_id: Expr<Int>, cents: Expr<Int> }

fn Orders.new(label: Str = "") -> Orders {
  table = Table("orders", label)
  Orders { table, customer_id: table.column("customer_id"), cents: table.column("cents") }
}

const customers = Customers()
const orders = Orders()

// A filter that's none was left blank.
data Filters {
  text: Text? = none,
  cities: List<Text>? = none,
  referred_by: Text? = none,
  min_cents_spent: Int? = none,
}

fn matching(filters: Filters) -> Query {
  // All of the screen's queries start here, so the slow-query log shows this tag on each.
  var query = Query.from(customers.table).tag("customer search")
  if filters.text is some(text) {
    query = query.where(any_of([customers.name.contains(text), customers.city.contains(text)]))
  }

  if filters.cities is some(cities) { query = query.where(customers.city.is_in(cities)) }

  if filters.referred_by is some(name) {
    referrers = Customers("referrer")
    query = query.join(referrers.table, referrers.id.equals(customers.referrer_id))
      .where(referrers.name.equals(name))
  }

  if filters.min_cents_spent is some(cents) {
    their_orders = Query.from(orders.table).where(orders.customer_id.equals(customers.id))
    query = query.where(their_orders.scalar(orders.cents.sum()).or_else(0).at_least(cents))
  }

  query
}

fn first_page(filters: Filters) -> Query {
  // Many customers share a city, so the id comes last to tell them apart.
  matching(filters)
    .select(customers.id)
    .select(customers.name)
    .select(customers.city)
    .order_by(customers.city, nulls: :nulls_last)
    .order_by(customers.id, nulls: :never_null)
    .limit(20)
}

// What the screen remembers of its top row and its bottom row.
data Row { id: Int, city: Text? }

fn Row.position(self) -> List<KeyValue> { [customers.city.at(@city), customers.id.at(@id)] }

fn next_page(filters: Filters, bottom: Row) -> Query {
  first_page(filters).after(bottom.position())
}

fn previous_page(filters: Filters, top: Row) -> Query { first_page(filters).before(top.position()) }

fn counts_by_city(filters: Filters) -> Query {
  matching(filters).group_by(customers.city).select(customers.city).select(count_rows())
}

fn show(title: Str, query: Query) {
  statement = query.render(postgres) catch problem {
    Console.print("{title}\n  refused: {problem}")
    return
  }

  Console.print("{title}\n  {statement.text}\n  {statement.values}")
}

fn main() {
  show("No filters", first_page(Filters {}))
  show("Text and cities", first_page(Filters { text: "O'Hara", cities: ["Oslo", "Rome"] }))

  search = Filters { text: "son" }
  show("Next", next_page(search, Row { id: 41, city: "Oslo" }))
  show("Previous", previous_page(search, Row { id: 7, city: none }))
  show("The total", first_page(search).total())

  show("Ann's big spenders, by city", counts_by_city(Filters {
    referred_by: "Ann",
    min_cents_spent: 10_000,
  }))

  show("A name for a whole city", counts_by_city(Filters {}).select(customers.name))
  show("A table that wasn't joined", first_page(Filters {}).order_by(orders.cents))
}
