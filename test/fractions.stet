// Runs averages and divisions on a real database, over columns of several SQL types.
import typedsql { Expr, KeyValue, Query, Table, choose, count_rows, parameter }
import ./support/database { Database, Trial }
import ./support/shop { orders }

const sales = Table("sales")
const sale_id = sales.column<Int>("id")
const store = sales.column<Int>("store")
const cents = sales.column<Int>("cents")
const price = sales.column<F64>("price")
const quantity = sales.column<F64>("quantity")
const unit_price = price.divided_by(quantity)

fn main() -> u8 {
  var trial = Trial(Database.chosen())
  equal_averages(edit trial)
  pages_by_fractions(edit trial)
  whole_decimals(edit trial)
  every_division(edit trial)
  indexed_division(edit trial)
  trial.run()
}

// Postgres works out these two averages to different numbers of places.
fn equal_averages(edit trial: Trial) {
  trial.execute(
    "create temp table orders (customer_id integer, cents integer, price decimal(10,2))"
  )
  for (customer, count, amount) in [
    (2, 6, 10_000),
    (2, 1, 15_000),
    (1, 12, 10_000),
    (1, 2, 15_000),
  ] {
    for _ in 0..count {
      trial.execute("insert into orders values ({customer}, {amount}, {amount / 100}.00)")
    }
  }

  customers = Query.from(orders.table).group_by(orders.customer_id)
  averages = [orders.cents.average(), orders.table.column<F64>("price").average()]
  listings = averages.map(key => Listing { rows: customers, key, id: orders.customer_id })
  walk(edit trial, listings, page_size: 1)
}

// A key can come from an average or a division in many ways. The stores sell the same few things in
// different numbers, so many of those are equal.
fn pages_by_fractions(edit trial: Trial) {
  trial.execute(
    "create temp table sales (id integer, store integer, cents integer, price decimal(10,2), quantity decimal(10,2))"
  )

  var values = List<Text>()
  for number in 0..12 {
    scale = number % 4 + 1
    for at in 0..7 * scale {
      amount = if at % 7 == 0 { 15_000 + number % 3 * 700 } else { 10_000 }
      values.push("({values.size}, {number}, {amount}, {amount * scale}, {7 * scale})")
    }
  }

  trial.execute("insert into sales values {values.join(", ")}")

  var listings = List<Listing>()
  for key in [
    cents.average(),
    price.average(),
    cents.average().divided_by(3.0),
    cents.average().divided_by(quantity.min()),
    cents.average().minus(price.min()),
    cents.average().or_else(price.max()),
    choose(count_rows().at_least(20), price.max(), cents.average()),
    price.sum().divided_by(quantity.sum()),
    unit_price.sum(),
    unit_price.average(),
    unit_price.max(),
  ] {
    listings.append(each_way(Query.from(sales).group_by(store), copy key, store))

    stores = Query.from(sales).select(store).distinct().as_table("stores")
    its_key = Query.from(sales).where(store.equals(stores.column(store))).scalar(key)
    listings.append(each_way(Query.from(stores), its_key, stores.column(store)))
  }

  dearest = Query.from(sales).where(cents.at_least(15_000))
  for key in [unit_price, unit_price.times(quantity), unit_price.divided_by(quantity)] {
    listings.append(each_way(copy dearest, copy key, sale_id))
    listings.push(Listing { rows: (copy dearest).group_by(key), key })
  }

  walk(edit trial, listings, page_size: 2)
}

// SQLite stores 5.0 in a decimal column as the integer 5.
fn whole_decimals(edit trial: Trial) {
  trial.execute("drop table sales")
  trial.execute("create temp table sales (id integer, price decimal(10,2), quantity decimal(10,2))")
  trial.execute(
    "insert into sales values (1, 5.0, 2.0), (2, 7.0, 2.0), (3, 1.0, 4.0), (4, null, 2.0)"
  )

  by_id = Query.from(sales).order_by(sale_id)
  trial.finds((copy by_id).select(unit_price), ["2.5", "3.5", "0.25", "null"], :as_numbers)
  trial.finds(
    Query.from(sales).select(price.sum().divided_by(quantity.sum())),
    ["1.3"],
    :as_numbers,
  )
  trial.finds((copy by_id).select(sale_id).where(unit_price.greater_than(2.0)), ["1", "2"])
  trial.finds(by_id.select(sale_id.quotient(2)), ["0", "1", "1", "2"])
}

// Whatever SQL types hold 5 and 2, and however they reach a division, it gives 2.5 in every clause.
fn every_division(edit trial: Trial) {
  types = ["integer", "decimal(10,2)", "real", "double precision"]
  for (above, below) in types.flat_map(a => types.map(b => (a, b))) {
    trial.execute("drop table sales")
    trial.execute("create temp table sales (id integer, price {above}, quantity {below})")
    trial.execute("insert into sales values (1, 5, 2)")
    for dividend in ways_to_get(price, 5.0) {
      for divisor in ways_to_get(quantity, 2.0) {
        is_halved(edit trial, dividend.divided_by(divisor))
      }
    }

    for dividend in [price.sum(), price.max(), price.average()] {
      for divisor in [quantity.sum(), quantity.min(), quantity.average()] {
        groups = Query.from(sales).having(dividend.divided_by(divisor).equals(2.5))
        trial.finds(groups.select(dividend.divided_by(divisor)), ["2.5"], :as_numbers)
      }
    }
  }
}

// Postgres sees through what's added to a division. SQLite's index has to have the same text.
fn indexed_division(edit trial: Trial) {
  indexed = if trial.database == :sqlite { "price * 1.0 / quantity" } else { "price / quantity" }
  trial.execute("drop table sales")
  trial.execute("create temp table sales (id integer, price float8, quantity float8)")
  trial.fill("sales", "n, n, 2", 1, 20_000)
  trial.execute("create index by_unit_price on sales (({indexed}))")
  trial.execute("analyze")

  page = Query.from(sales).select(sale_id).order_by(unit_price, nulls: :never_null).limit(2)
  trial.finds(page.after([unit_price.at(9000.0)]), ["18001", "18002"], index_use: :reads_few_rows)
}

fn ways_to_get(column: Expr<F64>, value: F64) -> List<Expr<F64>> {
  bound = parameter<F64>(:float(value))
  [
    column,
    bound,
    column.or_else(bound),
    choose(sale_id.is_null(), bound, column),
    column.plus(column).minus(column),
    column.times(column).divided_by(column),
    Query.from(Table("sales", "other")).scalar(column),
  ]
}

fn is_halved(edit trial: Trial, division: Expr<F64>) {
  rows = Query.from(sales).select(division)
  table = (copy rows).as_table("halves")
  for query in [
    (copy rows).where(division.equals(2.5)),
    (copy rows).join(Table("sales", "joined"), division.equals(2.5)),
    (copy rows).group_by(division),
    rows.order_by(division, nulls: :never_null).after([division.at(2.25)]),
    Query.from(table).select(table.column(division)),
  ] {
    trial.finds(query, ["2.5"], :as_numbers)
  }
}

// A list to page through. With no id, the key alone has to tell its rows apart.
data Listing { rows: Query, key: Expr<F64>, id: Expr<Int>? = none }

// Sorts by the key itself, and by its column in one derived table and in two, with and without
// DISTINCT.
fn each_way(
  take start: Query,
  take start_key: Expr<F64>,
  take start_id: Expr<Int>,
) -> List<Listing> {
  var listings = List<Listing>(), rows = start, key = start_key, id = start_id
  for _ in 0..3 {
    different = (copy rows).select(key).distinct().as_table("different")
    listings.append([
      Listing { rows: copy rows, key: copy key, id: copy id },
      Listing { rows: (copy rows).distinct(), key: copy key },
      Listing { rows: Query.from(different), key: different.column(key) },
    ])

    table = rows.select(key).select(id).as_table("rows")
    (rows, key, id) = (Query.from(table), table.column(key), table.column(id))
  }

  listings
}

fn Listing.sorted(self) -> Query {
  query = @rows.select(@key).order_by(@key, :descending, :never_null)
  if @id is some(id) { query.select(id).order_by(id, nulls: :never_null) } else { query }
}

// Passes a row's key back as a float.
fn Listing.position(self, row: Str) -> List<KeyValue> {
  (key_cell, id_cell) = row.cut(',')
  first = @key.at(key_cell.to_float())
  if @id is some(id) { [first, id.at(id_cell?.to_int())] } else { [first] }
}

// The pages on either side of each row have to hold its neighbors in the unpaged query.
fn walk(edit trial: Trial, listings: [Listing], page_size: Size) {
  for number, rows in trial.rows_of(listings.map(listing => listing.sorted())) {
    if rows.size < 2 { panic("there's nothing to page through in {rows}") }
    page = listings[number].sorted().limit(page_size)
    trial.finds(page, rows.first_items(page_size))
    trial.finds((copy page).total(), ["{rows.size}"])
    for at, row in rows {
      position = listings[number].position(row)
      trial.finds((copy page).after(position), rows[at + 1..].first_items(page_size))
      trial.finds((copy page).before(position), rows[..at].last_items(page_size))
    }
  }
}
