// Pages by averages and divisions on a real database, and passes each key back as a float.
import typedsql { Expr, KeyValue, Query, Table, choose, count_rows }
import ./support/database { Database, Trial }
import ./support/shop { orders }

const sales = Table("sales")
const sale_id = sales.column<Int>("id")
const store = sales.column<Int>("store")
const cents = sales.column<Int>("cents")
const price = sales.column<F64>("price")
const quantity = sales.column<F64>("quantity")
const unit_price = price.divided_by(quantity)

fn main() -> u8 {
  var trial = Trial(Database.chosen())
  equal_averages(edit trial)
  every_kind_of_key(edit trial)
  trial.run()
}

// Postgres works out these two averages to different numbers of places.
fn equal_averages(edit trial: Trial) {
  trial.execute(
    "create temp table orders (customer_id integer, cents integer, price decimal(10,2))"
  )
  for (customer, count, amount) in [
    (2, 6, 10_000),
    (2, 1, 15_000),
    (1, 12, 10_000),
    (1, 2, 15_000),
  ] {
    for _ in 0..count {
      trial.execute("insert into orders values ({customer}, {amount}, {amount / 100}.00)")
    }
  }

  customers = Query.from(orders.table).group_by(orders.customer_id)
  averages = [orders.cents.average(), orders.table.column<F64>("price").average()]
  listings = averages.map(key => Listing { rows: customers, key, id: orders.customer_id })
  walk(edit trial, listings, page_size: 1)
}

// A key can come from an average or a division in many ways. The stores sell the same few things in
// different numbers, so many of those are equal.
fn every_kind_of_key(edit trial: Trial) {
  trial.execute(
    "create temp table sales (id integer, store integer, cents integer, price decimal(10,2), quantity decimal(10,2))"
  )

  var values = List<Text>()
  for number in 0..12 {
    scale = number % 4 + 1
    for at in 0..7 * scale {
      amount = if at % 7 == 0 { 15_000 + number % 3 * 700 } else { 10_000 }
      values.push("({values.size}, {number}, {amount}, {amount * scale}, {7 * scale})")
    }
  }

  trial.execute("insert into sales values {values.join(", ")}")

  var listings = List<Listing>()
  for key in [
    cents.average(),
    price.average(),
    cents.average().divided_by(3.0),
    cents.average().divided_by(quantity.min()),
    cents.average().minus(price.min()),
    cents.average().or_else(price.max()),
    choose(count_rows().at_least(20), price.max(), cents.average()),
    price.sum().divided_by(quantity.sum()),
    unit_price.sum(),
    unit_price.average(),
    unit_price.max(),
  ] {
    listings.append(each_way(Query.from(sales).group_by(store), copy key, store))

    stores = Query.from(sales).select(store).distinct().as_table("stores")
    its_key = Query.from(sales).where(store.equals(stores.column(store))).scalar(key)
    listings.append(each_way(Query.from(stores), its_key, stores.column(store)))
  }

  dearest = Query.from(sales).where(cents.at_least(15_000))
  for key in [unit_price, unit_price.times(quantity), unit_price.divided_by(quantity)] {
    listings.append(each_way(copy dearest, copy key, sale_id))
    listings.push(Listing { rows: (copy dearest).group_by(key), key })
  }

  walk(edit trial, listings, page_size: 2)
}

// A list to page through. With no id, the key alone has to tell its rows apart.
data Listing { rows: Query, key: Expr<F64>, id: Expr<Int>? = none }

// Sorts by the key itself, and by its column in one derived table and in two, with and without
// DISTINCT.
fn each_way(
  take start: Query,
  take start_key: Expr<F64>,
  take start_id: Expr<Int>,
) -> List<Listing> {
  var listings = List<Listing>(), rows = start, key = start_key, id = start_id
  for _ in 0..3 {
    different = (copy rows).select(key).distinct().as_table("different")
    listings.append([
      Listing { rows: copy rows, key: copy key, id: copy id },
      Listing { rows: (copy rows).distinct(), key: copy key },
      Listing { rows: Query.from(different), key: different.column(key) },
    ])

    table = rows.select(key).select(id).as_table("rows")
    (rows, key, id) = (Query.from(table), table.column(key), table.column(id))
  }

  listings
}

fn Listing.sorted(self) -> Query {
  query = @rows.select(@key).order_by(@key, :descending, :never_null)
  if @id is some(id) { query.select(id).order_by(id, nulls: :never_null) } else { query }
}

// Passes a row's key back as a float.
fn Listing.position(self, row: Str) -> List<KeyValue> {
  (key_cell, id_cell) = row.cut(',')
  first = @key.at(key_cell.to_float())
  if @id is some(id) { [first, id.at(id_cell?.to_int())] } else { [first] }
}

// The pages on either side of each row have to hold its neighbors in the unpaged query.
fn walk(edit trial: Trial, listings: [Listing], page_size: Size) {
  for number, rows in trial.rows_of(listings.map(listing => listing.sorted())) {
    if rows.size < 2 { panic("there's nothing to page through in {rows}") }
    page = listings[number].sorted().limit(page_size)
    trial.finds(page, rows.first_items(page_size))
    trial.finds((copy page).total(), ["{rows.size}"])
    for at, row in rows {
      position = listings[number].position(row)
      trial.finds((copy page).after(position), rows[at + 1..].first_items(page_size))
      trial.finds((copy page).before(position), rows[..at].last_items(page_size))
    }
  }
}
