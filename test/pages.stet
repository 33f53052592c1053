// Sorts a few customers and their orders on a real database, and takes pages and totals of them.
import typedsql { Direction, KeyValue, Nulls, Query, Statement, count_rows, parameter }
import ./support/database { Database, Trial }
import ./support/nulls { finds_both_ways }
import ./support/rows { add_six_customers }
import ./support/shop { customers, orders }

const ids = Query.from(customers.table).select(customers.id, "n")

const cities = Query.from(customers.table)
  .select(customers.city)
  .distinct()
  .order_by(customers.city, nulls: :nulls_last)

// Orders are grouped by a key that holds a value.
const dollars = orders.cents.quotient(100)

const bands = Query.from(orders.table)
  .group_by(dollars)
  .select(dollars)
  .select(count_rows())
  .order_by(count_rows(), :descending, :never_null)
  .order_by(dollars, nulls: :nulls_first)

const spent = orders.cents.sum()

const spenders = Query.from(orders.table)
  .group_by(orders.customer_id)
  .select(orders.customer_id)
  .select(spent)
  .order_by(spent, :descending, :nulls_last)
  .order_by(orders.customer_id, nulls: :never_null)

const page = by_city(:descending, :nulls_last).limit(2)

fn at(city: Text?, id: Int) -> List<KeyValue> { [customers.city.at(city), customers.id.at(id)] }

fn by_city(direction: Direction, nulls: Nulls?) -> Query {
  ids.order_by(customers.city, direction, nulls).order_by(customers.id, nulls: :never_null)
}

fn main() -> u8 {
  var trial = Trial(Database.chosen())
  add_six_customers(edit trial)
  null_order(edit trial)
  next_pages(edit trial)
  previous_pages(edit trial)
  nested_pages(edit trial)
  totals(edit trial)
  many_keys(edit trial)
  trial.run()
}

fn null_order(edit trial: Trial) {
  finds_both_ways(edit trial, by_city(:ascending, :nulls_last), ["6", "1", "4", "3", "2", "5"])
  finds_both_ways(edit trial, by_city(:ascending, :nulls_first), ["2", "5", "6", "1", "4", "3"])
  finds_both_ways(edit trial, by_city(:descending, :nulls_last), ["3", "1", "4", "6", "2", "5"])
  finds_both_ways(edit trial, by_city(:descending, :nulls_first), ["2", "5", "3", "1", "4", "6"])
  finds_both_ways(edit trial, cities, ["Bern", "Oslo", "Rome", "null"])
  finds_both_ways(edit trial, bands, ["1,3", "null,1", "5,1", "6,1"])
}

fn next_pages(edit trial: Trial) {
  finds_both_ways(edit trial, page, ["3", "1"])
  finds_both_ways(edit trial, page.after(at("Oslo", 1)), ["4", "6"])
  finds_both_ways(edit trial, page.after(at("Bern", 6)), ["2", "5"])
  finds_both_ways(edit trial, page.after(at(none, 2)), ["5"])
  finds_both_ways(edit trial, page.after(at(none, 5)), [])
  finds_both_ways(edit trial, page.after(at("Paris", 0)), ["1", "4"])
  finds_both_ways(edit trial, page.after(at("Rome", 3)).offset(1), ["4", "6"])

  finds_both_ways(edit trial, cities.after([customers.city.at("Oslo")]), ["Rome", "null"])
  finds_both_ways(edit trial, spenders.after([spent.at(650), orders.customer_id.at(1)]), [
    "3,650", "4,300", "6,null",
  ])
  finds_both_ways(edit trial, bands.after([count_rows().at(1), dollars.at_null()]), ["5,1", "6,1"])
}

fn previous_pages(edit trial: Trial) {
  finds_both_ways(edit trial, page.before(at(none, 5)), ["6", "2"])
  finds_both_ways(edit trial, page.before(at(none, 5)).offset(1), ["4", "6"])
  finds_both_ways(edit trial, page.before(at("Oslo", 1)), ["3"])
  finds_both_ways(edit trial, page.before(at("Rome", 3)), [])

  finds_both_ways(edit trial, cities.before([customers.city.at_null()]).limit(2), ["Oslo", "Rome"])
  finds_both_ways(edit trial, spenders.before([spent.at(300), orders.customer_id.at(4)]), [
    "1,650", "3,650",
  ])
  finds_both_ways(edit trial, bands.before([count_rows().at(1), dollars.at(6)]).limit(2), [
    "null,1", "5,1",
  ])

  // The database itself finds the column by its name.
  named = page.before(at(none, 5)).render(trial.database.dialect())
  trial.returns(Statement { ..named, text: "select n from ({named.text}) as page" }, ["6", "2"])
}

fn nested_pages(edit trial: Trial) {
  table = page.before(at(none, 2)).as_table("page")
  id = table.column(customers.id)
  joined = Query.from(table)
    .join(orders.table, orders.customer_id.equals(id))
    .select(id)
    .select(orders.cents)
  trial.finds(joined, ["4,120", "4,180", "6,null"], :in_any_order)

  finds_both_ways(edit trial, joined.total(), ["3"])

  // Each customer's dearest order below 500 cents.
  cheaper = Query.from(orders.table)
    .where(orders.customer_id.equals(customers.id))
    .order_by(orders.cents, nulls: :nulls_last)
    .before([orders.cents.at(500)])
    .limit(1)
  by_id = ids.order_by(customers.id)
  finds_both_ways(
    edit trial,
    by_id.where((copy cheaper).exists()).select(cheaper.scalar(orders.cents)),
    ["1,150", "4,180"],
  )
}

fn totals(edit trial: Trial) {
  finds_both_ways(edit trial, page.total(), ["6"])
  for position in [
    at("Oslo", 1),
    at("Bern", 6),
    at(none, 2),
    at(none, 5),
    at("Paris", 0),
    at("Rome", 3),
  ] {
    for query in [
      (copy page).after(position),
      (copy page).after(position).offset(1),
      (copy page).before(position),
    ] {
      finds_both_ways(edit trial, query.total(), ["6"])
    }
  }

  finds_both_ways(edit trial, spenders.after([spent.at(650), orders.customer_id.at(1)]).total(), [
    "4",
  ])
  finds_both_ways(edit trial, bands.after([count_rows().at(1), dollars.at_null()]).total(), ["4"])
  finds_both_ways(edit trial, cities.total(), ["4"])

  no_orders = Query.from(orders.table).where(orders.cents.less_than(0))
  finds_both_ways(edit trial, no_orders.select(spent).total(), ["1"])
  finds_both_ways(edit trial, no_orders.select(orders.cents).total(), ["0"])

  // Only the sort key makes these rows one group.
  one_group = Query.from(orders.table).select(parameter<Int>(:integer(7))).order_by(count_rows())
  finds_both_ways(edit trial, one_group.total(), ["1"])

  // The subquery keeps its position and its limit.
  chosen = Query.from(customers.table)
    .order_by(customers.id, nulls: :never_null)
    .after([customers.id.at(1)])
    .limit(3)
  theirs = Query.from(orders.table).where(orders.customer_id.is_in_query(chosen, customers.id))
  finds_both_ways(edit trial, theirs.select(orders.cents).limit(1).total(), ["3"])
}

// Only the last of three hundred keys tells Oslo's customers apart.
fn many_keys(edit trial: Trial) {
  var query = ids.limit(2), position = List<KeyValue>()
  for _ in 0..299 {
    query = query.order_by(customers.city, :descending, :nulls_last)
    position.push(customers.city.at("Oslo"))
  }

  query = query.order_by(customers.id, nulls: :never_null)
  finds_both_ways(edit trial, query.after(position + [customers.id.at(1)]), ["4", "6"])
  finds_both_ways(edit trial, query.before(position + [customers.id.at(4)]), ["3", "1"])
}
