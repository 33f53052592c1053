// Runs lists and calculations on a real database.
import typedsql { Query, choose, count_rows }
import ./support/database { Database, Trial }
import ./support/rows { add_three_customers }
import ./support/shop { customers, orders }

const ids = Query.from(customers.table).select(customers.id).order_by(customers.id)

fn main() -> u8 {
  var trial = Trial(Database.chosen())
  add_three_customers(edit trial)
  empty_lists(edit trial)
  calculations(edit trial)
  trial.run()
}

// An empty list matches nothing, and its negation matches every row, even one with NULL.
fn empty_lists(edit trial: Trial) {
  nowhere = customers.city.is_in(List<Text>())
  trial.finds(ids.where(nowhere), [])
  trial.finds(ids.where(nowhere.not()), ["1", "2", "3"])

  counted = Query.from(customers.table).select(count_rows().is_in(List<Int>()))
  trial.finds(counted, ["0"])
}

fn calculations(edit trial: Trial) {
  cents = orders.cents
  totals = Query.from(orders.table)
    .select(cents.sum().quotient(-100))
    .select(cents.average().divided_by(2.0))
    .select(cents.max().minus(cents.min()))
    .select(orders.customer_id.count_distinct())
  trial.finds(totals, ["-8,141.5,350,2"])

  name = choose(customers.city.equals("Oslo"), customers.name.upper(), customers.name.lower())
  labels = ids.select(name).select(customers.city.or_else("-"))
  trial.finds(labels, ["1,ANN,Oslo", "2,bo,Rome", "3,cy,-"])

  dollars = cents.quotient(100)
  bands = Query.from(orders.table).group_by(dollars).select(dollars).select(count_rows())
  trial.finds(bands.order_by(dollars, :descending), ["5,1", "1,2"])
}
