// Runs subqueries and derived tables on a real database.
import typedsql { Query }
import ./support/database { Database, Trial }
import ./support/rows { add_three_customers }
import ./support/shop { customers, orders }

const ids = Query.from(customers.table).select(customers.id).order_by(customers.id)

fn main() -> u8 {
  var trial = Trial(Database.chosen())
  add_three_customers(edit trial)
  listed_subquery(edit trial)
  namesakes(edit trial)
  distinct_offsets(edit trial)
  trial.run()
}

// Cy has no orders, so his list holds a NULL, and it's unknown whether he's in it.
fn listed_subquery(edit trial: Trial) {
  theirs = Query.from(orders.table).where(orders.customer_id.equals(customers.id))
  first_order = theirs.order_by(orders.id).limit(1).scalar(orders.id)
  trial.finds(ids.where(customers.id.is_in([first_order]).not()), ["2"])
}

// Two derived tables with one label each keep their own rows.
fn namesakes(edit trial: Trial) {
  amounts = Query.from(orders.table).select(orders.cents)
  large = amounts.where(orders.cents.at_least(200)).as_table("amounts")
  small = amounts.where(orders.cents.less_than(160)).as_table("amounts")
  pairs = Query.from(large).cross_join(small)
  trial.finds(pairs.select(small.column(orders.cents)).select(large.column(orders.cents)), [
    "150,500",
  ])
}

// Only Ann has two orders, and both have the same customer, so nobody has a second distinct one.
fn distinct_offsets(edit trial: Trial) {
  theirs = Query.from(orders.table).where(orders.customer_id.equals(customers.id))
  second = theirs.distinct().order_by(orders.customer_id).offset(1).limit(1)
  trial.finds(ids.where(second.select(orders.customer_id).exists()), [])
  trial.finds(ids.where(second.scalar(orders.customer_id).is_not_null()), [])
}
