// Runs each style of placeholder and of limit that a real database accepts.
import typedsql { Query }
import ./support/database { Database, Trial }
import ./support/rows { add_three_customers }
import ./support/shop { customers }

const ids = Query.from(customers.table).select(customers.id).order_by(customers.id)

fn main() -> u8 {
  var trial = Trial(Database.chosen())
  add_three_customers(edit trial)
  dialect_styles(edit trial)
  trial.run()
}

fn dialect_styles(edit trial: Trial) {
  query = ids.limit(5).offset(1).where(customers.id.at_least(2)).select(customers.id.times(10))
  skipping = ids.offset(1)
  for dialect in trial.database.dialects() {
    trial.returns(query.render(dialect), ["3,30"])
    trial.returns(skipping.render(dialect), ["2", "3"])
  }
}
