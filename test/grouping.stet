// Runs grouped queries on a real database.
import typedsql { Query, Table, count_rows, parameter }
import ./support/database { Database, Trial }
import ./support/rows { add_three_customers }
import ./support/shop { customers, orders }

const ids = Query.from(customers.table).select(customers.id).order_by(customers.id)

fn main() -> u8 {
  var trial = Trial(Database.chosen())
  add_three_customers(edit trial)
  readme_example(edit trial)
  one_group(edit trial)
  many_keys(edit trial)
  trial.run()
}

fn readme_example(edit trial: Trial) {
  sales = Query.from(customers.table)
    .join(orders.table, orders.customer_id.equals(customers.id))
    .where(customers.city.is_in(["Oslo", "Rome"]))
    .group_by(customers.city)
    .select(customers.city)
    .select(orders.cents.sum())
  trial.finds(sales, ["Oslo,349", "Rome,500"], :in_any_order)
}

// All the rows are one group, though no aggregate is selected. Only Ann has two orders.
fn one_group(edit trial: Trial) {
  all_orders = Query.from(orders.table)
  yes = parameter<Text>(:text("yes"))
  trial.finds(all_orders.having(count_rows().at_least(3)).select(yes), ["yes"])
  trial.finds(all_orders.having(count_rows().at_least(4)).select(yes), [])
  trial.finds(all_orders.order_by(count_rows()).select(yes), ["yes"])

  theirs = all_orders.where(orders.customer_id.equals(customers.id))
  regulars_name = theirs.having(count_rows().at_least(2)).scalar(customers.name)
  trial.finds(ids.select(regulars_name), ["1,Ann", "2,null", "3,null"])
}

// Only the last of eleven keys tells the two rows apart.
fn many_keys(edit trial: Trial) {
  names: List<Literal> = ["a", "b", "c", "d", "e", "f", "g", "h", "i", "j", "k"]
  trial.execute("create table wide ({names.map(name => "{name} integer").join(", ")})")
  zeros = "0, ".repeat(10)
  trial.execute("insert into wide values ({zeros}2), ({zeros}1)")

  wide = Table("wide")
  var sorted = Query.from(wide).select(wide.column<Int>("k"))
  var grouped = Query.from(wide).select(count_rows())
  for name in names {
    sorted = sorted.order_by(wide.column<Int>(name))
    grouped = grouped.group_by(wide.column<Int>(name))
  }

  trial.finds(sorted, ["1", "2"])
  trial.finds(grouped, ["1", "1"])
}
