// Runs rendered statements on a real database, and looks at the rows that come back.
import typedsql { Dialect, Placeholders, Query, Quotes, Table, choose, count_rows, sqlite }
import ./support/database { Trial }
import ./support/shop { customers, orders }

const ids = Query.from(customers.table).select(customers.id).order_by(customers.id)

fn main() -> u8 {
  var trial = Trial()
  trial.execute("create table customers (id integer, name text, city text, referrer_id integer)")
  trial.execute("insert into customers values (1, 'Ann', 'Oslo', null), (2, 'Bo', 'Rome', 1)")
  trial.execute("insert into customers values (3, 'Cy', null, 1)")
  trial.execute("create table orders (id integer, customer_id integer, cents integer)")
  trial.execute("insert into orders values (1, 1, 150), (2, 1, 199), (3, 2, 500)")

  empty_lists(edit trial)
  placeholder_styles(edit trial)
  calculations(edit trial)
  distinct_offsets(edit trial)
  awkward_names(edit trial)
  awkward_text(edit trial)
  trial.run()
}

// An empty list matches nothing, and its negation matches every row, even one with NULL.
fn empty_lists(edit trial: Trial) {
  nowhere = customers.city.is_in(List<Text>())
  trial.returns(ids.where(nowhere).render(sqlite), [])
  trial.returns(ids.where(nowhere.not()).render(sqlite), ["1", "2", "3"])

  one_group = Query.from(customers.table).select(count_rows().is_in(List<Int>()))
  trial.returns(one_group.render(sqlite), ["0"])
}

fn placeholder_styles(edit trial: Trial) {
  query = ids.limit(5).offset(1).where(customers.id.at_least(2)).select(customers.id.times(10))
  skipping = ids.offset(1)
  for placeholders in Placeholders.all {
    dialect = Dialect { ..sqlite, placeholders }
    trial.returns(query.render(dialect), ["3,30"])
    trial.returns(skipping.render(dialect), ["2", "3"])
  }
}

fn calculations(edit trial: Trial) {
  cents = orders.cents
  totals = Query.from(orders.table)
    .select(cents.sum().quotient(-100))
    .select(cents.average().divided_by(2.0))
    .select(cents.max().minus(cents.min()))
    .select(orders.customer_id.count_distinct())
  trial.returns(totals.render(sqlite), ["-8,141.5,350,2"])

  name = choose(customers.city.equals("Oslo"), customers.name.upper(), customers.name.lower())
  labels = ids.select(name).select(customers.city.or_else("-"))
  trial.returns(labels.render(sqlite), ["1,ANN,Oslo", "2,bo,Rome", "3,cy,-"])

  dollars = cents.quotient(100)
  bands = Query.from(orders.table).group_by(dollars).select(dollars).select(count_rows())
  trial.returns(bands.order_by(dollars, :descending).render(sqlite), ["5,1", "1,2"])
}

// Only Ann has two orders, and both have the same customer, so nobody has a second distinct one.
fn distinct_offsets(edit trial: Trial) {
  theirs = Query.from(orders.table).where(orders.customer_id.equals(customers.id))
  second = theirs.distinct().order_by(orders.customer_id).offset(1).limit(1)
  trial.returns(ids.where(second.select(orders.customer_id).exists()).render(sqlite), [])
  trial.returns(ids.where(second.scalar(orders.customer_id).is_not_null()).render(sqlite), [])
}

// A name may be a keyword or an alias, and may hold quotes and placeholders.
fn awkward_names(edit trial: Trial) {
  trial.execute(`create table "t1" ("select" integer, "a""b ? $1" integer)`)
  trial.execute(`insert into "t1" values (1, 2)`)

  table = Table("t1", schema: "main")
  query = Query.from(table)
    .select(table.column<Int>("a\"b ? $1"), "?")
    .where(table.column<Int>("select").equals(1))
  for quotes in Quotes.all {
    trial.returns(query.render(Dialect { ..sqlite, quotes }), ["2"])
  }
}

// Text that looks like SQL or a wildcard finds only itself.
fn awkward_text(edit trial: Trial) {
  texts = ["'; drop table orders; --", "?", "$1", "%", "_", "!", "!%", "\\", "\"", "é"].map(
    text => "<{text}>"
  )
  for at, text in texts {
    trial.execute("insert into customers (id, name) values (?, ?)", [
      :integer(10 + at),
      :text(text),
    ])
  }

  name = customers.name
  for at, text in texts {
    for search in [
      name.equals(text),
      name.contains(text),
      name.starts_with(text),
      name.ends_with(text),
    ] {
      trial.returns((copy ids).where(search).render(sqlite), ["{10 + at}"])
    }
  }

  trial.returns(ids.where(name.like("_o")).render(sqlite), ["2"])
}
