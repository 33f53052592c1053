// Runs rendered statements on a real database, and looks at the rows that come back.
import typedsql { Dialect, Query, Table, choose, count_rows, parameter }
import ./support/database { Database, Trial }
import ./support/rows { add_three_customers }
import ./support/shop { customers, orders }

const ids = Query.from(customers.table).select(customers.id).order_by(customers.id)

fn main() -> u8 {
  var trial = Trial(Database.chosen())
  add_three_customers(edit trial)
  readme_example(edit trial)
  empty_lists(edit trial)
  listed_subquery(edit trial)
  namesakes(edit trial)
  one_group(edit trial)
  many_keys(edit trial)
  dialect_styles(edit trial)
  calculations(edit trial)
  distinct_offsets(edit trial)
  awkward_names(edit trial)
  awkward_text(edit trial)
  every_character(edit trial)
  trial.run()
}

fn readme_example(edit trial: Trial) {
  sales = Query.from(customers.table)
    .join(orders.table, orders.customer_id.equals(customers.id))
    .where(customers.city.is_in(["Oslo", "Rome"]))
    .group_by(customers.city)
    .select(customers.city)
    .select(orders.cents.sum())
  trial.finds(sales, ["Oslo,349", "Rome,500"], :in_any_order)
}

// An empty list matches nothing, and its negation matches every row, even one with NULL.
fn empty_lists(edit trial: Trial) {
  nowhere = customers.city.is_in(List<Text>())
  trial.finds(ids.where(nowhere), [])
  trial.finds(ids.where(nowhere.not()), ["1", "2", "3"])

  counted = Query.from(customers.table).select(count_rows().is_in(List<Int>()))
  trial.finds(counted, ["0"])
}

// Cy has no orders, so his list holds a NULL, and it's unknown whether he's in it.
fn listed_subquery(edit trial: Trial) {
  theirs = Query.from(orders.table).where(orders.customer_id.equals(customers.id))
  first_order = theirs.order_by(orders.id).limit(1).scalar(orders.id)
  trial.finds(ids.where(customers.id.is_in([first_order]).not()), ["2"])
}

// Two derived tables with one label each keep their own rows.
fn namesakes(edit trial: Trial) {
  amounts = Query.from(orders.table).select(orders.cents)
  large = amounts.where(orders.cents.at_least(200)).as_table("amounts")
  small = amounts.where(orders.cents.less_than(160)).as_table("amounts")
  pairs = Query.from(large).cross_join(small)
  trial.finds(pairs.select(small.column(orders.cents)).select(large.column(orders.cents)), [
    "150,500",
  ])
}

// All the rows are one group, though no aggregate is selected. Only Ann has two orders.
fn one_group(edit trial: Trial) {
  all_orders = Query.from(orders.table)
  yes = parameter<Text>(:text("yes"))
  trial.finds(all_orders.having(count_rows().at_least(3)).select(yes), ["yes"])
  trial.finds(all_orders.having(count_rows().at_least(4)).select(yes), [])
  trial.finds(all_orders.order_by(count_rows()).select(yes), ["yes"])

  theirs = all_orders.where(orders.customer_id.equals(customers.id))
  regulars_name = theirs.having(count_rows().at_least(2)).scalar(customers.name)
  trial.finds(ids.select(regulars_name), ["1,Ann", "2,null", "3,null"])
}

// Only the last of eleven keys tells the two rows apart.
fn many_keys(edit trial: Trial) {
  names: List<Literal> = ["a", "b", "c", "d", "e", "f", "g", "h", "i", "j", "k"]
  trial.execute("create table wide ({names.map(name => "{name} integer").join(", ")})")
  zeros = "0, ".repeat(10)
  trial.execute("insert into wide values ({zeros}2), ({zeros}1)")

  wide = Table("wide")
  var sorted = Query.from(wide).select(wide.column<Int>("k"))
  var grouped = Query.from(wide).select(count_rows())
  for name in names {
    sorted = sorted.order_by(wide.column<Int>(name))
    grouped = grouped.group_by(wide.column<Int>(name))
  }

  trial.finds(sorted, ["1", "2"])
  trial.finds(grouped, ["1", "1"])
}

fn dialect_styles(edit trial: Trial) {
  query = ids.limit(5).offset(1).where(customers.id.at_least(2)).select(customers.id.times(10))
  skipping = ids.offset(1)
  for dialect in trial.database.dialects() {
    trial.returns(query.render(dialect), ["3,30"])
    trial.returns(skipping.render(dialect), ["2", "3"])
  }
}

fn calculations(edit trial: Trial) {
  cents = orders.cents
  totals = Query.from(orders.table)
    .select(cents.sum().quotient(-100))
    .select(cents.average().divided_by(2.0))
    .select(cents.max().minus(cents.min()))
    .select(orders.customer_id.count_distinct())
  trial.finds(totals, ["-8,141.5,350,2"])

  name = choose(customers.city.equals("Oslo"), customers.name.upper(), customers.name.lower())
  labels = ids.select(name).select(customers.city.or_else("-"))
  trial.finds(labels, ["1,ANN,Oslo", "2,bo,Rome", "3,cy,-"])

  dollars = cents.quotient(100)
  bands = Query.from(orders.table).group_by(dollars).select(dollars).select(count_rows())
  trial.finds(bands.order_by(dollars, :descending), ["5,1", "1,2"])
}

// Only Ann has two orders, and both have the same customer, so nobody has a second distinct one.
fn distinct_offsets(edit trial: Trial) {
  theirs = Query.from(orders.table).where(orders.customer_id.equals(customers.id))
  second = theirs.distinct().order_by(orders.customer_id).offset(1).limit(1)
  trial.finds(ids.where(second.select(orders.customer_id).exists()), [])
  trial.finds(ids.where(second.scalar(orders.customer_id).is_not_null()), [])
}

// A name may be a keyword or an alias, and may hold quotes and placeholders.
fn awkward_names(edit trial: Trial) {
  trial.execute(`create table "t1" ("select" integer, "a""b ? $1" integer)`)
  trial.execute(`insert into "t1" values (1, 2)`)

  is_sqlite = trial.database == :sqlite
  table = Table("t1", schema: if is_sqlite { "main" } else { "public" })
  query = Query.from(table)
    .select(table.column<Int>("a\"b ? $1"), "?")
    .where(table.column<Int>("select").equals(1))
  trial.finds(query, ["2"])
  if is_sqlite {
    trial.returns(query.render(Dialect { ..typedsql.sqlite, quotes: :backticks }), ["2"])
  }
}

// Text that looks like SQL or a wildcard finds only itself.
fn awkward_text(edit trial: Trial) {
  texts = ["'; drop table orders; --", "?", "$1", "%", "_", "!", "!%", "\\", "\"", "é"].map(
    text => "<{text}>"
  )
  for at, text in texts {
    trial.execute("insert into customers (id, name) values ($1, $2)", [
      :integer(10 + at),
      :text(text),
    ])
  }

  name = customers.name
  for at, text in texts {
    for search in [
      name.equals(text),
      name.contains(text),
      name.starts_with(text),
      name.ends_with(text),
    ] {
      trial.finds((copy ids).where(search), ["{10 + at}"])
    }
  }

  trial.finds(ids.where(name.like("_o")), ["2"])

  // Postgres can't be sent a NUL.
  if trial.database == :sqlite { trial.finds(ids.where(name.ends_with("\u{0}@staff")), []) }
}

// Wherever it is in a search text, each character stands for itself.
fn every_character(edit trial: Trial) {
  is_sqlite = trial.database == :sqlite
  if is_sqlite { trial.execute("pragma case_sensitive_like = on") }

  // Neither database can search text that has a NUL, and Postgres can't even be sent one.
  characters = List.filled_by(127, at => "{Char(u8(at + 1))}") + ["é", "€", "😀"]
  var typed = copy characters
  if is_sqlite { typed.push("\u{0}") }

  stored = characters.map(character => "<{character}>")
  trial.execute("create table notes (body text)")
  for text in stored {
    trial.execute("insert into notes values ($1)", [:text(text)])
  }

  notes = Table("notes")
  body = notes.column<Text>("body")
  for character in typed {
    for text in [character, "<{character}", "{character}>", "<a>{character}", "{character}<a>"] {
      for (search, expected) in [
        (body.contains(text), stored.filter(each => each.contains(text))),
        (body.starts_with(text), stored.filter(each => each.starts_with(text))),
        (body.ends_with(text), stored.filter(each => each.ends_with(text))),
      ] {
        trial.finds(Query.from(notes).select(body).where(search), expected, :in_any_order)
      }
    }
  }
}
