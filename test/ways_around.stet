// Runs the ways around a limit or a fault that README.md gives, on a real database.
import typedsql { Expr, Query, Statement, Table, count_rows }
import ./support/database { Database, Trial }
import ./support/rows { add_three_customers }
import ./support/shop { customers, orders }

fn main() -> u8 {
  var trial = Trial(Database.chosen())
  add_three_customers(edit trial)
  compound_key(edit trial)
  subquery_shapes(edit trial)
  lowered_text(edit trial)
  lookup_by_quotient(edit trial)
  subquery_on_a_page(edit trial)
  if trial.database == :sqlite { schema_faults(edit trial) } else { uuids(edit trial) }
  trial.run()
}

// A derived table lets a key that's an AND be used in a longer AND. Only Ann's first order has it.
fn compound_key(edit trial: Trial) {
  key = orders.id.equals(orders.customer_id).and(orders.cents.is_not_null())
  keyed = Query.from(orders.table).select(key).as_table("keyed")
  column = keyed.column(key)
  groups = Query.from(keyed).group_by(column).select(count_rows())
  trial.finds(groups.having(column.and(count_rows().at_least(1))), ["1"])
}

fn subquery_shapes(edit trial: Trial) {
  // An order and a limit choose one of several rows.
  dearest = Query.from(orders.table).order_by(orders.cents, :descending).limit(1).scalar(orders.id)
  trial.finds(Query.from(customers.table).select(dearest).distinct(), ["3"])

  // A query that already selects its column becomes a derived table.
  buyers = Query.from(orders.table).select(orders.customer_id, "buyer").as_table("buyers")
  buyer = buyers.column(orders.customer_id)
  names = Query.from(customers.table).select(customers.name).order_by(customers.name)
  trial.finds(names.where(customers.id.is_in_query(Query.from(buyers), buyer)), ["Ann", "Bo"])

  // The database finds a derived table's column by the name that it's given again.
  named = Query.from(buyers).select(buyer, "buyer").render(trial.database.dialect())
  trial.returns(Statement { ..named, text: "select max(buyer) from ({named.text}) as q" }, ["2"])
}

// An ordinary column holds what `lower` or `or_else` would give, and Next leaves out a filter that
// its position implies.
fn lowered_text(edit trial: Trial) {
  trial.execute("create table people (id integer, lowered text)")
  trial.fill("people", "n, 'n' || n", 100_000, 119_999)
  trial.execute("insert into people values (1, 'åse')")
  trial.execute("create index by_lowered on people (lowered, id)")
  trial.execute("analyze")

  people = Table("people")
  (id, lowered) = (people.column<Int>("id"), people.column<Text>("lowered"))
  ids = Query.from(people).select(id)
  trial.finds((copy ids).where(lowered.contains("åse")), ["1"])

  page = ids.order_by(lowered, nulls: :never_null).order_by(id, nulls: :never_null).limit(1)
  next = page.after([lowered.at("n118000"), id.at(118_000)])
  trial.finds(next, ["118001"], index_use: :reads_few_rows)
}

// A join stands in for a subquery that looks each band up.
fn lookup_by_quotient(edit trial: Trial) {
  trial.execute("create table bands (id integer primary key, rate integer)")
  trial.fill("bands", "n, 2", 0, 1999)
  trial.execute("drop table orders")
  trial.execute("create table orders (customer_id integer, cents integer)")
  trial.fill("orders", "n % 20000, n", 0, 99_999)
  trial.execute("create index by_customer on orders (customer_id)")
  trial.execute("analyze")

  bands = Table("bands")
  in_band = bands.column<Int>("id").equals(orders.cents.quotient(100))
  rates = Query.from(orders.table).left_join(bands, in_band).select(bands.column<Int>("rate").sum())
  trial.finds(rates, ["200000"])
}

// With a subquery for each of the 20,000 groups and no index, SQLite would take far more steps than
// support/database.py allows. This uses the orders above.
fn subquery_on_a_page(edit trial: Trial) {
  trial.execute("create table reviews (customer_id integer)")
  trial.fill("reviews", "n % 20000", 0, 49_999)

  (buyer, spent) = (orders.customer_id, orders.cents.sum())
  page = Query.from(orders.table)
    .group_by(buyer)
    .select(buyer)
    .select(spent)
    .order_by(spent, :descending, :never_null)
    .order_by(buyer, nulls: :never_null)
    .after([spent.at(250_005), buyer.at(10_001)])
    .limit(2)
  expected: List<Text> = ["10000,250000,2", "9999,249995,3"]

  // The subquery is selected outside the page, and the total is taken without it.
  rows = (copy page).as_table("page")
  outside = Query.from(rows)
    .select(rows.column(buyer))
    .select(rows.column(spent))
    .select(review_count(rows.column(buyer)))
  trial.finds(outside.order_by(rows.column(spent), :descending), expected)
  trial.finds((copy page).total(), ["20000"])

  // Or else it gets an index.
  trial.execute("create index by_reviewer on reviews (customer_id)")
  inside = page.select(review_count(buyer))
  trial.finds(inside, expected)
  trial.finds(inside.total(), ["20000"])
}

fn review_count(customer: Expr<Int>) -> Expr<Int> {
  reviews = Table("reviews")
  Query.from(reviews)
    .where(reviews.column<Int>("customer_id").equals(customer))
    .scalar(count_rows())
}

// A view has the uuid as text.
fn uuids(edit trial: Trial) {
  wanted = "123e4567-e89b-12d3-a456-426614174000"
  trial.execute("create table tokens as select '{wanted}'::uuid as id")
  trial.execute("create view token_texts as select id::text as id from tokens")

  tokens = Table("token_texts")
  found = Query.from(tokens).where(tokens.column<Text>("id").equals(wanted))
  trial.finds(found.select(count_rows()), ["1"])
}

// SQLite gets some joins wrong because of an index or a collation.
fn schema_faults(edit trial: Trial) {
  (users, logins, notes) = (Table("users"), Table("logins"), Table("notes"))
  (id, active) = (users.column<Int>("id"), users.column<Bool>("active"))
  (email, folded) = (users.column<Text>("email"), users.column<Text>("folded"))
  login = logins.column<Text>("email")
  trial.execute(
    "create table users (id integer primary key, email text, folded text, active boolean)"
  )
  trial.execute(
    "insert into users values (1, 'Ann', 'ann', true), (2, 'Bo', 'bo', false), (3, 'Cy', 'cy', true)"
  )
  trial.execute("create table logins as select 'ann' as email")
  trial.execute("create table notes as select id as user_id from users")
  ids = Query.from(logins).select(id).order_by(id)

  // An ordinary column stands in for an index on lower(email).
  trial.execute("create index by_folded on users (folded)")
  same = folded.equals(login.lower())
  for joined in [(copy ids).right_join(users, same), (copy ids).full_join(users, same)] {
    trial.finds(joined.select(folded), ["1,ann", "2,bo", "3,cy"])
  }

  // A whole index stands in for one on (email) where active.
  trial.execute("create index by_email on users (email, active)")
  noted = (copy ids).right_join(users, email.equals(login).and(active))
    .join(notes, notes.column<Int>("user_id").equals(id).and(active))
  trial.finds(noted, ["1", "3"])

  trial.execute("delete from users")
  trial.fill("users", "1001 + n, 'U' || n, 'u' || n, true", 0, 99)
  trial.fill("logins", "'U' || (n % 100)", 0, 999)
  trial.execute("analyze")
  trial.finds((copy ids).join(users, same).where(active).total(), ["1000"])

  // An index of its own stands in for the one that SQLite would make for a join.
  trial.execute("drop table users")
  trial.execute("create table users (id integer, email text collate rtrim)")
  trial.execute("insert into users values (1, 'ann '), (2, 'bo')")
  trial.execute("create index by_email on users (email)")
  trial.finds(ids.join(users, email.equals(login)), ["1"])
}
