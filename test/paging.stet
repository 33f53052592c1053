// Pages through a few customers and their orders on a real database.
import typedsql {
  Dialect, Direction, Expr, KeyValue, Nulls, Operand, Query, Statement, Table, Value, blob,
  count_rows, mysql, parameter,
}
import ./support/database { Database, Trial, without_nulls_order }
import ./support/rows { add_events, later }
import ./support/shop { customers, events, orders }

const ids = Query.from(customers.table).select(customers.id, "n")

const cities = Query.from(customers.table)
  .select(customers.city)
  .distinct()
  .order_by(customers.city, nulls: :nulls_last)

// Orders are grouped by a key that holds a value.
const dollars = orders.cents.quotient(100)

const bands = Query.from(orders.table)
  .group_by(dollars)
  .select(dollars)
  .select(count_rows())
  .order_by(count_rows(), :descending, :never_null)
  .order_by(dollars, nulls: :nulls_first)

const spent = orders.cents.sum()

const spenders = Query.from(orders.table)
  .group_by(orders.customer_id)
  .select(orders.customer_id)
  .select(spent)
  .order_by(spent, :descending, :nulls_last)
  .order_by(orders.customer_id, nulls: :never_null)

const page = by_city(:descending, :nulls_last).limit(2)

fn at(city: Text?, id: Int) -> List<KeyValue> { [customers.city.at(city), customers.id.at(id)] }

fn by_city(direction: Direction, nulls: Nulls?) -> Query {
  ids.order_by(customers.city, direction, nulls).order_by(customers.id, nulls: :never_null)
}

fn main() -> u8 {
  var trial = Trial(Database.chosen())
  trial.execute("create table customers (id integer, city text)")
  trial.execute("insert into customers values (1, 'Oslo'), (2, null), (3, 'Rome'), (4, 'Oslo')")
  trial.execute("insert into customers values (5, null), (6, 'Bern')")
  trial.execute("create table orders (customer_id integer, cents integer)")
  trial.execute(
    "insert into orders values (1, 500), (1, 150), (3, 650), (4, 120), (4, 180), (6, null)"
  )

  null_order(edit trial)
  next_pages(edit trial)
  previous_pages(edit trial)
  nested_pages(edit trial)
  totals(edit trial)
  tags(edit trial)
  many_keys(edit trial)
  column_types(edit trial)
  other_types(edit trial)
  deep_pages(edit trial)
  trial.run()
}

// The rows have to be the same with the words for NULLs, and without them.
fn finds(edit trial: Trial, query: Query, expected: List<Text>) {
  trial.finds(query, expected)
  plain = if trial.database == :sqlite {
    Dialect { ..mysql, quotients: :slash }
  } else {
    without_nulls_order(typedsql.postgres, has_row_comparisons: true)
  }

  statement = query.render(plain)
  if statement.text.contains("NULLS") { panic("{statement.text} has words that MySQL lacks") }
  trial.returns(statement, expected)
}

fn null_order(edit trial: Trial) {
  finds(edit trial, by_city(:ascending, :nulls_last), ["6", "1", "4", "3", "2", "5"])
  finds(edit trial, by_city(:ascending, :nulls_first), ["2", "5", "6", "1", "4", "3"])
  finds(edit trial, by_city(:descending, :nulls_last), ["3", "1", "4", "6", "2", "5"])
  finds(edit trial, by_city(:descending, :nulls_first), ["2", "5", "3", "1", "4", "6"])
  finds(edit trial, cities, ["Bern", "Oslo", "Rome", "null"])
  finds(edit trial, bands, ["1,3", "null,1", "5,1", "6,1"])
}

fn next_pages(edit trial: Trial) {
  finds(edit trial, page, ["3", "1"])
  finds(edit trial, page.after(at("Oslo", 1)), ["4", "6"])
  finds(edit trial, page.after(at("Bern", 6)), ["2", "5"])
  finds(edit trial, page.after(at(none, 2)), ["5"])
  finds(edit trial, page.after(at(none, 5)), [])
  finds(edit trial, page.after(at("Paris", 0)), ["1", "4"])
  finds(edit trial, page.after(at("Rome", 3)).offset(1), ["4", "6"])

  finds(edit trial, cities.after([customers.city.at("Oslo")]), ["Rome", "null"])
  finds(edit trial, spenders.after([spent.at(650), orders.customer_id.at(1)]), [
    "3,650", "4,300", "6,null",
  ])
  finds(edit trial, bands.after([count_rows().at(1), dollars.at_null()]), ["5,1", "6,1"])
}

fn previous_pages(edit trial: Trial) {
  finds(edit trial, page.before(at(none, 5)), ["6", "2"])
  finds(edit trial, page.before(at(none, 5)).offset(1), ["4", "6"])
  finds(edit trial, page.before(at("Oslo", 1)), ["3"])
  finds(edit trial, page.before(at("Rome", 3)), [])

  finds(edit trial, cities.before([customers.city.at_null()]).limit(2), ["Oslo", "Rome"])
  finds(edit trial, spenders.before([spent.at(300), orders.customer_id.at(4)]), ["1,650", "3,650"])
  finds(edit trial, bands.before([count_rows().at(1), dollars.at(6)]).limit(2), ["null,1", "5,1"])

  // The database itself finds the column by its name.
  named = page.before(at(none, 5)).render(trial.database.dialect())
  trial.returns(Statement { ..named, text: "select n from ({named.text}) as page" }, ["6", "2"])
}

fn nested_pages(edit trial: Trial) {
  table = page.before(at(none, 2)).as_table("page")
  id = table.column(customers.id)
  joined = Query.from(table)
    .join(orders.table, orders.customer_id.equals(id))
    .select(id)
    .select(orders.cents)
  trial.finds(joined, ["4,120", "4,180", "6,null"], :in_any_order)

  finds(edit trial, joined.total(), ["3"])

  // Each customer's dearest order below 500 cents.
  cheaper = Query.from(orders.table)
    .where(orders.customer_id.equals(customers.id))
    .order_by(orders.cents, nulls: :nulls_last)
    .before([orders.cents.at(500)])
    .limit(1)
  by_id = ids.order_by(customers.id)
  finds(edit trial, by_id.where((copy cheaper).exists()).select(cheaper.scalar(orders.cents)), [
    "1,150", "4,180",
  ])
}

fn totals(edit trial: Trial) {
  finds(edit trial, page.total(), ["6"])
  for position in [
    at("Oslo", 1),
    at("Bern", 6),
    at(none, 2),
    at(none, 5),
    at("Paris", 0),
    at("Rome", 3),
  ] {
    for query in [
      (copy page).after(position),
      (copy page).after(position).offset(1),
      (copy page).before(position),
    ] {
      finds(edit trial, query.total(), ["6"])
    }
  }

  finds(edit trial, spenders.after([spent.at(650), orders.customer_id.at(1)]).total(), ["4"])
  finds(edit trial, bands.after([count_rows().at(1), dollars.at_null()]).total(), ["4"])
  finds(edit trial, cities.total(), ["4"])

  no_orders = Query.from(orders.table).where(orders.cents.less_than(0))
  finds(edit trial, no_orders.select(spent).total(), ["1"])
  finds(edit trial, no_orders.select(orders.cents).total(), ["0"])

  // Only the sort key makes these rows one group.
  one_group = Query.from(orders.table).select(parameter<Int>(:integer(7))).order_by(count_rows())
  finds(edit trial, one_group.total(), ["1"])

  // The subquery keeps its position and its limit.
  chosen = Query.from(customers.table)
    .order_by(customers.id, nulls: :never_null)
    .after([customers.id.at(1)])
    .limit(3)
  theirs = Query.from(orders.table).where(orders.customer_id.is_in_query(chosen, customers.id))
  finds(edit trial, theirs.select(orders.cents).limit(1).total(), ["3"])
}

fn tags(edit trial: Trial) {
  search = Query.from(customers.table).select(customers.id).where(customers.city.equals("Oslo"))

  // The database has to read each of these as a comment, with no placeholders in it.
  accepted: List<Literal> = [
    "customer search", " ", "*", "/", "* /", "+ hint", "! 1", "'", "\"", "`", "\\", "$$", "; --",
    "a\nb", "Tromsø", "? ?2 $2 :2 @a",
  ]
  for words in accepted {
    tagged = search.tag(words)
    for dialect in trial.database.dialects() {
      trial.returns(tagged.render(dialect), ["1", "4"], :in_any_order)
    }

    finds(edit trial, tagged.total(), ["2"])
  }

  list = Query.from(customers.table)
    .tag("customer list")
    .select(customers.id)
    .order_by(customers.city, :descending, :nulls_last)
    .order_by(customers.id, :ascending, :never_null)
    .limit(2)
  finds(edit trial, list.after(at("Oslo", 1)), ["4", "6"])
  finds(edit trial, list.before(at(none, 5)), ["6", "2"])
}

// Only the last of three hundred keys tells Oslo's customers apart.
fn many_keys(edit trial: Trial) {
  var query = ids.limit(2), position = List<KeyValue>()
  for _ in 0..299 {
    query = query.order_by(customers.city, :descending, :nulls_last)
    position.push(customers.city.at("Oslo"))
  }

  query = query.order_by(customers.id, nulls: :never_null)
  finds(edit trial, query.after(position + [customers.id.at(1)]), ["4", "6"])
  finds(edit trial, query.before(position + [customers.id.at(4)]), ["3", "1"])
}

const typed = Table("typed")

// The SQL types that README.md calls safe to page by, and its ways around three that aren't.
fn column_types(edit trial: Trial) {
  (whole, number, text) = (typed.column<Int>("k"), typed.column<F64>("k"), typed.column<Text>("k"))
  ties(edit trial, "smallint", "7", whole, :integer(7))
  ties(edit trial, "bigint", "9007199254740993", whole, :integer(9007199254740993))
  ties(edit trial, "double precision", "0.1", number, :float(0.1))
  ties(edit trial, "decimal(15,2)", "9999999999999.01", number, :float(9999999999999.01))
  ties(edit trial, "text", "'ab '", text, :text("ab "))
  ties(edit trial, "varchar(4)", "'ab '", text, :text("ab "))
  ties(edit trial, "char(4)", "'ab'", text.lower(), :text("ab"))

  is_postgres = trial.database == :postgres
  widened = if is_postgres { 0.10000000149011612 } else { 0.1 }
  ties(edit trial, "real", "0.1", number.times(1.0), :float(widened))
  if is_postgres { trial.execute("create extension citext") }
  ties(edit trial, "citext", "'Bo'", text.lower(), :text("bo"))
}

// Three rows have this value, so the pages beside the second have one row each.
fn ties<T>(edit trial: Trial, sql_type: Str, literal: Str, key: Expr<T>, take value: Value) {
  trial.execute("create table typed (id integer, k {sql_type})")
  trial.execute("insert into typed values (1, {literal}), (2, {literal}), (3, {literal})")
  id = typed.column<Int>("id")
  query =
    Query.from(typed).select(id).order_by(key, nulls: :never_null).order_by(id, nulls: :never_null)
  position = [key.at(parameter<T>(value)), id.at(2)]
  finds(edit trial, (copy query).after(position), ["3"])
  finds(edit trial, query.before(position), ["1"])
  trial.execute("drop table typed")
}

// Ten rows share each score, and 50,000 share each tier.
fn deep_pages(edit trial: Trial) {
  trial.execute("create table scores (id integer, score integer, tier integer)")
  trial.fill("scores", "n, n / 10, n / 50000", 1, 200_000)
  trial.execute("create index by_score on scores (score, id)")
  trial.execute("create index by_tier on scores (tier, id)")
  trial.execute("create index by_sum on scores ((id + id))")
  trial.execute("analyze")

  scores = Table("scores")
  (id, score, tier) =
    (scores.column<Int>("id"), scores.column<Int>("score"), scores.column<Int>("tier"))
  twenty = Query.from(scores).select(id).limit(20)
  by_score = twenty.order_by(score, nulls: :never_null)
  by_tier = twenty.order_by(tier, nulls: :never_null)
  (at_score, at_tier) = ([score.at(18_000), id.at(180_000)], [tier.at(3), id.at(180_000)])
  doubled = id.plus(id)
  for (query, position) in [
    (by_score.order_by(id, nulls: :never_null), at_score.list()),
    (by_score.order_by(id, nulls: :nulls_last), at_score.list()),
    (by_score.order_by(id, nulls: :never_null).group_by(score).group_by(id), at_score.list()),
    (by_tier.order_by(id, nulls: :never_null), at_tier.list()),
    (twenty.order_by(doubled, nulls: :never_null), [doubled.at(360_000)].list()),
  ] {
    trial.finds(query.after(position), run_of(180_001, 20), index_use: :reads_few_rows)
    trial.finds(query.before(position), run_of(179_980, 20), index_use: :reads_few_rows)
  }

  different =
    Query.from(scores).select(score).distinct().order_by(score, nulls: :never_null).limit(5)
  trial.finds(different.after([score.at(18_000)]), run_of(18_001, 5), index_use: :reads_few_rows)
  trial.finds(different.before([score.at(18_000)]), run_of(17_995, 5), index_use: :reads_few_rows)

  // This comes last, since SQLite would group by this index and then sort, even with no position.
  trial.execute("create index by_score_and_newest on scores (score, id desc)")
  mixed = by_score.order_by(id, :descending, :never_null).limit(3)
  trial.finds(mixed.after(at_score), run_of(180_017, 3).reversed(), index_use: :reads_few_rows)
  trial.finds(mixed.before(at_score), run_of(180_001, 3).reversed(), index_use: :reads_few_rows)
}

fn run_of(first: Int, count: Int) -> List<Text> { List.filled_by(count, at => "{first + at}") }

fn other_types(edit trial: Trial) {
  add_events(edit trial)
  event_ids = Query.from(events).select(events.column<Int>("id"))
  has_sides(edit trial, event_ids, events.column<F64>("score"), 0.25, before: ["2"], after: [])
  has_sides(edit trial, event_ids, events.column<List<u8>>("photo"), blob([0]), before: [], after: [
    "2",
  ])
  has_sides(edit trial, event_ids, events.column<Moment>("at"), later, before: ["1"], after: [])
  has_sides(
    edit trial,
    event_ids.group_by(events.column<Int>("id")),
    events.column<Int>("id").average(),
    1.0,
    before: [],
    after: ["2"],
  )
}

// The row that has the position's value is on neither side of it.
fn has_sides<T, V: Copy + Operand of T>(
  edit trial: Trial,
  rows: Query,
  key: Expr<T>,
  value: V,
  take before: List<Text>,
  take after: List<Text>,
) {
  query = rows.order_by(key, nulls: :nulls_last)
  trial.finds((copy query).before([key.at(value)]), before)
  trial.finds(query.after([key.at(value)]), after)
}
