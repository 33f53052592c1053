// Runs joins that SQLite 3.40 would get wrong, on a real database.
import typedsql { Expr, Query, Table }
import ./support/database { Database, Trial }

const a = Table("a")
const a_x = a.column<Int>("x")
const b = Table("b")
const b_x = b.column<Int>("x")
const other = Table("b", "other")
const greatest = Query.from(other).scalar(other.column<Int>("x").max())

fn main() -> u8 {
  var trial = Trial(Database.chosen())
  trial.execute("create table a (x integer)")
  trial.execute("insert into a values (1), (2), (1)")
  trial.execute("create table b (x integer not null)")
  trial.execute("insert into b values (1)")

  is_one_where_matched(edit trial, greatest)
  is_one_where_matched(edit trial, Query.from(other).exists())

  // SQLite knows that b.x is never NULL, so it doesn't count this as a use of the column.
  is_one_where_matched(edit trial, Query.from(other).where(b_x.is_not_null()).exists())
  is_one_where_matched(edit trial, Query.from(other).where(b_x.is_in(List<Int>()).not()).exists())
  if trial.database == :sqlite {
    uses_index(edit trial)
    ways_around_indexes(edit trial)
  }

  trial.run()
}

// The row between the two that match has NULL.
fn is_one_where_matched<T>(edit trial: Trial, subquery: Expr<T>) {
  table = Query.from(b).select(b_x).select(subquery).as_table("derived")
  on = table.column(b_x).equals(a_x)
  for joined in [
    Query.from(a).left_join(table, on),
    Query.from(a).full_join(table, on),
    Query.from(table).right_join(a, on),
  ] {
    trial.finds(
      joined.select(a_x).select(table.column(subquery)),
      ["1,1", "2,null", "1,1"],
      :in_any_order,
    )
  }
}

// The derived table isn't worked out in full.
fn uses_index(edit trial: Trial) {
  trial.fill("b", "n", 3, 20_000)
  trial.execute("create index by_x on b (x)")

  table = Query.from(b).select(b_x).select(greatest).as_table("derived")
  joined = Query.from(a).left_join(table, table.column(b_x).equals(a_x))
  trial.finds(
    joined.select(table.column(greatest)),
    ["20000", "null", "20000"],
    index_use: :reads_few_rows,
  )
}

// README.md's ways around the faults that SQLite has with some indexes and collations.
fn ways_around_indexes(edit trial: Trial) {
  (users, logins, notes) = (Table("users"), Table("logins"), Table("notes"))
  (id, active) = (users.column<Int>("id"), users.column<Bool>("active"))
  (email, folded) = (users.column<Text>("email"), users.column<Text>("folded"))
  login = logins.column<Text>("email")
  trial.execute(
    "create table users (id integer primary key, email text, folded text, active boolean)"
  )
  trial.execute(
    "insert into users values (1, 'Ann', 'ann', true), (2, 'Bo', 'bo', false), (3, 'Cy', 'cy', true)"
  )
  trial.execute("create table logins as select 'ann' as email")
  trial.execute("create table notes as select id as user_id from users")
  ids = Query.from(logins).select(id).order_by(id)

  // An ordinary column stands in for an index on lower(email).
  trial.execute("create index by_folded on users (folded)")
  same = folded.equals(login.lower())
  for joined in [(copy ids).right_join(users, same), (copy ids).full_join(users, same)] {
    trial.finds(joined.select(folded), ["1,ann", "2,bo", "3,cy"])
  }

  // A whole index stands in for one on (email) where active.
  trial.execute("create index by_email on users (email, active)")
  noted = (copy ids).right_join(users, email.equals(login).and(active))
    .join(notes, notes.column<Int>("user_id").equals(id).and(active))
  trial.finds(noted, ["1", "3"])

  trial.execute("delete from users")
  trial.fill("users", "1001 + n, 'U' || n, 'u' || n, true", 0, 99)
  trial.fill("logins", "'U' || (n % 100)", 0, 999)
  trial.execute("analyze")
  trial.finds((copy ids).join(users, same).where(active).total(), ["1000"])

  // An index of its own stands in for the one that SQLite would make for a join.
  trial.execute("drop table users")
  trial.execute("create table users (id integer, email text collate rtrim)")
  trial.execute("insert into users values (1, 'ann '), (2, 'bo')")
  trial.execute("create index by_email on users (email)")
  trial.finds(ids.join(users, email.equals(login)), ["1"])
}
