// Runs the ways around a limit or a fault that README.md gives, on a real database.
import typedsql { Query, Table, count_rows }
import ./support/database { Database, Trial }
import ./support/rows { add_three_customers }
import ./support/shop { orders }

fn main() -> u8 {
  var trial = Trial(Database.chosen())
  add_three_customers(edit trial)
  compound_key(edit trial)
  if trial.database == :sqlite { schema_faults(edit trial) }
  trial.run()
}

// A derived table lets a key that's an AND be used in a longer AND. Only Ann's first order has it.
fn compound_key(edit trial: Trial) {
  key = orders.id.equals(orders.customer_id).and(orders.cents.is_not_null())
  keyed = Query.from(orders.table).select(key).as_table("keyed")
  column = keyed.column(key)
  groups = Query.from(keyed).group_by(column).select(count_rows())
  trial.finds(groups.having(column.and(count_rows().at_least(1))), ["1"])
}

// SQLite gets some joins wrong because of an index or a collation.
fn schema_faults(edit trial: Trial) {
  (users, logins, notes) = (Table("users"), Table("logins"), Table("notes"))
  (id, active) = (users.column<Int>("id"), users.column<Bool>("active"))
  (email, folded) = (users.column<Text>("email"), users.column<Text>("folded"))
  login = logins.column<Text>("email")
  trial.execute(
    "create table users (id integer primary key, email text, folded text, active boolean)"
  )
  trial.execute(
    "insert into users values (1, 'Ann', 'ann', true), (2, 'Bo', 'bo', false), (3, 'Cy', 'cy', true)"
  )
  trial.execute("create table logins as select 'ann' as email")
  trial.execute("create table notes as select id as user_id from users")
  ids = Query.from(logins).select(id).order_by(id)

  // An ordinary column stands in for an index on lower(email).
  trial.execute("create index by_folded on users (folded)")
  same = folded.equals(login.lower())
  for joined in [(copy ids).right_join(users, same), (copy ids).full_join(users, same)] {
    trial.finds(joined.select(folded), ["1,ann", "2,bo", "3,cy"])
  }

  // A whole index stands in for one on (email) where active.
  trial.execute("create index by_email on users (email, active)")
  noted = (copy ids).right_join(users, email.equals(login).and(active))
    .join(notes, notes.column<Int>("user_id").equals(id).and(active))
  trial.finds(noted, ["1", "3"])

  trial.execute("delete from users")
  trial.fill("users", "1001 + n, 'U' || n, 'u' || n, true", 0, 99)
  trial.fill("logins", "'U' || (n % 100)", 0, 999)
  trial.execute("analyze")
  trial.finds((copy ids).join(users, same).where(active).total(), ["1000"])

  // An index of its own stands in for the one that SQLite would make for a join.
  trial.execute("drop table users")
  trial.execute("create table users (id integer, email text collate rtrim)")
  trial.execute("insert into users values (1, 'ann '), (2, 'bo')")
  trial.execute("create index by_email on users (email)")
  trial.finds(ids.join(users, email.equals(login)), ["1"])
}
