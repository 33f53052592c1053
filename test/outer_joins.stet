// Runs joins that SQLite 3.40 would get wrong, on a real database.
import typedsql { Expr, Query, Table }
import ./support/database { Database, Trial }

const a = Table("a")
const a_x = a.column<Int>("x")
const b = Table("b")
const b_x = b.column<Int>("x")
const other = Table("b", "other")
const greatest = Query.from(other).scalar(other.column<Int>("x").max())

fn main() -> u8 {
  var trial = Trial(Database.chosen())
  trial.execute("create table a (x integer)")
  trial.execute("insert into a values (1), (2), (1)")
  trial.execute("create table b (x integer not null)")
  trial.execute("insert into b values (1)")

  is_one_where_matched(edit trial, greatest)
  is_one_where_matched(edit trial, Query.from(other).exists())

  // SQLite knows that b.x is never NULL, so it doesn't count this as a use of the column.
  is_one_where_matched(edit trial, Query.from(other).where(b_x.is_not_null()).exists())
  is_one_where_matched(edit trial, Query.from(other).where(b_x.is_in(List<Int>()).not()).exists())
  uses_index(edit trial)
  trial.run()
}

// The row between the two that match has NULL.
fn is_one_where_matched<T>(edit trial: Trial, subquery: Expr<T>) {
  table = Query.from(b).select(b_x).select(subquery).as_table("derived")
  on = table.column(b_x).equals(a_x)
  for joined in [
    Query.from(a).left_join(table, on),
    Query.from(a).full_join(table, on),
    Query.from(table).right_join(a, on),
  ] {
    statement = joined.select(a_x).select(table.column(subquery)).render(trial.database.dialect())
    trial.returns(statement, ["1,1", "2,null", "1,1"], is_ordered: false)
  }
}

// The derived table isn't worked out in full. This adds to b, so it comes last.
fn uses_index(edit trial: Trial) {
  if trial.database != :sqlite { return }
  numbers = "with recursive n (x) as (select 3 union all select x + 1 from n where x < 20000)"
  trial.execute("{numbers} insert into b select x from n")
  trial.execute("create index by_x on b (x)")

  table = Query.from(b).select(b_x).select(greatest).as_table("derived")
  joined = Query.from(a).left_join(table, table.column(b_x).equals(a_x))
  trial.seeks(joined.select(table.column(greatest)), ["20000", "null", "20000"])
}
