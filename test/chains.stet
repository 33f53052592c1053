// Runs long chains of choices and of conditions on a real database.
import typedsql { Expr, Query, Table, all_of, any_of, choose, count_rows, parameter }
import ./support/database { Database, Trial }

const items = Table("items")
const id = items.column<Int>("id")
const ids = Query.from(items).select(id).order_by(id)

fn main() -> u8 {
  var trial = Trial(Database.chosen())
  if trial.database == :postgres { trial.execute("set jit = off") }
  trial.execute("create table items (id integer)")
  trial.execute("insert into items values (1), (2), (50), (5000)")

  mapped_codes(edit trial)
  many_filters(edit trial)
  every_clause(edit trial)
  joined_tables(edit trial)
  indexed_conditions(edit trial)
  trial.run()
}

// Ten times a code that's below `count`, and otherwise the code itself.
fn mapped(code: Expr<Int>, count: Int) -> Expr<Int> {
  var chain = copy code
  for i in 0..count { chain = choose(code.equals(i), 10 * i, chain) }
  chain
}

// The outermost choice that holds wins.
fn mapped_codes(edit trial: Trial) {
  chain = mapped(id, 250)
  by_id = Query.from(items).order_by(id)
  trial.finds((copy by_id).select(chain), ["10", "20", "500", "5000"])
  trial.finds(by_id.select(choose(id.at_least(50), -1, chain)), ["10", "20", "-1", "-1"])
}

fn many_filters(edit trial: Trial) {
  trial.finds(ids.where(any_of(List.filled_by(3000, i => id.equals(i)))), ["1", "2", "50"])

  var narrowed = ids
  for i in 3..=3002 { narrowed = narrowed.where(id.differs_from(i)) }
  trial.finds(narrowed, ["1", "2", "5000"])
  trial.finds(narrowed.total(), ["3"])
}

type Chain = choices | differences | ranges | equalities | pairs | mixed

// True for 1 and 2, false for 50 and 5000, and NULL for NULL. `count` is at least 3.
fn Chain.of(self, code: Expr<Int>, count: Int) -> Expr<Bool> {
  match self {
    :choices => mapped(code, count).is_in([10, 20])
    :differences =>
      all_of(List.filled_by(count, i => code.differs_from(if i == 0 { 5000 } else { 49 + i })))
    :ranges => all_of(List.filled_by(count, i => code.at_most(count + 1 - i)))
    :equalities => any_of(List.filled_by(count, i => code.equals(i + 3 - count)))
    :pairs => any_of(List.filled_by(count, i => code.equals(2 - i).and(code.at_most(code))))
    :mixed => all_of(varied(code, count - 1) + [code.less_than(50)])
  }
}

// Conditions that any positive number meets. One in twenty has a form that's all its own.
fn varied(column: Expr<Int>, count: Int) -> List<Expr<Bool>> {
  List.filled_by(
    count,
    i => unlike_others(column, if i % 20 == 0 { i / 20 } else { 0 }).at_least(-i),
  )
}

// A multiple of the column, by a different calculation for each number.
fn unlike_others(column: Expr<Int>, number: Int) -> Expr<Int> {
  decreases number

  if number <= 0 { return copy column }
  if number == 1 { return column.plus(0) }
  start = unlike_others(column, number / 2)
  if number % 2 == 0 { start.plus(column) } else { start.or_else(column) }
}

// Chains of each kind and of many lengths mean the same wherever they're used. SQLite moves a
// condition out of a HAVING and into a derived table, and so makes new chains of its own.
fn every_clause(edit trial: Trial) {
  trial.execute("insert into items values (null)")
  trial.execute("create index by_id on items (id)")
  known = Query.from(items).select(id).order_by(id, nulls: :nulls_last)
  different = Query.from(items).select(id).distinct().as_table("different")
  column = different.column(id)
  (other, innermost) = (Table("items", "other"), Table("items", "innermost"))
  same = Query.from(other).where(other.column<Int>("id").equals(id))

  for chain in Chain.all {
    lengths = if chain == :choices { [3, 10, 11, 24, 250] } else { [3, 100, 101, 999, 3000] }
    for count in lengths {
      test = chain.of(id, count)
      for query in [
        (copy known).where(test),
        (copy known).group_by(id).having(test),
        (copy known).where((copy same).where(test).exists()),
        (copy known).where((copy same).where(Query.from(innermost).where(test).exists()).exists()),
        Query.from(different).select(column).where(chain.of(column, count)).order_by(column),
      ] {
        trial.finds(query, ["1", "2"])
        trial.finds(query.total(), ["2"])
      }

      trial.finds((copy known).where((copy test).not()), ["50", "5000"])
      trial.finds((copy known).where(test).before([id.at(2)]), ["1"])
      trial.finds((copy known).select(test), ["1,1", "2,1", "50,0", "5000,0", "null,null"])
      trial.finds(Query.from(items).select(test.count()), ["4"])

      groups = Query.from(items).group_by(test).select(test).select(count_rows())
      trial.finds(groups.order_by(test, nulls: :nulls_last), ["0,2", "1,2", "null,1"])

      sorted = Query.from(items)
        .select(id)
        .order_by(test, nulls: :nulls_first)
        .order_by(id, nulls: :nulls_first)
      trial.finds(sorted, ["null", "50", "5000", "1", "2"])
      trial.finds(sorted.before([test.at(true), id.at(2)]).limit(2), ["5000", "1"])
    }
  }
}

// With no index, SQLite makes one for a join, of just the rows that meet the table's conditions.
fn joined_tables(edit trial: Trial) {
  trial.execute("create table codes as select id as code from items where id is not null")
  codes = Table("codes")
  code = codes.column<Int>("code")
  same = code.equals(id)
  counts = Query.from(items).select(id.count()).select(code.count())
  last = Table("codes", "last")
  for chain in Chain.all {
    test = chain.of(code, if chain == :choices { 250 } else { 3000 })
    on = (copy same).and(test)
    trial.finds((copy counts).join(codes, on), ["2,2"])
    trial.finds((copy counts).left_join(codes, on), ["4,2"])
    trial.finds((copy counts).right_join(codes, on), ["2,4"])
    trial.finds((copy counts).full_join(codes, on), ["4,4"])
    trial.finds((copy counts).join(codes, on).where(test), ["2,2"])
    trial.finds((copy counts).right_join(codes, copy same).where(test), ["2,2"])

    // These have to be pinned as well.
    for (is_wanted, expected) in [(true, "2,2"), (false, "0,0")] {
      constants = all_of(List.filled(3000, parameter<Bool>(:boolean(is_wanted))))
      joined = (copy counts).join(codes, (copy on).and(constants))
        .right_join(last, last.column<Int>("code").equals(code))
      trial.finds(joined.select(count_rows()), ["{expected},4"])
    }
  }
}

// One condition among 3,000 can use an index, wherever it is, and so can an OR of them all.
fn indexed_conditions(edit trial: Trial) {
  trial.execute("create table parts (id integer, code integer, size integer)")
  trial.fill("parts", "n, n, n", 1, 100_000)
  trial.execute("create index by_part on parts (id)")
  trial.execute("create index by_code on parts (code)")
  trial.execute("analyze")

  parts = Table("parts")
  (part, code, size) =
    (parts.column<Int>("id"), parts.column<Int>("code"), parts.column<Int>("size"))
  found = Query.from(parts).select(part)
  for wanted in [
    part.equals(7),
    part.is_in([7, -7]),
    part.at_least(7).and(part.less_than(8)),
    part.equals(7).or(code.equals(-7)),
  ] {
    for others in [
      List.filled_by(2999, i => part.differs_from(-i)),
      List.filled_by(2999, i => size.at_least(-i)),
      varied(size, 2999),
    ] {
      for at in [0, 1500, 2999] {
        test = all_of(others[..at] + [wanted] + others[at..])
        trial.finds((copy found).where(test), ["7"], index_use: :scans_no_table)
        trial.finds(
          (copy found).group_by(part).group_by(code).group_by(size).having(test),
          ["7"],
          index_use: :scans_no_table,
        )
      }
    }
  }

  // The first of these two equalities can't use an index.
  itself = Query.from(items).where(id.equals(1)).scalar(part)
  equalities = [part.equals(itself), part.equals(7)].list()
  trial.finds(
    (copy found).where(all_of(equalities + varied(size, 2998))),
    ["7"],
    index_use: :scans_no_table,
  )

  trial.finds(
    (copy found).where(any_of(List.filled_by(3000, i => part.equals(7 - 8 * i)))),
    ["7"],
    index_use: :scans_no_table,
  )
  either = List.filled_by(3000, i => (if i % 2 == 0 { part } else { code }).equals(7 - 8 * i))
  trial.finds(found.where(any_of(either)), ["7"], index_use: :scans_no_table)
}
