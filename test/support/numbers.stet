// Three small tables of numbers, for queries in which one workaround meets another.
import typedsql { Query, Table, choose, count_rows }

pub const a = Table("a")
pub const x = a.column<Int>("x")
pub const p = a.column<F64>("p")
pub const b = Table("b")
pub const y = b.column<Int>("y")
pub const c = Table("c")
pub const z = c.column<Int>("z")

pub const greatest = Query.from(c).scalar(z.max())

// Only the subquery is sorted by an average.
pub fn two_averages() -> Query {
  sorted = Query.from(b).group_by(y).order_by(y.average(), :descending).limit(1)
  Query.from(a).select(sorted.scalar(y.average())).select(x.average())
}

// The derived table is one group that selects no aggregate, and it selects a subquery.
pub fn outer_join_to_one_group() -> Query {
  group = Query.from(b).having(count_rows().at_least(1)).select(greatest).as_table("group")
  Query.from(a)
    .left_join(group, group.column(greatest).equals(x))
    .select(x)
    .select(group.column(greatest))
}

// Eleven choices end in a division, and the query is sorted by them.
pub fn long_choice_of_a_division() -> Query {
  var chain = p.divided_by(p.plus(p))
  for i in 10..=20 { chain = choose(x.equals(i), p, chain) }
  Query.from(a).select(chain).order_by(chain)
}
