// Makes each of the package's calls, with types and a dialect of its own, for release.sh to ship.
import typedsql {
  Dialect, Expr, MinMax, Operand, Query, Table, all_of, any_of, blob, choose, count_rows, mysql,
  parameter, postgres, sqlite,
}

type Id = distinct Int
Id is MinMax

Id is Operand {
  fn expr(self) -> Expr<Id> { parameter(:integer(Int(self))) }
}

const items = Table("items", schema: "shop")
const id = items.column<Id>("id")
const name = items.column<Text>("name")
const price = items.column<F64>("price")
const stock = items.column<Int>("stock")
const is_new = items.column<Bool>("is_new")
const others = Query.from(Table("items", "others"))

fn conditions(typed: [Text]) -> Expr<Bool> {
  all_of([
    any_of(typed.map(text => name.contains(text).or(name.starts_with(text)))),
    name.lower().ends_with("a").and(name.upper().like("A%").not()),
    name.is_in(typed),
    id.is_in([Id(1)]),
    stock.plus(1).minus(2).times(3).quotient(4).differs_from(0),
    price.divided_by(price).at_most(1.0),
    choose(is_new, stock, 0).or_else(1).at_least(2),
    items.column<Moment>("added").less_than(Moment.epoch()),
    items.column<List<u8>>("photo").equals(blob([1])),
    name.is_null().or(name.is_not_null()),
    (copy others).exists(),
    (copy others).scalar(count_rows()).greater_than(0),
    stock.is_in_query(others, count_rows()),
  ])
}

fn report(typed: [Text]) -> Query {
  derived = Query.from(items).select(id).distinct().as_table("ids")
  on = derived.column(id).equals(id)
  Query.from(items)
    .tag("report")
    .left_join(derived, on)
    .join(Table("a"), on)
    .right_join(Table("b"), on)
    .full_join(Table("c"), on)
    .cross_join(Table("d"))
    .where(conditions(typed))
    .group_by(name)
    .having(is_new.max().and(stock.count().at_least(stock.count_distinct())))
    .select(id.min(), "first")
    .select(stock.sum())
    .order_by(price.average(), :descending, :nulls_first)
    .order_by(name, nulls: :nulls_last)
    .limit(20)
    .offset(1)
}

fn main() {
  typed = Env.args().map(argument => "{argument}")
  page = report(typed)
  position = [price.average().at_null(), name.at(typed.first())]
  own = Dialect { placeholders: :colon_number, quotes: :double_quotes, paging: :offset_fetch }
  queries = [page.after(position), page.before(position), page.total()]
  for dialect in [postgres, sqlite, Dialect { ..mysql, has_full_join: true }, own] {
    for query in queries { Console.print(query.render(dialect).text) }
  }
}
