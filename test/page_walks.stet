// Goes through a table page by page, forward and back, in every order that three keys can have. It
// has one row for each mix of 0, 1 and NULL, so the keys tell all the rows apart.
import typedsql { Dialect, Direction, Expr, KeyValue, Nulls, Query, Table }
import ./support/database { Database, Trial, without_nulls_order }

const grid = Table("grid")
const columns = [grid.column<Int>("a"), grid.column<Int>("b"), grid.column<Int>("c")]
const cells: List<Int?> = [0, 1, none]
const page_size = 4

type Row = List<Int?>
data Order { direction: Direction, nulls: Nulls }

fn main() -> u8 {
  var trial = Trial(Database.chosen())
  rows: List<Row> = cells.flat_map(a => cells.flat_map(b => cells.map(c => [a, b, c].list())))
  trial.execute("create table grid (a integer, b integer, c integer)")
  trial.execute("insert into grid values {rows.map(row => "({shown(row)})").join(", ")}")

  orders = Direction.all.flat_map(direction => Nulls.all.map(nulls => Order { direction, nulls }))
  own = trial.database.dialect()
  plain = without_nulls_order(own)
  for three in orders.flat_map(a => orders.flat_map(b => orders.map(c => [a, b, c].list()))) {
    for dialect in [own, plain] {
      walk(edit trial, Query.from(grid), columns, three, rows, dialect)

      // A key that holds a value is tested in a layer.
      grouped = Query.from(grid).group_by(columns[0]).group_by(columns[1]).group_by(columns[2])
      keys = [columns[0], columns[1].plus(0), columns[2].max()]
      walk(edit trial, grouped, keys, three, rows, dialect)
    }
  }

  trial.run()
}

// Each page starts from the last row that the page before it had to return.
fn walk(
  edit trial: Trial,
  take start: Query,
  keys: [Expr<Int>],
  orders: [Order],
  all_rows: [Row],
  dialect: Dialect,
) {
  var query = start.limit(page_size), rows = copy all_rows
  for at, order in orders {
    query = query.select(columns[at]).order_by(keys[at], order.direction, order.nulls)
    if order.nulls == :never_null {
      query = query.where(columns[at].is_not_null())
      rows.retain(row => row[at] is not none)
    }
  }

  rows.sort_by(row => List.filled_by(3, at => rank(row[at], orders[at])))
  trial.returns(query.render(dialect), rows.first_items(page_size).map(shown))
  trial.returns(query.total().render(dialect), ["{rows.size}"])

  for page_start in 0..rows.size by page_size {
    seen = min(page_start + page_size, rows.size)
    next = (copy query).after(position(keys, rows[seen - 1]))
    trial.returns(next.render(dialect), rows[seen..].first_items(page_size).map(shown))

    earliest = rows.size - 1 - page_start
    previous = (copy query).before(position(keys, rows[earliest]))
    trial.returns(previous.render(dialect), rows[..earliest].last_items(page_size).map(shown))
  }
}

fn rank(cell: Int?, order: Order) -> Int {
  number = cell else return if order.nulls == :nulls_first { -9 } else { 9 }
  if order.direction == :ascending { number } else { -number }
}

fn position(keys: [Expr<Int>], row: Row) -> List<KeyValue> {
  List.filled_by(keys.size, at => keys[at].at(row[at]))
}

fn shown(row: Row) -> Text {
  row.map(cell => if cell is some(number) { "{number}" } else { "null" }).join(",")
}
