// Builds very large queries call by call. Work that grew with the square of their size, or a tree
// that grew deeper with each condition, wouldn't get through these.
import typedsql { Query, all_of, any_of, parameter, postgres, sqlite }
import ./support/shop { Orders, customers, orders }

const size = 1_000_000
const depth = 100_000
const digits = ascii_set("0123456789")
const ids = Query.from(customers.table).select(customers.id)

fn main() {
  listed = ids.where(customers.id.is_in(List.filled_by(size, n => n)))
  verify("a long list", listed)
  verify("a long list in a derived table", from_derived(listed), ending: ") AS t1")

  var narrowed = ids
  for n in 0..size { narrowed = narrowed.where(customers.id.differs_from(n)) }
  verify("many calls of where", narrowed)

  verify("the total of a long query", narrowed.total(), ending: ") AS t1")
  paged(narrowed)

  var tagged = ids.tag("large")
  for n in 0..size {
    tagged = tagged.where(customers.id.differs_from(n)).tag("larger")
  }

  verify("many calls of tag", tagged)

  var either = any_of([])
  for n in 0..size { either = either.or(customers.id.equals(n)) }
  verify("many calls of or", ids.where(either))

  for chain in [narrowed, ids.where(either)] {
    text = chain.render(sqlite).text
    if text.count("?") != size or text.count("(") != text.count(")") {
      panic("a long chain has the wrong text for SQLite")
    }
  }

  constants = all_of(List.filled(size, parameter<Bool>(:boolean(false))))
  joined = ids.join(orders.table, constants).right_join(Orders("other").table, all_of([]))
  if joined.render(sqlite).text.count("COALESCE(?, 0, RANDOM())") != size {
    panic("a long join condition has the wrong text")
  }

  var negated = any_of([])
  for _ in 0..depth { negated = negated.not() }
  if from_derived(ids.where(negated)).render(postgres).text.count("NOT ") != depth {
    panic("a deep condition has the wrong text")
  }
}

// The test for a position has to stay far smaller than the square of its keys.
fn paged(take start: Query) {
  key_count = 4096
  var query = start, position = List<typedsql.KeyValue>()
  for n in 0..key_count {
    key = customers.id.plus(n)
    query = query.order_by(key, nulls: :nulls_first)
    position.push(key.at(n))
  }

  statement = query.before(position.reversed()).render(postgres)
  if statement.text.count("$") != statement.values.size
      or statement.values.size != size + 8 * key_count {
    panic("a position with many keys has {statement.values.size} values")
  }
}

fn from_derived(take query: Query) -> Query {
  table = query.as_table("large")
  Query.from(table).select(table.column(customers.id))
}

fn verify(title: Str, query: Query, ending: Str = "") {
  statement = query.render(postgres)
  if statement.text.count("$") != size or not statement.text.ends_with("${size}){ending}") {
    panic("{title} has the wrong placeholders")
  }

  numbers = statement.text.split('$').list()[1..].map(rest => rest[..rest.skip(0, digits)].to_int())
  if numbers != List.filled_by(size, n => some(n + 1)) {
    panic("{title} has misnumbered placeholders")
  }

  if statement.values != List.filled_by(size, n => typedsql.Value.integer(n)) {
    panic("{title} has the wrong values")
  }
}
