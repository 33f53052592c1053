// Builds very large queries call by call. Work that grew with the square of their size, or a tree
// that grew deeper with each condition, wouldn't get through these.
import typedsql { Query, any_of, postgres }
import ./support/shop { customers }

const size = 1_000_000
const digits = ascii_set("0123456789")
const ids = Query.from(customers.table).select(customers.id)

fn main() {
  verify("a long list", ids.where(customers.id.is_in(List.filled_by(size, n => n))))

  var narrowed = ids
  for n in 0..size { narrowed = narrowed.where(customers.id.differs_from(n)) }
  verify("many calls of where", narrowed)

  var either = any_of([])
  for n in 0..size { either = either.or(customers.id.equals(n)) }
  verify("many calls of or", ids.where(either))
}

fn verify(title: Str, query: Query) {
  statement = query.render(postgres)
  if statement.text.count("$") != size or not statement.text.ends_with("${size})") {
    panic("{title} has the wrong placeholders")
  }

  numbers = statement.text.split('$').list()[1..].map(rest => rest[..rest.skip(0, digits)].to_int())
  if numbers != List.filled_by(size, n => some(n + 1)) {
    panic("{title} has misnumbered placeholders")
  }

  if statement.values != List.filled_by(size, n => typedsql.Value.integer(n)) {
    panic("{title} has the wrong values")
  }
}
