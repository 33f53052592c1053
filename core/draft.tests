import ./dialect { postgres, sqlite }
import ./name { Name }

test "placeholders are numbered in the order of their values" {
  var draft = Draft()
  draft.add(:keyword(:select))
  draft.bind(:text("'; --"))
  draft.add(:keyword(:comma))
  draft.bind(:integer(7))
  draft.add(:keyword(:from))
  draft.add(:quoted(Name("orders")))

  values: List<Value> = [:text("'; --"), :integer(7)]
  expect draft.finish(postgres) == Statement { text: `SELECT $1, $2 FROM "orders"`, values }
  expect draft.finish(sqlite) == Statement { text: `SELECT ?, ? FROM "orders"`, values }
}

test "the text is the same whatever the values are" (values: List<Value>) {
  var draft = Draft()
  for value in values { draft.bind(value) }
  expect draft.finish(sqlite).text == "?".repeat(values.size)
}
