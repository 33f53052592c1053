import typedsql { Dialect, Query, count_rows, mysql, postgres, sqlite }
import ./helpers { refusal, sql }
import /test/support/shop { customers, orders }

const id = customers.id
const city = customers.city
const everyone = Query.from(customers.table)
const search = everyone.select(id).where(city.equals("Oslo"))
const tagged = search.tag("customer search")

const dialects = [
  postgres,
  sqlite,
  mysql,
  Dialect { placeholders: :colon_number, quotes: :double_quotes, paging: :offset_fetch },
]

const unsafe_tags: List<Literal> = [
  "*/",
  "/*",
  "*/ DELETE FROM customers --",
  "customers/*",
  "a /* b */ c",
  "/*/",
  "**//",
  "a\u{0}b",
]

// In every dialect, the query has this comment, and then the text and the values of `plain`.
fn has_comment(query: Query, comment: Str, plain: Query) -> Bool {
  dialects.all(dialect => {
    (actual, expected) = (query.render(dialect), plain.render(dialect))
    actual.text == comment + expected.text
      and actual.values == expected.values
      and not expected.text.contains("/*")
  })
}

test "a tag is a comment before the statement, in every dialect" {
  expect tagged.render(postgres).text
    == `/* customer search */ SELECT t1."id" FROM "customers" AS t1 WHERE t1."city" = $1`
  expect has_comment(tagged, "/* customer search */ ", search)
}

test "a later tag replaces an earlier one, and an empty one removes it" {
  first = everyone.tag("customer search").select(id).where(city.equals("Oslo"))
  expect has_comment(first, "/* customer search */ ", search)

  second = first.tag("customers/by-city v2.1")
  expect has_comment(second, "/* customers/by-city v2.1 */ ", search)
  expect second.tag("").render(postgres).text
    == `SELECT t1."id" FROM "customers" AS t1 WHERE t1."city" = $1`
}

fn after_each_call(query: Query) -> List<Query> {
  theirs = orders.customer_id.equals(id)
  [
    query.join(orders.table, theirs),
    query.left_join(orders.table, theirs),
    query.right_join(orders.table, theirs),
    query.full_join(orders.table, theirs),
    query.cross_join(orders.table),
    query.select(city),
    query.distinct(),
    query.where(id.at_least(2)),
    query.group_by(id),
    query.group_by(id).having(count_rows().at_least(2)),
    query.order_by(city),
    query.limit(2),
    query.offset(2),
    query.after([id.at(2)]),
    query.before([id.at(2)]),
    query.total(),
    query.total().total(),
  ]
}

test "every call keeps the tag" {
  plain = search.order_by(id, nulls: :never_null)
  expect after_each_call(plain.tag("kept")).map(sql)
    == after_each_call(plain).map(query => "/* kept */ {sql(query)}")
}

test "a total has its query's tag, until that's replaced or removed" {
  text =
    `SELECT COUNT(*) FROM (SELECT t2."id" AS c1 FROM "customers" AS t2 WHERE t2."city" = $1) AS t1`
  total = tagged.total()
  expect total.render(postgres).text == "/* customer search */ {text}"
  expect total.tag("customer count").render(postgres).text == "/* customer count */ {text}"
  expect total.tag("").render(postgres).text == text
}

fn page_of(query: Query) -> Query {
  query.select(id)
    .order_by(city, :descending, :nulls_last)
    .order_by(id, :ascending, :never_null)
    .limit(2)
}

test "a page has one tag at its start, even if it's wrapped in other SELECTs" {
  start = each(everyone, everyone.select(city).distinct())
  (page, plain) = (page_of(start.tag("customer list")), page_of(start))
  (bottom, top) = ([city.at("Oslo"), id.at(1)], [city.at_null(), id.at(5)])
  expect has_comment(page.after(bottom), "/* customer list */ ", plain.after(bottom))
  expect has_comment(page.before(top), "/* customer list */ ", plain.before(top))
}

test "a derived table's tag is ignored, and doesn't make it another table" {
  table = search.tag(each("customer search", "*/")).as_table("found")
  plain_table = search.as_table("found")
  query = Query.from(table).select(each(table, plain_table).column(id))
  plain = Query.from(plain_table).select(plain_table.column(id))
  expect has_comment(query, "", plain)
  expect has_comment(query.tag("report"), "/* report */ ", plain)
  expect sql(query.cross_join(plain_table)) fails :table_used_twice(_)
}

fn uses_as_subquery(inner: Query) -> List<Query> {
  ids = Query.from(orders.table).select(orders.id)
  [
    ids.where(orders.customer_id.is_in_query(inner, id)),
    ids.where(inner.exists()),
    ids.select(inner.scalar(id.max())),
  ]
}

test "a subquery's tag is ignored" {
  plain = uses_as_subquery(everyone)
  for at, query in uses_as_subquery(everyone.tag(each("customer search", "*/"))) {
    expect has_comment(query, "", plain[at])
    expect has_comment(query.tag("report"), "/* report */ ", plain[at])
  }
}

test "subqueries that only differ in their tags are the same key" {
  (a, b) = (everyone.tag("a").scalar(id.max()), everyone.tag("b").scalar(id.max()))
  plain = everyone.scalar(id.max())
  start = Query.from(orders.table).distinct()
  expect has_comment(
    start.select(a).group_by(b).order_by(b, nulls: :nulls_last).after([a.at(1)]),
    "",
    start.select(plain).group_by(plain).order_by(plain, nulls: :nulls_last).after([plain.at(1)]),
  )
}

test "a tagged query is refused for the same reason as without its tag" {
  expect sql(everyone.tag("customer search").select(orders.cents)) fails :out_of_scope(
    "orders.cents"
  )

  query = each(
    everyone,
    search.select(orders.cents),
    search.select(count_rows()),
    search.distinct().order_by(city),
    search.limit(-1),
    search.after([id.at(1)]),
  )
  expect refusal(query) is not none
  expect refusal(query.tag(each("customer search", "*/"))) == refusal(query)
}

test "a tag that would break its comment is refused, unless it's replaced or removed" {
  for words in unsafe_tags {
    query = search.tag(words)
    expect refusal(query) == :unsafe_tag("{words}")
    expect refusal(query.total()) == refusal(query)
    for dialect in dialects { expect query.render(dialect) fails :unsafe_tag(_) }
    expect has_comment(query.tag("mended"), "/* mended */ ", search)
    expect has_comment(query.tag(""), "", search)
  }
}

test "any other tag is written as it's given" {
  words: Literal = each(" ", "*", "/", "* /", "+ hint", "! 1", "it's \"ø\"; --", "a\nb", "? $1 :1")
  expect has_comment(search.tag(words), "/* {words} */ ", search)
}
