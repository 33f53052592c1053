# typedsql
A Stet package that builds SELECT statements call by call, from typed columns, joins and subqueries. It invents the table aliases, checks scope and grouping, and gives you SQL text with the values to bind. It doesn't talk to a database.

Add it to your project with `stet add FOLDER acme/typedsql`, and then:

```stet
import acme/typedsql { Query, Table, postgres }

const customers = Table("customers")
const customer_id = customers.column<Int>("id")
const city = customers.column<Text>("city")

const orders = Table("orders")
const buyer = orders.column<Int>("customer_id")
const cents = orders.column<Int>("cents")

fn sales_by_city(cities: List<Text>?) -> Query {
  var query = Query.from(customers).join(orders, buyer.equals(customer_id))
  if cities is some(wanted) { query = query.where(city.is_in(wanted)) }
  query.group_by(city).select(city).select(cents.sum())
}

fn main() {
  statement = sales_by_city(["Oslo", "Rome"]).render(postgres)
  Console.print(statement.text)
  Console.print("{statement.values}")
}
```
```text
SELECT t1."city", SUM(t2."cents") FROM "customers" AS t1 JOIN "orders" AS t2 ON t2."customer_id" = t1."id" WHERE t1."city" IN ($1, $2) GROUP BY t1."city"
["Oslo", "Rome"]
```

Bind each value with its type. `render` fails with a `Problem` that says what's wrong, such as "customers.id is neither grouped nor aggregated". Comparing `cents` with a text doesn't compile. demo/main.stet is a whole search screen, with a self-join, a subquery and pages.

## The calls
| For | Use |
|-|-|
| Tables | `Table(name, label, schema)`, `table.column<T>(name)` |
| Joins | `Query.from`, `join`, `left_join`, `right_join`, `full_join`, `cross_join` |
| Clauses | `select`, `distinct`, `where`, `group_by`, `having`, `order_by`, `limit`, `offset` |
| Pages | `after`, `before`, `total`, and for a position `key.at(value)` and `key.at_null()` |
| Comparisons | `equals`, `differs_from`, `less_than`, `at_most`, `greater_than`, `at_least`, `is_null`, `is_not_null`, `is_in` |
| Logic | `and`, `or`, `not`, `all_of`, `any_of`, `choose` |
| Text | `contains`, `starts_with` and `ends_with`, which escape wildcards, and `like`, `lower`, `upper` |
| Calculations | `plus`, `minus`, `times`, `quotient`, `divided_by`, `or_else` |
| Aggregates | `count_rows()`, `count`, `count_distinct`, `sum`, `average`, `min`, `max` |
| Subqueries | `query.exists()`, `query.scalar(output)`, `expr.is_in_query(query, output)` |
| Derived tables | `query.as_table(label)`, and then `derived.column(selected)` |
| The slow-query log | `tag` |

An operand is another expression, or an Int, F64, Text, Bool or Moment. For bytes, write `blob(data)`. For a type of your own, such as an id, give it a line for `Operand`. There are no unions, WITH clauses, window functions or raw SQL.

`min` and `max` take a number, a Text, a Moment or a Bool, and don't compile for bytes. They skip NULLs, and are NULL if that leaves nothing. False comes before true, so `having(paid.max())` keeps the groups that have a paid row. A type of your own needs a line to have them:
```stet
type CustomerId = distinct Int
CustomerId is typedsql.MinMax
```
If the database holds it as a Bool, end that line with `{ is_bool = true }`. Another package's type, such as a date, can't be given a line, so declare its column with a distinct type.

`divided_by` keeps the fraction, even if the database holds both floats as integers, and `quotient` rounds toward 0. For `sqlite` a division is written as `a * 1.0 / b`, so write an index on one that way too, but see SQLite's faults with such indexes under "Dialects".

- **A table is known by its name and label.** To use one twice, in a self-join or in both a query and its subquery, give one use a label, as in `Table("customers", "referrer")`, and take its columns from that.
- **A derived table is known by its query and label.** Take its columns from the table that you join. One made from any other query is another table, whatever its label.
- **Names are string literals.** A name that's only known at run time doesn't compile. A label can be any text, since it's never written.
- **A group key that holds a value or a subquery,** such as `cents.quotient(100)`, can be selected whole, and then sorted by. Any other use is refused, since a database can't tell that two placeholders are equal. To do more with it, select it in a derived table.
- **A group key that's an AND can't be used inside a longer AND,** nor an OR inside an OR. So `having(key).having(other)` is refused as ungrouped. Postgres itself rejects that when the key comes first, even in parentheses. To get around it, select the key in a derived table, and group by that table's column.

## Next, Previous and the total
```stet
const page = Query.from(customers)
  .select(customer_id)
  .select(city)
  .order_by(city, :descending, :nulls_last)
  .order_by(customer_id, :ascending, :never_null)
  .limit(20)

// Pass the bottom row of the page that's shown. A city that's none is NULL.
fn next(last_city: Text?, last_id: Int) -> Query {
  page.after([city.at(last_city), customer_id.at(last_id)])
}

// Pass its top row.
fn previous(first_city: Text?, first_id: Int) -> Query {
  page.before([city.at(first_city), customer_id.at(first_id)])
}

fn total() -> Query { page.total() }
```
A sort key can say `:nulls_first`, `:nulls_last` or `:never_null`. The first two mean the same in either direction and in every dialect. To have a position, every key has to say one of the three.

A position has a value or NULL for each sort key, and needn't be a row's. `after` and `before` keep the finished rows that sort strictly after or before it, in the query's own order. The limit and the offset count outward from the position, and a later position replaces an earlier one.

- **End with a unique key.** A row that ties with the position on every key is neither before nor after it, so paging would skip it.
- **A false `:never_null` can lose rows.** It's your promise, and nothing checks it. An outer join can make any column NULL, and so can `sum`, `min` or `max`.
- **Pass each value back exactly as the database gave it.** A rounded float or time is a different position.
- **Name a calculation if you read it by name.** A page may be wrapped in another SELECT, where one with no name is called `c1`, `c2` and so on.
- **A key may be worked out for rows that the query drops,** since a database tests conditions in any order. So a key mustn't rely on a `where` or a join to avoid dividing by 0.
- **For fast deep pages, index the keys, and make the first `:never_null`.** SQLite and Postgres then start from the position in that index. They start exactly there if all the keys are never NULL and run the same way. Otherwise they may read through the rows that tie with the position on the first keys, as SQLite also does if a later key is an INTEGER PRIMARY KEY.

`total` gives a query with one row and one column: the number of rows with no position, limit or offset. So it counts a grouped query's groups and a DISTINCT one's distinct rows. Subqueries and derived tables keep their own pages. It doesn't sort by the query's keys, and it's refused if the query is.

### What's safe to page by
A key has to have the same value on every run, and the database has to compare it with your bound value just as it sorts it. The package can't see a column's SQL type, so it doesn't check either. With any other key, pages can lose or repeat rows.

| Declared as | Safe SQL types on Postgres |
|-|-|
| Int | `smallint`, `integer`, `bigint` |
| F64 | `double precision`, and a `decimal` or `numeric` whose values have at most 15 digits |
| Text | `text`, `varchar` |
| Bool | `boolean` |
| Moment | `timestamptz` |
| bytes | `bytea` |

On SQLite, any column is safe if its values are bound in the form that they're stored in.

- **These keys are safe too:** counts, `min` and `max` of a safe type, `sum` and `average` of integers or decimals, `quotient` and `divided_by`. So are other calculations on safe keys, and a derived table's column or a subquery that selects one. But a sum, a difference or a product of decimals has to stay within those 15 digits.
- **No other type is safe on Postgres,** including `char(n)`, `real`, `citext`, and a `timestamp` with no zone. Sort by `lower()` of a `char(n)` or a `citext`, or by `times(1.0)` of a `real`, and pass back that key's value.
- **A `sum` or an `average` of floats isn't safe.** Its last digits depend on the order of the rows, and Postgres adds up a large table in parallel, in a different order each time. A derived table's average or division counts as a float here. SQLite holds decimals as floats too, but keeps to one order unless it picks another index. Whole cents are safe on both.

## Tags
To find a query in the database's slow-query log, give it a tag:
```stet
const search = Query.from(customers).tag("customer search")
const in_oslo = search.select(customer_id).where(city.equals("Oslo"))
```
```text
/* customer search */ SELECT t1."id" FROM "customers" AS t1 WHERE t1."city" = $1
```
The comment is the same in every dialect. Later calls keep the tag, and so do the query's pages and its total. A later tag replaces it, and `tag("")` removes it. Where a query is used as a subquery or a derived table, its tag is ignored.

- **A tag is a string literal,** as a name is, so that a supplied value can't reach the SQL text through it. A text that's made at run time doesn't compile. You can choose among literals, or pass one along as a `Literal`.
- **A tag can't have `*/`, `/*` or a NUL,** since those would break the comment. `render` refuses one with `:unsafe_tag`, unless the query has another problem, which comes first. Any other tag is written as it is, at any length.
- **Leave `?` and `$1` out of a tag if your driver fills in placeholders itself.** SQLite and Postgres ignore them in a comment, but such a driver may not.

## Dialects
Use `postgres`, `sqlite` or `mysql`, or describe your own:
```stet
const standard = typedsql.Dialect { placeholders: :colon_number, quotes: :double_quotes, paging: :offset_fetch }
```
For a variant of one of the three, start from it, as in `Dialect { ..sqlite, quotes: :backticks }`, so that you keep what that database needs. One that's described from scratch sorts NULLs by a CASE, as `mysql` does, and compares a position one key at a time, unless it sets `has_nulls_order` and `has_row_comparisons`. Apart from the workarounds here, a dialect only changes the spelling. Where NULL sorts if a key doesn't say, whether LIKE ignores case, what a backslash means to `like` and what dividing by 0 does are up to the database. So is a result's exact type: Postgres gives a `numeric` for a `quotient`, and for an `average` or a `divided_by` of integers or decimals. But if a query is sorted by an average or a division, `postgres` casts all those in it to `double precision`, so that a float can be its position. To serve that order, an index on a division of decimals needs the cast too. A database may also have limits of its own, and refuse a statement that `render` accepted:
- SQLite has limits on a query's size, which are under "Long chains, and SQLite's limits".
- SQLite won't let a subquery group or sort by an outer column that it doesn't select.
- Postgres 15 only does a `full_join` whose condition has an equality between its two sides. It takes at most 65,535 values.

SQLite 3.40 returns wrong rows for three kinds of correct SQL that the package can write:
- An outer join to a derived table that selects a bare column of an outer query.
- A DISTINCT query with a full join, and then an inner join to a derived table that has a left join.
- An aggregate in a subquery that has an outer query's column, and only uses its own columns to test a NOT NULL one with `is_null` or an empty list.

It also gets some joins wrong because of the schema, which the package can't see:

| If a table has | A join can | To get around it |
|-|-|-|
| An index on an expression, such as `lower(email)`, or on a virtual generated column | find no rows after `ANALYZE`, or in a right or full join, show another row's value | Drop that index. Keep the lowered text in an ordinary column, and index and join by that. |
| A partial index, such as `(email) WHERE active` | keep a row that fails its condition, after a right join | Index all the rows instead, as in `(email, active)`. |
| A `COLLATE RTRIM` column | miss a match between `'ann '` and `'ann'` | Index that column, so that SQLite doesn't make an index of its own for the join. |

SQLite would also lose a right or full join's rows after an inner join whose condition has a part that's always false, such as an empty list. So for `sqlite`, each part of such a condition that uses none of the query's tables is written as `COALESCE(part, 0, RANDOM())`. `RANDOM()` is never reached, and only stops SQLite from moving the part. The other parts can still use an index. If there are none, SQLite tries every pair of rows.

And if an outer join's derived table selects a subquery with no outer columns, SQLite would leave that NULL after a row that matches nothing. So for `sqlite`, it's written as `COALESCE(subquery, NULL)`.

### Long chains, and SQLite's limits
SQLite would refuse a long chain as it's written for Postgres, so `sqlite` makes it shallower, in any clause:
- More than 10 choices, each the "otherwise" of the next, are written as one CASE.
- More than 100 conditions that are joined by AND or by OR are written in groups.
- In such an AND, SQLite's planner only sees the first of any conditions that differ just in their values, and 100 at most, with equalities and then ranges preferred. Those can use an index. The rest are inside `NOT NOT (…)`, which changes no result. So if one of many like conditions is the narrowest, or is a `starts_with` among `contains`, give it first.

Its other limits stay, and `render` doesn't check them. These are for SQLite 3.40.1, as Debian builds it:

| What | At most |
|-|-|
| Nested derived tables | 15, where a page can take two and a total one |
| Nested subqueries | 9 to 18 |
| Nested arithmetic | about 90 calls in a row, or 30 that are each inside an operand |
| Other nesting, such as `or_else`, an AND in an OR in an AND, or a choice in another's first branch | 18 to 30 |
| An expression's depth, where a chain of conditions adds 100 or so, and as much again for each subquery that it's in | 1,000 |
| Tables in a join | 64 |
| Outputs, group keys or sort keys | 2,000 |
| Bound values | 250,000, or 32,766 in SQLite's default build |
| A `like` pattern or a search text | 50,000 bytes |

The first four share one stack in its parser, so a mix of them gets less of each, and a chain of 10 choices takes four tenths of it. SQLite can also take seconds to prepare conditions that have tens of thousands of values.

## What's proved
These are about the query that your calls built, in any dialect.

- **Scope.** A query is only rendered if every column, in every clause and subquery, belongs to a table that's visible there, and no table hides another (core/scope_rules.stet).
- **Grouping.** A query is only rendered if, wherever it's grouped, it uses its own columns only as group keys or inside aggregates (core/grouping_rules.stet).
- **Any other query is rendered,** unless it has one of these (core/grouping_rules.stet, core/writing_rules.stet and core/tag_rules.stet):
  - an aggregate where SQL allows none, or one of only an outer query's columns
  - a calculated group key that's used in a subquery, or in a way that "The calls" rules out
  - nothing selected, or several things selected in a subquery that stands for a value
  - DISTINCT rows that are sorted by what isn't selected
  - a negative limit or offset, or a position that doesn't fit the sort keys
  - a full join, in a dialect that has none
  - a tag with `*/`, `/*` or a NUL
- **Values are only ever bound.** The text has just your tag and names, fixed SQL words, placeholders, aliases and column numbers, as in `ORDER BY 2` (core/outline.stet). Tags and names are literals, so they can't hold a value. The text can still show how long a list is, where a position has a NULL, and that a key has the same values as something that's selected.
- **Placeholders and values match.** There's one placeholder for each value, numbered in the values' order, and each stands where its value does among the query's names and other values. Every value in the query is bound unchanged, including those of its position, and no other is (core/value_rules.stet).
- **A column has the alias of the use that you named,** which is the one use of its table that's visible there. No two tables that you named, in a query and the queries around it, share an alias. `derived.column(x)` is the column in which that table's query selects `x`, and is refused if there's none.
- **`is_in` with an empty list builds a condition that's always false,** by an AND with `1 = 0`. No other list gets that part, and `and` keeps it. That's proved for the types of item that the tests use.
- **No condition is dropped** by `where`, `having`, `all_of` or `any_of`.
- **A join, `select`, `group_by` or `order_by` loses nothing.** Each adds just what it was given to the end of its clause, with its kind and condition, its name, or its direction and order for NULL, and leaves the rest of the query as it was. `after` and `before` replace the position, and change nothing else.
- **The condition for a position keeps just the rows that sort strictly on its side,** for any number of keys and any NULLs (core/position_rules.stet). Each key is compared with the position's value for that key. The proof assumes that no `:never_null` is false, and that the database compares a key with a bound value just as it sorts that key. "What's safe to page by" says when it does, and that's only tested.
- **A statement starts with its query's tag, as one whole comment,** which no tag can end early, leave open or cut short. With no tag, nothing comes before the statement. Every join, clause, position and total keeps the tag, and `tag` replaces it and changes nothing else.

## Where the proofs stop
These are only tested:
- That the other calls build the right query, with the values that they were given. Those include `Query.from`, `table.column`, the comparisons, `distinct`, `limit`, `offset` and `key.at`.
- That two derived tables with different queries are told apart. The proofs take a derived table to be its label and a SHA-256 hash of its query.
- Which keywords, operators and parentheses are written, and where. Swapping LIMIT and OFFSET, or leaving out the `1 = 0`, would break no claim.
- That pages have the right rows. The proof of a position's condition doesn't cover how it's written, which clause it goes in, or the order of the rows.
- That a total counts the right rows, leaves out only its query's position, limit and offset, and is refused if its query is.
- That a page starts from its position in an index.
- That a subquery's or a derived table's tag is ignored, and that a tag doesn't change the reason for a refusal.
- How a word, a name or a placeholder is spelled, and how wildcards are escaped.
- That a database accepts the statement, and returns the right rows. That includes what's wrapped, grouped or cast for one database, and the `min` and `max` of a Bool.
- That `render` doesn't panic. The claims are about calls that return or fail, and the depth of the stack is checked at run time.

## The tests
- Three thousand random queries are run on a real SQLite, and as many on a real Postgres, and compared with a plain model. They use every operator on Int, Text and Bool, in joins, groups, subqueries and sort keys. Their text mustn't change with their values, and others with a planted mistake have to be refused. They steer around each database's limits above. SQLite's first two faults take tens of thousands of queries to meet, and their tables have no NOT NULL column for the last.
- So are three thousand chains of up to five tables, with every kind of join, and with constant parts in their conditions, and as many whose derived tables select subqueries. A join of 20,000 rows with such a part has to use its index on SQLite.
- Three thousand more have orders for NULL, positions and totals at every level, with and without NULLS FIRST and row comparisons.
- A table with every mix of values and NULLs is walked page by page, forward and back, in each order that three keys can have. Deep pages of 200,000 rows have to search an index, and read fewer than a thousand rows. A position with 300 keys runs too. All of those are on both databases.
- Lists are walked by averages and divisions of integers and decimals, in calculations, groups, subqueries and derived tables, with each key passed back as a float. That's on both databases, as are pages by the safe SQL types.
- Divisions run with every pair of four SQL types and seven kinds of operand, in each clause, on both databases.
- Otherwise F64, Moment, bytes and `average` are only in hand-written queries. Those run on both databases too, as do the example at the top, and `min` and `max` of Int, F64, Text, Bool and Moment.
- Tags with quotes, placeholders, stars, slashes and a line break run on both databases. The random queries, apart from the chains, are also rendered with a tag at every level, which has to add just one comment.
- The three ways around SQLite's faults with a schema are run on SQLite.
- Chains of up to 250 choices and 3,000 conditions run in every clause and kind of join, on both databases. One condition among 3,000 has to use its index.
- Searches for each ASCII character run on both databases.
- Queries with a hundred joins, outputs, group keys and sort keys are compared with their expected text.
- Queries with a million values are rendered, and so are forty nested derived tables in 16 MB.
- The examples at the top and under "Next, Previous and the total", the demo, and a program that makes every call are each proved and released in a new project.

`stet test --scripts` runs them all. It needs Python's sqlite3 module, and Postgres with its libpq. Where Postgres isn't installed, test/postgres.sh is skipped.

The output for MySQL hasn't been run on that database. It's compared with expected text, and some of its sorts and pages are run on SQLite.
