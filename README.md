# typedsql
typedsql is a Stet package for building SELECT statements call by call, as a search screen does when each mix of filters needs its own query. You declare your tables once, and then add joins, conditions, groups and subqueries. The package invents the aliases, checks scope and grouping, and gives you SQL text with the values to bind. It writes for Postgres, SQLite, MySQL or a dialect that you describe, and it never talks to a database.

## A first query
Add the package with `stet add FOLDER acme/typedsql`. This program then prints the two lines below it.

```stet
import acme/typedsql { Query, Table, postgres }

const customers = Table("customers")
const customer_id = customers.column<Int>("id")
const city = customers.column<Text>("city")

const orders = Table("orders")
const buyer = orders.column<Int>("customer_id")
const cents = orders.column<Int>("cents")

fn sales_by_city(cities: List<Text>?) -> Query {
  var query = Query.from(customers).join(orders, buyer.equals(customer_id))
  if cities is some(wanted) { query = query.where(city.is_in(wanted)) }
  query.group_by(city).select(city).select(cents.sum())
}

fn main() {
  statement = sales_by_city(["Oslo", "Rome"]).render(postgres)
  Console.print(statement.text)
  Console.print("{statement.values}")
}
```
```text
SELECT t1."city", SUM(t2."cents") FROM "customers" AS t1 JOIN "orders" AS t2 ON t2."customer_id" = t1."id" WHERE t1."city" IN ($1, $2) GROUP BY t1."city"
["Oslo", "Rome"]
```

Give the text to your driver, and bind each value with its type. Comparing `cents` with a text doesn't compile. For other mistakes, `render` fails with a `Problem` such as "customers.id is neither grouped nor aggregated". demo/main.stet is a whole search screen.

## Building a query
| For | Use |
|-|-|
| Tables | `Table(name, label, schema)`, `table.column<T>(name)` |
| Joins | `Query.from`, `join`, `left_join`, `right_join`, `full_join`, `cross_join` |
| Clauses | `select`, `distinct`, `where`, `group_by`, `having`, `order_by`, `limit`, `offset` |
| Comparisons | `equals`, `differs_from`, `less_than`, `at_most`, `greater_than`, `at_least`, `is_null`, `is_not_null`, `is_in` |
| Logic | `and`, `or`, `not`, `all_of`, `any_of`, `choose` |
| Text | `contains`, `starts_with`, `ends_with`, `like`, `lower`, `upper` |
| Calculations | `plus`, `minus`, `times`, `quotient`, `divided_by`, `or_else` |
| Aggregates | `count_rows()`, `count`, `count_distinct`, `sum`, `average`, `min`, `max` |
| Subqueries | `query.exists()`, `query.scalar(output)`, `expr.is_in_query(query, output)` |
| Derived tables | `query.as_table(label)`, and then `derived.column(selected)` |

There are no unions, WITH clauses, window functions or raw SQL.

- **Names are string literals,** so one that's made at run time doesn't compile. A label can be any text, since it's never written.
- **A table is known by its name and label.** To use one twice, in a self-join or in both a query and its subquery, label one use, as in `Table("customers", "referrer")`. A derived table is known by its query and label, so take its columns from the very table that you join.
- **An operand is an expression, or an Int, F64, Text, Bool or Moment.** For bytes, write `blob(data)`. A type of your own needs a line for `Operand`.
- **Searches escape wildcards,** apart from `like`.
- **`divided_by` keeps the fraction,** even if the database holds both floats as integers. `quotient` rounds toward 0.
- **`min` and `max` skip NULLs,** put false before true, and don't compile for bytes. A type of your own needs a line such as `CustomerId is typedsql.MinMax`, followed by `{ is_bool = true }` if it's stored as a Bool. For another package's type, declare the column with a distinct type.

### Next, Previous and the total
```stet
const page = Query.from(customers)
  .select(customer_id)
  .select(city)
  .order_by(city, :descending, :nulls_last)
  .order_by(customer_id, :ascending, :never_null)
  .limit(20)

// Pass the bottom row of the page that's shown. A city that's none is NULL.
fn next(last_city: Text?, last_id: Int) -> Query {
  page.after([city.at(last_city), customer_id.at(last_id)])
}

// Pass its top row.
fn previous(first_city: Text?, first_id: Int) -> Query {
  page.before([city.at(first_city), customer_id.at(first_id)])
}

fn total() -> Query { page.total() }
```
A *position* has `key.at(value)` or `key.at_null()` for each sort key, and needn't be a row's. Each key then has to say `:nulls_first`, `:nulls_last` or `:never_null`. `after` and `before` keep the finished rows that sort strictly on that side, in the query's own order. The limit and the offset count outward from the position, and a later position replaces an earlier one.

- **End with a unique key,** or paging skips the rows that tie with the position.
- **A false `:never_null` can lose rows,** and nothing checks it. An outer join, `sum`, `min` or `max` can give NULL.
- **Pass each value back exactly as the database gave it,** and read "What's safe to page by" below.
- **For fast deep pages, index the keys,** and make the first `:never_null`.

`total` counts the rows that the query has with no position, limit or offset, so it counts groups and distinct rows. It doesn't sort, and it's refused if the query is. Subqueries and derived tables keep their own pages.

### Tags
A tag lets you find a query in the database's slow-query log.
```stet
const search = Query.from(customers).tag("customer search")
const in_oslo = search.select(customer_id).where(city.equals("Oslo"))
```
```text
/* customer search */ SELECT t1."id" FROM "customers" AS t1 WHERE t1."city" = $1
```
Later calls, pages and totals keep the tag, but a subquery's or a derived table's is ignored. Another tag replaces it, and `tag("")` removes it.

A tag is a string literal, which you can choose among others or pass along as a `Literal`. It's written as it is, at any length and in every dialect. One with `*/`, `/*` or a NUL is refused with `:unsafe_tag`, unless the query has another problem. Leave `?` and `$1` out of it if your driver fills in placeholders itself.

### Dialects
Render with `postgres`, `sqlite` or `mysql`, or describe your own:
```stet
const standard = typedsql.Dialect { placeholders: :colon_number, quotes: :double_quotes, paging: :offset_fetch }
```
core/dialect.stet explains each field. A dialect that's described from scratch has no workarounds, sorts NULLs by a CASE, and compares a position one key at a time. For a variant of one of the three, write `Dialect { ..sqlite, quotes: :backticks }`, so that you keep what that database needs.

## What's proved
These hold for the query that your calls built, in any dialect.

- **Scope.** A query is only rendered if every column belongs to a table that's visible where it's used, and no table hides another.
- **Grouping.** A query is only rendered if, wherever it's grouped, it uses its own columns only as group keys or inside aggregates.
- **Any other query is rendered,** unless it has one of these:
  - an aggregate where SQL allows none, or one of only an outer query's columns
  - a calculated group key that's used in a subquery, or in a way that "The package's own limits" rules out
  - nothing selected, or several things selected in a subquery that stands for a value
  - DISTINCT rows that are sorted by what isn't selected
  - a negative limit or offset, or a position that doesn't fit the sort keys
  - a full join, in a dialect that has none
  - a tag with `*/`, `/*` or a NUL
- **Values are only ever bound.** The text has just your tag and names, fixed SQL words, placeholders, aliases and output numbers, as in `ORDER BY 2`. It can still show how long a list is, where a position has a NULL, and that a key has the same values as something that's selected.
- **Placeholders and values match.** Each bound value has one placeholder, in order, which stands where that value does among the query's names and other values. Every value in the query is bound unchanged, apart from the position, limit and offset of the rows that a total counts. No other value is bound.
- **A column has the alias of the use that you named.** No two tables that you named, in a query and the queries around it, share an alias. `derived.column(x)` is the column that selects `x`, and is refused if there's none.
- **`is_in` with an empty list builds an AND with `1 = 0`.** No other list gets that part, and `and` keeps it. That's proved for the types of item that the tests use.
- **No condition, join, output or key is lost.** `where`, `having`, `all_of` and `any_of` drop no condition. A join, `select`, `group_by` or `order_by` adds just what it was given, and `after` and `before` only replace the position.
- **The condition for a position keeps just the rows that sort strictly on its side,** for any keys and NULLs. That assumes that no `:never_null` is false, and that the database compares a key with a bound value just as it sorts it.
- **A statement starts with its query's tag, as one whole comment,** or with no comment if it has none. Every join, clause, position and total keeps the tag, and `tag` changes nothing else.

## What's only tested
- The other calls build the right query, such as `Query.from`, the comparisons, `distinct`, `limit`, `offset` and `key.at`.
- Derived tables with different queries are told apart. The proofs take one to be its label and a SHA-256 hash of its query.
- The right keywords, operators, parentheses and workarounds are written, and names, placeholders and wildcards are spelled correctly. Swapping LIMIT and OFFSET, or leaving out the `1 = 0`, would break no claim.
- The database accepts a statement and returns the right rows. That includes the rows of a page and their order, a total's count, the keys that are safe to page by, and the use of an index.
- A total is refused if its query is, an inner query's tag is ignored, and a tag doesn't change the reason for a refusal.
- `render` doesn't panic. The depth of the stack is checked at run time.

Twelve thousand random queries run on a real SQLite, and as many on a real Postgres, and are compared with a plain model. They use Int, Text and Bool, and steer around the faults below. Hand-written queries cover the other types, pages, divisions, long chains, tags and indexes on both databases. Other tests render a million values, and release this page's examples in a new project.

MySQL's output has never been run on MySQL. It's compared with expected text, and some of its sorts and pages run on SQLite.

`stet test --scripts` runs them all. It needs Python's sqlite3 module, and skips Postgres unless that and its libpq are installed.

## Limits and faults
These were seen on SQLite 3.40.1, as Debian builds it, and on Postgres 15. `render` doesn't warn of a database's limits or faults, and writes the statement all the same.

### The package's own limits
- **A group key that holds a value or a subquery,** such as `cents.quotient(100)`, can only be selected whole, and then sorted by. A database can't tell that two placeholders are equal. To do more with it, select it in a derived table.
- **A group key that's an AND can't be used inside a longer AND,** nor an OR inside an OR, so `having(key).having(other)` is refused as ungrouped. Select the key in a derived table, and group by that table's column.
- **A query that already selects a column can't be used in `is_in_query` or `scalar`,** even for the same column. Make it a derived table, and use a query that reads that.
- **A derived table's column comes back as `c1`, `c2` and so on,** even if it was named inside. So can a page's unnamed calculation. Give it a name in the outermost `select`.
- **`e = condition.or(e)` is slow in a long loop,** and took 6 seconds for 30,000 conditions. Write `e = e.or(condition)`.

### Where databases differ
- The database decides where NULL sorts if a key doesn't say, whether LIKE ignores case, what a backslash means to `like`, and what dividing by 0 does.
- A sort key may be worked out for rows that the query drops, so it mustn't rely on a `where` or a join to avoid dividing by 0.
- `scalar` of several rows is the first on SQLite, and an error on Postgres. Give the query an order and a limit of 1.
- SQLite's `lower` and `upper` only change ASCII. Have your program store the lowered text in a column, and search that.
- SQLite won't let a subquery group or sort by an outer column that it doesn't select.
- Postgres won't compare a `uuid` or an enum with a Text. For a `uuid`, query a view that selects `id::text`.
- Postgres only does a `full_join` whose condition has an equality between its two sides. It takes at most 65,535 values.
- Postgres gives a `numeric` for a `quotient`, and for an `average` or a `divided_by` of integers or decimals. But in a query that's sorted by an average or a division, `postgres` casts them all to `double precision`, so that a float can be a position.

### What's safe to page by
A key has to have the same value on every run, and the database has to compare it with your bound value just as it sorts it. Otherwise pages can lose or repeat rows. The package can't see a column's SQL type, so it doesn't check.

On SQLite, any column is safe if its values are bound in the form that they're stored in. On Postgres these are:

| Declared as | Safe SQL types |
|-|-|
| Int | `smallint`, `integer`, `bigint` |
| F64 | `double precision`, and a `decimal` or `numeric` whose values have at most 15 digits |
| Text | `text`, `varchar` |
| Bool | `boolean` |
| Moment | `timestamptz` |
| bytes | `bytea` |

- **These keys are safe too:** counts, `min` and `max` of a safe type, `sum` and `average` of integers or decimals, `quotient` and `divided_by`. So are other calculations on safe keys, and a derived table's column or a subquery that selects one. But a sum, a difference or a product of decimals has to stay within those 15 digits.
- **No other type is safe on Postgres,** including `char(n)`, `real`, `citext`, and a `timestamp` with no zone. Sort by `lower()` of a `char(n)` or a `citext`, or by `times(1.0)` of a `real`, and pass back that key's value.
- **A `sum` or an `average` of floats isn't safe,** since its last digits depend on the order of the rows. A derived table's average or division counts as a float here. Postgres adds up a large table in a different order each time. SQLite holds decimals as floats too, but keeps to one order unless it picks another index. Whole cents are safe on both.

### What can be slow
A page usually starts exactly at its position in an index, if its keys are all `:never_null` and run the same way. Otherwise it may read through the rows that tie with the position on the first keys, as SQLite also does if a later key is an INTEGER PRIMARY KEY. These pages read through the earlier rows too:

| On | A page that's sorted | To get around it |
|-|-|-|
| SQLite | by `lower` or `or_else` | Store that value in an ordinary column, and sort by it. |
| SQLite | by a first key that has a range filter | Leave out the bound that the position already implies. |
| Postgres | by a `numeric` | Keep whole cents in an integer column. |
| Both | with an aggregate as a later key | No way is known. |

- **A page after an aggregate key works out a selected subquery for every group,** and so can a total on SQLite. With no index for the subquery, that took over 40 seconds for 20,000 groups. Add the index. Or make the page a derived table, select the subquery outside it, and take the total without it.
- **On Postgres, a subquery's lookup by a `quotient`** took over 40 seconds for 100,000 rows. A join on the same condition is fast.
- **An index on a division has to match its text.** For SQLite that's `a * 1.0 / b`, but see its faults with such indexes below. For Postgres, one on a division of decimals needs the cast to `double precision` to serve an order.

### SQLite's wrong answers
SQLite returns wrong rows for three kinds of correct SQL that the package can write:
- An outer join to a derived table that selects a bare column of an outer query.
- A DISTINCT query with a full join, and then an inner join to a derived table that has a left join.
- An aggregate in a subquery that has an outer query's column, and only uses its own columns to test a NOT NULL one with `is_null` or an empty list.

It also gets some joins wrong because of the schema, which the package can't see:

| If a table has | A join can | To get around it |
|-|-|-|
| An index on an expression, such as `lower(email)`, or on a virtual generated column | find no rows after `ANALYZE`, or in a right or full join, show another row's value | Drop that index. Keep the lowered text in an ordinary column, and index and join by that. |
| A partial index, such as `(email) WHERE active` | keep a row that fails its condition, after a right join | Index all the rows instead, as in `(email, active)`. |
| A `COLLATE RTRIM` column | miss a match between `'ann '` and `'ann'` | Index that column, so that SQLite doesn't make an index of its own for the join. |

The `sqlite` dialect works around two more faults with joins, which you may notice in its text:
- SQLite would lose a right or full join's rows after an inner join whose condition has a part that's always false. So each part that uses none of the query's tables is written as `COALESCE(part, 0, RANDOM())`, where `RANDOM()` is never reached. The other parts can still use an index, but if there are none, SQLite tries every pair of rows.
- If an outer join's derived table selects a subquery with no outer columns, SQLite would leave that NULL after a row that matches nothing. So it's written as `COALESCE(subquery, NULL)`.

### SQLite's limits on size
SQLite refuses a long chain, so `sqlite` makes it shallower. More than 10 choices, each the "otherwise" of the next, become one CASE. More than 100 conditions that are joined by AND or by OR are written in groups.

In such an AND, at most 100 conditions can use an index, with equalities and then ranges preferred. Of those that differ just in their values, only the first can. The rest are inside `NOT NOT (…)`, which changes no result. So if one of many like conditions is the narrowest, or is a `starts_with` among `contains`, give it first.

These limits remain:

| What | At most |
|-|-|
| Nested derived tables | 15, where a page can take two and a total one |
| Nested subqueries | 9 to 18 |
| Nested arithmetic | about 90 calls in a row, or 30 that are each inside an operand |
| Other nesting, such as `or_else`, an AND in an OR in an AND, or a choice in another's first branch | 18 to 30 |
| An expression's depth, where a chain of conditions adds 100 or so, and as much again for each subquery that it's in | 1,000 |
| Tables in a join | 64 |
| Outputs, group keys or sort keys | 2,000 |
| Bound values | 250,000, or 32,766 in SQLite's default build |
| A `like` pattern or a search text | 50,000 bytes |

The first four share one stack in its parser, so a mix of them gets less of each, and a chain of 10 choices takes four tenths of it. SQLite can also take seconds to prepare conditions that have tens of thousands of values.
