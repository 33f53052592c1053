# typedsql
A Stet package that builds SELECT statements call by call, from typed columns, joins and subqueries. It invents the table aliases, checks scope and grouping, and gives you SQL text with the values to bind. It doesn't talk to a database.

Add it to your project with `stet add FOLDER acme/typedsql`, and then:

```stet
import acme/typedsql { Query, Table, postgres }

const customers = Table("customers")
const customer_id = customers.column<Int>("id")
const city = customers.column<Text>("city")

const orders = Table("orders")
const buyer = orders.column<Int>("customer_id")
const cents = orders.column<Int>("cents")

fn sales_by_city(cities: List<Text>?) -> Query {
  var query = Query.from(customers).join(orders, buyer.equals(customer_id))
  if cities is some(wanted) { query = query.where(city.is_in(wanted)) }
  query.group_by(city).select(city).select(cents.sum())
}

fn main() {
  statement = sales_by_city(["Oslo", "Rome"]).render(postgres)
  Console.print(statement.text)
  Console.print("{statement.values}")
}
```
```text
SELECT t1."city", SUM(t2."cents") FROM "customers" AS t1 JOIN "orders" AS t2 ON t2."customer_id" = t1."id" WHERE t1."city" IN ($1, $2) GROUP BY t1."city"
["Oslo", "Rome"]
```

Bind each value with its type. `render` fails with a `Problem` that says what's wrong, such as "customers.id is neither grouped nor aggregated". Comparing `cents` with a text doesn't compile. demo/main.stet is a whole search screen, with a self-join and a subquery.

## The calls
| For | Use |
|-|-|
| Tables | `Table(name, label, schema)`, `table.column<T>(name)` |
| Joins | `Query.from`, `join`, `left_join`, `right_join`, `full_join`, `cross_join` |
| Clauses | `select`, `distinct`, `where`, `group_by`, `having`, `order_by`, `limit`, `offset` |
| Comparisons | `equals`, `differs_from`, `less_than`, `at_most`, `greater_than`, `at_least`, `is_null`, `is_not_null`, `is_in` |
| Logic | `and`, `or`, `not`, `all_of`, `any_of`, `choose` |
| Text | `contains`, `starts_with` and `ends_with`, which escape wildcards, and `like`, `lower`, `upper` |
| Calculations | `plus`, `minus`, `times`, `quotient`, `divided_by`, `or_else` |
| Aggregates | `count_rows()`, `count`, `count_distinct`, `sum`, `average`, `min`, `max` |
| Subqueries | `query.exists()`, `query.scalar(output)`, `expr.is_in_query(query, output)` |
| Derived tables | `query.as_table(label)`, and then `derived.column(selected)` |

An operand is another expression, or an Int, F64, Text, Bool or Moment. For bytes, write `blob(data)`. For a type of your own, such as an id, give it a line for `Operand`. There are no unions, WITH clauses, window functions or raw SQL.

- **A table is known by its name and label.** To use one twice, in a self-join or in both a query and its subquery, give one use a label, as in `Table("customers", "referrer")`, and take its columns from that.
- **Names are string literals.** A name that's only known at run time doesn't compile. A label can be any text, since it's never written.
- **A group key that holds a value or a subquery,** such as `cents.quotient(100)`, can be selected whole, and then sorted by. Any other use is refused, since a database can't tell that two placeholders are equal. To do more with it, select it in a derived table.

## Dialects
Use `postgres`, `sqlite` or `mysql`, or describe your own:
```stet
const standard = typedsql.Dialect { placeholders: :colon_number, quotes: :double_quotes, paging: :offset_fetch }
```
A dialect only changes the spelling. Where NULL sorts, and whether LIKE ignores case, are up to the database. It may also have limits of its own: SQLite, for one, won't let a subquery group or sort by an outer column that it doesn't select.

## What's proved
- A query is only rendered if every column, in every clause and subquery, belongs to a table that's visible there, and no table hides another.
- A query is only rendered if, wherever it's grouped, it uses its own columns only as group keys or inside aggregates.
- Those two checks refuse nothing but what breaks their rules, which are in core/scope_rules.stet and core/grouping_rules.stet.
- A statement is written as a list of words and placeholders, with one placeholder for each value, numbered in the values' order. Its text is made from that list and the dialect alone. The types keep text from run time out of the words.
- Membership in an empty list is built as an AND with the condition that's always false.

## What's only tested
That the builder's calls make the right query, that each clause and value is written in its place, and how words, names and placeholders are spelled. Three thousand random queries are run on a real SQLite and compared with a plain model, their text is checked not to change with their values, and others with a planted mistake have to be refused. Queries with a million values are rendered too. Those tests need Python's sqlite3 module.

Hand-written queries, including the example above, are run on both SQLite and Postgres. test/postgres.sh is skipped where Postgres isn't installed. The output for MySQL is only compared with expected text, and hasn't been run on that database.

SQLite 3.40 returns wrong rows for two kinds of correct SQL that the package can write. One is an inner join whose condition has a part that's always false, such as an empty list, followed by a right or full join. The other is an outer join to a derived table that selects a bare column of an outer query.
