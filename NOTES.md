# Notes

## Rules that must always hold
1. A value that I supply never appears in the SQL text, whatever it contains.
2. Every placeholder has its value, and every value has its placeholder, in the same order.
3. A query that uses a column outside its scope is refused, and a column never refers to a different use of its table than the one I named.
4. A grouped query that uses a column which is neither grouped nor aggregated is refused.
5. Membership in an empty list matches nothing.
6. A query that I built correctly is accepted, and the database returns the rows that my calls describe. The only exceptions are the limits and the databases' faults that README.md lists.
7. After a join that matches nothing, a right or full join keeps every row of its table.
8. If `min` or `max` compiles for one of the package's own types, it runs on SQLite and on Postgres, with the same answer for a Bool.

## Other rules
- A subquery that uses a table of a query around it is refused until one of the two has a label.
- A `like` pattern is sent as it is, so a backslash means what the database says.
- A group key that's an AND is refused as ungrouped inside a longer AND, and so is an OR inside an OR.
- A query that SQLite gets wrong or refuses, of a kind that README.md lists, is rendered all the same.
- A selected sort key or group key that holds a supplied value, a subquery or an outer query's column is written as its position, as in `ORDER BY 2`.
- A query is grouped if it has a group key, a `having`, or an aggregate in what it selects or sorts by.
- Grouping by a primary key doesn't let a query use the table's other columns, since keys aren't declared.
- An aggregate is refused in a join's condition, a `where`, a group key or another aggregate.
- An aggregate in a subquery is refused if all its columns come from outer queries.
- A subquery in a grouped query's select list, `having` or order can use that query's keys only if they're plain columns.
- Membership in a list whose only item is a subquery is written with `=`.
- On SQLite, `contains`, `starts_with` and `ends_with` match nothing if their text has a NUL. A `like` pattern just ends there.
- For SQLite, a subquery with both DISTINCT and an offset is wrapped in `SELECT * FROM (…)`.
- For SQLite, a left join's constant parts get the same `COALESCE(…, 0, RANDOM())` as an inner join's, if an inner join and then a right or full join follow.
- For SQLite and MySQL, a grouped query with no key and no selected aggregate has its first output wrapped in `CASE WHEN COUNT(*) >= 0 THEN … END`.
- There's no limit on a query's size. Conditions joined by `where`, `and` or `or` don't nest, but an expression that's nested too deeply for the stack is a panic. A native program holds 100,000 levels of `not`.
- A join's condition can't use a table that's joined later. Otherwise the order of the calls doesn't matter to scope.
- A negative limit or offset is refused, and so is a query or a derived table that selects nothing.
- Two floats in keys or in a derived table's columns are the same value if their bits are, so NaN matches itself and -0 differs from 0.
