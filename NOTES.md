# Notes

## Rules that must always hold
1. A value that I supply, in a position or anywhere else, never appears in the SQL text, whatever it contains.
2. Every placeholder has its value, and every value has its placeholder, in the same order.
3. A query that uses a column outside its scope is refused, and a column never refers to a different use of its table than the one I named.
4. A grouped query that uses a column which is neither grouped nor aggregated is refused.
5. A query that I built correctly is accepted, and the database returns the rows that my calls describe. The only exceptions are the limits and the databases' faults that README.md lists. In particular:
   - Membership in an empty list matches nothing.
   - After a join that matches nothing, a right or full join keeps every row of its table.
   - If `min` or `max` compiles for one of the package's own types, it runs on SQLite and on Postgres, with the same answer for a Bool.
   - Dividing floats keeps the fraction, wherever it's used, and whatever numeric SQL types hold them.
   - NULLs first and NULLs last mean the same in either direction, and in every dialect.
   - Chains of 250 choices, and of 3,000 conditions joined by AND or by OR, run in any clause. An index that serves one of those conditions is still used, within README.md's limits.
6. If the sort keys tell all rows apart, and README.md calls their SQL types and calculations safe to page by, going page by page, forward or back, gives every row exactly once, in the query's order, whatever NULLs they hold. A position only chooses among the finished rows, so it never changes a group's sum.
7. A query's total is the number of rows on all its pages. If the query is refused, so is its total.
8. A tag adds one comment at the very start of the statement, and changes nothing else. A statement has no other comment. Every page and the total of a tagged query have its tag, unless I replace or remove it.
9. A program that imports the package can be released, if its own code can.

## Other rules
What's accepted and refused:
- A join's condition can't use a table that's joined later. Otherwise the order of the calls doesn't matter to scope.
- A query is grouped if it has a group key, a `having`, or an aggregate in what it selects or sorts by.
- Grouping by a primary key doesn't let a query use the table's other columns, since keys aren't declared.
- An aggregate is refused in a join's condition, a `where`, a group key or another aggregate.
- A position's values are matched to the sort keys by their expressions, in any order. A key that's sorted by twice takes two values, in the order given. A column or a calculation in place of a value is refused.
- Two floats in keys or in a derived table's columns are the same value if their bits are, so NaN matches itself and -0 differs from 0.
- A tag that's only spaces isn't empty.
- The package has no limit of its own on a query's size. Conditions joined by `where`, `and` or `or` don't nest, but an expression that's nested too deeply for the stack is a panic. A native program holds 100,000 levels of `not`.

What's written:
- A selected sort key or group key that holds a supplied value, a subquery or an outer query's column is written as its number in the select list, as in `ORDER BY 2`.
- Membership in a list whose only item is a subquery is written with `=`.
- A `like` pattern is sent as it is. On SQLite it ends at a NUL, and `contains`, `starts_with` and `ends_with` match nothing if their text has one.
- A position's NULLs are written with IS NULL, and aren't bound.
- Where a query has to be wrapped in another SELECT for its page or its order, the inner one has the alias `t0`.
- For Postgres, a division is written as `CASE WHEN TRUE THEN a ELSE 0.0 END / b`, unless one side is a supplied float, an average or a division. That only changes the answer for two integer columns that are declared as floats.
- For Postgres, the cast of averages and divisions starts at a query whose sort key gets its value from one, and covers the queries inside it. Rows that agree as floats then tie, and are one row to DISTINCT and GROUP BY. What a sum or an average adds up isn't cast, unless it's a derived table's column.
- For SQLite, a subquery with both DISTINCT and an offset is wrapped in `SELECT * FROM (…)`.
- For SQLite, a left join's constant parts get the same `COALESCE(…, 0, RANDOM())` as an inner join's, if an inner join and then a right or full join follow.
- For SQLite, a derived table's subquery also gets its `COALESCE(…, NULL)` if it only uses outer columns in a test for NULL, a key or a derived table of its own.
- For SQLite and MySQL, a grouped query with no key and no selected aggregate has its first output wrapped in `CASE WHEN COUNT(*) >= 0 THEN … END`.
