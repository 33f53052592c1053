# Notes

## Open questions
- Should an average or a division always be a float on Postgres? For now it's only cast in a query that's sorted by one, so that other queries keep their text and their exact `numeric`. So the type that a driver sees can depend on the sort.

## Rules that must always hold
1. A value that I supply never appears in the SQL text, whatever it contains.
2. Every placeholder has its value, and every value has its placeholder, in the same order.
3. A query that uses a column outside its scope is refused, and a column never refers to a different use of its table than the one I named.
4. A grouped query that uses a column which is neither grouped nor aggregated is refused.
5. Membership in an empty list matches nothing.
6. A query that I built correctly is accepted, and the database returns the rows that my calls describe. The only exceptions are the limits and the databases' faults that README.md lists.
7. After a join that matches nothing, a right or full join keeps every row of its table.
8. If `min` or `max` compiles for one of the package's own types, it runs on SQLite and on Postgres, with the same answer for a Bool.
9. If the sort keys tell all rows apart, and README.md calls their SQL types and calculations safe to page by, going page by page, forward or back, gives every row exactly once, in the query's order, whatever NULLs they hold.
10. A query's total is the number of rows on all those pages. If the query is refused, so is its total.
11. A position only chooses among the finished rows, so it never changes a group's sum. Its values are supplied values, so rules 1 and 2 cover them.
12. NULLs first and NULLs last mean the same in either direction, and in every dialect.
13. A statement has one tag at most, at its very start.
14. Every page and the total of a tagged query have its tag, unless I replace or remove it.
15. A query with no tag has just its statement as its text, with no comment. A tag adds its comment, and changes nothing else.
16. Dividing floats keeps the fraction, wherever it's used, and whatever numeric SQL types hold them.
17. Chains of 250 choices, and of 3,000 conditions joined by AND or by OR, run in any clause. An index that serves one of those conditions is still used, within README.md's limits.
18. A program that imports the package can be released, if its own code can.

## Other rules
- For Postgres, a division is written as `CASE WHEN TRUE THEN a ELSE 0.0 END / b`, unless one side is a supplied float, an average or a division. That only changes the answer for two integer columns that are declared as floats.
- It's enough for a page to start in an index at the first row that ties with the position on the leading keys. The database may read through those ties.
- A subquery that uses a table of a query around it is refused until one of the two has a label.
- A `like` pattern is sent as it is, so a backslash means what the database says.
- A group key that's an AND is refused as ungrouped inside a longer AND, and so is an OR inside an OR.
- A query that SQLite gets wrong or refuses, of a kind that README.md lists, is rendered all the same.
- A selected sort key or group key that holds a supplied value, a subquery or an outer query's column is written as its position, as in `ORDER BY 2`.
- A query is grouped if it has a group key, a `having`, or an aggregate in what it selects or sorts by.
- Grouping by a primary key doesn't let a query use the table's other columns, since keys aren't declared.
- An aggregate is refused in a join's condition, a `where`, a group key or another aggregate.
- An aggregate in a subquery is refused if all its columns come from outer queries.
- A subquery in a grouped query's select list, `having` or order can use that query's keys only if they're plain columns.
- Membership in a list whose only item is a subquery is written with `=`.
- On SQLite, `contains`, `starts_with` and `ends_with` match nothing if their text has a NUL. A `like` pattern just ends there.
- For SQLite, a subquery with both DISTINCT and an offset is wrapped in `SELECT * FROM (…)`.
- For SQLite, a left join's constant parts get the same `COALESCE(…, 0, RANDOM())` as an inner join's, if an inner join and then a right or full join follow.
- For SQLite, a derived table's subquery also gets its `COALESCE(…, NULL)` if it only uses outer columns in a test for NULL, a key or a derived table of its own.
- For SQLite and MySQL, a grouped query with no key and no selected aggregate has its first output wrapped in `CASE WHEN COUNT(*) >= 0 THEN … END`.
- The package has no limit of its own on a query's size. Conditions joined by `where`, `and` or `or` don't nest, but an expression that's nested too deeply for the stack is a panic. A native program holds 100,000 levels of `not`.
- A join's condition can't use a table that's joined later. Otherwise the order of the calls doesn't matter to scope.
- A negative limit or offset is refused, and so is a query or a derived table that selects nothing.
- Two floats in keys or in a derived table's columns are the same value if their bits are, so NaN matches itself and -0 differs from 0.
- A sort key that's never NULL has the same text as one that says nothing about NULL.
- For Postgres, if a sort key gets its value from an average or a division, each of those in that query and the queries inside it is cast to a float. Rows that agree as floats then tie, and are one row to DISTINCT and GROUP BY. What a sum or an average adds up isn't cast, unless it's a derived table's column.
- A position's values are matched to the sort keys by their expressions, in any order. A key that's sorted by twice takes two values, in the order given.
- A position is refused if it has a column or a calculation in place of a value.
- The text after a position shows which of its values are NULL, since those are written with IS NULL and aren't bound.
- Where a query has to be wrapped in another SELECT, the inner one has the alias `t0`, and a calculation that I didn't name comes back as `c1`, `c2` and so on.
- A total doesn't bind its query's position, limit or offset, but it's refused if one of those is wrong, or if the query selects nothing.
- A tag is a string literal, as a name is. A program can choose among literals, but can't build a tag.
- A tag with `*/`, `/*` or a NUL is refused in every dialect, but only if it would be written, and the query has no other reason to be refused.
- Any other tag is written exactly as it's given. One that's only spaces isn't empty.
