# Reviews

## 2027-01-06, at 8be9225
With stet 20270105-b000e3838, SQLite 3.40.1 and Postgres 15.18. Values were bound with their types, by test/support/database.py. There was no MySQL to try.

### What I tried
I built README.md's examples and the demo in a user's project. On both databases I ran deep pages, columns of other SQL types, and long and deep queries. Those found the bugs below. These found none:
- Tags with stars, slashes, quotes, line breaks and placeholders, an unsafe tag on a derived table, and a tag read from JSON, which doesn't compile.
- The largest limit, the total of a total and of `limit(0)`, a 200 MB value, and derived tables that differ by a microsecond.
- About 28,000 random statements on each database, from new seeds, on tables that I gave indexes. All matched the model.

### Bugs, worst first
**1. A program that calls `render` can't be released.**
- Input: in a new project, run `stet add FOLDER acme/typedsql`, save README.md's first example as src/main.stet, and run `stet release`.
- Right answer: a release. SPEC.md asks for a package that other programs import.
- What it did: `release: FAILED: the claim at deps/acme.typedsql/core/writer.stet:90 isn't proved`. It names `test_for`, `following` and `tying`, at core/position_rules.stet:88, 119 and 135. The user's `stet prove` fails too, and so does a release of the demo as a user's program. `stet build` and `stet prove deps` pass, and a program that only starts a query is released.

**2. On Postgres, paging by a `char(n)` column loses rows, and paging by a `real` repeats them.**
- Input: a table `(id integer, code char(4), r real)` has the rows (1, 'ab', 0.1), (2, 'ab', 0.1) and (3, 'ab', 0.1). Declare `code` as a Text and `r` as an F64. Sort by one of them and then by id, both `:never_null`. Ask for the rows after row 1, with the value that Postgres gave: `"ab  "`, with its two spaces, or `0.1`.
- Right answer: rows 2 and 3, by rule 9 in NOTES.md. The value was passed back exactly, and README.md rules out neither type.
- What it did: by `code`, no rows. By `r` with a limit of 1, row 1 again, so Next never moves. The position `0.10000000149011612` works, so a driver that widens the `real` itself wouldn't show that half.

**3. On SQLite, `divided_by` can drop the fraction.**
- Input: `price` and `qty` are `decimal(10,2)` columns, declared as F64, with the rows (5.0, 2.0), (7.0, 2.0) and (1.0, 4.0). Select `price.divided_by(qty)`, or `price.sum().divided_by(qty.sum())`.
- Right answer: 2.5, 3.5 and 0.25, or 1.625, as Postgres gives. That's rule 6, and it's `quotient` that rounds.
- What it did: 2, 3 and 0, or 1, with no warning.

**4. SQLite refuses a chain of 24 `choose` calls, or a thousand conditions.**
- Input: map 24 codes to values, with `e = choose(id.equals(i), i * 10, e)` in a loop, and select `e`. Or filter by `any_of` 999 conditions such as `id.equals(i)`.
- Right answer: the rows, as on Postgres. Rule 6 only excepts the limits that README.md lists, and it lists none on size for SQLite. NOTES.md says that there's no limit on a query's size.
- What it did: `render` accepts both. SQLite says `parser stack overflow` for the first, and `Expression tree is too large (maximum depth 1000)` for the second. 23 choices and 900 conditions run.
- SQLite also refuses these, which aren't listed either: 16 layers of derived tables, 100 `plus` calls, 65 joined tables, a list of 300,000 values, and `contains` with 50,000 bytes.

**5. Some deep pages don't start from their position in the index.** Their rows are right.
- Input: 200,000 rows have distinct names, and indexes on `(name, id)` and `(lower(name), id)`. With every key ascending and `:never_null`, ask for 20 rows after row 180,000:
  - (a) sorted by `name.lower()` and then id.
  - (b) sorted by name and then id, with a filter `name.at_least(…)` that keeps nearly every row, as a screen's "from" field would.
- Right answer: a search from the position, since README.md says that both databases "start exactly there". With plain keys and no filter, SQLite does, in 0.1 ms.
- What it did: SQLite reads through the earlier rows, in about 15 ms. For (a) its plan is `SCAN t1 USING INDEX`, for `before` too. For (b) it starts at the filter's bound. Postgres starts at the position in both.

### Known gaps that could hurt a user, for the owner to decide
- **SQLite's faults that README.md lists give wrong rows, and `render` doesn't warn.** I met three of the four with ordinary small queries, but not the one with DISTINCT. A left join to a derived table that selects a subquery gave NULL for 3. One that selects an outer column gave a count of 3 for 1. The aggregate with `is_null` gave one row for three. Should `sqlite` refuse these?
- **Paging silently loses rows** if the last key isn't unique, or if a `:never_null` key comes from a left join's table. I saw both. The package can see that join, so should it refuse the second?
- **`scalar` of a query with several rows** gives the first on SQLite, and is an error on Postgres. Only the function's comment warns of it.
- **A derived table's column comes back as `c1`,** even if it's a plain column or was named inside. README.md only tells those who read rows by name to name a calculation.
- **A page whose later key is an aggregate doesn't start from its position,** on either database, even if its first key is an indexed group key. It took about 85 ms for 200,000 groups.
- **Not seen:** a key that divides by 0 on a dropped row ran on both databases in my one try. I had no driver that fills in placeholders itself, to try a tag with `?`. MySQL's output has still never been run on MySQL.

## 2027-01-07, at 6f9415d
With the same toolchain, databases and way of binding. No code has changed since the review above, so its five bugs are still open.

### What I tried
I looked where that review didn't: the indexes and constraints of a real schema, paging by aggregates, and the cost of a second page and a total. Each bug below was seen with a statement that `render` wrote. These found none:
- 280,000 random statements on SQLite, compared between plain tables and ones with primary keys, NOT NULL, UNIQUE, WITHOUT ROWID or views. One differed, and it's of a kind that README.md lists. Partial and expression indexes led to bug 1.
- A pivot of 1,600 columns, 30,000 subqueries, 2,000 nested `choose` calls and 500 totals of totals. Each renders in under a second.
- 100,000 levels of `not` inside a task. Five million is a clean panic, as NOTES.md says.

### Bugs, worst first
**1. On SQLite, ordinary joins give wrong rows if a table has an expression index or a partial one.** The SQL is correct, but rule 6 only excepts the faults that README.md lists, and it lists none of these. Postgres gives the right answers, and so does SQLite without the index. The tables are `users (id integer primary key, email text, active boolean)`, `logins (email text)` and `notes (user_id integer)`.
- (a) **An inner join finds nothing.**
  - Input: 100 active users have the ids 1001 to 1100, and 1,000 logins each have a user's email. Index `users (lower(email))`, and run `ANALYZE`. Render `Query.from(logins).join(users, email.lower().equals(login_email.lower())).where(active).select(id)`.
  - Right answer: 1,000 rows, as it gives before `ANALYZE`.
  - What it did: no rows, and a total of 0. With ids from 1 to 100 it happens to be right.
- (b) **A row shows another row's value.**
  - Input: the users are (1, Ann, true), (2, Bo, false) and (3, Cy, true), and the one login is `ann`. Use the same index and condition in a `right_join` or a `full_join`, with no `where`. Select `id` and `email.lower()`.
  - Right answer: (1, ann), (2, bo), (3, cy).
  - What it did: (1, ann), (2, bo), (3, **bo**).
- (c) **A row that fails a join's condition is kept.**
  - Input: the rows of (b), a note for each user, and the index `users (email) where active`. From logins, `right_join(users, email.equals(login_email).and(active))`, then `join(notes, user_id.equals(id).and(active))`, and select `id`.
  - Right answer: 1 and 3.
  - What it did: 1, 2 and 3.
- With no index at all, a join also misses a match between `'ann '` in a `collate rtrim` column and `'ann'`.

**2. On Postgres, paging by the `average` of an Int column loses rows.**
- Input: `orders (customer_id integer, cents integer)`. Customer 2 has six orders of 10,000 and one of 15,000. Customer 1 has each of those twice. Group by the customer, and sort by `cents.average()` descending and then by the customer, both `:never_null`, with a limit of 1. The first page is customer 2, with 10714.2857142857142857. Ask for the rows after it, with that number as the F64 that `at` takes.
- Right answer: customer 1, by rules 9 and 10. The unpaged query gives 2 and then 1, and the total is 2.
- What it did: no rows. `before` customer 1 gives none either. Unlike the earlier bug 2, this needs no unusual column type.

**3. On Postgres, paging by the `sum` of an F64 column repeats rows.**
- Input: a million orders of 1,009 customers, with prices such as 12.34 in a `double precision` column, and Postgres's default settings. Group by the customer, and sort by `amount.sum()` descending and then by the customer. Walk pages of 20, and pass each value back exactly. Nothing writes to the table.
- Right answer: 1,009 rows, each once, by rule 9.
- What it did: 1,028, 1,026 and 1,027 rows in three walks. With `max_parallel_workers_per_gather = 0` it gave 1,009.

**4. Next takes 45 seconds where the first page takes 0.15.** Its rows are right.
- Input: 100,000 orders of 20,000 customers, indexed by customer, and 50,000 reviews with no index. Group the orders by customer. Select the customer, `cents.sum()` and a `scalar` count of that customer's reviews. Sort by the sum, descending, and then by the customer, with a limit of 20. Ask for the rows after the first page.
- Right answer: about the first page's time. The same page, written by hand with HAVING, takes 0.07 s on Postgres and 0.3 s on SQLite.
- What it did: 46 s on Postgres, and 41 s on SQLite. With an index on the reviews it's fast.
- Sorted by the customer alone, its `total` takes 39 s on SQLite, where its first page takes 0.04 s. Postgres's total is fast.

**5. On Postgres, a lookup by a `quotient` takes 43 seconds, where `/` takes 0.35.** Its answer is right.
- Input: `bands (id integer primary key, rate integer)` has 2,000 rows, and there are 100,000 orders. Over the orders, sum `Query.from(bands).where(band_id.equals(cents.quotient(100))).scalar(rate)`.
- Right answer: about the time of `id = cents / 100`, written by hand. SQLite takes 0.04 s. README.md says that the result is a `numeric`, but not that it's slow to compare.
- What it did: 43 s.

**6. Two more kinds of deep page don't start from their position,** though README.md says that both databases "start exactly there". Each has 200,000 rows, an index on its keys, and both keys ascending and `:never_null`. Ask for 20 rows after row 180,000.
- On Postgres, by a `numeric(10,2)` price that's declared as F64, and then id: it reads and drops 180,000 rows, in 69 ms.
- On SQLite, by `name.or_else("")` and then id, with an index on `(coalesce(name, ''), id)`: it scans the table and sorts, in 21 ms.

### Known gaps that could hurt a user, for the owner to decide
- **The paging proof's assumption fails for more of Postgres's types** than README.md names. In a `citext` column with ann, Bo and cy, the page after ann skips Bo, and the page after Bo has ann again. A `timestamp` column with no zone, declared as a Moment, lost a row when the session's zone was Europe/Oslo.
- **A Postgres `uuid` or enum column can't be compared with a Text,** if values are bound with their types, as README.md asks: `operator does not exist: uuid = text`. `Value` has no case for either, and a uuid is a common last sort key.
- **On SQLite, `lower` and `upper` only change ASCII.** `name.lower().contains("åse")` misses Åse, which Postgres finds. README.md's list of what's up to the database leaves this out.
- **A query that already selects `id` can't be used in `is_in_query(query, id)`.** It's refused because it "can't select anything else", though it selects nothing else. So is `query.total().scalar(count_rows())`. A derived table gets around it.
- **`e = condition.or(e)` in a loop is slow,** at 6 s for 30,000 conditions and 23 s for 60,000. The tests only add them the other way round.
