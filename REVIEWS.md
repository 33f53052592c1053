# Reviews

## 2027-01-06, at 8be9225
With stet 20270105-b000e3838, SQLite 3.40.1 and Postgres 15.18. Values were bound with their types, by test/support/database.py. There was no MySQL to try.

### What I tried
I built README.md's examples and the demo in a user's project. On both databases I ran deep pages, columns of other SQL types, and long and deep queries. Those found the bugs below. These found none:
- Tags with stars, slashes, quotes, line breaks and placeholders, an unsafe tag on a derived table, and a tag read from JSON, which doesn't compile.
- The largest limit, the total of a total and of `limit(0)`, a 200 MB value, and derived tables that differ by a microsecond.
- About 28,000 random statements on each database, from new seeds, on tables that I gave indexes. All matched the model.

### Bugs, worst first
**1. A program that calls `render` can't be released.**
- Input: in a new project, run `stet add FOLDER acme/typedsql`, save README.md's first example as src/main.stet, and run `stet release`.
- Right answer: a release. SPEC.md asks for a package that other programs import.
- What it did: `release: FAILED: the claim at deps/acme.typedsql/core/writer.stet:90 isn't proved`. It names `test_for`, `following` and `tying`, at core/position_rules.stet:88, 119 and 135. The user's `stet prove` fails too, and so does a release of the demo as a user's program. `stet build` and `stet prove deps` pass, and a program that only starts a query is released.

**2. On Postgres, paging by a `char(n)` column loses rows, and paging by a `real` repeats them.**
- Input: a table `(id integer, code char(4), r real)` has the rows (1, 'ab', 0.1), (2, 'ab', 0.1) and (3, 'ab', 0.1). Declare `code` as a Text and `r` as an F64. Sort by one of them and then by id, both `:never_null`. Ask for the rows after row 1, with the value that Postgres gave: `"ab  "`, with its two spaces, or `0.1`.
- Right answer: rows 2 and 3, by rule 9 in NOTES.md. The value was passed back exactly, and README.md rules out neither type.
- What it did: by `code`, no rows. By `r` with a limit of 1, row 1 again, so Next never moves. The position `0.10000000149011612` works, so a driver that widens the `real` itself wouldn't show that half.

**3. On SQLite, `divided_by` can drop the fraction.**
- Input: `price` and `qty` are `decimal(10,2)` columns, declared as F64, with the rows (5.0, 2.0), (7.0, 2.0) and (1.0, 4.0). Select `price.divided_by(qty)`, or `price.sum().divided_by(qty.sum())`.
- Right answer: 2.5, 3.5 and 0.25, or 1.625, as Postgres gives. That's rule 6, and it's `quotient` that rounds.
- What it did: 2, 3 and 0, or 1, with no warning.

**4. SQLite refuses a chain of 24 `choose` calls, or a thousand conditions.**
- Input: map 24 codes to values, with `e = choose(id.equals(i), i * 10, e)` in a loop, and select `e`. Or filter by `any_of` 999 conditions such as `id.equals(i)`.
- Right answer: the rows, as on Postgres. Rule 6 only excepts the limits that README.md lists, and it lists none on size for SQLite. NOTES.md says that there's no limit on a query's size.
- What it did: `render` accepts both. SQLite says `parser stack overflow` for the first, and `Expression tree is too large (maximum depth 1000)` for the second. 23 choices and 900 conditions run.
- SQLite also refuses these, which aren't listed either: 16 layers of derived tables, 100 `plus` calls, 65 joined tables, a list of 300,000 values, and `contains` with 50,000 bytes.

**5. Some deep pages don't start from their position in the index.** Their rows are right.
- Input: 200,000 rows have distinct names, and indexes on `(name, id)` and `(lower(name), id)`. With every key ascending and `:never_null`, ask for 20 rows after row 180,000:
  - (a) sorted by `name.lower()` and then id.
  - (b) sorted by name and then id, with a filter `name.at_least(…)` that keeps nearly every row, as a screen's "from" field would.
- Right answer: a search from the position, since README.md says that both databases "start exactly there". With plain keys and no filter, SQLite does, in 0.1 ms.
- What it did: SQLite reads through the earlier rows, in about 15 ms. For (a) its plan is `SCAN t1 USING INDEX`, for `before` too. For (b) it starts at the filter's bound. Postgres starts at the position in both.

### Known gaps that could hurt a user, for the owner to decide
- **SQLite's faults that README.md lists give wrong rows, and `render` doesn't warn.** I met three of the four with ordinary small queries, but not the one with DISTINCT. A left join to a derived table that selects a subquery gave NULL for 3. One that selects an outer column gave a count of 3 for 1. The aggregate with `is_null` gave one row for three. Should `sqlite` refuse these?
- **Paging silently loses rows** if the last key isn't unique, or if a `:never_null` key comes from a left join's table. I saw both. The package can see that join, so should it refuse the second?
- **`scalar` of a query with several rows** gives the first on SQLite, and is an error on Postgres. Only the function's comment warns of it.
- **A derived table's column comes back as `c1`,** even if it's a plain column or was named inside. README.md only tells those who read rows by name to name a calculation.
- **A page whose later key is an aggregate doesn't start from its position,** on either database, even if its first key is an indexed group key. It took about 85 ms for 200,000 groups.
- **Not seen:** a key that divides by 0 on a dropped row ran on both databases in my one try. I had no driver that fills in placeholders itself, to try a tag with `?`. MySQL's output has still never been run on MySQL.
