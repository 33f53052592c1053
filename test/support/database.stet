// Collects statements with the rows that they should return, and then tries them on a real
// database.
import exec
import json { Json }
import typedsql { Dialect, Paging, Placeholders, Query, Statement, Value }

pub type Database = sqlite | postgres

// The one that the script's argument names. With none it's SQLite, which needs no server.
pub fn Database.chosen() -> Database {
  [name] = Env.args() else return :sqlite
  if name == "postgres" { :postgres } else { panic("the only other database is postgres") }
}

pub fn Database.dialect(self) -> Dialect {
  match self {
    :sqlite => typedsql.sqlite
    :postgres => typedsql.postgres
  }
}

// Its own dialect, in each style that it accepts.
pub fn Database.dialects(self) -> List<Dialect> {
  match self {
    :sqlite => Placeholders.all.map(placeholders => Dialect { ..@dialect(), placeholders })
    :postgres => Paging.all.map(paging => Dialect { ..@dialect(), paging })
  }
}

// Such a dialect sorts NULLs by a CASE, and by default compares a position one key at a time.
pub fn without_nulls_order(dialect: Dialect, has_row_comparisons: Bool = false) -> Dialect {
  Dialect { ..dialect, has_nulls_order: false, has_row_comparisons }
}

// How the rows are compared with those expected. As numbers they're in order too, and 2.500 is 2.5.
pub type Comparison = in_order | in_any_order | as_numbers

// What's asked of the database's plan, which has to search an index in all but the first case. With
// `reads_few_rows` it reads fewer than a thousand, and with `scans_no_table` any number.
pub type IndexUse = optional | reads_few_rows | scans_no_table

pub type Trial { pub readonly database: Database, cases: List<Case> = [] }

data Case { request: Request, expected: List<Text>, compare: Comparison }

data Request is Json { text: Text, values: List<Value>, index_use: IndexUse }

pub fn Trial.new(database: Database) -> Trial { Trial { database } }

// Adds a statement that sets up the database.
pub fn Trial.execute(edit self, text: Str, values: [Value] = []) {
  @returns(Statement { text, values }, [])
}

// Inserts a row for each number from `first` to `last`. `cells` is SQL in which that number is n.
pub fn Trial.fill(edit self, table: Str, cells: Str, first: Int, last: Int) {
  numbers = "select {first} union all select n + 1 from numbers where n < {last}"
  @execute(
    "with recursive numbers (n) as ({numbers}) insert into {table} select {cells} from numbers"
  )
}

// Adds a query in the database's own dialect.
pub fn Trial.finds(
  edit self,
  query: Query,
  take expected: List<Text>,
  compare: Comparison = :in_order,
  index_use: IndexUse = :optional,
) {
  @returns(query.render(@database.dialect()), expected, compare, index_use)
}

// Adds a rendered query. Each expected row is its cells, with commas between them.
pub fn Trial.returns(
  edit self,
  take statement: Statement,
  take expected: List<Text>,
  compare: Comparison = :in_order,
  index_use: IndexUse = :optional,
) {
  Statement { text, values } = take statement
  @cases.push(Case { request: Request { text, values, index_use }, expected, compare })
}

// The rows that the database gives for each query, after the statements so far. Those run again
// later, so their tables have to be temporary.
pub fn Trial.rows_of(self, queries: [Query]) -> List<List<Text>> {
  asked = queries.map(query => {
    Statement { text, values } = query.render(@database.dialect())
    Request { text, values, index_use: :optional }
  })

  @answers(asked).last_items(asked.size)
}

// Runs the statements so far, and then these.
fn Trial.answers(self, more: [Request]) -> List<List<Text>> {
  requests = @cases.map(case => case.request) + more
  output = exec.output(
    match @database {
      :sqlite => "python3 test/support/database.py sqlite"
      :postgres => "python3 test/support/database.py postgres"
    },
    exec.Start { input_permit: exec.any_input() },
    input: json.encode(requests).bytes,
  )
  json.decode<List<List<Text>>>(output)
}

// Runs the statements in order, logs each wrong answer, and returns the exit code.
pub fn Trial.run(self) -> u8 {
  answers = @answers([])
  var wrong = 0
  for at, case in @cases {
    if case.accepts(answers[at]) { continue }
    wrong += 1
    Console.print("{case.request.text}\n  values {case.request.values}")
    Console.print("  expected {case.expected}\n  returned {answers[at]}")
  }

  Console.print("{wrong} of {@cases.size} statements went wrong")
  if wrong == 0 { 0 } else { 1 }
}

fn Case.accepts(self, rows: [Text]) -> Bool {
  match @compare {
    :in_order => rows == @expected
    :in_any_order => rows.sorted() == @expected.sorted()
    :as_numbers => rows.map(with_plain_numbers) == @expected
  }
}

fn with_plain_numbers(row: Text) -> Text {
  row.split(',')
    .map(cell => if cell.to_float() is some(number) { "{number}" } else { "{cell}" })
    .join(",")
}
