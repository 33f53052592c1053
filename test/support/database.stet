// Collects statements with the rows that they should return, and then tries them on a real
// database.
import exec
import json { Json }
import typedsql { Dialect, Paging, Placeholders, Query, Statement, Value }

pub type Database = sqlite | postgres

// The one that the script's argument names. With none it's SQLite, which needs no server.
pub fn Database.chosen() -> Database {
  [name] = Env.args() else return :sqlite
  if name == "postgres" { :postgres } else { panic("the only other database is postgres") }
}

pub fn Database.dialect(self) -> Dialect {
  match self {
    :sqlite => typedsql.sqlite
    :postgres => typedsql.postgres
  }
}

// Its own dialect, in each style that it accepts.
pub fn Database.dialects(self) -> List<Dialect> {
  match self {
    :sqlite => Placeholders.all.map(placeholders => Dialect { ..@dialect(), placeholders })
    :postgres => Paging.all.map(paging => Dialect { ..@dialect(), paging })
  }
}

pub type Trial { pub readonly database: Database, cases: List<Case> = [] }

data Case {
  statement: Statement,
  expected: List<Text>,
  is_ordered: Bool,
  must_seek: Bool = false,
  must_search: Bool = false,
  is_numeric: Bool = false,
}

data Request is Json { text: Text, values: List<Value>, must_seek: Bool, must_search: Bool }

pub fn Trial.new(database: Database) -> Trial { Trial { database } }

// Adds a statement that sets up the database.
pub fn Trial.execute(edit self, text: Str, values: [Value] = []) {
  @returns(Statement { text, values }, [])
}

// Adds a query in the database's own dialect.
pub fn Trial.finds(edit self, query: Query, take expected: List<Text>) {
  @returns(query.render(@database.dialect()), expected)
}

// Adds a query with one column, whose cells are compared as floats, since 2.5 may come as 2.500.
pub fn Trial.finds_numbers(edit self, query: Query, numbers: [F64?]) {
  expected = numbers.map(cell => if cell is some(number) { "{number}" } else { "null" })
  statement = query.render(@database.dialect())
  @cases.push(Case { statement, expected, is_ordered: true, is_numeric: true })
}

// Adds a query that also has to search an index, and read fewer than a thousand rows.
pub fn Trial.seeks(edit self, query: Query, take expected: List<Text>) {
  statement = query.render(@database.dialect())
  @cases.push(Case { statement, expected, is_ordered: true, must_seek: true })
}

// Adds a query whose plan also has to search an index, and scan no table, however long it takes.
pub fn Trial.searches(edit self, query: Query, take expected: List<Text>) {
  statement = query.render(@database.dialect())
  @cases.push(Case { statement, expected, is_ordered: true, must_search: true })
}

// Adds a rendered query. Each expected row is its cells, with commas between them.
pub fn Trial.returns(
  edit self,
  take statement: Statement,
  take expected: List<Text>,
  is_ordered: Bool = true,
) {
  @cases.push(Case { statement, expected, is_ordered })
}

// The rows that the database gives for each query, after the statements so far. Those run again
// later, so their tables have to be temporary.
pub fn Trial.rows_of(self, queries: [Query]) -> List<List<Text>> {
  asked = queries.map(query => Case {
    statement: query.render(@database.dialect()),
    expected: [],
    is_ordered: true,
  })

  @answers(@cases + asked).last_items(asked.size)
}

fn Trial.answers(self, cases: [Case]) -> List<List<Text>> {
  requests = cases.map(case => Request {
    text: case.statement.text,
    values: case.statement.values,
    must_seek: case.must_seek,
    must_search: case.must_search,
  })

  output = exec.output(
    match @database {
      :sqlite => "python3 test/support/database.py sqlite"
      :postgres => "python3 test/support/database.py postgres"
    },
    exec.Start { input_permit: exec.any_input() },
    input: json.encode(requests).bytes,
  )
  json.decode<List<List<Text>>>(output)
}

// Runs the statements in order, logs each wrong answer, and returns the exit code.
pub fn Trial.run(self) -> u8 {
  answers = @answers(@cases)
  var wrong = 0
  for at, case in @cases {
    rows = answers[at].map(row => if case.is_numeric and row.to_float() is some(number) {
      "{number}"
    } else {
      row
    })

    if rows == case.expected or (not case.is_ordered and rows.sorted() == case.expected.sorted()) {
      continue
    }

    wrong += 1
    Console.print("{case.statement}\n  expected {case.expected}\n  returned {rows}")
  }

  Console.print("{wrong} of {@cases.size} statements went wrong")
  if wrong == 0 { 0 } else { 1 }
}
