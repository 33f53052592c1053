// Collects statements with the rows that they should return, and then tries them on a real SQLite.
import exec
import json { Json }
import typedsql { Statement, Value }

pub type Trial { cases: List<Case> = [] }

data Case { statement: Statement, expected: List<Text>, is_ordered: Bool }
data Request is Json { text: Text, values: List<Value> }

pub fn Trial.new() -> Trial { Trial {} }

// Adds a statement that sets up the database.
pub fn Trial.execute(edit self, text: Str, values: [Value] = []) {
  @returns(Statement { text, values }, [])
}

// Adds a query. Each expected row is its cells, with commas between them.
pub fn Trial.returns(
  edit self,
  take statement: Statement,
  take expected: List<Text>,
  is_ordered: Bool = true,
) {
  @cases.push(Case { statement, expected, is_ordered })
}

// Runs the statements in order, logs each wrong answer, and returns the exit code.
pub fn Trial.run(self) -> u8 {
  requests =
    @cases.map(case => Request { text: case.statement.text, values: case.statement.values })
  output = exec.output(
    "python3 test/support/sqlite.py",
    exec.Start { input_permit: exec.any_input() },
    input: json.encode(requests).bytes,
  )
  answers = json.decode<List<List<Text>>>(output)

  var wrong = 0
  for at, case in @cases {
    rows = answers[at]
    if rows == case.expected or (not case.is_ordered and rows.sorted() == case.expected.sorted()) {
      continue
    }

    wrong += 1
    Console.print("{case.statement}\n  expected {case.expected}\n  returned {rows}")
  }

  Console.print("{wrong} of {@cases.size} statements went wrong")
  if wrong == 0 { 0 } else { 1 }
}
