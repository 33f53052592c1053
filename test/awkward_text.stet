// Runs names and texts that look like SQL or wildcards on a real database.
import typedsql { Dialect, Query, Table }
import ./support/database { Database, Trial }
import ./support/rows { add_three_customers }
import ./support/shop { customers }

const ids = Query.from(customers.table).select(customers.id).order_by(customers.id)

fn main() -> u8 {
  var trial = Trial(Database.chosen())
  add_three_customers(edit trial)
  awkward_names(edit trial)
  awkward_text(edit trial)
  every_character(edit trial)
  trial.run()
}

// A name may be a keyword or an alias, and may hold quotes and placeholders.
fn awkward_names(edit trial: Trial) {
  trial.execute(`create table "t1" ("select" integer, "a""b ? $1" integer)`)
  trial.execute(`insert into "t1" values (1, 2)`)

  is_sqlite = trial.database == :sqlite
  table = Table("t1", schema: if is_sqlite { "main" } else { "public" })
  query = Query.from(table)
    .select(table.column<Int>("a\"b ? $1"), "?")
    .where(table.column<Int>("select").equals(1))
  trial.finds(query, ["2"])
  if is_sqlite {
    trial.returns(query.render(Dialect { ..typedsql.sqlite, quotes: :backticks }), ["2"])
  }
}

// Text that looks like SQL or a wildcard finds only itself.
fn awkward_text(edit trial: Trial) {
  texts = ["'; drop table orders; --", "?", "$1", "%", "_", "!", "!%", "\\", "\"", "é"].map(
    text => "<{text}>"
  )
  for at, text in texts {
    trial.execute("insert into customers (id, name) values ($1, $2)", [
      :integer(10 + at),
      :text(text),
    ])
  }

  name = customers.name
  for at, text in texts {
    for search in [
      name.equals(text),
      name.contains(text),
      name.starts_with(text),
      name.ends_with(text),
    ] {
      trial.finds((copy ids).where(search), ["{10 + at}"])
    }
  }

  trial.finds(ids.where(name.like("_o")), ["2"])

  // Postgres can't be sent a NUL.
  if trial.database == :sqlite { trial.finds(ids.where(name.ends_with("\u{0}@staff")), []) }
}

// Wherever it is in a search text, each character stands for itself.
fn every_character(edit trial: Trial) {
  is_sqlite = trial.database == :sqlite
  if is_sqlite { trial.execute("pragma case_sensitive_like = on") }

  // Neither database can search text that has a NUL, and Postgres can't even be sent one.
  characters = List.filled_by(127, at => "{Char(u8(at + 1))}") + ["é", "€", "😀"]
  var typed = copy characters
  if is_sqlite { typed.push("\u{0}") }

  stored = characters.map(character => "<{character}>")
  trial.execute("create table notes (body text)")
  for text in stored {
    trial.execute("insert into notes values ($1)", [:text(text)])
  }

  notes = Table("notes")
  body = notes.column<Text>("body")
  for character in typed {
    for text in [character, "<{character}", "{character}>", "<a>{character}", "{character}<a>"] {
      for (search, expected) in [
        (body.contains(text), stored.filter(each => each.contains(text))),
        (body.starts_with(text), stored.filter(each => each.starts_with(text))),
        (body.ends_with(text), stored.filter(each => each.ends_with(text))),
      ] {
        trial.finds(Query.from(notes).select(body).where(search), expected, :in_any_order)
      }
    }
  }
}
