// Everything that a statement's text is made of, apart from its placeholders. No word can hold text
// from run time, and that's what keeps supplied values out of the SQL.
import ./dialect { Dialect }

pub type Word = keyword(Keyword) | quoted(Literal) | table_alias(Int)

pub table Keyword | sql: Str {
  select          | "SELECT "
  from            | " FROM "
  where           | " WHERE "
  named           | " AS "
  comma           | ", "
  dot             | "."
}

pub fn Word.sql(self, dialect: Dialect) -> Text {
  match self {
    :keyword(keyword) => keyword.sql
    :quoted(name) => dialect.quoted(name)
    :table_alias(number) => "t{number}"
  }
}
