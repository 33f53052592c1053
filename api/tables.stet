part of typedsql

// A table or a view in the database.
pub type Table { id: TableId }

// Names have to be written in the source, so that outside text can't become one. To use a table
// twice, as a self-join does, give each use its own label. A label never appears in the SQL.
pub fn Table.new(name: Literal, label: Str = "", schema: Literal? = none) -> Table {
  Table { id: TableId { schema, name, label } }
}

// Declares a column that holds values of type T, and maybe NULL.
pub fn Table.column<T>(self, name: Literal) -> Expr<T> {
  Expr { term: :column(Column { table: @id, name }) }
}
