part of typedsql

// A table or a view in the database.
pub type Table { id: TableId }

// Names have to be written in the source, so that outside text can't become one. To use a table
// twice, as a self-join does, give each use its own label. A label never appears in the SQL.
pub fn Table.new(name: Literal, label: Str = "", schema: Literal? = none) -> Table {
  Table { id: :stored(optional_name(schema), Name(name), label) }
}

fn optional_name(written: Literal?) -> Name? {
  claim if written is some(given) {
    result is some(name) and name.spelling == "{given}"
  } else {
    result is none
  }

  Name(try written)
}

// Declares a column that holds values of type T, and maybe NULL.
pub fn Table.column<T>(self, name: Literal) -> Expr<T> {
  Expr { term: :column(Column { table: @id, field: :named(Name(name)) }) }
}

// A query's rows, used as a table. It can't use the other tables of the query that it's joined to.
pub type DerivedTable { id: TableId, tree: Select }

// A derived table is known by its query and its label, so take its columns from the very table that
// you join. To use one query twice, give each use its own label. That never appears in the SQL.
pub fn Query.as_table(take self, label: Str) -> DerivedTable {
  DerivedTable { id: :derived(label, fingerprint_of(@tree)), tree: @tree }
}

// The column that holds `selected`, which has to be one of the things that the query selects.
pub fn DerivedTable.column<T>(self, selected: Expr<T>) -> Expr<T> {
  claim result.term is :column(Column { table, field: :output(index, _) })
    and table == @id
    and if index is some(at) {
      @tree.outputs.get(at) is some(output) and output.term == selected.term
    } else {
      every output in @tree.outputs { output.term != selected.term }
    }

  found = @tree.outputs.find_where(output => output.term == selected.term)
  Expr { term: :column(Column { table: @id, field: :output(found, stored_name(selected.term)) }) }
}

fn stored_name(term: Term) -> Name? {
  :column(Column { field: :named(name), .. }) = term else return none
  name
}

// What a query can read from or join: a Table or a DerivedTable.
pub trait Rows { relation(self) -> Relation }

pub type Relation { source: Source }

pub Table is Rows {
  fn relation(self) -> Relation {
    claim result.source.table == @id

    Relation { source: Source { table: @id } }
  }
}

pub DerivedTable is Rows {
  fn relation(self) -> Relation {
    claim result.source.table == @id and result.source.query == @tree

    Relation { source: Source { table: @id, query: @tree } }
  }
}
