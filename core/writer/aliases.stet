// Gives each use of a table its alias, and finds that again for its columns.
part of writer

type Alias { table: TableId, number: Int }

// Whether the last alias for this use's table is its own.
spec fn is_found(use: Use, aliases: [Alias]) -> Bool {
  aliases.find_last_where(alias => alias.table == use.source.table) is some(at)
    and aliases[at].number == use.number
}

spec fn are_different(aliases: [Alias], table_count: Int) -> Bool {
  every at, alias in aliases {
    alias.number <= table_count
      and every earlier in aliases[..at] { earlier.number != alias.number }
  }
}

// An earlier alias for the same table would be one that isn't visible here, such as a later join's.
fn Writer.alias(self, table: TableId) -> read Alias {
  @aliases.last_where(alias => alias.table == table) else panic("the scope was checked")
}

fn Writer.column(edit self, column: Column) {
  proved require is_valid_term(:column(column), sources_of(@scope))
  claim identical(@outline(), (old self).outline().with_marks(marks_of_column(column, @scope)))

  table: Word = :table_alias(@alias(column.table).number)
  name: Word = match column.field {
    :named(name) => :quoted(name)
    :output(index, _) => :column_alias((index else panic("the scope was checked")) + 1)
  }

  @draft.add(table)
  @keyword(:dot)
  @draft.add(name)
}
