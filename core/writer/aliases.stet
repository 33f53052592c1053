// Gives each use of a table its alias, and finds that again for its columns.
part of writer

type Alias { table: TableId, number: Int }

// Whether the last alias for this use's table is its own.
spec fn is_found(use: Use, aliases: [Alias]) -> Bool {
  aliases.find_last_where(alias => alias.table == use.source.table) is some(at)
    and aliases[at].number == use.number
}

spec fn are_different(aliases: [Alias], table_count: Int) -> Bool {
  every at, alias in aliases {
    alias.number <= table_count
      and every earlier in aliases[..at] { earlier.number != alias.number }
  }
}

// Gives each of a query's tables the next alias. This isn't a method, since each of those leaves
// the scope as it was.
fn bring_into_scope(edit writer: Writer, sources: [Source]) {
  proved require every at, source in sources {
    every other in sources_of(writer.scope) + sources[..at] { other.table != source.table }
  }

  spec start = old writer
  spec own = uses_of(sources, start.table_count)
  claim writer.scope == start.scope + own and writer.table_count == start.table_count + sources.size
  claim writer.aliases.size == start.aliases.size + sources.size
    and writer.aliases[..start.aliases.size] == start.aliases
  claim writer.dialect == start.dialect and identical(writer.draft, start.draft)

  for at, source in sources {
    invariant writer.table_count == start.table_count + at

    // No new alias hides an earlier one, since no table is in scope twice.
    invariant every use in start.scope + own[..at] { is_found(use, writer.aliases) }

    writer.table_count += 1
    writer.aliases.push(Alias { table: source.table, number: writer.table_count })
  }

  writer.scope = proof_only(start.scope + own)
}

// An earlier alias for the same table would be one that isn't visible here, such as a later join's.
fn Writer.alias(self, table: TableId) -> read Alias {
  @aliases.last_where(alias => alias.table == table) else panic("the scope was checked")
}

fn Writer.column(edit self, column: Column) {
  proved require is_valid_term(:column(column), sources_of(@scope))
  claim identical(@outline(), (old self).outline().with_marks(marks_of_column(column, @scope)))

  table: Word = :table_alias(@alias(column.table).number)
  name: Word = match column.field {
    :named(name) => :quoted(name)
    :output(index, _) => :column_alias((index else panic("the scope was checked")) + 1)
  }

  @draft.add(table)
  @keyword(:dot)
  @draft.add(name)
}
