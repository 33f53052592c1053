// Tells one query from another in a few bytes. A derived table's columns carry this in place of its
// query, since queries that held copies of each other would multiply in size at each level.
import bytes
import sha256 { Sha256 }
import ./name { Name }
import ./syntax { Field, Fingerprint, Position, Select, TableId, Term }

// Each case is hashed with its name, and each list and text with its size, so no two queries give
// the hash the same bytes. `bytes.encode` would do, but it only goes 256 levels deep.
pub fn fingerprint_of(select: Select) -> Fingerprint {
  var hasher = Hasher { hash: Sha256() }
  hasher.select(select)
  hasher.hash.digest()
}

type Hasher { hash: Sha256 }

fn Hasher.select(edit self, select: Select) {
  Select {
    sources,
    outputs,
    is_distinct,
    filter,
    group_keys,
    having,
    order,
    position,
    limit,
    offset,
    is_counted,
  } = select

  @number(sources.size)
  for source in sources {
    // A derived table's id already stands for its query.
    @table(source.table)
    @bytes(source.join.name)
    @condition(source.on)
  }

  @number(outputs.size)
  for output in outputs {
    @term(output.term)
    @name(output.name)
  }

  @number(order.size)
  for key in order {
    @term(key.term)
    @bytes(key.direction.name)
    @bytes(key.nulls?.name else "")
  }

  @position(position)
  @flag(is_distinct)
  @condition(filter)
  @terms(group_keys)
  @condition(having)
  @maybe_number(limit)
  @maybe_number(offset)
  @flag(is_counted)
}

fn Hasher.position(edit self, position: Position?) {
  @flag(position is not none)
  given = position else return
  @bytes(given.side.name)
  @number(given.entries.size)
  for entry in given.entries {
    @term(entry.key)
    @condition(entry.value)
  }
}

fn Hasher.term(edit self, term: Term) {
  match term {
    :column(column) => {
      @bytes("column")
      @table(column.table)
      @field(column.field)
    }
    :value(supplied) => {
      @bytes("value")
      @bytes(bytes.encode(supplied))
    }
    // An operator's name says whether it's an aggregate.
    :apply(operator, operands) | :aggregate(operator, operands) => {
      @bytes(operator.name)
      @terms(operands)
    }
    :subquery(select) | :exists(select) => {
      @bytes(if term is :exists(_) { "exists" } else { "subquery" })
      @select(select)
    }
  }
}

fn Hasher.terms(edit self, terms: [Term]) {
  @number(terms.size)
  for term in terms { @term(term) }
}

fn Hasher.table(edit self, table: TableId) {
  @flag(table is :stored(_, _, _))
  match table {
    :stored(schema, name, label) => {
      @name(schema)
      @name(name)
      @bytes(label)
    }
    :derived(label, fingerprint) => {
      @bytes(label)
      @bytes(fingerprint)
    }
  }
}

fn Hasher.field(edit self, field: Field) {
  @flag(field is :named(_))
  match field {
    :named(name) => @name(name)
    :output(index, _) => @maybe_number(index)
  }
}

fn Hasher.condition(edit self, condition: Term?) {
  @flag(condition is not none)
  if condition is some(term) { @term(term) }
}

fn Hasher.name(edit self, name: Name?) {
  @flag(name is not none)
  if name is some(given) { @bytes(given.spelling) }
}

fn Hasher.maybe_number(edit self, number: Int?) {
  @flag(number is not none)
  if number is some(given) { @number(given) }
}

fn Hasher.bytes(edit self, content: [u8]) {
  @number(content.size)
  @hash.add(content)
}

fn Hasher.flag(edit self, is_set: Bool) {
  @number(if is_set { 1 } else { 0 })
}

fn Hasher.number(edit self, number: Int) { @hash.add(u64.wrap(number).le_bytes()) }
