// The tree that the builder's calls make. It has no types, and nothing in it has been checked.
import ./grouping_rules { aggregates, has_groups, is_plain }
import ./name { Name }
import ./operators { Operator }
import ./supplied { Supplied }
import ./words { Keyword }

// One use of a table. The label tells two uses of the same table apart, and isn't part of the SQL.
pub type TableId =
  | stored(schema: Name?, name: Name, label: Text)
  | derived(label: Text, query: Fingerprint)

// A hash of a whole query, which does for a derived table what a name does for a stored one.
pub type Fingerprint = [u8; 32]

pub data Column { table: TableId, field: Field }

// A derived table's column is known by its index among the outputs, and has none if it isn't
// selected. It holds no term, so its size doesn't depend on the tables below it. The name is only
// for a refusal's message.
pub type Field = named(Name) | output(index: Int?, name: Name?)

pub type Term =
  | column(Column)
  | value(Supplied)
  | apply(Operator, List<Term>)
  | aggregate(Operator, List<Term>)
  | subquery(Select)
  | exists(Select)

pub data Output { term: Term, name: Name? = none }

// How a table is combined with those before it.
pub table Join | keyword: Keyword {
  first        | :from
  inner        | :inner_join
  left         | :left_join
  right        | :right_join
  full         | :full_join
  cross        | :cross_join
}

// A table in a FROM clause. It has a query if it's a derived one.
pub data Source { table: TableId, query: Select? = none, join: Join = :first, on: Term? = none }

pub type Direction = ascending | descending

// Where a sort key's NULLs go, in either direction, or the caller's promise that it has none.
pub type Nulls = nulls_first | nulls_last | never_null

// If it says nothing about NULLs, the database chooses where they go.
pub data SortKey { term: Term, direction: Direction, nulls: Nulls? = none }

pub table Direction.reversed(self) -> Direction {
  :ascending  => :descending
  :descending => :ascending
}

pub table Nulls.reversed(self) -> Nulls {
  :nulls_first => :nulls_last
  :nulls_last  => :nulls_first
  :never_null  => :never_null
}

// What a position has for one sort key. Anything but a value or NULL is refused.
pub data Entry { key: Term, value: Term? }

pub type Side = after | before

// A place in a query's order, and which side of it the rows are wanted from.
pub data Position { side: Side, entries: List<Entry> }

pub data Select {
  sources: List<Source>,
  outputs: List<Output> = [],
  is_distinct: Bool = false,
  filter: Term? = none,
  group_keys: List<Term> = [],
  having: Term? = none,
  order: List<SortKey> = [],
  position: Position? = none,
  limit: Int? = none,
  offset: Int? = none,
  // A total only counts these rows. Their order, position, limit and offset are checked, but
  // ignored.
  is_counted: Bool = false,
}

pub fn Select.reads(self, table: TableId) -> Bool { @sources.any(source => source.table == table) }

pub fn Select.selects(self, term: Term) -> Bool { @outputs.any(output => output.term == term) }

pub fn Select.is_grouped(self) -> Bool {
  claim result == has_groups(self)

  not @group_keys.is_empty()
    or @having is not none
    or @outputs.any(output => output.term.has_aggregate())
    or @order.any(key => key.term.has_aggregate())
}

// An aggregate in a subquery belongs to that subquery, so it doesn't count.
pub fn Term.has_aggregate(self) -> Bool {
  claim result == aggregates(self)

  match self {
    :column(_) | :value(_) | :subquery(_) | :exists(_) => false
    :apply(_, operands) => operands.any(operand => operand.has_aggregate())
    :aggregate(_, _) => true
  }
}

// Whether a database that meets this term twice can tell that it's the same. It can't if the term
// has a value or a subquery, since each copy gets its own placeholders and aliases.
pub fn Term.is_repeatable(self) -> Bool {
  claim result == is_plain(self)

  match self {
    :column(_) => true
    :value(_) | :subquery(_) | :exists(_) => false
    :apply(_, operands) | :aggregate(_, operands) =>
      operands.all(operand => operand.is_repeatable())
  }
}

// Joins conditions by AND or OR. A condition that's joined the same way is merged in, so that
// adding conditions one at a time doesn't make the tree deeper.
pub fn connect(operator: Operator, take left: Term, take right: Term) -> Term {
  claim result is :apply(joined_by, conditions)
    and joined_by == operator
    and conditions == parts_of(operator, left) + parts_of(operator, right)

  var conditions = operands_of(operator, left)
  conditions.append(operands_of(operator, right))
  :apply(operator, conditions)
}

// The conditions that a term joins by this operator, or else just the term.
pub spec fn parts_of(operator: Operator, term: Term) -> [Term] {
  if term is :apply(inner, operands) and inner == operator { operands } else { [term] }
}

// Whether a condition is an AND that has `1 = 0` in it, and so is false for every row, and not
// NULL.
pub spec fn is_always_false(condition: Term) -> Bool {
  any part in parts_of(:conjunction, condition) { part is :apply(:falsehood, []) }
}

fn operands_of(operator: Operator, take term: Term) -> List<Term> {
  match take term {
    :apply(inner, operands) => if inner == operator { operands } else { [:apply(inner, operands)] }
    other => [other]
  }
}

// The condition that `operand` equals one of `items`.
pub fn membership(take operand: Term, take items: List<Term>) -> Term {
  // With no items, it's an AND that ends in `1 = 0`, which is false whatever the operand is.
  claim if (old items).is_empty() {
    result is :apply(:conjunction, [_, :apply(:falsehood, [])])
  } else if old items is [:subquery(_)] {
    identical(result, :apply(:equal, [old operand, (old items)[0]]))
  } else {
    identical(result, :apply(:member, [old operand, :apply(:list, old items)]))
  }

  // `IN ()` isn't SQL, and `IN (NULL)` stays unknown under NOT. The operand has to stay, so that
  // its columns are still checked and an aggregate in it still makes the query a grouped one.
  if items.is_empty() {
    return :apply(:conjunction, [:apply(:is_null, [operand]), :apply(:falsehood, [])])
  }

  // Postgres reads `IN ((SELECT …))` as `IN (SELECT …)`, where no rows means false and not NULL.
  if items is [:subquery(_)] { return :apply(:equal, [operand, items[0]]) }

  :apply(:member, [operand, :apply(:list, items)])
}

// How a refusal names a table.
pub fn TableId.description(self) -> Text {
  match self {
    :stored(schema, name, label) => {
      full_name = if schema is some(prefix) { "{prefix}.{name}" } else { "{name}" }
      if label.is_empty() { full_name } else { "{full_name}[{label}]" }
    }
    :derived(label, _) => "[{label}]"
  }
}

pub fn Column.description(self) -> Text {
  match @field {
    :named(name) | :output(_, some(name)) => "{@table.description()}.{name}"
    :output(_, none) => "a column of {@table.description()}"
  }
}
