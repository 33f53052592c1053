// SQLite 3.40 runs a subquery with no outer columns once, and keeps its result. If a derived table
// selects that, an outer join that matches nothing writes its NULL over the kept result. So the
// writer *shields* such a column with `COALESCE(…, NULL)`, which makes a copy for each row. SQLite
// can still merge the table into its query, and use its indexes.
import ../syntax { Select, Source, TableId, Term }

// Whether an outer join can leave this table's columns NULL.
pub fn may_be_unmatched(sources: [Source], at: Int) -> Bool {
  require 0 <= at < sources.size

  sources[at].join is :left | :full or sources[at + 1..].any(later => later.join is :right | :full)
}

pub fn may_run_once(term: Term) -> Bool {
  term is :subquery(_) | :exists(_) and not is_correlated(term, [])
}

// Whether SQLite is sure to find a column in this term that isn't of these tables. It drops a test
// for NULL if the column is NOT NULL. This may miss a use, since a spare shield does no harm.
fn is_correlated(term: Term, own: [TableId]) -> Bool {
  match term {
    :column(column) => not own.has(column.table)
    :value(_) | :apply(:is_null | :is_not_null, [:column(_)]) => false
    :apply(_, operands) | :aggregate(_, operands) => operands.any(each => is_correlated(each, own))
    :subquery(inner) | :exists(inner) => is_correlated_query(inner, own)
  }
}

fn is_correlated_query(select: Select, around: [TableId]) -> Bool {
  own = select.sources.map(source => source.table) + around
  select.outputs.any(output => is_correlated(output.term, own))
    or select.sources.any(source => source.on is some(on) and is_correlated(on, own))
    or (select.filter is some(filter) and is_correlated(filter, own))
    or (select.having is some(having) and is_correlated(having, own))
}
