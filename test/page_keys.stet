// Pages by keys of each type on a real database.
import typedsql { Expr, Operand, Query, Table, Value, blob, parameter }
import ./support/database { Database, Trial }
import ./support/nulls { finds_both_ways }
import ./support/rows { add_events, later }
import ./support/shop { events }

const typed = Table("typed")

fn main() -> u8 {
  var trial = Trial(Database.chosen())
  column_types(edit trial)
  value_types(edit trial)
  trial.run()
}

// The SQL types that README.md calls safe to page by, and its ways around three that aren't.
fn column_types(edit trial: Trial) {
  (whole, number, text) = (typed.column<Int>("k"), typed.column<F64>("k"), typed.column<Text>("k"))
  ties(edit trial, "smallint", "7", whole, :integer(7))
  ties(edit trial, "bigint", "9007199254740993", whole, :integer(9007199254740993))
  ties(edit trial, "double precision", "0.1", number, :float(0.1))
  ties(edit trial, "decimal(15,2)", "9999999999999.01", number, :float(9999999999999.01))
  ties(edit trial, "text", "'ab '", text, :text("ab "))
  ties(edit trial, "varchar(4)", "'ab '", text, :text("ab "))
  ties(edit trial, "char(4)", "'ab'", text.lower(), :text("ab"))

  is_postgres = trial.database == :postgres
  widened = if is_postgres { 0.10000000149011612 } else { 0.1 }
  ties(edit trial, "real", "0.1", number.times(1.0), :float(widened))
  if is_postgres { trial.execute("create extension citext") }
  ties(edit trial, "citext", "'Bo'", text.lower(), :text("bo"))
}

// Three rows have this value, so the pages beside the second have one row each.
fn ties<T>(edit trial: Trial, sql_type: Str, literal: Str, key: Expr<T>, take value: Value) {
  trial.execute("create table typed (id integer, k {sql_type})")
  trial.execute("insert into typed values (1, {literal}), (2, {literal}), (3, {literal})")
  id = typed.column<Int>("id")
  query =
    Query.from(typed).select(id).order_by(key, nulls: :never_null).order_by(id, nulls: :never_null)
  position = [key.at(parameter<T>(value)), id.at(2)]
  finds_both_ways(edit trial, (copy query).after(position), ["3"])
  finds_both_ways(edit trial, query.before(position), ["1"])
  trial.execute("drop table typed")
}

// Floats, bytes, a Moment and an average, where the rows differ.
fn value_types(edit trial: Trial) {
  add_events(edit trial)
  event_ids = Query.from(events).select(events.column<Int>("id"))
  has_sides(edit trial, event_ids, events.column<F64>("score"), 0.25, before: ["2"], after: [])
  has_sides(edit trial, event_ids, events.column<List<u8>>("photo"), blob([0]), before: [], after: [
    "2",
  ])
  has_sides(edit trial, event_ids, events.column<Moment>("at"), later, before: ["1"], after: [])
  has_sides(
    edit trial,
    event_ids.group_by(events.column<Int>("id")),
    events.column<Int>("id").average(),
    1.0,
    before: [],
    after: ["2"],
  )
}

// The row that has the position's value is on neither side of it.
fn has_sides<T, V: Copy + Operand of T>(
  edit trial: Trial,
  rows: Query,
  key: Expr<T>,
  value: V,
  take before: List<Text>,
  take after: List<Text>,
) {
  query = rows.order_by(key, nulls: :nulls_last)
  trial.finds((copy query).before([key.at(value)]), before)
  trial.finds(query.after([key.at(value)]), after)
}
