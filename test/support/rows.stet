// Creates the tables that several scripts query.
import ./database { Trial }

// Ann has two orders, Bo has one and Cy has none.
pub fn add_three_customers(edit trial: Trial) {
  trial.execute("create table customers (id integer, name text, city text, referrer_id integer)")
  trial.execute("insert into customers values (1, 'Ann', 'Oslo', null), (2, 'Bo', 'Rome', 1)")
  trial.execute("insert into customers values (3, 'Cy', null, 1)")
  trial.execute("create table orders (id integer, customer_id integer, cents integer)")
  trial.execute("insert into orders values (1, 1, 150), (2, 1, 199), (3, 2, 500)")
}

// Some share a city, and some have none.
pub fn add_six_customers(edit trial: Trial) {
  trial.execute("create table customers (id integer, city text)")
  trial.execute("insert into customers values (1, 'Oslo'), (2, null), (3, 'Rome'), (4, 'Oslo')")
  trial.execute("insert into customers values (5, null), (6, 'Bern')")
  trial.execute("create table orders (customer_id integer, cents integer)")
  trial.execute(
    "insert into orders values (1, 500), (1, 150), (3, 650), (4, 120), (4, 180), (6, null)"
  )
}

// The time of the second event.
pub const later = Moment.epoch() + 1500ms

// Two events differ in a column of each type that isn't an Int or a Text.
pub fn add_events(edit trial: Trial) {
  trial.execute(
    "create table events (id integer, is_open boolean, score float8, photo bytea, at timestamptz)"
  )
  insert = "insert into events values ($1, $2, $3, $4, $5)"
  trial.execute(insert, [
    :integer(1),
    :boolean(false),
    :float(0.25),
    :bytes([0]),
    :time(Moment.epoch()),
  ])
  trial.execute(insert, [:integer(2), :boolean(true), :float(0.1), :bytes([0, 255]), :time(later)])
}
