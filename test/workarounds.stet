// Runs queries in which a workaround ends, or meets another, on a real database.
import ./support/database { Database, Trial }
import ./support/numbers { long_choice_of_a_division, outer_join_to_one_group, two_averages }

fn main() -> u8 {
  var trial = Trial(Database.chosen())
  trial.execute("create table a (x integer, p decimal(10,2))")
  trial.execute("insert into a values (1, 3.0), (2, 5.0), (10, 7.0), (2, 9.0)")
  trial.execute("create table b as select 1 as y union all select 2")
  trial.execute("create table c as select y as z from b")

  trial.finds(two_averages(), ["2,3.75"], :as_numbers)
  trial.finds(outer_join_to_one_group(), ["1,null", "2,2", "10,null", "2,2"], :in_any_order)
  trial.finds(long_choice_of_a_division(), ["0.5", "0.5", "0.5", "7"], :as_numbers)
  trial.run()
}
