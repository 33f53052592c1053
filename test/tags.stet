// Runs tagged queries on a real database.
import typedsql { Query }
import ./support/database { Database, Trial }
import ./support/nulls { finds_both_ways }
import ./support/rows { add_six_customers }
import ./support/shop { customers }

fn main() -> u8 {
  var trial = Trial(Database.chosen())
  add_six_customers(edit trial)
  awkward_tags(edit trial)
  tagged_pages(edit trial)
  trial.run()
}

fn awkward_tags(edit trial: Trial) {
  search = Query.from(customers.table).select(customers.id).where(customers.city.equals("Oslo"))

  // The database has to read each of these as a comment, with no placeholders in it.
  accepted: List<Literal> = [
    "customer search", " ", "*", "/", "* /", "+ hint", "! 1", "'", "\"", "`", "\\", "$$", "; --",
    "a\nb", "Tromsø", "? ?2 $2 :2 @a",
  ]
  for words in accepted {
    tagged = search.tag(words)
    for dialect in trial.database.dialects() {
      trial.returns(tagged.render(dialect), ["1", "4"], :in_any_order)
    }

    finds_both_ways(edit trial, tagged.total(), ["2"])
  }
}

fn tagged_pages(edit trial: Trial) {
  list = Query.from(customers.table)
    .tag("customer list")
    .select(customers.id)
    .order_by(customers.city, :descending, :nulls_last)
    .order_by(customers.id, :ascending, :never_null)
    .limit(2)
  finds_both_ways(edit trial, list.after([customers.city.at("Oslo"), customers.id.at(1)]), [
    "4", "6",
  ])
  finds_both_ways(edit trial, list.before([customers.city.at_null(), customers.id.at(5)]), [
    "6", "2",
  ])
}
