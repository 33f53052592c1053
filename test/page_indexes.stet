// Checks on a real database that a deep page starts from its position in an index.
import typedsql { Query, Table }
import ./support/database { Database, Trial }

fn main() -> u8 {
  var trial = Trial(Database.chosen())
  deep_pages(edit trial)
  trial.run()
}

// Ten rows share each score, and 50,000 share each tier.
fn deep_pages(edit trial: Trial) {
  trial.execute("create table scores (id integer, score integer, tier integer)")
  trial.fill("scores", "n, n / 10, n / 50000", 1, 200_000)
  trial.execute("create index by_score on scores (score, id)")
  trial.execute("create index by_tier on scores (tier, id)")
  trial.execute("create index by_sum on scores ((id + id))")
  trial.execute("analyze")

  scores = Table("scores")
  (id, score, tier) =
    (scores.column<Int>("id"), scores.column<Int>("score"), scores.column<Int>("tier"))
  twenty = Query.from(scores).select(id).limit(20)
  by_score = twenty.order_by(score, nulls: :never_null)
  by_tier = twenty.order_by(tier, nulls: :never_null)
  (at_score, at_tier) = ([score.at(18_000), id.at(180_000)], [tier.at(3), id.at(180_000)])
  doubled = id.plus(id)
  for (query, position) in [
    (by_score.order_by(id, nulls: :never_null), at_score.list()),
    (by_score.order_by(id, nulls: :nulls_last), at_score.list()),
    (by_score.order_by(id, nulls: :never_null).group_by(score).group_by(id), at_score.list()),
    (by_tier.order_by(id, nulls: :never_null), at_tier.list()),
    (twenty.order_by(doubled, nulls: :never_null), [doubled.at(360_000)].list()),
  ] {
    trial.finds(query.after(position), run_of(180_001, 20), index_use: :reads_few_rows)
    trial.finds(query.before(position), run_of(179_980, 20), index_use: :reads_few_rows)
  }

  different =
    Query.from(scores).select(score).distinct().order_by(score, nulls: :never_null).limit(5)
  trial.finds(different.after([score.at(18_000)]), run_of(18_001, 5), index_use: :reads_few_rows)
  trial.finds(different.before([score.at(18_000)]), run_of(17_995, 5), index_use: :reads_few_rows)

  // This comes last, since SQLite would group by this index and then sort, even with no position.
  trial.execute("create index by_score_and_newest on scores (score, id desc)")
  mixed = by_score.order_by(id, :descending, :never_null).limit(3)
  trial.finds(mixed.after(at_score), run_of(180_017, 3).reversed(), index_use: :reads_few_rows)
  trial.finds(mixed.before(at_score), run_of(180_001, 3).reversed(), index_use: :reads_few_rows)
}

fn run_of(first: Int, count: Int) -> List<Text> { List.filled_by(count, at => "{first + at}") }
