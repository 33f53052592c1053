// Tries a sorted query with NULLS FIRST and NULLS LAST, and again without those words.
import typedsql { Dialect, Query, mysql, postgres }
import ./database { Trial, without_nulls_order }

// On SQLite, the second statement is MySQL's, which is the only way that that's ever run.
pub fn finds_both_ways(edit trial: Trial, query: Query, expected: List<Text>) {
  trial.finds(query, expected)
  plain = if trial.database == :sqlite {
    Dialect { ..mysql, quotients: :slash }
  } else {
    without_nulls_order(postgres, has_row_comparisons: true)
  }

  statement = query.render(plain)
  if statement.text.contains("NULLS") { panic("{statement.text} has words that MySQL lacks") }
  trial.returns(statement, expected)
}
