# typedsql
Builds SELECT statements from typed columns, joins and subqueries. SPEC.md says what it's for.
