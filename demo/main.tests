test "a blank filter adds nothing, and an empty choice of cities matches nobody" {
  expect not first_page(Filters {}).render(postgres).text.contains("WHERE")
  expect first_page(Filters { cities: [] }).render(postgres).text.contains("(1 = 0)")
}

test "every mix of filters gives a tagged query with a value for each placeholder" (
  filters: Filters,
  row: Row,
) {
  query = each(
    first_page(filters),
    next_page(filters, row),
    previous_page(filters, row),
    counts_by_city(filters),
  )
  statement = each(query, query.total()).render(postgres)
  expect statement.text.starts_with("/* customer search */ SELECT ")
  expect statement.text.count("/*") == 1
  expect statement.text.count("$") == statement.values.size
}

test "every page has the same total" (filters: Filters, row: Row) {
  page = each(next_page(filters, row), previous_page(filters, row))
  expect page.total().render(postgres) == first_page(filters).total().render(postgres)
}
