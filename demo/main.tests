test "a blank filter adds nothing, and an empty choice of cities matches nobody" {
  expect not first_page(Filters {}).render(postgres).text.contains("WHERE")
  expect first_page(Filters { cities: [] }).render(postgres).text.contains("(1 = 0)")
}

test "every mix of filters gives a query with a value for each placeholder" (filters: Filters) {
  statement = each(first_page(filters), counts_by_city(filters)).render(postgres)
  expect statement.text.count("$") == statement.values.size
}
