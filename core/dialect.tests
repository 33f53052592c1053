test "each style of placeholder" {
  spelled = Placeholders.all.map(placeholders => Dialect { ..sqlite, placeholders }.placeholder(12))
  expect spelled == ["?", "?12", "$12", ":12"]
}

test "a name can't close its own quotes" {
  expect postgres.quoted("order") == `"order"`
  expect postgres.quoted("a\"b`c") == "\"a\"\"b`c\""
  expect mysql.quoted("a\"b`c") == "`a\"b``c`"
}
