import ./dialect { postgres }

test "an alias or an output is spelled with its whole number" (number: Size) {
  expect Word.table_alias(number).sql(postgres).strip_prefix("t")?.to_int() == number
  expect Word.column_alias(number).sql(postgres).strip_prefix("c")?.to_int() == number
  expect Word.output_number(number).sql(postgres).to_int() == number
}
