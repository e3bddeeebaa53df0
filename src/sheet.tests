test "columns are found by name, whatever their case and order" {
  sheet = Sheet.parse("\u{feff}Price, SKU \r\n1.50,\" a,b \"\r\n")
  expect sheet.rows[0].cell(sheet.column("sku")) == "a,b"
  expect sheet.rows[0].amount(sheet.column("price")) == 1.50
  expect sheet.column("size") fails Mistake { line: 1, message: "there's no column named size" }
}

test "empty rows are skipped, and the rest keep their line numbers" {
  expect Sheet.parse("a,b\n\n , \n\"x\ny\",1\nz,2\n").rows.map(row => row.line) == [4, 6]
}

test "a row that was cut off before its first filled cell isn't skipped as empty" {
  expect Sheet.parse("a,b,c\n1,2,3\n{each(",", " ")}") fails Mistake { line: 3, .. }
}

test "broken CSV is a mistake on its line" {
  expect Sheet.parse(each("a,b\n1\n", "a,b\n1,2,3\n", "a,b\n\"1,2\n")) fails Mistake { line: 2, .. }
  expect Sheet.parse("a,A\n") fails Mistake { line: 1, .. }
}

test "a number is checked against its range" {
  sheet = Sheet.parse("n,other\n{each("", "0", "-1", "1.5", "two", "9223372036854775808")},x\n")
  expect sheet.rows[0].whole_number(sheet.column("n"), least: 1) fails Mistake { line: 2, .. }
}
