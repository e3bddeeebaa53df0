test "columns are found by name, whatever their case and order" {
  sheet = Sheet.parse("\u{feff}Price, SKU \r\n1.50,\" a,b \"\r\n")
  expect sheet.rows[0].cell(sheet.column("sku")) == "a,b"
  expect sheet.rows[0].amount(sheet.column("price")) == 1.50
  expect sheet.column("size") fails Mistake { line: 1, message: "there's no column named size" }
}

test "empty rows are skipped, and the rest keep their line numbers" {
  expect Sheet.parse("a,b\n\n , \n\"x\ny\",1\nz,2\n").rows.map(row => row.line) == [4, 6]
}

test "a row that was cut off before its first filled cell isn't skipped as empty" {
  expect Sheet.parse("a,b,c\n1,2,3\n{each(",", " ")}") fails Mistake { line: 3, .. }
}

// A line that says nothing, in a file of three columns.
table Filler | text: Str {
  empty_line | "\n"
  commas     | ",,\n"
  spaces     | " ,\t,\u{a0}\r\n"
  quotes     | "\"\",\" \",\n"
  two_lines  | ",\"\n\",\n"
}

// Adds a row below some fillers, and returns the line that it's on.
fn add_below(edit text: Text, fillers: [Filler], row: Str) -> Int {
  for filler in fillers { text.add(filler.text) }
  text.add("{row}\n")
  text.count("\n")
}

test "blank rows, wherever they are, change nothing but line numbers" (gaps: [List<Filler>; 3]) {
  var text: Text = each("", "\u{feff}")
  names_line = add_below(edit text, gaps[0], "A, b,")
  row_line = add_below(edit text, gaps[1], "1,,3")
  _ = add_below(edit text, gaps[2], "")

  sheet = Sheet.parse(text)
  expect sheet.headings == ["A", " b", ""] and sheet.names == ["a", "b", ""]
  expect sheet.rows == [Row { line: row_line, cells: ["1", "", "3"] }]
  expect sheet.column("c") fails Mistake { line: names_line, message: "there's no column named c" }
}

test "a blank row of the wrong width is refused on its own line, wherever it is" (
  gaps: [List<Filler>; 2],
  is_above: Bool,
) {
  var text = ""
  if not is_above { _ = add_below(edit text, gaps[0], "a,b,c") }
  line = add_below(edit text, gaps[1], each(" ", ",", ",,,"))
  if is_above { _ = add_below(edit text, gaps[0], "a,b,c") }

  message = "a row has a different number of cells than the header"
  expect Sheet.parse(text) fails Mistake { line, message }
}

test "a mistake in the column names is on their line" (gap: List<Filler>) {
  var text = ""
  line = add_below(edit text, gap, each("a,b,a", "a,b,A", "a,b,\"c"))
  expect Sheet.parse(text) fails Mistake { line, .. }
}

test "a byte-order mark below blank rows isn't part of the first name, unless it's quoted" {
  expect Sheet.parse(each(",\n\u{feff}a,b\n", "\n\u{feff}\na,b\n")).names == ["a", "b"]
  expect Sheet.parse(",\n\"\u{feff}a\",b\n").names == ["\u{feff}a", "b"]
}

test "only columns whose headings are empty may have the same one" {
  expect Sheet.parse("a,,, \n").names == ["a", "", "", ""]
  expect Sheet.parse("a, , \n") fails Mistake { line: 1, message: "two columns have the same name" }
}

test "a row is too wide as soon as it has a cell too many, whatever is in that cell" {
  message = "a row has a different number of cells than the header"
  expect Sheet.parse("a,b\n\"1\n\",2,3\"\n") fails Mistake { line: 2, message }
}

test "a file of only blank rows has no columns" {
  sheet = Sheet.parse(each("", "\n\n", ",,\n , , \n"))
  expect sheet.column("a") fails Mistake { line: 1, message: "there's no column named a" }
}

test "broken CSV is a mistake on its line" {
  expect Sheet.parse(each("a,b\n1\n", "a,b\n1,2,3\n", "a,b\n\"1,2\n")) fails Mistake { line: 2, .. }
  expect Sheet.parse("a,A\n") fails Mistake { line: 1, .. }
}

test "a number is checked against its range" {
  sheet = Sheet.parse("n,other\n{each("", "0", "-1", "1.5", "two", "9223372036854775808")},x\n")
  expect sheet.rows[0].whole_number(sheet.column("n"), least: 1) fails Mistake { line: 2, .. }
}
