// A CSV file with a row that names its columns. Every input is one.
import csv
import unicode
import ./money { Cents, Money }

// A mistake in an input file, and the line that it's on.
pub data Mistake { line: Int, message: Text }

Mistake is Shown {
  fn text(self) -> Text { "line {@line}: {@message}" }
}

pub data Row { line: Int, cells: List<Text> }
pub data Column { name: Text, index: Size }

pub spec fn Column.is_among(self, names: [Text]) -> Bool {
  @index < names.size and names[@index] == @name
}

// `names` are the headings, trimmed and in lower case. Headings and cells are as they were written.
pub data Sheet { names_line: Int, headings: List<Text>, names: List<Text>, rows: List<Row> }

// Rows with nothing in them, which spreadsheets leave behind, are skipped, even above the names.
pub fn Sheet.parse(text: Str) -> Sheet {
  Sheet.parse_with(text, (_, _) => {})
}

// `check` is given the sheet so far and each row, and may refuse it. It gets a rough reading of
// a row that's broken CSV, so that it can give a better reason.
pub fn Sheet.parse_with(text: Str, check: fn(Sheet, Row) fails Mistake) -> Sheet {
  found = find_names(text) catch e { fail broken_csv(e.line, e.kind) }
  names_line = found else return Sheet { names_line: 1, headings: [], names: [], rows: [] }
  skipped = names_line - 1
  var reader = csv.named_reader(from_line(text, names_line), ',') catch e {
    fail broken_csv(skipped + e.line, e.kind)
  }

  headings = reader.names
  reader.rename_columns(name => unicode.trim(name).lower_ascii()) catch e {
    fail broken_csv(skipped + e.line, e.kind)
  }

  var sheet = Sheet { names_line, headings, names: reader.names, rows: [] }
  loop {
    has_row = reader.next() catch e {
      check(sheet, rough_row(text, skipped + e.line))
      fail broken_csv(skipped + e.line, e.kind)
    }

    if not has_row { return sheet }
    if are_blank(reader.row) { continue }
    row = Row { line: skipped + reader.line, cells: reader.row }
    check(sheet, row)
    sheet.rows.push(row)
  }
}

fn broken_csv(line: Int, kind: csv.ErrorKind) -> Mistake {
  Mistake { line, message: "{kind.message()}" }
}

// Returns the line of the first row that isn't blank. Those above it have to be just as wide.
fn find_names(text: Str) -> Size? {
  var reader = csv.reader(text, ','), blanks = List<(Size, Size)>()
  while reader.next() {
    if are_blank(reader.row) {
      blanks.push((reader.line, reader.row.size))
      continue
    }

    for (line, width) in blanks {
      if width != reader.row.size { fail csv.ParseError { line, kind: :wrong_cell_count } }
    }

    return reader.line
  }

  none
}

// Cuts a line at every comma, and drops its quotes.
fn rough_row(text: Str, line: Int) -> Row {
  Row {
    line,
    cells: from_line(text, line).cut('\n').0.split(',').map(cell => cell.replace("\"", "")),
  }
}

fn are_blank(cells: [Text]) -> Bool { cells.all(cell => unicode.trim(cell).is_empty()) }

// Returns the text from the start of one of its lines to its end.
fn from_line(text: Str, line: Int) -> Str {
  var rest = text
  for _ in 1..line { rest = rest.cut('\n').1 else panic("the text has that line") }
  rest
}

pub fn Sheet.optional_column(self, name: Str) -> Column? {
  claim (result is none) == not @names.any(each => each == name)
  claim if result is some(column) { column.name == name and column.is_among(@names) }

  Column { name, index: try @names.find_where(each => each == name) }
}

// The column that a claim means by a name. It's only used where the sheet has one.
pub spec fn Sheet.named(self, name: Str) -> Column {
  Column { name, index: @names.find_where(each => each == name) else 0 }
}

pub fn Sheet.column(self, name: Str) -> Column {
  claim if succeeds { result == @named(name) }
  claim if succeeds { result.name == name and result.is_among(@names) }

  @optional_column(name)
    else fail Mistake { line: @names_line, message: "there's no column named {name}" }
}

// Returns a column that has been read before, so it can't be missing.
pub fn Sheet.known_column(self, name: Str) -> Column {
  @column(name) catch _ { panic("the {name} column was found before") }
}

// Groups rows by a column that each has to fill in. The groups are in the order of their first
// rows.
pub fn group_rows(take rows: List<Row>, column: Column) -> Map<Text, List<Row>> {
  claim if succeeds {
    every key: Text {
      (result.get(key) else []) == (old rows).filter(row => row.text_in(column) == key)
    }
  }

  claim if succeeds {
    every row in old rows { result.has(row.text_in(column)) }
  }

  var groups = Map<Text, List<Row>>()
  for at, row in take rows {
    invariant every other: Text {
      (groups.get(other) else []) == (old rows)[..at].filter(each => each.text_in(column) == other)
    }

    invariant every each in (old rows)[..at] { groups.has(each.text_in(column)) }

    key = row.required(column)
    groups.get_or_insert(key, []).push(row)
  }

  groups
}

pub fn Row.mistake(self, message: Str) -> Mistake { Mistake { line: @line, message } }

// What a cell says, as text, as a whole number and as an amount in cents.
pub spec fn Row.text_in(self, column: Column) -> Str {
  if column.index < @cells.size { unicode.trim(@cells[column.index]) } else { "" }
}

pub spec fn Row.number_in(self, column: Column) -> Int? { @text_in(column).to_int() }
pub spec fn Row.cents_in(self, column: Column) -> Int? { Cents.read(@text_in(column))?.units }

// Returns a cell without the spaces around it.
pub fn Row.cell(self, column: Column) -> Str {
  from self
  claim result == @text_in(column)

  unicode.trim(@cells[column.index])
}

// Returns a cell with any spaces around it. It's blank in a column that the row was never given.
pub fn Row.as_written(self, column: Column) -> Str {
  from self

  if column.index < @cells.size { @cells[column.index] } else { "" }
}

// The column may be a new one, after the row's last.
pub fn Row.set(edit self, column: Column, text: Str) {
  claim every each: Column {
    @text_in(each)
      == if each.index == column.index { unicode.trim(text) } else { (old self).text_in(each) }
  }

  if column.index == @cells.size { @cells.push(text) } else { @cells[column.index] = text }
}

pub fn Row.set_amount(edit self, column: Column, amount: Cents) {
  claim @cents_in(column) == amount.units
  claim every other: Column {
    other.index == column.index or @text_in(other) == (old self).text_in(other)
  }

  @set(column, "{amount}")
}

pub fn Row.is_blank(self, column: Column) -> Bool { @cell(column).is_empty() }

pub fn Row.required(self, column: Column) -> Text {
  claim succeeds == (@text_in(column) != "")
  claim if succeeds { result == @text_in(column) }

  if @is_blank(column) { fail @mistake("{column.name} is blank") }
  @cell(column)
}

pub fn Row.whole_number(self, column: Column, least: Int) -> Int {
  claim succeeds == (@number_in(column) is some(number) and number >= least)
  claim if succeeds { result >= least and @number_in(column) == result }

  text = @required(column)
  if text.to_int() is some(number) and number >= least { return number }
  fail @mistake("{column.name} is {text} but has to be a whole number of {least} or more")
}

pub fn Row.amount(self, column: Column) -> Money {
  claim succeeds == (@cents_in(column) is some(cents) and cents >= 0)
  claim if succeeds { @cents_in(column) == result.units }

  text = @required(column)
  money.read(text)
    else fail @mistake("{column.name} is {text} but has to be an amount of 0 or more like 12.50")
}
