// A CSV file with a row that names its columns. Every input is one.
import csv
import unicode
import ./money { Cents, Money }

// A mistake in an input file, and the line that it's on.
pub data Mistake { line: Int, message: Text }

Mistake is Shown {
  fn text(self) -> Text { "line {@line}: {@message}" }
}

pub data Row { line: Int, cells: List<Text> }
pub data Column { name: Text, index: Size }

pub spec fn Column.is_among(self, names: [Text]) -> Bool {
  @index < names.size and names[@index] == @name
}

// `names` are the headings, trimmed and in lower case. Headings and cells are as they were written.
pub data Sheet { names_line: Int, headings: List<Text>, names: List<Text>, rows: List<Row> }

pub fn Sheet.parse(text: Str) -> Sheet {
  var reader = Reader.new(text)
  var sheet = reader.read_names()
  while reader.next_row() is some(row) { sheet.rows.push(row) }
  sheet
}

// Reads a sheet's names, and then its rows one at a time. Rows with nothing in them, which
// spreadsheets leave behind, are skipped, even above the names. Every row has to be just as wide.
pub type Reader { text: Str, cursor: csv.Reader }

pub fn Reader.new(text: Str) -> Reader { Reader { text, cursor: csv.reader(text, ',') } }

// Returns a sheet that has no rows yet.
pub fn Reader.read_names(edit self) -> Sheet {
  var blanks = List<(Size, Size)>()
  loop {
    if not @advance() {
      return Sheet { names_line: 1, headings: [], names: [], rows: [] }
    }

    if not are_blank(@cursor.row) { break }
    blanks.push((@cursor.line, @cursor.row.size))
  }

  for (line, width) in blanks {
    if width != @cursor.row.size { fail broken_csv(line, :wrong_cell_count) }
  }

  names_line = @cursor.line
  headings = @read_headings()
  names = headings.map(heading => unicode.trim(heading).lower_ascii())
  if has_repeat(headings) or has_repeat(names) { fail broken_csv(@cursor.line, :duplicate_column) }
  @cursor.max_cells = names.size
  Sheet { names_line, headings, names, rows: [] }
}

pub const byte_order_mark: Char = '\u{feff}'

// The cursor drops a byte-order mark at the top of the file. This drops one that blank rows have
// pushed down, along with its line if there's nothing else on it.
fn Reader.read_headings(edit self) -> List<Text> {
  mark = "{byte_order_mark}"
  var headings = copy @cursor.row
  if @cursor.line == 1 or not line_of(@text, @cursor.line).starts_with(mark) { return headings }
  if headings == [mark] {
    return if @advance() { @cursor.row } else { [] }
  }

  headings[0] = @cursor.row[0].trim_prefix(mark)
  headings
}

pub fn Reader.next_row(edit self) -> Row? {
  while @advance() {
    if @cursor.row.size < @cursor.max_cells { fail broken_csv(@cursor.line, :wrong_cell_count) }
    if not are_blank(@cursor.row) { return Row { line: @cursor.line, cells: @cursor.row } }
  }

  none
}

// Moves the cursor to the next row, blank or not, and returns false if there's none.
fn Reader.advance(edit self) -> Bool {
  @cursor.next() catch e {
    fail broken_csv(e.line, if e.kind is :too_many_cells { :wrong_cell_count } else { e.kind })
  }
}

fn broken_csv(line: Int, kind: csv.ErrorKind) -> Mistake {
  Mistake { line, message: "{kind.message()}" }
}

fn are_blank(cells: [Text]) -> Bool { cells.all(cell => unicode.trim(cell).is_empty()) }

// Any number of columns may have no name.
fn has_repeat(names: [Text]) -> Bool {
  filled = names.filter(name => not name.is_empty())
  Set.of(filled).size < filled.size
}

// Returns one line of a text, counting from 1.
pub fn line_of(text: Str, line: Int) -> Str {
  var rest = text
  for _ in 1..line { rest = rest.cut('\n').1 else panic("the text has that line") }
  rest.cut('\n').0
}

pub fn Sheet.optional_column(self, name: Str) -> Column? {
  claim (result is none) == not @names.any(each => each == name)
  claim if result is some(column) { column.name == name and column.is_among(@names) }

  Column { name, index: try @names.find_where(each => each == name) }
}

// The column that a claim means by a name. It's only used where the sheet has one.
pub spec fn Sheet.named(self, name: Str) -> Column {
  Column { name, index: @names.find_where(each => each == name) else 0 }
}

pub fn Sheet.column(self, name: Str) -> Column {
  claim if succeeds { result == @named(name) }
  claim if succeeds { result.name == name and result.is_among(@names) }

  @optional_column(name)
    else fail Mistake { line: @names_line, message: "there's no column named {name}" }
}

// Returns a column that has been read before, so it can't be missing.
pub fn Sheet.known_column(self, name: Str) -> Column {
  @column(name) catch _ { panic("the {name} column was found before") }
}

// Groups rows by a column that each has to fill in. The groups are in the order of their first
// rows.
pub fn group_rows(take rows: List<Row>, column: Column) -> Map<Text, List<Row>> {
  claim if succeeds {
    every key: Text {
      (result.get(key) else []) == (old rows).filter(row => row.text_in(column) == key)
    }
  }

  claim if succeeds {
    every row in old rows { result.has(row.text_in(column)) }
  }

  var groups = Map<Text, List<Row>>()
  for at, row in take rows {
    invariant every other: Text {
      (groups.get(other) else []) == (old rows)[..at].filter(each => each.text_in(column) == other)
    }

    invariant every each in (old rows)[..at] { groups.has(each.text_in(column)) }

    key = row.required(column)
    groups.get_or_insert(key, []).push(row)
  }

  groups
}

pub fn Row.mistake(self, message: Str) -> Mistake { Mistake { line: @line, message } }

// What a cell says, as text, as a whole number and as an amount in cents.
pub spec fn Row.text_in(self, column: Column) -> Str {
  if column.index < @cells.size { unicode.trim(@cells[column.index]) } else { "" }
}

pub spec fn Row.number_in(self, column: Column) -> Int? { @text_in(column).to_int() }
pub spec fn Row.cents_in(self, column: Column) -> Int? { Cents.read(@text_in(column))?.units }

// Returns a cell without the spaces around it.
pub fn Row.cell(self, column: Column) -> Str {
  from self
  claim result == @text_in(column)

  unicode.trim(@cells[column.index])
}

// Returns a cell with any spaces around it. It's blank in a column that the row was never given.
pub fn Row.as_written(self, column: Column) -> Str {
  from self

  if column.index < @cells.size { @cells[column.index] } else { "" }
}

// The column may be a new one, after the row's last.
pub fn Row.set(edit self, column: Column, text: Str) {
  claim every each: Column {
    @text_in(each)
      == if each.index == column.index { unicode.trim(text) } else { (old self).text_in(each) }
  }

  if column.index == @cells.size {
    @cells.reserve_exact(1)  // A run may hold a million rows, so none should double its room.
    @cells.push(text)
  } else {
    @cells[column.index] = text
  }
}

pub fn Row.set_amount(edit self, column: Column, amount: Cents) {
  claim @cents_in(column) == amount.units
  claim every other: Column {
    other.index == column.index or @text_in(other) == (old self).text_in(other)
  }

  @set(column, "{amount}")
}

pub fn Row.is_blank(self, column: Column) -> Bool { @cell(column).is_empty() }

pub fn Row.required(self, column: Column) -> Text {
  claim succeeds == (@text_in(column) != "")
  claim if succeeds { result == @text_in(column) }

  if @is_blank(column) { fail @mistake("{column.name} is blank") }
  @cell(column)
}

pub fn Row.whole_number(self, column: Column, least: Int) -> Int {
  claim succeeds == (@number_in(column) is some(number) and number >= least)
  claim if succeeds { result >= least and @number_in(column) == result }

  text = @required(column)
  if text.to_int() is some(number) and number >= least { return number }
  fail @mistake("{column.name} is {text} but has to be a whole number of {least} or more")
}

pub fn Row.amount(self, column: Column) -> Money {
  claim succeeds == (@cents_in(column) is some(cents) and cents >= 0)
  claim if succeeds { @cents_in(column) == result.units }

  text = @required(column)
  money.read(text)
    else fail @mistake("{column.name} is {text} but has to be an amount of 0 or more like 12.50")
}
