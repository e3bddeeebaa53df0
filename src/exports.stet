// Reads the shop's export, and groups its rows by order.
import unicode
import ./columns { AddedColumns, Columns }
import ./sheet { Mistake, Reader, Row, Sheet, byte_order_mark, group_rows, line_of }

pub data Export {
  names: List<Text>,
  columns: Columns,
  rows_by_order: Map<Text, List<Row>>,  // The orders are in the order of their first rows.
}

// A second row of names refuses the whole export, since the rows below it may have other columns.
pub fn Export.parse(text: Str) -> Export {
  var reader = Reader.new(text)
  var sheet = reader.read_names()
  added = AddedColumns.of(sheet)
  loop {
    next = reader.next_row() catch broken { fail explain_broken_line(broken, text, sheet) }
    row = next else return Export.of(sheet)
    if has_column_names(row) and not starts_back_order(row, added) { fail row.mistake(names_again) }
    sheet.rows.push(row)
  }
}

const names_again = "this row repeats the column names"
const item_names: List<Text> = ["order_id", "sku", "quantity", "unit_price"]

fn has_column_names(row: Row) -> Bool {
  item_names.all(name => row.cells.any(cell => {
    unicode.trim_where(cell, c => c.is_space() or c == byte_order_mark).equals_no_case_ascii(name)
  }))
}

// A back order's first row has cells from two of the shop's rows, which could say all of the names
// between them. It still has to be possible to run it.
fn starts_back_order(row: Row, added: AddedColumns) -> Bool {
  added.line is some(line)
    and added.reason is some(reason)
    and row.as_written(line).to_int() is not none
    and row.as_written(reason) != ""
}

// A second export's names may be broken CSV here, as when it has more columns. To tell, this cuts
// the line at every comma and drops its quotes.
fn explain_broken_line(broken: Mistake, text: Str, sheet: Sheet) -> Mistake {
  cells = line_of(text, broken.line).split(',').map(cell => cell.replace("\"", ""))
  row = Row { line: broken.line, cells }
  is_back_order =
    row.cells.size == sheet.names.size and starts_back_order(row, AddedColumns.of(sheet))
  if has_column_names(row) and not is_back_order { row.mistake(names_again) } else { broken }
}

// A row with no order id refuses the whole export, since any order might be missing that item.
fn Export.of(take sheet: Sheet) -> Export {
  claim if succeeds {
    result.names == (old sheet).names and result.columns.match_names(result.names)
  }

  // An order's rows are all those with its id, and no others, in their original order.
  claim if succeeds {
    every id: Text {
      (result.rows_by_order.get(id) else [])
        == (old sheet).rows.filter(row => row.text_in(result.columns.id) == id)
    }
  }

  columns = Columns.of(sheet)
  rows_by_order = group_rows(take sheet.rows, columns.id)
  Export { names: sheet.names, columns, rows_by_order }
}
