// Reads the shop's export, and groups its rows by order.
import unicode
import ./columns { AddedColumns, Columns }
import ./sheet { Row, Sheet, group_rows }

pub data Export {
  names: List<Text>,
  columns: Columns,
  rows_by_order: Map<Text, List<Row>>,  // The orders are in the order of their first rows.
}

// A second row of names refuses the whole export, since the rows below it may have other columns.
pub fn Export.parse(text: Str) -> Export {
  Export.of(Sheet.parse_with(text, (sheet, row) => {
    if has_column_names(row) and not starts_back_order(sheet, row) {
      fail row.mistake("this row repeats the column names")
    }
  }))
}

const item_names: List<Text> = ["order_id", "sku", "quantity", "unit_price"]
const byte_order_mark: Char = '\u{feff}'

fn has_column_names(row: Row) -> Bool {
  item_names.all(name => row.cells.any(cell => {
    unicode.trim_where(cell, c => c.is_space() or c == byte_order_mark).equals_no_case_ascii(name)
  }))
}

// A back order's first row has cells from two of the shop's rows, which could say all of the names
// between them. It still has to be possible to run it.
fn starts_back_order(sheet: Sheet, row: Row) -> Bool {
  row.cells.size == sheet.names.size and AddedColumns.of(sheet).are_filled_in(row)
}

// A row with no order id refuses the whole export, since any order might be missing that item.
fn Export.of(take sheet: Sheet) -> Export {
  claim if succeeds {
    result.names == (old sheet).names and result.columns.match_names(result.names)
  }

  // An order's rows are all those with its id, and no others, in their original order.
  claim if succeeds {
    every id: Text {
      (result.rows_by_order.get(id) else [])
        == (old sheet).rows.filter(row => row.text_in(result.columns.id) == id)
    }
  }

  columns = Columns.of(sheet)
  rows_by_order = group_rows(take sheet.rows, columns.id)
  Export { names: sheet.names, columns, rows_by_order }
}
