// Finds the columns of the shop's export.
part column_proofs

import ./items { Item }
import ./money { Charges }
import ./sheet { Column, Row, Sheet }

const address_prefix = "ship_"
const line_column = "original_line"
pub const reason_column = "wait_reason"

// The two columns that waiting.csv adds. An export has them if it's an earlier run's waiting file.
pub data AddedColumns { line: Column?, reason: Column? }

pub fn AddedColumns.of(sheet: Sheet) -> AddedColumns {
  AddedColumns {
    line: sheet.optional_column(line_column),
    reason: sheet.optional_column(reason_column),
  }
}

// Where each fact is in the export's rows.
pub type Columns {
  pub readonly id: Column,
  pub readonly sku: Column,
  pub readonly quantity: Column,
  pub readonly unit_price: Column,
  pub readonly address: List<Column>,
  pub readonly required_address: List<Column>,
  pub readonly region: Column,
  pub readonly discount: Column,
  pub readonly tax: Column,
  pub readonly shipping: Column,
  pub readonly total: Column?,
  pub readonly added: AddedColumns,
  pub readonly line_to_write: Column,  // This is added.line, or else a new column after the last.
}
  claim any names: List<Text> { @match_names(names) }
  claim @address.has(@region) and every column in @required_address { @address.has(column) }

pub fn Columns.of(sheet: Sheet) -> Columns {
  claim if succeeds { result.match_names(sheet.names) }

  address_names = sheet.names.filter(name => name.starts_with(address_prefix))
  address = address_names.map(name => sheet.column(name))
  prove every name in sheet.names {
    if name.starts_with("ship_") { address.has(sheet.named(name)) }
  }

  added = AddedColumns.of(sheet)
  Columns {
    id: sheet.column("order_id"),
    sku: sheet.column("sku"),
    quantity: sheet.column("quantity"),
    unit_price: sheet.column("unit_price"),
    address,
    required_address: ["ship_name", "ship_street", "ship_city"].map(name => sheet.column(name)),
    region: sheet.column("ship_region"),
    discount: sheet.column("discount"),
    tax: sheet.column("tax"),
    shipping: sheet.column("shipping"),
    total: sheet.optional_column("total"),
    added,
    line_to_write: added.line else Column { name: line_column, index: sheet.names.size },
  }
}
