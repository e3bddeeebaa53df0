// Turns the outcomes into the files that a run writes.
import csv
import ./orders { Export }
import ./plan { Outcome, Plan, Tables }
import ./sheet { Sheet }
import ./shipments { Shipment }
import ./stock { Warehouse }

pub data Report { name: Text, text: Text }

pub const waiting_name = "waiting.csv"

// Every warehouse gets its two files, even with no parcels, so that a missing file means a fault.
pub fn render(export: Export, tables: Tables, plan: Plan) -> List<Report> {
  var headers = tables.warehouses.map(_ => new_file(header_columns(export)))
  var details = tables.warehouses.map(_ => new_file(detail_columns))
  var waiting = new_file(waiting_row(export.names, export.names, reason_column))
  for outcome in plan.outcomes {
    match outcome {
      :ships(shipment) => for index, parcel in shipment.parcels {
        write_header(edit headers[parcel.warehouse], shipment, index)
        write_details(edit details[parcel.warehouse], shipment, index)
      }
      :waits(rows, reason) => for index, row in rows {
        // A reason can be as long as the whole order, so it's only written once.
        waiting.write_row(
          waiting_row(export.names, row.cells, if index == 0 { reason } else { "" })
        )
      }
    }
  }

  var reports = List<Report>()
  for at, warehouse in tables.warehouses {
    reports.push(Report { name: "{warehouse.name}-header.csv", text: headers[at].take_text() })
    reports.push(Report { name: "{warehouse.name}-detail.csv", text: details[at].take_text() })
  }

  reports.push(Report { name: waiting_name, text: waiting.take_text() })
  reports.push(Report { name: "stock-left.csv", text: stock_left(tables.stock_sheet, plan.left) })
  reports
}

// Cells are written unaltered, since the warehouses print them on labels.
fn new_file(columns: [Text]) -> csv.Writer {
  var file = csv.Writer.for_programs(',', line_ending: :lf)
  file.write_row(columns)
  file
}

fn header_columns(export: Export) -> List<Text> {
  var columns: List<Text> = ["order_id", "parcel", "parcels"]
  columns.append(export.columns.address.map(column => column.name))
  columns.append(["subtotal", "discount", "tax", "shipping", "total"])
  columns
}

fn write_header(edit file: csv.Writer, shipment: Shipment, index: Size) {
  charges = shipment.parcels[index].charges
  file.write_cell(shipment.order.id)
  file.write_cell("{index + 1}")
  file.write_cell("{shipment.parcels.size}")
  for cell in shipment.order.address { file.write_cell(cell) }
  for amount in [charges.subtotal, charges.discount, charges.tax, charges.shipping] {
    file.write_cell("{amount}")
  }

  file.write_cell("{charges.total()}")
  file.end_row()
}

const detail_columns: List<Text> = ["order_id", "line", "bundle", "sku", "quantity", "amount"]

fn write_details(edit file: csv.Writer, shipment: Shipment, index: Size) {
  for item in shipment.parcels[index].items {
    file.write_cell(shipment.order.id)
    file.write_cell("{item.line}")
    file.write_cell(if item.sku == item.ordered_sku { "" } else { item.ordered_sku })
    file.write_cell(item.sku)
    file.write_cell("{item.quantity}")
    file.write_cell("{item.amount}")
    file.end_row()
  }
}

const reason_column = "wait_reason"

// The waiting file is itself an export, to be run again later. Its last column has the reason,
// which takes the place of any from an earlier run.
fn waiting_row(names: [Text], cells: [Text], reason: Str) -> List<Text> {
  var row = copy cells
  if names.find_where(name => name == reason_column) is some(earlier) { _ = row.remove(earlier) }
  row.push(reason)
  row
}

// The next run's stock table is this one as it was written, but for its quantities.
fn stock_left(sheet: Sheet, left: [Warehouse]) -> Text {
  quantity = sheet.known_column("quantity")
  var file = new_file(sheet.headings)
  for at, count in stock.counts_by_row(sheet, left) {
    for index, cell in sheet.rows[at].cells {
      if index == quantity.index { file.write_cell("{count}") } else { file.write_cell(cell) }
    }

    file.end_row()
  }

  file.take_text()
}

pub fn summary(outcomes: [Outcome]) -> Text {
  waiting = outcomes.count(outcome => outcome is :waits(_, _))
  parcels = outcomes.sum(outcome => if outcome is :ships(each) { each.parcels.size } else { 0 })
  assigned = (outcomes.size - waiting).with_noun("order", "orders")
  "{assigned} assigned in {parcels.with_noun("parcel", "parcels")}, {waiting.with_commas()} waiting"
}
