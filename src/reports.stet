// Turns the outcomes into the files that a run writes.
import csv
import ./columns { reason_column }
import ./exports { Export }
import ./orders { Order }
import ./plan { Outcome, Plan, Policy, Tables }
import ./sheet { Column, Sheet }
import ./shipments { Parcel, Shipment }
import ./stock { Warehouse }

pub data Report { name: Text, text: Text }

pub const waiting_name = "waiting.csv"

// Every warehouse gets its two files, even with no parcels, so that a missing file means a fault.
pub fn render(export: Export, tables: Tables, policy: Policy, plan: Plan) -> List<Report> {
  var headers = tables.warehouses.map(_ => new_file(header_columns(export, policy.allows_parts())))
  var details = tables.warehouses.map(_ => new_file(detail_columns))
  for outcome in plan.outcomes {
    :ships(order, shipment, back_order) = outcome else continue
    to_follow: Bool? = if policy.allows_parts() { back_order is not none } else { none }
    for index, parcel in shipment.parcels {
      write_header(edit headers[parcel.warehouse], order, shipment, index, to_follow)
      write_details(edit details[parcel.warehouse], order, parcel)
    }
  }

  var reports = List<Report>()
  for at, warehouse in tables.warehouses {
    reports.push(Report { name: "{warehouse.name}-header.csv", text: headers[at].take_text() })
    reports.push(Report { name: "{warehouse.name}-detail.csv", text: details[at].take_text() })
  }

  reports.push(Report { name: waiting_name, text: waiting_file(export, policy, plan) })
  reports.push(Report { name: "stock-left.csv", text: stock_left(tables.stock_sheet, plan.left) })
  reports
}

// Cells are written unaltered, since the warehouses print them on labels.
fn new_file(columns: [Text]) -> csv.Writer {
  var file = csv.Writer.for_programs(',', line_ending: :lf)
  file.write_row(columns)
  file
}

fn header_columns(export: Export, allows_parts: Bool) -> List<Text> {
  var columns: List<Text> = ["order_id", "parcel", "parcels"]
  columns.append(export.columns.address.map(column => column.name))
  columns.append(["subtotal", "discount", "tax", "shipping", "total"])
  if allows_parts { columns.push("to_follow") }
  columns
}

// `to_follow` is none if the file has no such column.
fn write_header(
  edit file: csv.Writer,
  order: Order,
  shipment: Shipment,
  index: Size,
  to_follow: Bool?,
) {
  charges = shipment.parcels[index].charges
  file.write_cell(order.id)
  file.write_cell("{index + 1}")
  file.write_cell("{shipment.parcels.size}")
  for cell in order.address { file.write_cell(cell) }
  for amount in [charges.subtotal, charges.discount, charges.tax, charges.shipping] {
    file.write_cell("{amount}")
  }

  file.write_cell("{charges.total()}")
  if to_follow is some(has_more) {
    file.write_cell(if has_more { "yes" } else { "no" })
  }

  file.end_row()
}

const detail_columns: List<Text> = ["order_id", "line", "bundle", "sku", "quantity", "amount"]

fn write_details(edit file: csv.Writer, order: Order, parcel: Parcel) {
  for item in parcel.items {
    file.write_cell(order.id)
    file.write_cell("{item.line}")
    file.write_cell(if item.sku == item.ordered_sku { "" } else { item.ordered_sku })
    file.write_cell(item.sku)
    file.write_cell("{item.quantity}")
    file.write_cell("{item.amount}")
    file.end_row()
  }
}

// The waiting file is itself an export, to be run again later.
fn waiting_file(export: Export, policy: Policy, plan: Plan) -> Text {
  kept = columns_before_reason(export, policy)
  var file = new_file(kept.map(column => column.name) + [reason_column])
  for outcome in plan.outcomes {
    (:waits(waiting) | :ships(_, _, some(waiting))) = outcome else continue
    for index, row in waiting.rows {
      for column in kept { file.write_cell(row.as_written(column)) }

      // A reason can be as long as the whole order, so it's only written once.
      file.write_cell(if index == 0 { waiting.reason } else { "" })
      file.end_row()
    }
  }

  file.take_text()
}

// These are the export's own but for an earlier run's reason, and any that back orders need.
fn columns_before_reason(export: Export, policy: Policy) -> List<Column> {
  added = export.columns.added
  var kept = List.filled_by(export.names.size, index => Column { name: export.names[index], index })
  if added.reason is some(earlier) { _ = kept.remove(earlier.index) }
  if policy.allows_parts() and added.line is none { kept.push(export.columns.line_to_write) }
  kept
}

// The next run's stock table is this one as it was written, but for its quantities.
fn stock_left(sheet: Sheet, left: [Warehouse]) -> Text {
  quantity = sheet.known_column("quantity")
  var file = new_file(sheet.headings)
  for at, count in stock.counts_by_row(sheet, left) {
    for index, cell in sheet.rows[at].cells {
      if index == quantity.index { file.write_cell("{count}") } else { file.write_cell(cell) }
    }

    file.end_row()
  }

  file.take_text()
}

pub fn summary(policy: Policy, plan: Plan) -> Text {
  whole = plan.outcomes.count(outcome => outcome is :ships(_, _, none)).with_noun("order", "orders")
  in_part = plan.outcomes.count(outcome => outcome is :ships(_, _, some(_))).with_commas()
  waiting = plan.outcomes.count(outcome => outcome is :waits(_)).with_commas()
  parcels = plan.outcomes.sum(outcome => match outcome {
    :ships(_, shipment, _) => shipment.parcels.size
    :waits(_) => 0
  })

  how = if policy.allows_parts() { " whole and {in_part} in part," } else { "" }
  "{whole} assigned{how} in {parcels.with_noun("parcel", "parcels")}, {waiting} waiting"
}
