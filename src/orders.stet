// Rebuilds one order from its rows in the shop's export, or finds the mistake in them.
import ./columns { Columns, is_blank_or_amount }
import ./items { Item, Line, cents_in }
import ./money { Cents, Charges, Money }
import ./regions { Region }
import ./sheet { Column, Row }

pub data Order {
  id: Text,
  address: List<Text>,  // There's a cell for each of the export's address columns.
  region: Region,
  items: List<Item>,
  charges: Charges,
} where not items.is_empty(), charges.is_payable()

// The address comes from the same row as the id, so it can't be another order's.
pub spec fn is_heading_of(row: Row, order: Order, columns: Columns) -> Bool {
  order.id == row.text_in(columns.id)
    and order.address.size == columns.address.size
    and (every i in 0..columns.address.size { order.address[i] == row.text_in(columns.address[i]) })
    and order.region == Region.named(row.text_in(columns.region))
}

// Reads one order from its own rows, and fails with the first mistake in them.
pub fn read_order(rows: [Row], columns: Columns) -> Order {
  require not rows.is_empty()

  claim succeeds == columns.are_sound(rows)
  claim if succeeds {
    is_heading_of(rows[0], result, columns) and columns.are_charges_of(rows, result.charges)
  }

  claim if succeeds {
    result.items.size == rows.size and cents_in(result.items) == result.charges.subtotal.units
  }

  claim if succeeds {
    every i, row in rows { columns.is_item_of(row, result.items[i]) }
  }

  first = rows[0]
  for column in columns.required_address { _ = first.required(column) }
  region = Region.named(first.required(columns.region))
  for row in rows[1..] { refuse_second_heading(row, columns) }

  var items = List<Item>(), subtotal: Cents = 0
  for index, row in rows {
    invariant items.size == index and every i in 0..index { columns.is_item_of(rows[i], items[i]) }
    invariant subtotal.units == rows[..index].sum(each => columns.amount_in(each))

    item = read_item(row, index + 1, columns)
    subtotal = subtotal.checked_add(item.amount) else fail row.mistake(too_large)
    items.push(item)
  }

  Order {
    id: first.cell(columns.id),
    address: columns.address.map(column => copy first.cell(column)),
    region,
    items,
    charges: read_charges(first, subtotal, columns),
  }
}

const too_large = "the order's amounts are too large to add up"

// An address or totals on a later row mean that the order was exported twice, or that two orders
// have one id. Shipping those rows as more items would be wrong in both cases.
fn refuse_second_heading(row: Row, columns: Columns) {
  claim succeeds == columns.has_no_heading(row)

  for column in columns.address { refuse_if_filled(row, column) }
  refuse_if_filled(row, columns.discount)
  refuse_if_filled(row, columns.tax)
  refuse_if_filled(row, columns.shipping)
  if columns.total is some(column) { refuse_if_filled(row, column) }
}

fn refuse_if_filled(row: Row, column: Column) {
  if not row.is_blank(column) {
    fail row.mistake("{column.name} belongs only on the order's first row")
  }
}

fn read_item(row: Row, place: Line, columns: Columns) -> Item {
  claim succeeds == columns.has_item(row)
  claim if succeeds { columns.is_item_of(row, result) }

  sku = row.required(columns.sku)
  quantity = row.whole_number(columns.quantity, least: 1)
  amount = money.times(row.amount(columns.unit_price), quantity) else fail row.mistake(too_large)
  Item { line: read_line(row, place, columns), ordered_sku: sku, sku, quantity, amount }
}

// A back order lacks the rows that have shipped, so each of its rows says which line it was.
fn read_line(row: Row, place: Line, columns: Columns) -> Line {
  if columns.added.line is some(column) and not row.is_blank(column) {
    row.whole_number(column, least: 1)
  } else {
    place
  }
}

fn read_charges(row: Row, subtotal: Money, columns: Columns) -> Charges {
  claim succeeds == columns.has_charges(row, subtotal.units)

  charges = Charges {
    subtotal,
    discount: amount_or_zero(row, columns.discount),
    tax: amount_or_zero(row, columns.tax),
    shipping: amount_or_zero(row, columns.shipping),
  }

  _ = subtotal.checked_add(charges.tax)?.checked_add(charges.shipping)
    else fail row.mistake(too_large)
  if not charges.is_payable() {
    fail row.mistake("the discount is more than the order costs")
  }

  // The shop's own total shows when a row is missing, as in an export that was cut short.
  if columns.total is some(column)
      and not row.is_blank(column)
      and row.amount(column) != charges.total() {
    fail row.mistake("total is {row.cell(column)} but the order adds up to {charges.total()}")
  }

  charges
}

fn amount_or_zero(row: Row, column: Column) -> Money {
  claim succeeds == is_blank_or_amount(row, column)
  claim if succeeds { result.units == (row.cents_in(column) else 0) }

  if row.is_blank(column) { 0 } else { row.amount(column) }
}
