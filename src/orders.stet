// Rebuilds orders from the shop's export, which has a row for each item.
import ./items { Item, Quantity, cents_in }
import ./money { Cents, Charges, Money }
import ./regions { Region }
import ./sheet { Column, Row, Sheet }

pub data Order {
  id: Text,
  address: List<Text>,  // There's a cell for each of the export's address columns.
  region: Region,
  items: List<Item>,
  charges: Charges,
} where not items.is_empty(), charges.is_payable()

const address_prefix = "ship_"
pub const line_column = "original_line"
pub const reason_column = "wait_reason"

// Where each fact is in the export's rows.
pub type Columns {
  pub readonly id: Column,
  sku: Column,
  quantity: Column,
  unit_price: Column,
  pub readonly address: List<Column>,
  required_address: List<Column>,
  region: Column,
  discount: Column,
  tax: Column,
  shipping: Column,
  total: Column?,
  pub readonly original_line: Column?,
}
  claim any names: List<Text> { @match_names(names) }
  claim @address.has(@region) and every column in @required_address { @address.has(column) }

// Each fact is looked for under its own name, and the address has every ship_… column.
pub spec fn Columns.match_names(self, names: [Text]) -> Bool {
  is_named(@id, "order_id", names)
    and is_named(@sku, "sku", names)
    and is_named(@quantity, "quantity", names)
    and is_named(@unit_price, "unit_price", names)
    and is_named(@region, "ship_region", names)
    and is_named(@discount, "discount", names)
    and is_named(@tax, "tax", names)
    and is_named(@shipping, "shipping", names)
    and is_named_if_there(@total, "total", names)
    and is_named_if_there(@original_line, "original_line", names)
    and are_named(@required_address, ["ship_name", "ship_street", "ship_city"], names)
    and are_named(@address, names.filter(name => name.starts_with("ship_")), names)
}

spec fn is_named(column: Column, name: Str, names: [Text]) -> Bool {
  column.name == name and column.is_among(names)
}

spec fn is_named_if_there(column: Column?, name: Text, names: [Text]) -> Bool {
  if column is some(found) { is_named(found, name, names) } else { not names.has(name) }
}

spec fn are_named(columns: [Column], wanted: [Text], names: [Text]) -> Bool {
  columns.size == wanted.size and every i, column in columns { is_named(column, wanted[i], names) }
}

pub fn Columns.of(sheet: Sheet) -> Columns {
  claim if succeeds { result.match_names(sheet.names) }

  address_names = sheet.names.filter(name => name.starts_with(address_prefix))
  address = address_names.map(name => sheet.column(name))
  prove every name in sheet.names {
    if name.starts_with("ship_") { address.has(sheet.named(name)) }
  }

  Columns {
    id: sheet.column("order_id"),
    sku: sheet.column("sku"),
    quantity: sheet.column("quantity"),
    unit_price: sheet.column("unit_price"),
    address,
    required_address: ["ship_name", "ship_street", "ship_city"].map(name => sheet.column(name)),
    region: sheet.column("ship_region"),
    discount: sheet.column("discount"),
    tax: sheet.column("tax"),
    shipping: sheet.column("shipping"),
    total: sheet.optional_column("total"),
    original_line: sheet.optional_column(line_column),
  }
}

// The address comes from the same row as the id, so it can't be another order's.
pub spec fn Columns.is_heading_of(self, row: Row, order: Order) -> Bool {
  order.id == row.text_in(@id)
    and order.address.size == @address.size
    and (every i in 0..@address.size { order.address[i] == row.text_in(@address[i]) })
    and order.region == Region.named(row.text_in(@region))
}

pub spec fn Columns.sku_in(self, row: Row) -> Str { row.text_in(@sku) }
pub spec fn Columns.quantity_in(self, row: Row) -> Int { row.number_in(@quantity) else 0 }

pub spec fn Columns.price_in(self, row: Row) -> Int { row.cents_in(@unit_price) else 0 }
pub spec fn Columns.amount_in(self, row: Row) -> Int { @quantity_in(row) * @price_in(row) }

pub spec fn Columns.is_item_of(self, row: Row, item: Item) -> Bool {
  item.sku == @sku_in(row)
    and item.quantity == @quantity_in(row)
    and item.amount.units == @amount_in(row)
}

// The subtotal comes from all of the rows, and the rest from the first, where a blank is 0.
pub spec fn Columns.are_charges_of(self, rows: [Row], charges: Charges) -> Bool {
  rows.size > 0
    and charges.subtotal.units == rows.sum(row => @amount_in(row))
    and charges.discount.units == (rows[0].cents_in(@discount) else 0)
    and charges.tax.units == (rows[0].cents_in(@tax) else 0)
    and charges.shipping.units == (rows[0].cents_in(@shipping) else 0)
}

// Says that an order's rows have no mistake.
pub spec fn Columns.are_sound(self, rows: [Row]) -> Bool {
  rows.size > 0
    and (every column in @required_address { rows[0].text_in(column) != "" })
    and rows[0].text_in(@region) != ""
    and (every i in 1..rows.size { @has_no_heading(rows[i]) })
    and (every row in rows { @has_item(row) })
    and @has_charges(rows[0], subtotal: rows.sum(row => @amount_in(row)))
}

pub spec fn Columns.has_no_heading(self, row: Row) -> Bool {
  (every column in @address { row.text_in(column) == "" })
    and row.text_in(@discount) == ""
    and row.text_in(@tax) == ""
    and row.text_in(@shipping) == ""
    and if @total is some(column) { row.text_in(column) == "" }
}

pub spec fn Columns.has_item(self, row: Row) -> Bool {
  @sku_in(row) != ""
    and @quantity_in(row) >= 1
    and row.cents_in(@unit_price) is some(price)
    and price >= 0
    and @amount_in(row) <= Int.max_value()
    and if @original_line is some(column) and row.text_in(column) != "" {
      row.number_in(column) is some(line) and line >= 1
    }
}

spec fn Columns.has_charges(self, row: Row, subtotal: Int) -> Bool {
  discount = row.cents_in(@discount) else 0
  gross = subtotal + (row.cents_in(@tax) else 0) + (row.cents_in(@shipping) else 0)
  is_blank_or_amount(row, @discount)
    and is_blank_or_amount(row, @tax)
    and is_blank_or_amount(row, @shipping)
    and discount <= gross <= Int.max_value()
    and if @total is some(column) and row.text_in(column) != "" {
      row.cents_in(column) is some(total) and total == gross - discount
    }
}

spec fn is_blank_or_amount(row: Row, column: Column) -> Bool {
  row.text_in(column) == "" or (row.cents_in(column) is some(cents) and cents >= 0)
}

// Reads one order from its own rows, and fails with the first mistake in them.
pub fn Columns.read_order(self, rows: [Row]) -> Order {
  require not rows.is_empty()

  claim succeeds == @are_sound(rows)
  claim if succeeds {
    @is_heading_of(rows[0], result) and @are_charges_of(rows, result.charges)
  }

  claim if succeeds {
    result.items.size == rows.size and cents_in(result.items) == result.charges.subtotal.units
  }

  claim if succeeds {
    every i, row in rows { @is_item_of(row, result.items[i]) }
  }

  first = rows[0]
  for column in @required_address { _ = first.required(column) }
  region = Region.named(first.required(@region))
  for row in rows[1..] { @refuse_second_heading(row) }

  var items = List<Item>(), subtotal: Cents = 0
  for index, row in rows {
    invariant items.size == index and every i in 0..index { @is_item_of(rows[i], items[i]) }
    invariant subtotal.units == rows[..index].sum(each => @amount_in(each))

    item = @read_item(row, place: index + 1)
    subtotal = subtotal.checked_add(item.amount) else fail row.mistake(too_large)
    items.push(item)
  }

  Order {
    id: first.cell(@id),
    address: @address.map(column => copy first.cell(column)),
    region,
    items,
    charges: @read_charges(first, subtotal),
  }
}

const too_large = "the order's amounts are too large to add up"

// An address or totals on a later row mean that the order was exported twice, or that two orders
// have one id. Shipping those rows as more items would be wrong in both cases.
fn Columns.refuse_second_heading(self, row: Row) {
  claim succeeds == @has_no_heading(row)

  for column in @address { refuse_if_filled(row, column) }
  refuse_if_filled(row, @discount)
  refuse_if_filled(row, @tax)
  refuse_if_filled(row, @shipping)
  if @total is some(column) { refuse_if_filled(row, column) }
}

fn refuse_if_filled(row: Row, column: Column) {
  if not row.is_blank(column) {
    fail row.mistake("{column.name} belongs only on the order's first row")
  }
}

fn Columns.read_item(self, row: Row, place: Int) -> Item {
  claim succeeds == @has_item(row)
  claim if succeeds { @is_item_of(row, result) }

  sku = row.required(@sku)
  quantity = row.whole_number(@quantity, least: 1)
  amount = money.times(row.amount(@unit_price), quantity) else fail row.mistake(too_large)
  Item { line: @read_line(row, place), ordered_sku: sku, sku, quantity, amount }
}

// A back order lacks the rows that have shipped, so each of its rows says which line it was.
fn Columns.read_line(self, row: Row, place: Int) -> Int {
  if @original_line is some(column) and not row.is_blank(column) {
    row.whole_number(column, least: 1)
  } else {
    place
  }
}

fn Columns.read_charges(self, row: Row, subtotal: Money) -> Charges {
  claim succeeds == @has_charges(row, subtotal.units)

  charges = Charges {
    subtotal,
    discount: amount_or_zero(row, @discount),
    tax: amount_or_zero(row, @tax),
    shipping: amount_or_zero(row, @shipping),
  }

  _ = subtotal.checked_add(charges.tax)?.checked_add(charges.shipping)
    else fail row.mistake(too_large)
  if not charges.is_payable() {
    fail row.mistake("the discount is more than the order costs")
  }

  // The shop's own total shows when a row is missing, as in an export that was cut short.
  if @total is some(column) and not row.is_blank(column) and row.amount(column) != charges.total() {
    fail row.mistake("total is {row.cell(column)} but the order adds up to {charges.total()}")
  }

  charges
}

fn amount_or_zero(row: Row, column: Column) -> Money {
  claim succeeds == is_blank_or_amount(row, column)
  claim if succeeds { result.units == (row.cents_in(column) else 0) }

  if row.is_blank(column) { 0 } else { row.amount(column) }
}

// The rows are for the same thing in the same order, though maybe not for as many of it.
pub spec fn Columns.has_same_item(self, row: Row, other: Row) -> Bool {
  row.text_in(@id) == other.text_in(@id)
    and row.text_in(@sku) == other.text_in(@sku)
    and row.text_in(@unit_price) == other.text_in(@unit_price)
    and if @original_line is some(column) { row.text_in(column) == other.text_in(column) }
}

pub spec fn Columns.has_same_address(self, row: Row, other: Row) -> Bool {
  every column in @address { row.text_in(column) == other.text_in(column) }
}

pub spec fn Columns.has_total(self, row: Row) -> Bool {
  @total is some(column) and row.text_in(column) != ""
}

pub spec fn Columns.lists_charges(self, row: Row, charges: Charges) -> Bool {
  row.cents_in(@discount) == charges.discount.units
    and row.cents_in(@tax) == charges.tax.units
    and row.cents_in(@shipping) == charges.shipping.units
    and if @total is some(column) and row.text_in(column) != "" {
      row.cents_in(column)
        == charges.subtotal.units
          + charges.tax.units
          + charges.shipping.units
          - charges.discount.units
    }
}

pub fn Columns.with_quantity(self, take row: Row, quantity: Quantity) -> Row {
  claim @quantity_in(result) == quantity and @has_same_item(result, old row)
  claim @has_no_heading(result) == @has_no_heading(old row)
  claim @has_total(result) == @has_total(old row)
  claim if @has_item(old row) and quantity <= @quantity_in(old row) { @has_item(result) }

  proof are_apart(self)
  row.set(@quantity, "{quantity}")
  row
}

// Makes a row the first of an order that goes to the address on `first`, and has these charges.
pub fn Columns.write_heading(self, edit row: Row, first: Row, charges: Charges) {
  proved require @has_total(first) or not @has_total(row)
  claim @has_same_item(row, old row) and @quantity_in(row) == @quantity_in(old row)
  claim @has_same_address(row, first) and @lists_charges(row, charges)

  proof are_apart(self)
  prove @facts_at(@discount.index) == 1
    and @facts_at(@tax.index) == 1
    and @facts_at(@shipping.index) == 1
  prove if @total is some(column) { @facts_at(column.index) == 1 }
  for column in @address {
    invariant @has_same_item(row, old row) and @quantity_in(row) == @quantity_in(old row)
    invariant @has_total(row) == @has_total(old row)

    row.set(column, first.cells[column.index])
  }

  row.set_amount(@discount, charges.discount)
  row.set_amount(@tax, charges.tax)
  row.set_amount(@shipping, charges.shipping)
  if @total is some(column) and not first.is_blank(column) {
    row.set_amount(column, charges.total())
  }
}

// No two facts share a column, so writing one leaves the others alone.
proof fn are_apart(columns: Columns) {
  claim every column in columns.address { columns.facts_at(column.index) == 0 }
  claim every index: Int { columns.facts_at(index) <= 1 }
}

// Counts the facts that are read from one place in a row, other than the address.
spec fn Columns.facts_at(self, index: Int) -> Int {
  one_if_at(@id, index)
    + one_if_at(@sku, index)
    + one_if_at(@quantity, index)
    + one_if_at(@unit_price, index)
    + one_if_at(@discount, index)
    + one_if_at(@tax, index)
    + one_if_at(@shipping, index)
    + one_if_at(@total, index)
    + one_if_at(@original_line, index)
}

spec fn one_if_at(column: Column?, index: Int) -> Int {
  if column is some(found) and found.index == index { 1 } else { 0 }
}
