// The terms that claims use for what an export's rows say, and a lemma about its columns.
part of columns

// Each fact is looked for under its own name, and the address has every ship_… column.
pub spec fn Columns.match_names(self, names: [Text]) -> Bool {
  is_named(@id, "order_id", names)
    and is_named(@sku, "sku", names)
    and is_named(@quantity, "quantity", names)
    and is_named(@unit_price, "unit_price", names)
    and is_named(@region, "ship_region", names)
    and is_named(@discount, "discount", names)
    and is_named(@tax, "tax", names)
    and is_named(@shipping, "shipping", names)
    and is_named_if_there(@total, "total", names)
    and is_named_if_there(@added.line, "original_line", names)
    and @line_to_write.index == (@added.line?.index else names.size)
    and are_named(@required_address, ["ship_name", "ship_street", "ship_city"], names)
    and are_named(@address, names.filter(name => name.starts_with("ship_")), names)
}

spec fn is_named(column: Column, name: Str, names: [Text]) -> Bool {
  column.name == name and column.is_among(names)
}

spec fn is_named_if_there(column: Column?, name: Text, names: [Text]) -> Bool {
  if column is some(found) { is_named(found, name, names) } else { not names.has(name) }
}

spec fn are_named(columns: [Column], wanted: [Text], names: [Text]) -> Bool {
  columns.size == wanted.size and every i, column in columns { is_named(column, wanted[i], names) }
}

pub spec fn Columns.sku_in(self, row: Row) -> Str { row.text_in(@sku) }
pub spec fn Columns.quantity_in(self, row: Row) -> Int { row.number_in(@quantity) else 0 }
pub spec fn Columns.line_in(self, row: Row) -> Int? { row.number_in(try @added.line) }

pub spec fn Columns.price_in(self, row: Row) -> Int { row.cents_in(@unit_price) else 0 }
pub spec fn Columns.amount_in(self, row: Row) -> Int { @quantity_in(row) * @price_in(row) }

pub spec fn Columns.is_item_of(self, row: Row, item: Item) -> Bool {
  item.sku == @sku_in(row)
    and item.quantity == @quantity_in(row)
    and item.amount.units == @amount_in(row)
    and if @line_in(row) is some(line) { item.line == line }
}

// The subtotal comes from all of the rows, and the rest from the first, where a blank is 0.
pub spec fn Columns.are_charges_of(self, rows: [Row], charges: Charges) -> Bool {
  rows.size > 0
    and charges.subtotal.units == rows.sum(row => @amount_in(row))
    and charges.discount.units == (rows[0].cents_in(@discount) else 0)
    and charges.tax.units == (rows[0].cents_in(@tax) else 0)
    and charges.shipping.units == (rows[0].cents_in(@shipping) else 0)
}

// Says that an order's rows have no mistake.
pub spec fn Columns.are_sound(self, rows: [Row]) -> Bool {
  rows.size > 0
    and (every column in @required_address { rows[0].text_in(column) != "" })
    and rows[0].text_in(@region) != ""
    and (every i in 1..rows.size { @has_no_heading(rows[i]) })
    and (every row in rows { @has_item(row) })
    and @has_charges(rows[0], subtotal: rows.sum(row => @amount_in(row)))
}

pub spec fn Columns.has_no_heading(self, row: Row) -> Bool {
  (every column in @address { row.text_in(column) == "" })
    and row.text_in(@discount) == ""
    and row.text_in(@tax) == ""
    and row.text_in(@shipping) == ""
    and if @total is some(column) { row.text_in(column) == "" }
}

pub spec fn Columns.has_item(self, row: Row) -> Bool {
  @sku_in(row) != ""
    and @quantity_in(row) >= 1
    and row.cents_in(@unit_price) is some(price)
    and price >= 0
    and @amount_in(row) <= Int.max_value()
    and if @added.line is some(column) and row.text_in(column) != "" {
      row.number_in(column) is some(line) and line >= 1
    }
}

pub spec fn Columns.has_charges(self, row: Row, subtotal: Int) -> Bool {
  discount = row.cents_in(@discount) else 0
  gross = subtotal + (row.cents_in(@tax) else 0) + (row.cents_in(@shipping) else 0)
  is_blank_or_amount(row, @discount)
    and is_blank_or_amount(row, @tax)
    and is_blank_or_amount(row, @shipping)
    and discount <= gross <= Int.max_value()
    and if @total is some(column) and row.text_in(column) != "" {
      row.cents_in(column) is some(total) and total == gross - discount
    }
}

pub spec fn is_blank_or_amount(row: Row, column: Column) -> Bool {
  row.text_in(column) == "" or (row.cents_in(column) is some(cents) and cents >= 0)
}

// No two facts share a column, so writing one leaves the others alone.
pub proof fn are_apart(columns: Columns) {
  claim every column in columns.address { columns.facts_at(column.index) == 0 }
  claim every index: Int { columns.facts_at(index) <= 1 }
}

// Counts the facts that are read from one place in a row, other than the address.
pub spec fn Columns.facts_at(self, index: Int) -> Int {
  one_if_at(@id, index)
    + one_if_at(@sku, index)
    + one_if_at(@quantity, index)
    + one_if_at(@unit_price, index)
    + one_if_at(@discount, index)
    + one_if_at(@tax, index)
    + one_if_at(@shipping, index)
    + one_if_at(@total, index)
    + one_if_at(@line_to_write, index)
}

spec fn one_if_at(column: Column?, index: Int) -> Int {
  if column is some(found) and found.index == index { 1 } else { 0 }
}
