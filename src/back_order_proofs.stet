// The terms that the claims about parts and back orders use, and their lemmas.
part of back_orders

spec fn unit_cents(item: Item) -> Int { item.amount.units / item.quantity }

// How many units of a product the portions send, with each set counted as its parts.
pub spec fn units_sent(portions: [Portion], bundles: Bundles, sku: Text) -> Int {
  portions.sum(portion => portion.sent * bundles.units_in_one(portion.item.sku, sku))
}

pub spec fn cents_sent(portions: [Portion]) -> Int {
  portions.sum(portion => portion.sent * unit_cents(portion.item))
}

pub spec fn units_left(portions: [Portion], bundles: Bundles, sku: Text) -> Int {
  portions.sum(portion => portion.left() * bundles.units_in_one(portion.item.sku, sku))
}

pub spec fn cents_left(portions: [Portion]) -> Int {
  portions.sum(portion => portion.left() * unit_cents(portion.item))
}

pub spec fn are_portions_of(portions: [Portion], rows: [Row], columns: Columns) -> Bool {
  portions.size == rows.size and every i, row in rows { columns.is_item_of(row, portions[i].item) }
}

pub proof fn portions_add_back(
  portions: [Portion],
  rows: [Row],
  columns: Columns,
  bundles: Bundles,
) {
  require are_portions_of(portions, rows, columns)
  claim cents_sent(portions) + cents_left(portions) == rows.sum(row => columns.amount_in(row))
  claim every sku: Text {
    units_sent(portions, bundles, sku) + units_left(portions, bundles, sku)
      == units_ordered(rows, columns, bundles, sku)
  }

  if rows.size > 0 {
    last = rows.size - 1
    portions_add_back(portions[..last], rows[..last], columns, bundles)
    price_is_exact(portions[last].item, columns.price_in(rows[last]))
  }
}

proof fn price_is_exact(item: Item, price: Int) {
  require item.amount.units == item.quantity * price
  claim unit_cents(item) == price
}

// The rows add up as the portions' units that are left do, and each is like one of the order's own.
spec fn are_rows_left(kept: [Row], portions: [Portion], rows: [Row], columns: Columns) -> Bool {
  kept.sum(row => columns.amount_in(row)) == cents_left(portions)
    and (every bundles: Bundles {
      every sku: Text {
        units_ordered(kept, columns, bundles, sku) == units_left(portions, bundles, sku)
      }
    })
    and every row in kept {
      any original in rows { has_same_item(row, original, columns) }
    }
}

// The stock can supply the last of these rows after those above it, but no more of what it asks
// for.
spec fn last_takes_all_it_can(
  portions: [Portion],
  bundles: Bundles,
  warehouses: [Warehouse],
) -> Bool {
  last = portions.last() else return true
  (every sku: Text {
    units_sent(portions, bundles, sku) <= units_on_hand(warehouses, sku)
  })
    and (last.sent == last.item.quantity or any sku: Text {
      units_sent(portions, bundles, sku) + bundles.units_in_one(last.item.sku, sku)
        > units_on_hand(warehouses, sku)
    })
}

pub spec fn take_all_they_can(
  portions: [Portion],
  bundles: Bundles,
  warehouses: [Warehouse],
) -> Bool {
  every i in 0..portions.size {
    last_takes_all_it_can(portions[..i + 1], bundles, warehouses)
  }
}

// The rows are for the same thing in the same order, though maybe not for as many of it. If the
// other gives its line, this one gives the same.
pub spec fn has_same_item(row: Row, other: Row, columns: Columns) -> Bool {
  row.text_in(columns.id) == other.text_in(columns.id)
    and row.text_in(columns.sku) == other.text_in(columns.sku)
    and row.text_in(columns.unit_price) == other.text_in(columns.unit_price)
    and if columns.line_in(other) is some(line) { columns.line_in(row) == line }
}

spec fn has_same_item_cells(row: Row, other: Row, columns: Columns) -> Bool {
  has_same_item(row, other, columns)
    and row.text_in(columns.quantity) == other.text_in(columns.quantity)
    and row.text_in(columns.line_to_write) == other.text_in(columns.line_to_write)
}

pub spec fn has_same_address(row: Row, other: Row, columns: Columns) -> Bool {
  every column in columns.address { row.text_in(column) == other.text_in(column) }
}

spec fn has_total(row: Row, columns: Columns) -> Bool {
  columns.total is some(column) and row.text_in(column) != ""
}

spec fn lists_charges(row: Row, charges: Charges, columns: Columns) -> Bool {
  row.cents_in(columns.discount) == charges.discount.units
    and row.cents_in(columns.tax) == charges.tax.units
    and row.cents_in(columns.shipping) == charges.shipping.units
    and if columns.total is some(column) and row.text_in(column) != "" {
      row.cents_in(column)
        == charges.subtotal.units
          + charges.tax.units
          + charges.shipping.units
          - charges.discount.units
    }
}
