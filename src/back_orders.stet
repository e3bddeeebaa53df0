// Divides an order that's short into the part that can ship now, and the rows of a back order.
part back_order_proofs

import ./bundles { Bundles, Contents, units_ordered }
import ./columns { Columns, are_apart }
import ./items { Item, Line, Quantity, cents_in, units_of }
import ./money { Cents, Charges }
import ./sheet { Row }
import ./stock { Count, Warehouse, units_on_hand }

pub type Percent = Int where 0 <= it <= 100

// One row of an order, and how many of its units can ship now. A bundle's unit is a complete set.
pub data Portion { item: Item, sent: Count } where sent <= item.quantity

fn Portion.left(self) -> Count { @item.quantity - @sent }

// Each row in turn takes all that the warehouses together can supply, after the rows above it. The
// order mustn't have too many units to count.
pub fn portions_of(items: [Item], bundles: Bundles, warehouses: [Warehouse]) -> List<Portion> {
  claim result.size == items.size and every i, portion in result { portion.item == items[i] }
  claim take_all_they_can(result, bundles, warehouses)

  var portions = List<Portion>(), taken = Map<Text, Int>()
  for item in items {
    invariant every sku: Text {
      (taken.get(sku) else 0)
        == units_sent(portions, bundles, sku)
        <= units_on_hand(warehouses, sku)
    }

    set = contents_of_piece([Item { ..item, quantity: 1 }], bundles).needs
    prove every sku: Text { (set.get(sku) else 0) == bundles.units_in_one(item.sku, sku) }
    sent = take_sets(set, item.quantity, warehouses, edit taken)
    portions.push(Portion { item, sent })
    prove every sku: Text {
      units_sent(portions, bundles, sku) == (taken.get(sku) else 0)
    }
  }

  portions
}

// Adds as many complete sets as there are, up to those that are wanted, to the units that are
// taken.
fn take_sets(
  set: Map<Text, Int>,
  wanted: Quantity,
  warehouses: [Warehouse],
  edit taken: Map<Text, Int>,
) -> Count {
  proved require every _, units in set { units > 0 }
  proved require every sku: Text { (taken.get(sku) else 0) <= units_on_hand(warehouses, sku) }
  claim every sku: Text {
    (taken.get(sku) else 0) == ((old taken).get(sku) else 0) + result * (set.get(sku) else 0)
  }

  claim every sku: Text { (taken.get(sku) else 0) <= units_on_hand(warehouses, sku) }
  claim result == wanted
    or (result < wanted and any sku, units in set {
      (taken.get(sku) else 0) + units > units_on_hand(warehouses, sku)
    })

  var count: Int = wanted
  for sku, units in set {
    invariant 0 <= count <= wanted
    invariant every done, each in set {
      _rest.has(done) or (taken.get(done) else 0) + count * each <= units_on_hand(warehouses, done)
    }

    invariant count == wanted or any short, each in set {
      (taken.get(short) else 0) + count * each + each > units_on_hand(warehouses, short)
    }

    spare = stock.on_hand_in_all(warehouses, sku) - (taken.get(sku) else 0)
    count = Int(min(spare / units, count))
  }

  for sku, units in set {
    invariant every other: Text {
      (taken.get(other) else 0)
        == ((old taken).get(other) else 0)
          + if _rest.has(other) { 0 } else { count * (set.get(other) else 0) }
    }

    taken.get_or_insert(sku, 0) += count * units
  }

  count
}

pub fn contents_of_piece(items: [Item], bundles: Bundles) -> Contents {
  claim result.items.is_empty() == items.is_empty() and cents_in(result.items) == cents_in(items)
  claim every sku: Text { units_of(result.items, sku) == bundles.units_in(items, sku) }

  bundles.contents_of(items)
    else panic("a piece of an order has no more units than the whole, which was counted")
}

// Returns the items of an order for just the units that can ship.
pub fn part_of(portions: [Portion]) -> List<Item> {
  claim result.is_empty() == every portion in portions { portion.sent == 0 }
  claim cents_in(result) == cents_sent(portions)
  claim every bundles: Bundles {
    every sku: Text {
      bundles.units_in(result, sku) == units_sent(portions, bundles, sku)
    }
  }

  portions.filter_map(portion => with_quantity(portion.item, try Quantity.of(portion.sent)))
}

pub fn rest_of(portions: [Portion]) -> List<Item> {
  claim cents_in(result) == cents_left(portions)

  portions.filter_map(portion => with_quantity(portion.item, try Quantity.of(portion.left())))
}

// An item that's straight from its row costs a whole number of cents for each unit.
fn with_quantity(item: Item, quantity: Quantity) -> Item {
  Item { ..item, quantity, amount: Cents.units(item.amount.units / item.quantity * quantity) }
}

pub fn is_worth_sending(part: [Item], subtotal: Cents, least: Percent) -> Bool {
  claim result == (not part.is_empty() and 100 * cents_in(part) >= least * subtotal.units)

  value = part.sum(item => i128(item.amount.units))
  not part.is_empty() and value * 100 >= i128(subtotal.units) * least
}

// Returns the back order's rows, just as they go in the waiting file. There's a portion for each of
// the order's rows, and `charges` are the rest's own.
pub fn rows_left(
  rows: [Row],
  portions: [Portion],
  charges: Charges,
  columns: Columns,
) -> List<Row> {
  proved require columns.are_sound(rows) and are_portions_of(portions, rows, columns)
  proved require charges.subtotal.units == cents_left(portions) and charges.is_payable()
  claim columns.are_sound(result) and columns.are_charges_of(result, charges)
  claim has_same_address(result[0], rows[0], columns)
  claim are_rows_left(result, portions, rows, columns)

  var kept = List<Row>()
  for at, portion in portions {
    invariant are_rows_left(kept, portions[..at], rows, columns) and kept.size <= at
    invariant every row in kept {
      columns.has_item(row) and (has_total(rows[0], columns) or not has_total(row, columns))
    }

    invariant every i in 1..kept.size { columns.has_no_heading(kept[i]) }

    left = Quantity.of(portion.left()) else continue
    proof price_is_exact(portion.item, columns.price_in(rows[at]))
    kept.push(row_for(rows[at], left, portion.item.line, columns))
  }

  write_heading(edit kept[0], rows[0], charges, columns)
  kept
}

// Returns the row with another quantity. It also says which line it is in the shop's order, since
// the rows above it may have shipped.
fn row_for(take row: Row, quantity: Quantity, line: Line, columns: Columns) -> Row {
  proved require if columns.line_in(row) is some(given) { line == given }
  claim columns.quantity_in(result) == quantity and has_same_item(result, old row, columns)
  claim columns.has_no_heading(result) == columns.has_no_heading(old row)
  claim has_total(result, columns) == has_total(old row, columns)
  claim if columns.has_item(old row) and quantity <= columns.quantity_in(old row) {
    columns.has_item(result)
  }

  proof are_apart(columns)
  row.set(columns.quantity, "{quantity}")
  row.set(columns.line_to_write, "{line}")
  row
}

// Makes a row the first of an order that goes to the address on `first`, and has these charges.
fn write_heading(edit row: Row, first: Row, charges: Charges, columns: Columns) {
  proved require has_total(first, columns) or not has_total(row, columns)
  claim has_same_item_cells(row, old row, columns)
  claim has_same_address(row, first, columns) and lists_charges(row, charges, columns)

  proof are_apart(columns)
  prove columns.facts_at(columns.discount.index) == 1
    and columns.facts_at(columns.tax.index) == 1
    and columns.facts_at(columns.shipping.index) == 1
  prove if columns.total is some(column) { columns.facts_at(column.index) == 1 }
  for column in columns.address {
    invariant has_same_item_cells(row, old row, columns)
    invariant has_total(row, columns) == has_total(old row, columns)

    row.set(column, first.cells[column.index])
  }

  row.set_amount(columns.discount, charges.discount)
  row.set_amount(columns.tax, charges.tax)
  row.set_amount(columns.shipping, charges.shipping)
  if columns.total is some(column) and not first.is_blank(column) {
    row.set_amount(column, charges.total())
  }
}
