// Divides an order that's short into the part that can ship now, and the rest.
import ./bundles { Bundles }
import ./money { Cents, Charges }
import ./orders { Columns, Item, Quantity, needs_of }
import ./sheet { Row }
import ./stock { Count, Warehouse }

pub type Percent = Int where 0 <= it <= 100

// One row of an order, and how many of its units can ship now. A bundle's unit is a complete set.
pub data Portion { item: Item, sent: Count } where sent <= item.quantity

fn Portion.left(self) -> Count { @item.quantity - @sent }

// Each row in turn takes all that the warehouses together can supply, after the rows above it. The
// order mustn't have too many units to count.
pub fn portions_of(items: [Item], bundles: Bundles, warehouses: [Warehouse]) -> List<Portion> {
  var portions = List<Portion>(), taken = Map<Text, Int>()
  for item in items {
    (_, set) = contents_of([Item { ..item, quantity: 1 }], bundles)
    var sent: Int = item.quantity
    for sku, units in set {
      spare = stock.on_hand_in_all(warehouses, sku) - (taken.get(sku) else 0)
      sent = Int(min(spare / units, sent))
    }

    for sku, units in set { taken.get_or_insert(sku, 0) += sent * units }
    portions.push(Portion { item, sent })
  }

  portions
}

// Breaks up the bundles in a piece of an order, and counts each product.
pub fn contents_of(items: [Item], bundles: Bundles) -> (List<Item>, Map<Text, Int>) {
  loose = bundles.break_up(items) catch _ { panic(was_counted) }
  (loose, needs_of(loose) else panic(was_counted))
}

const was_counted = "a piece of an order has no more units than the whole, which was counted"

// Returns the items of an order for just the units that can ship.
pub fn part_of(portions: [Portion]) -> List<Item> {
  portions.filter_map(portion => with_quantity(portion.item, try Quantity.of(portion.sent)))
}

pub fn rest_of(portions: [Portion]) -> List<Item> {
  portions.filter_map(portion => with_quantity(portion.item, try Quantity.of(portion.left())))
}

// An item that's straight from its row costs a whole number of cents for each unit.
fn with_quantity(item: Item, quantity: Quantity) -> Item {
  Item { ..item, quantity, amount: Cents.units(item.amount.units / item.quantity * quantity) }
}

pub fn is_worth_sending(part: [Item], subtotal: Cents, least: Percent) -> Bool {
  value = part.sum(item => i128(item.amount.units))
  not part.is_empty() and value * 100 >= i128(subtotal.units) * least
}

// The rows of an order for the units that are left, and the line that each has in the shop's order.
pub data BackOrder { rows: List<Row>, lines: List<Int> }

// There's a portion for each of the order's rows, and `charges` are the rest's own.
pub fn BackOrder.of(
  rows: [Row],
  portions: [Portion],
  charges: Charges,
  columns: Columns,
) -> BackOrder {
  var kept = List<Row>(), lines = List<Int>()
  for at, portion in portions {
    left = Quantity.of(portion.left()) else continue
    kept.push(columns.with_quantity(rows[at], left))
    lines.push(portion.item.line)
  }

  columns.write_heading(edit kept[0], rows[0], charges)
  BackOrder { rows: kept, lines }
}
