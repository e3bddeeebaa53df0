// Decides, for each order in turn, which parcels it goes in or why it has to wait.
import ./bundles { Bundles }
import ./orders { Columns, Export, Item, Order, units_of }
import ./regions { Distances, Region }
import ./routing { Offer, are_offers, fills, is_route, supply }
import ./sheet { Row }
import ./shipments { Shipment, can_send, on_hand_along, units_from }
import ./stock { Warehouse }

pub data Tables { warehouses: List<Warehouse>, bundles: Bundles, distances: Distances }

pub type Outcome = ships(Shipment) | waits(rows: List<Row>, reason: Text)

spec fn assigned(outcome: Outcome, warehouse: Int, sku: Text) -> Int {
  if outcome is :ships(shipment) { units_from(shipment.parcels, warehouse, sku) } else { 0 }
}

// How many units of a product an order's rows ask for, with each bundle counted as its parts.
spec fn units_ordered(rows: [Row], columns: Columns, bundles: Bundles, sku: Text) -> Int {
  rows.sum(row => columns.quantity_in(row) * bundles.units_in_one(columns.sku_in(row), sku))
}

// An order that ships has no mistake in its rows, and goes to the address on the first of them.
// Its parcels add back to the quantities and charges that the rows give.
spec fn is_shipment_of(
  shipment: Shipment,
  rows: [Row],
  columns: Columns,
  bundles: Bundles,
) -> Bool {
  columns.are_sound(rows)
    and columns.is_heading_of(rows[0], shipment.order)
    and columns.are_charges_of(rows, shipment.order.charges)
    and every sku: Text {
      shipment.parcels.sum(parcel => units_of(parcel.items, sku))
        == units_ordered(rows, columns, bundles, sku)
    }
}

// An order that waits keeps every row.
spec fn is_outcome_of(outcome: Outcome, rows: [Row], columns: Columns, bundles: Bundles) -> Bool {
  match outcome {
    :ships(shipment) => is_shipment_of(shipment, rows, columns, bundles)
    :waits(kept, _) => kept == rows
  }
}

// Orders get stock in the order of their first rows. One that waits reserves nothing.
pub fn split(export: Export, tables: Tables) -> List<Outcome> {
  // No warehouse is assigned more than it has.
  claim every at in 0..tables.warehouses.size {
    every sku: Text {
      result.sum(outcome => assigned(outcome, at, sku)) <= tables.warehouses[at].on_hand(sku)
    }
  }

  // Every order has exactly one outcome.
  claim result.size == export.rows_by_order.size
  claim every i, rows in export.rows_by_order.values() {
    is_outcome_of(result[i], rows, export.columns, tables.bundles)
  }

  spec groups = export.rows_by_order.values()
  var warehouses = copy tables.warehouses, outcomes = List<Outcome>()
  for _, rows in export.rows_by_order {
    invariant outcomes.size + _rest.size() == groups.size
    invariant every at in 0..warehouses.size {
      every sku: Text {
        outcomes.sum(outcome => assigned(outcome, at, sku)) + warehouses[at].on_hand(sku)
          == tables.warehouses[at].on_hand(sku)
      }
    }

    outcomes.push(decide(rows, export.columns, tables.bundles, tables.distances, edit warehouses))
  }

  outcomes
}

fn decide(
  rows: [Row],
  columns: Columns,
  bundles: Bundles,
  distances: Distances,
  edit warehouses: [Warehouse],
) -> Outcome {
  claim is_outcome_of(result, rows, columns, bundles)
  claim every at in 0..warehouses.size {
    every sku: Text {
      assigned(result, at, sku) + warehouses[at].on_hand(sku) == (old warehouses)[at].on_hand(sku)
    }
  }

  ordered = columns.read_order(rows) catch mistake { return :waits(rows, "{mistake}") }
  prove every sku: Text {
    bundles.units_in(ordered.items, sku) == units_ordered(rows, columns, bundles, sku)
  } by {
    items_count_as_rows(ordered.items, rows, columns, bundles, sku)
  }

  items = bundles.break_up(ordered.items) catch _ { return :waits(rows, too_many) }
  needs = needs_of(items) else return :waits(rows, too_many)
  offers = offers_for(needs, ordered.region, distances, warehouses)
  route =
    routing.choose(offers, needs.values()) else return :waits(rows, shortage(needs, warehouses))
  proof fills_if_can_send(route, offers, needs, items, warehouses)
  :ships(Shipment.pack(Order { ..ordered, items }, route, edit warehouses))
}

proof fn items_count_as_rows(
  items: [Item],
  rows: [Row],
  columns: Columns,
  bundles: Bundles,
  sku: Text,
) {
  require items.size == rows.size, every i, row in rows { columns.is_item_of(row, items[i]) }
  claim bundles.units_in(items, sku) == units_ordered(rows, columns, bundles, sku)

  if rows.size > 0 {
    items_count_as_rows(items[..items.size - 1], rows[..rows.size - 1], columns, bundles, sku)
  }
}

const too_many = "the order has too many units to count"

spec fn are_needs_of(needs: Map<Text, Int>, items: [Item]) -> Bool {
  (every sku: Text { (needs.get(sku) else 0) == units_of(items, sku) })
    and (every _, need in needs { need > 0 })
    and (needs.size == 0) == (items.size == 0)
}

spec fn offer_their_stock(offers: [Offer], needs: Map<Text, Int>, warehouses: [Warehouse]) -> Bool {
  offers.size == warehouses.size
    and are_offers(offers, needs.values())
    and every at, offer in offers {
      every product, sku in needs.keys() { offer.units[product] == warehouses[at].on_hand(sku) }
    }
}

proof fn fills_if_can_send(
  route: [Size],
  offers: [Offer],
  needs: Map<Text, Int>,
  items: [Item],
  warehouses: [Warehouse],
) {
  require are_needs_of(needs, items), offer_their_stock(offers, needs, warehouses)
  claim fills(offers, route, needs.values()) == can_send(route, warehouses, items)

  prove every product, sku in needs.keys() {
    supply(offers, route, product) == on_hand_along(route, warehouses, sku)
  }

  prove every product, sku in needs.keys() { needs.values()[product] == units_of(items, sku) }
  prove every sku: Text { on_hand_along(route, warehouses, sku) >= 0 }
}

// Returns the units of each product, or none if there are too many in all to count.
fn needs_of(items: [Item]) -> Map<Text, Int>? {
  claim if result is some(needs) { are_needs_of(needs, items) }

  var needs = Map<Text, Int>(), total = 0
  for at, item in items {
    invariant are_needs_of(needs, items[..at])

    total = try total.checked_add(item.quantity)
    needs.get_or_insert(item.sku, 0) += item.quantity
  }

  needs
}

fn offers_for(
  needs: Map<Text, Int>,
  region: Region,
  distances: Distances,
  warehouses: [Warehouse],
) -> List<Offer> {
  claim offer_their_stock(result, needs, warehouses)

  List.filled_by(warehouses.size, at => Offer {
    warehouse: at,
    distance: distances.between(region, warehouses[at].region),
    units: needs.map((sku, _) => warehouses[at].on_hand(sku)),
  })
}

fn shortage(needs: Map<Text, Int>, warehouses: [Warehouse]) -> Text {
  var shortfalls = List<Text>()
  for sku, need in needs {
    left = warehouses.sum(warehouse => i128(warehouse.on_hand(sku)))
    if left < need { shortfalls.push("{sku} (needs {need} with {left} left)") }
  }

  "short of {shortfalls.join("; ")}"
}
