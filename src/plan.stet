// Decides, for each order in turn, which parcels it goes in or why it has to wait.
import ./bundles { Bundles }
import ./orders { Columns, Export, Item, Order }
import ./regions { Distances, Region }
import ./routing { Offer }
import ./sheet { Row }
import ./shipments { Shipment, units_from }
import ./stock { Warehouse }

pub data Tables { warehouses: List<Warehouse>, bundles: Bundles, distances: Distances }

pub type Outcome = ships(Shipment) | waits(rows: List<Row>, reason: Text)

spec fn assigned(outcome: Outcome, warehouse: Int, sku: Text) -> Int {
  if outcome is :ships(shipment) { units_from(shipment.parcels, warehouse, sku) } else { 0 }
}

// An order that ships has the id and address of its first row, and the charges of its rows. One
// that waits keeps every row.
spec fn is_outcome_of(outcome: Outcome, rows: [Row], columns: Columns) -> Bool {
  match outcome {
    :ships(shipment) => columns.are_sound(rows)
      and columns.are_charges_of(rows, shipment.order.charges)
      and columns.is_heading_of(rows[0], shipment.order)
    :waits(kept, _) => kept == rows
  }
}

// Orders get stock in the order of their first rows. One that waits reserves nothing.
pub fn split(export: Export, tables: Tables) -> List<Outcome> {
  // No warehouse is assigned more than it has.
  claim every at in 0..tables.warehouses.size {
    every sku: Text {
      result.sum(outcome => assigned(outcome, at, sku)) <= tables.warehouses[at].on_hand(sku)
    }
  }

  // Every order has exactly one outcome.
  claim result.size == export.rows_by_order.size
  claim every i, rows in export.rows_by_order.values() {
    is_outcome_of(result[i], rows, export.columns)
  }

  spec groups = export.rows_by_order.values()
  var warehouses = copy tables.warehouses, outcomes = List<Outcome>()
  for _, rows in export.rows_by_order {
    invariant outcomes.size + _rest.size() == groups.size
    invariant every at in 0..warehouses.size {
      every sku: Text {
        outcomes.sum(outcome => assigned(outcome, at, sku)) + warehouses[at].on_hand(sku)
          == tables.warehouses[at].on_hand(sku)
      }
    }

    outcomes.push(decide(rows, export.columns, tables.bundles, tables.distances, edit warehouses))
  }

  outcomes
}

fn decide(
  rows: [Row],
  columns: Columns,
  bundles: Bundles,
  distances: Distances,
  edit warehouses: [Warehouse],
) -> Outcome {
  claim is_outcome_of(result, rows, columns)
  claim every at in 0..warehouses.size {
    every sku: Text {
      assigned(result, at, sku) + warehouses[at].on_hand(sku) == (old warehouses)[at].on_hand(sku)
    }
  }

  ordered = columns.read_order(rows) catch mistake { return :waits(rows, "{mistake}") }
  items = bundles.break_up(ordered.items) catch _ { return :waits(rows, too_many) }
  needs = needs_of(items) else return :waits(rows, too_many)
  offers = offers_for(needs, ordered.region, distances, warehouses)
  route =
    routing.choose(offers, needs.values()) else return :waits(rows, shortage(needs, warehouses))
  :ships(Shipment.pack(Order { ..ordered, items }, route, edit warehouses))
}

const too_many = "the order has too many units to count"

// Returns the units of each product, or none if there are too many in all to count.
fn needs_of(items: [Item]) -> Map<Text, Int>? {
  var needs = Map<Text, Int>(), total = 0
  for item in items {
    total = try total.checked_add(item.quantity)
    needs.get_or_insert(item.sku, 0) += item.quantity
  }

  needs
}

fn offers_for(
  needs: Map<Text, Int>,
  region: Region,
  distances: Distances,
  warehouses: [Warehouse],
) -> List<Offer> {
  List.filled_by(warehouses.size, at => Offer {
    warehouse: at,
    distance: distances.between(region, warehouses[at].region),
    units: needs.map((sku, _) => warehouses[at].on_hand(sku)),
  })
}

fn shortage(needs: Map<Text, Int>, warehouses: [Warehouse]) -> Text {
  var shortfalls = List<Text>()
  for sku, need in needs {
    left = warehouses.sum(warehouse => i128(warehouse.on_hand(sku)))
    if left < need { shortfalls.push("{sku} (needs {need} with {left} left)") }
  }

  "short of {shortfalls.join("; ")}"
}
