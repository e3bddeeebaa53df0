import ./helpers { item, warehouses_of }
import ./money { Money }

test "the first warehouse on the route sends all it can, and the next sends the rest" {
  var warehouses = warehouses_of(["A,east,MUG,9", "A,east,TEA,1", "B,west,MUG,2"])
  items = [item("MUG", 3, 15.00), item("TEA", 1, 15.00, line: 2)]
  charges = Charges { subtotal: 30.00, discount: 1.00, tax: 2.00, shipping: 0.01 }
  shipment = Shipment.pack(items, [], charges, shipping_once: false, route: [1, 0], edit warehouses)
  expect shipment.parcels == [
    Parcel {
      warehouse: 1,
      items: [item("MUG", 2, 10.00)],
      charges: Charges { subtotal: 10.00, discount: 0.33, tax: 0.67, shipping: 0.00 },
    },
    Parcel {
      warehouse: 0,
      items: [item("MUG", 1, 5.00), item("TEA", 1, 15.00, line: 2)],
      charges: Charges { subtotal: 20.00, discount: 0.67, tax: 1.33, shipping: 0.01 },
    },
  ]
  expect shipment.rest is none
  expect warehouses.map(warehouse => warehouse.on_hand("MUG")) == [8, 0]
}

test "two rows of one product are picked in turn and priced apart, even if they give one line" {
  var warehouses = warehouses_of(["A,west,MUG,3", "B,east,MUG,2", "B,east,TEA,1"])
  items = [item("MUG", 2, 8.00), item("TEA", 1, 6.00), item("MUG", 3, 10.00)]
  expect fill_cartons(items, [0, 1], edit warehouses)
    == [[item("MUG", 2, 8.00), item("MUG", 1, 3.33)], [item("TEA", 1, 6.00), item("MUG", 2, 6.67)]]
}

// Ships one mug, and returns the charges of its parcel and of the tea that's held back.
fn share_with_rest(mug: Money, tea: Item, charges: Charges) -> (Charges, Charges?) {
  var warehouses = warehouses_of(["A,east,MUG,1"])
  items: List<Item> = [item("MUG", 1, mug)]
  shipment = Shipment.pack(items, [tea], charges, shipping_once: false, route: [0], edit warehouses)
  expect shipment.parcels.map(parcel => parcel.items) == [items]
  (shipment.parcels[0].charges, shipment.rest)
}

test "goods that are held back share the charges as the last parcel, which loses a tie" {
  charges = Charges { subtotal: 16.00, discount: 1.00, tax: 0.01, shipping: 4.99 }
  expect share_with_rest(8.00, item("TEA", 4, 8.00, line: 2), charges)
    == (
      Charges { subtotal: 8.00, discount: 0.50, tax: 0.01, shipping: 2.50 },
      Charges { subtotal: 8.00, discount: 0.50, tax: 0.00, shipping: 2.49 },
    )
}

test "free goods that are held back share the charges by their units" {
  charges = Charges { subtotal: 0, discount: 1.00, tax: 0, shipping: 5.00 }
  expect share_with_rest(0, item("TEA", 4, 0, line: 2), charges)
    == (
      Charges { subtotal: 0, discount: 0.20, tax: 0, shipping: 1.00 },
      Charges { subtotal: 0, discount: 0.80, tax: 0, shipping: 4.00 },
    )
}
