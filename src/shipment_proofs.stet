// The terms that the claims about packing use, and their lemmas.
part of shipments

pub spec fn units_from(parcels: [Parcel], warehouse: Int, sku: Text) -> Int {
  parcels.sum(parcel => if parcel.warehouse == warehouse { units_of(parcel.items, sku) } else { 0 })
}

pub spec fn on_hand_along(route: [Size], warehouses: [Warehouse], sku: Text) -> Int {
  route.sum(at => if at < warehouses.size { warehouses[at].on_hand(sku) } else { 0 })
}

pub spec fn can_send(route: [Size], warehouses: [Warehouse], items: [Item]) -> Bool {
  every sku: Text {
    units_of(items, sku) <= on_hand_along(route, warehouses, sku)
  }
}

// The route can send the items, but couldn't without any one of its warehouses.
pub spec fn is_just_enough(route: [Size], warehouses: [Warehouse], items: [Item]) -> Bool {
  is_route(route, warehouses.size)
    and can_send(route, warehouses, items)
    and every i in 0..route.size { not can_send(route.without(i), warehouses, items) }
}

pub spec fn Shipment.is_packed_from(
  self,
  items: [Item],
  held_back: [Item],
  order_charges: Charges,
  shipping_once: Bool,
) -> Bool {
  @items_sent == items
    and @order_charges == order_charges
    and @shipping_once == shipping_once
    and (@rest is none) == held_back.is_empty()
    and (@rest?.subtotal.units else 0) == cents_in(held_back)
}

// Whatever goes into a parcel comes out of its warehouse's stock, and nothing else does.
pub spec fn Shipment.is_taken_from(self, earlier: [Warehouse], now: [Warehouse]) -> Bool {
  now.size == earlier.size and every at, warehouse in now {
    warehouse.is_same_as(earlier[at]) and every sku: Text {
      units_from(@parcels, at, sku) + warehouse.on_hand(sku) == earlier[at].on_hand(sku)
    }
  }
}

spec fn are_priced_from(cartons: [Carton], items: [Item]) -> Bool {
  (every carton in cartons {
    every piece in carton {
      any item in items { is_piece_of(piece, item) }
    }
  })
    and every line: Int {
      every sku: Text {
        cartons.sum(carton => cents_for(carton, line, sku)) == cents_for(items, line, sku)
      }
    }
}

spec fn is_piece_of(piece: Item, item: Item) -> Bool {
  piece.line == item.line
    and piece.sku == item.sku
    and is_in_proportion(piece.amount.units, item.amount.units, piece.quantity, item.quantity)
}

spec fn cents_for(items: [Item], line: Int, sku: Text) -> Int {
  items.sum(item => if item.line == line and item.sku == sku { item.amount.units } else { 0 })
}

spec fn charges_of(parcels: [Parcel], rest: Charges?) -> [Charges] {
  own = parcels.map(parcel => parcel.charges)
  if rest is some(charges) { own + [charges] } else { own }
}

spec fn units_in(cartons: [Carton], sku: Text) -> Int {
  cartons.sum(carton => units_of(carton, sku))
}

// Between them, the cartons have all of the items' units and cents, and no more.
spec fn hold_just(cartons: [Carton], items: [Item]) -> Bool {
  cartons.sum(carton => cents_in(carton)) == cents_in(items)
    and are_priced_from(cartons, items)
    and every sku: Text { units_in(cartons, sku) == units_of(items, sku) }
}

// They're the same warehouses, and those that aren't on the route have the same stock.
spec fn differ_only_along(route: [Size], now: [Warehouse], earlier: [Warehouse]) -> Bool {
  now.size == earlier.size and every at, warehouse in now {
    warehouse.is_same_as(earlier[at]) and (route.has(at) or identical(warehouse, earlier[at]))
  }
}

// Each warehouse on the route has lost just what's in its carton, and the others have lost nothing.
spec fn are_filled_from(
  cartons: [Carton],
  route: [Size],
  earlier: [Warehouse],
  now: [Warehouse],
) -> Bool {
  cartons.size == route.size and differ_only_along(route, now, earlier) and every i, at in route {
    at < now.size and every sku: Text {
      units_of(cartons[i], sku) + now[at].on_hand(sku) == earlier[at].on_hand(sku)
    }
  }
}

// Each warehouse on the route has lost so many units of one product, and nothing else is lost.
spec fn are_units_taken(
  units: [Int],
  product: Text,
  route: [Size],
  earlier: [Warehouse],
  now: [Warehouse],
) -> Bool {
  units.size == route.size and differ_only_along(route, now, earlier) and every i, at in route {
    at < now.size and every sku: Text {
      now[at].on_hand(sku) + (if sku == product { units[i] } else { 0 }) == earlier[at].on_hand(sku)
    }
  }
}

// Each carton has so many more units of an item than it had, and whatever is new is a piece of it.
spec fn each_gains(now: [Carton], earlier: [Carton], item: Item, units: [Int]) -> Bool {
  now.size == earlier.size == units.size and every i, carton in now {
    (every piece in carton { earlier[i].has(piece) or is_piece_of(piece, item) })
      and every sku: Text {
        units_of(carton, sku)
          == units_of(earlier[i], sku) + if sku == item.sku { units[i] } else { 0 }
      }
  }
}

// Between them, the cartons have this many more units and cents of an item than they had.
spec fn gains(now: [Carton], earlier: [Carton], item: Item, units: Int, cents: Int) -> Bool {
  now.sum(carton => cents_in(carton)) == earlier.sum(carton => cents_in(carton)) + cents
    and (every sku: Text {
      now.sum(carton => units_of(carton, sku))
        == earlier.sum(carton => units_of(carton, sku)) + if sku == item.sku { units } else { 0 }
    })
    and every line: Int {
      every sku: Text {
        now.sum(carton => cents_for(carton, line, sku))
          == earlier.sum(carton => cents_for(carton, line, sku))
            + if line == item.line and sku == item.sku { cents } else { 0 }
      }
    }
}

// The items that are done have left enough for the next.
proof fn enough_is_left(
  items: [Item],
  done: Int,
  cartons: [Carton],
  route: [Size],
  earlier: [Warehouse],
  now: [Warehouse],
) {
  require 0 <= done < items.size, can_send(route, earlier, items)
  require are_filled_from(cartons, route, earlier, now)
  require every sku: Text { units_in(cartons, sku) == units_of(items[..done], sku) }
  claim items[done].quantity <= on_hand_along(route, now, items[done].sku)

  next = items[done].sku
  prove units_in(cartons, next) + on_hand_along(route, now, next)
    == on_hand_along(route, earlier, next)
}

// A warehouse that had nothing to send could have been left off the route.
proof fn no_carton_is_empty(
  items: [Item],
  cartons: [Carton],
  route: [Size],
  earlier: [Warehouse],
  now: [Warehouse],
) {
  require is_just_enough(route, earlier, items), are_filled_from(cartons, route, earlier, now)
  require every sku: Text { units_in(cartons, sku) == units_of(items, sku) }
  claim every i in 0..route.size { not cartons[i].is_empty() } by {
    prove if cartons[i].is_empty() { can_send(route.without(i), earlier, items) }
  }
}

proof fn one_parcel_from_each(route: [Size], parcels: [Parcel], warehouse: Size) {
  require route.count_of(warehouse) <= 1
  require parcels.size == route.size, every i, parcel in parcels { parcel.warehouse == route[i] }
  claim every sku: Text {
    units_from(parcels, warehouse, sku)
      == if route.find(warehouse) is some(i) { units_of(parcels[i].items, sku) } else { 0 }
  }

  if route.size > 0 {
    one_parcel_from_each(route[..route.size - 1], parcels[..route.size - 1], warehouse)
  }
}

proof fn parcels_hold_cartons(parcels: [Parcel], route: [Size], cartons: [Carton]) {
  require parcels.size == route.size == cartons.size, every at: Size { route.count_of(at) <= 1 }
  require every i, parcel in parcels { parcel.warehouse == route[i] and parcel.items == cartons[i] }
  claim parcels.map(parcel => parcel.items) == cartons
  claim every sku: Text {
    parcels.sum(parcel => units_of(parcel.items, sku)) == units_in(cartons, sku)
  }

  claim every at: Size {
    every sku: Text {
      units_from(parcels, at, sku)
        == if route.find(at) is some(i) { units_of(cartons[i], sku) } else { 0 }
    }
  } by {
    one_parcel_from_each(route, parcels, at)
  }
}

proof fn parcels_have_charges(parcels: [Parcel], rest: Charges?, charges: [Charges]) {
  require parcels.size <= charges.size <= parcels.size + 1, rest == charges.get(parcels.size)
  require every i, parcel in parcels { parcel.charges == charges[i] }
  claim charges_of(parcels, rest) == charges
  claim parcels.sum(parcel => parcel.charges.subtotal.units) + (rest?.subtotal.units else 0)
    == charges.sum(part => part.subtotal.units)
  claim parcels.sum(parcel => parcel.charges.discount.units) + (rest?.discount.units else 0)
    == charges.sum(part => part.discount.units)
  claim parcels.sum(parcel => parcel.charges.tax.units) + (rest?.tax.units else 0)
    == charges.sum(part => part.tax.units)
  claim parcels.sum(parcel => parcel.charges.shipping.units) + (rest?.shipping.units else 0)
    == charges.sum(part => part.shipping.units)
}
