// Packs one order into parcels.
import ./money {
  Cents, Charges, Goods, costs_zero_or_more, has_shipping_on_first, is_in_proportion,
}
import ./orders { Item, cents_in, units_of }
import ./routing { is_route }
import ./stock { Count, Warehouse }

// `warehouse` is a position in the list of warehouses.
pub data Parcel { warehouse: Size, items: List<Item>, charges: Charges }

// The items that one warehouse sends. It becomes a parcel once it has its share of the charges.
type Carton = List<Item>

// The parcels that an order ships in now, and the charges of any goods that are held back.
pub type Shipment {
  pub readonly parcels: List<Parcel>,
  pub readonly rest: Charges?,  // This is none if nothing is held back.
  pub readonly shipping_once: Bool,
  pub readonly items_sent: ProofOnly<List<Item>>,  // What the parcels were packed from.
  pub readonly order_charges: ProofOnly<Charges>,  // What the parcels and the rest share.
  shares: ProofOnly<List<Charges>>,  // The parcels' and the rest's, before any shipping moved.
}
  claim every sku: Text {
    @parcels.sum(parcel => units_of(parcel.items, sku)) == units_of(@items_sent, sku)
  }
  claim @parcels.sum(parcel => parcel.charges.subtotal.units) + (@rest?.subtotal.units else 0)
    == @order_charges.subtotal.units
  claim @parcels.sum(parcel => parcel.charges.discount.units) + (@rest?.discount.units else 0)
    == @order_charges.discount.units
  claim @parcels.sum(parcel => parcel.charges.tax.units) + (@rest?.tax.units else 0)
    == @order_charges.tax.units
  claim @parcels.sum(parcel => parcel.charges.shipping.units) + (@rest?.shipping.units else 0)
    == @order_charges.shipping.units
  claim every parcel in @parcels { not parcel.items.is_empty() }
  claim every parcel in @parcels { cents_in(parcel.items) == parcel.charges.subtotal.units }
  claim every parcel in @parcels { costs_zero_or_more(parcel.charges) }
  claim if @rest is some(charges) { costs_zero_or_more(charges) }
  claim every share in @shares { share.is_fair_part_of(@order_charges) }
  claim if @shipping_once {
    has_shipping_on_first(charges_of(@parcels, @rest), @shares)
  } else {
    charges_of(@parcels, @rest) == @shares
  }

  // The customer sees one shipping charge, and there's none to refund on what stays behind.
  claim if @shipping_once {
    (@rest?.shipping.units else 0) == 0 and every at, parcel in @parcels {
      parcel.charges.shipping == if at == 0 { @order_charges.shipping } else { 0 }
    }
  }

  // However many parcels a row's product is in, each pays for its own units, and they add back.
  claim are_priced_from(@parcels.map(parcel => parcel.items), @items_sent)

spec fn are_priced_from(cartons: [Carton], items: [Item]) -> Bool {
  (every carton in cartons {
    every piece in carton {
      any item in items { is_piece_of(piece, item) }
    }
  })
    and every line: Int {
      every sku: Text {
        cartons.sum(carton => cents_for(carton, line, sku)) == cents_for(items, line, sku)
      }
    }
}

spec fn is_piece_of(piece: Item, item: Item) -> Bool {
  piece.line == item.line
    and piece.sku == item.sku
    and is_in_proportion(piece.amount.units, item.amount.units, piece.quantity, item.quantity)
}

spec fn cents_for(items: [Item], line: Int, sku: Text) -> Int {
  items.sum(item => if item.line == line and item.sku == sku { item.amount.units } else { 0 })
}

spec fn charges_of(parcels: [Parcel], rest: Charges?) -> [Charges] {
  own = parcels.map(parcel => parcel.charges)
  if rest is some(charges) { own + [charges] } else { own }
}

pub spec fn units_from(parcels: [Parcel], warehouse: Int, sku: Text) -> Int {
  parcels.sum(parcel => if parcel.warehouse == warehouse { units_of(parcel.items, sku) } else { 0 })
}

pub spec fn on_hand_along(route: [Size], warehouses: [Warehouse], sku: Text) -> Int {
  route.sum(at => if at < warehouses.size { warehouses[at].on_hand(sku) } else { 0 })
}

pub spec fn can_send(route: [Size], warehouses: [Warehouse], items: [Item]) -> Bool {
  every sku: Text {
    units_of(items, sku) <= on_hand_along(route, warehouses, sku)
  }
}

// The route can send the items, but couldn't without any one of its warehouses.
pub spec fn is_just_enough(route: [Size], warehouses: [Warehouse], items: [Item]) -> Bool {
  is_route(route, warehouses.size)
    and can_send(route, warehouses, items)
    and every i in 0..route.size { not can_send(route.without(i), warehouses, items) }
}

pub spec fn Shipment.is_packed_from(
  self,
  items: [Item],
  held_back: [Item],
  order_charges: Charges,
  shipping_once: Bool,
) -> Bool {
  @items_sent == items
    and @order_charges == order_charges
    and @shipping_once == shipping_once
    and (@rest is none) == held_back.is_empty()
    and (@rest?.subtotal.units else 0) == cents_in(held_back)
}

// Whatever goes into a parcel comes out of its warehouse's stock, and nothing else does.
pub spec fn Shipment.is_taken_from(self, earlier: [Warehouse], now: [Warehouse]) -> Bool {
  now.size == earlier.size and every at, warehouse in now {
    warehouse.is_same_as(earlier[at]) and every sku: Text {
      units_from(@parcels, at, sku) + warehouse.on_hand(sku) == earlier[at].on_hand(sku)
    }
  }
}

// Takes all that it can from each warehouse on the route in turn. The items that are `held_back`
// share the charges as if they were one more parcel, the last. With `shipping_once`, the shipping
// then moves to the first.
pub fn Shipment.pack(
  items: [Item],
  held_back: [Item],
  order_charges: Charges,
  shipping_once: Bool,
  route: [Size],
  edit warehouses: [Warehouse],
) -> Shipment {
  proved require not items.is_empty() and order_charges.is_payable()
  proved require cents_in(items) + cents_in(held_back) == order_charges.subtotal.units
  proved require is_just_enough(route, warehouses, items)
  claim result.is_packed_from(items, held_back, order_charges, shipping_once)
  claim result.is_taken_from(old warehouses, warehouses)
  claim result.parcels.map(parcel => parcel.warehouse) == route

  cartons = fill_cartons(items, route, edit warehouses)
  var goods = cartons.map(carton => goods_in(carton))
  if not held_back.is_empty() { goods.push(goods_in(held_back)) }
  var charges = order_charges.share_among(goods)
  spec shares = charges
  if shipping_once { money.put_shipping_on_first(edit charges) }
  parcels = List.filled_by(route.size, at => {
    Parcel { warehouse: route[at], items: cartons[at], charges: charges[at] }
  })

  rest = charges.get(route.size)
  proof parcels_hold_cartons(parcels, route, cartons)
  proof parcels_have_charges(parcels, rest, charges)
  Shipment {
    parcels,
    rest,
    shipping_once,
    items_sent: proof_only(items),
    order_charges: proof_only(order_charges),
    shares: proof_only(shares),
  }
}

proof fn parcels_hold_cartons(parcels: [Parcel], route: [Size], cartons: [Carton]) {
  require parcels.size == route.size == cartons.size, every at: Size { route.count_of(at) <= 1 }
  require every i, parcel in parcels { parcel.warehouse == route[i] and parcel.items == cartons[i] }
  claim parcels.map(parcel => parcel.items) == cartons
  claim every sku: Text {
    parcels.sum(parcel => units_of(parcel.items, sku)) == units_in(cartons, sku)
  }

  claim every at: Size {
    every sku: Text {
      units_from(parcels, at, sku)
        == if route.find(at) is some(i) { units_of(cartons[i], sku) } else { 0 }
    }
  } by {
    one_parcel_from_each(route, parcels, at)
  }
}

proof fn parcels_have_charges(parcels: [Parcel], rest: Charges?, charges: [Charges]) {
  require parcels.size <= charges.size <= parcels.size + 1, rest == charges.get(parcels.size)
  require every i, parcel in parcels { parcel.charges == charges[i] }
  claim charges_of(parcels, rest) == charges
  claim parcels.sum(parcel => parcel.charges.subtotal.units) + (rest?.subtotal.units else 0)
    == charges.sum(part => part.subtotal.units)
  claim parcels.sum(parcel => parcel.charges.discount.units) + (rest?.discount.units else 0)
    == charges.sum(part => part.discount.units)
  claim parcels.sum(parcel => parcel.charges.tax.units) + (rest?.tax.units else 0)
    == charges.sum(part => part.tax.units)
  claim parcels.sum(parcel => parcel.charges.shipping.units) + (rest?.shipping.units else 0)
    == charges.sum(part => part.shipping.units)
}

spec fn units_in(cartons: [Carton], sku: Text) -> Int {
  cartons.sum(carton => units_of(carton, sku))
}

// Returns a carton for each warehouse on the route.
fn fill_cartons(items: [Item], route: [Size], edit warehouses: [Warehouse]) -> List<Carton> {
  proved require is_just_enough(route, warehouses, items)
  claim items.is_empty() or not result.is_empty()
  claim every carton in result { not carton.is_empty() }
  claim result.sum(carton => cents_in(carton)) == cents_in(items) and are_priced_from(result, items)
  claim every sku: Text { units_in(result, sku) == units_of(items, sku) }
  claim are_filled_from(result, route, old warehouses, warehouses)

  var cartons = route.map(_ => List<Item>())
  for done, item in items {
    invariant are_filled_from(cartons, route, old warehouses, warehouses)
    invariant cartons.sum(carton => cents_in(carton)) == cents_in(items[..done])
    invariant are_priced_from(cartons, items[..done])
    invariant every sku: Text { units_in(cartons, sku) == units_of(items[..done], sku) }

    // The earlier items have left enough for this one.
    prove item.quantity <= on_hand_along(route, warehouses, item.sku) by {
      prove units_of(items[..done + 1], item.sku) <= units_of(items, item.sku)
      prove units_in(cartons, item.sku) + on_hand_along(route, warehouses, item.sku)
        == on_hand_along(route, old warehouses, item.sku)
    }

    units = take_off_shelves(item, route, edit warehouses)
    put_in_cartons(item, units, edit cartons)
  }

  // A warehouse that had nothing to send could have been left off the route.
  prove every i in 0..route.size { not cartons[i].is_empty() } by {
    prove if cartons[i].is_empty() { can_send(route.without(i), old warehouses, items) } by {
      prove every sku: Text {
        units_of(items, sku) <= on_hand_along(route.without(i), old warehouses, sku)
      } by {
        prove units_in(cartons.without(i), sku)
          <= on_hand_along(route.without(i), old warehouses, sku)
      }
    }
  }

  cartons
}

// Each warehouse on the route has lost just what's in its carton, and the others have lost nothing.
spec fn are_filled_from(
  cartons: [Carton],
  route: [Size],
  earlier: [Warehouse],
  now: [Warehouse],
) -> Bool {
  cartons.size == route.size and differ_only_along(route, now, earlier) and every i, at in route {
    at < now.size and every sku: Text {
      units_of(cartons[i], sku) + now[at].on_hand(sku) == earlier[at].on_hand(sku)
    }
  }
}

proof fn one_parcel_from_each(route: [Size], parcels: [Parcel], warehouse: Size) {
  require route.count_of(warehouse) <= 1
  require parcels.size == route.size, every i, parcel in parcels { parcel.warehouse == route[i] }
  claim every sku: Text {
    units_from(parcels, warehouse, sku)
      == if route.find(warehouse) is some(i) { units_of(parcels[i].items, sku) } else { 0 }
  }

  if route.size > 0 {
    one_parcel_from_each(route[..route.size - 1], parcels[..route.size - 1], warehouse)
  }
}

// They're the same warehouses, and those that aren't on the route have the same stock.
spec fn differ_only_along(route: [Size], now: [Warehouse], earlier: [Warehouse]) -> Bool {
  now.size == earlier.size and every at, warehouse in now {
    warehouse.is_same_as(earlier[at]) and (route.has(at) or identical(warehouse, earlier[at]))
  }
}

// Takes all that it can of an item from each warehouse in turn, and returns how many each gave.
fn take_off_shelves(item: Item, route: [Size], edit warehouses: [Warehouse]) -> List<Int> {
  proved require is_route(route, warehouses.size)
  proved require item.quantity <= on_hand_along(route, warehouses, item.sku)
  claim result.size == route.size and result.sum() == item.quantity
  claim every count in result { count >= 0 }
  claim differ_only_along(route, warehouses, old warehouses)
  claim every i, at in route {
    every sku: Text {
      warehouses[at].on_hand(sku) + (if sku == item.sku { result[i] } else { 0 })
        == (old warehouses)[at].on_hand(sku)
    }
  }

  var units = List<Int>(), wanted: Count = item.quantity
  for done, warehouse in route {
    invariant units.size == done and units.sum() + wanted == item.quantity
    invariant wanted
      == max(0, item.quantity - on_hand_along(route[..done], old warehouses, item.sku))
    invariant differ_only_along(route[..done], warehouses, old warehouses)
    invariant every i in 0..done {
      every sku: Text {
        warehouses[route[i]].on_hand(sku) + (if sku == item.sku { units[i] } else { 0 })
          == (old warehouses)[route[i]].on_hand(sku)
      }
    }

    prove not route[..done].has(warehouse)
    taken = warehouses[warehouse].pick(item.sku, wanted)
    units.push(taken)
    wanted -= taken
  }

  units
}

// Puts so many units of an item in each carton. Its amount is shared among all of them at once, so
// that each is rounded only once.
fn put_in_cartons(item: Item, units: [Int], edit cartons: [Carton]) {
  proved require units.size == cartons.size and units.sum() == item.quantity
  proved require every count in units { count >= 0 }
  claim every i, carton in cartons {
    every sku: Text {
      units_of(carton, sku)
        == units_of((old cartons)[i], sku) + if sku == item.sku { units[i] } else { 0 }
    }
  }

  claim every i, carton in cartons {
    every piece in carton { (old cartons)[i].has(piece) or is_piece_of(piece, item) }
  }

  claim gains(cartons, old cartons, item, item.quantity, item.amount.units)

  amounts = money.share(item.amount, units)
  for at, quantity in units {
    invariant gains(
      cartons,
      old cartons,
      item,
      units[..at].sum(),
      amounts[..at].sum(part => part.units),
    )

    prove quantity > 0 or amounts[at].units == 0
    if quantity > 0 {
      cartons[at].push(Item { ..item, quantity, amount: amounts[at] })
    }
  }
}

// Between them, the cartons have this many more units and cents of an item than they had.
spec fn gains(now: [Carton], earlier: [Carton], item: Item, units: Int, cents: Int) -> Bool {
  now.sum(carton => cents_in(carton)) == earlier.sum(carton => cents_in(carton)) + cents
    and (every sku: Text {
      now.sum(carton => units_of(carton, sku))
        == earlier.sum(carton => units_of(carton, sku)) + if sku == item.sku { units } else { 0 }
    })
    and every line: Int {
      every sku: Text {
        now.sum(carton => cents_for(carton, line, sku))
          == earlier.sum(carton => cents_for(carton, line, sku))
            + if line == item.line and sku == item.sku { cents } else { 0 }
      }
    }
}

fn goods_in(items: [Item]) -> Goods {
  proved require not items.is_empty()
  claim result.value.units == cents_in(items)

  Goods {
    value: Cents.units(items.sum(item => item.amount.units)),
    units: items.sum(item => item.quantity),
  }
}
