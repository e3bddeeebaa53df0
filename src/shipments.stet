// Packs one order into parcels.
part shipment_proofs

import ./items { Item, cents_in, units_of }
import ./money {
  Cents, Charges, Goods, costs_zero_or_more, has_shipping_on_first, is_in_proportion,
}
import ./routing { is_route }
import ./stock { Count, Warehouse }

// `warehouse` is a position in the list of warehouses.
pub data Parcel { warehouse: Size, items: List<Item>, charges: Charges }

// The items that one warehouse sends. It becomes a parcel once it has its share of the charges.
type Carton = List<Item>

// The parcels that an order ships in now, and the charges of any goods that are held back.
pub type Shipment {
  pub readonly parcels: List<Parcel>,
  pub readonly rest: Charges?,  // This is none if nothing is held back.
  pub readonly shipping_once: Bool,
  pub readonly items_sent: ProofOnly<List<Item>>,  // What the parcels were packed from.
  pub readonly order_charges: ProofOnly<Charges>,  // What the parcels and the rest share.
  shares: ProofOnly<List<Charges>>,  // The parcels' and the rest's, before any shipping moved.
}
  claim every sku: Text {
    @parcels.sum(parcel => units_of(parcel.items, sku)) == units_of(@items_sent, sku)
  }
  claim @parcels.sum(parcel => parcel.charges.subtotal.units) + (@rest?.subtotal.units else 0)
    == @order_charges.subtotal.units
  claim @parcels.sum(parcel => parcel.charges.discount.units) + (@rest?.discount.units else 0)
    == @order_charges.discount.units
  claim @parcels.sum(parcel => parcel.charges.tax.units) + (@rest?.tax.units else 0)
    == @order_charges.tax.units
  claim @parcels.sum(parcel => parcel.charges.shipping.units) + (@rest?.shipping.units else 0)
    == @order_charges.shipping.units
  claim every parcel in @parcels { not parcel.items.is_empty() }
  claim every parcel in @parcels { cents_in(parcel.items) == parcel.charges.subtotal.units }
  claim every parcel in @parcels { costs_zero_or_more(parcel.charges) }
  claim if @rest is some(charges) { costs_zero_or_more(charges) }
  claim every share in @shares { share.is_fair_part_of(@order_charges) }
  claim if @shipping_once {
    has_shipping_on_first(charges_of(@parcels, @rest), @shares)
  } else {
    charges_of(@parcels, @rest) == @shares
  }

  // The customer sees one shipping charge, and there's none to refund on what stays behind.
  claim if @shipping_once {
    (@rest?.shipping.units else 0) == 0 and every at, parcel in @parcels {
      parcel.charges.shipping == if at == 0 { @order_charges.shipping } else { 0 }
    }
  }

  // However many parcels a row's product is in, each pays for its own units, and they add back.
  claim are_priced_from(@parcels.map(parcel => parcel.items), @items_sent)

// Takes all that it can from each warehouse on the route in turn. The items that are `held_back`
// share the charges as if they were one more parcel, the last. With `shipping_once`, the shipping
// then moves to the first.
pub fn Shipment.pack(
  items: [Item],
  held_back: [Item],
  order_charges: Charges,
  shipping_once: Bool,
  route: [Size],
  edit warehouses: [Warehouse],
) -> Shipment {
  proved require not items.is_empty() and order_charges.is_payable()
  proved require cents_in(items) + cents_in(held_back) == order_charges.subtotal.units
  proved require is_just_enough(route, warehouses, items)
  claim result.is_packed_from(items, held_back, order_charges, shipping_once)
  claim result.is_taken_from(old warehouses, warehouses)
  claim result.parcels.map(parcel => parcel.warehouse) == route

  cartons = fill_cartons(items, route, edit warehouses)
  var goods = cartons.map(carton => goods_in(carton))
  if not held_back.is_empty() { goods.push(goods_in(held_back)) }
  var charges = order_charges.share_among(goods)
  spec shares = charges
  if shipping_once { money.put_shipping_on_first(edit charges) }
  parcels = List.filled_by(route.size, at => {
    Parcel { warehouse: route[at], items: cartons[at], charges: charges[at] }
  })

  rest = charges.get(route.size)
  proof parcels_hold_cartons(parcels, route, cartons)
  proof parcels_have_charges(parcels, rest, charges)
  Shipment {
    parcels,
    rest,
    shipping_once,
    items_sent: proof_only(items),
    order_charges: proof_only(order_charges),
    shares: proof_only(shares),
  }
}

// Moves all of the items from the shelves into cartons, one for each warehouse on the route.
fn fill_cartons(items: [Item], route: [Size], edit warehouses: [Warehouse]) -> List<Carton> {
  proved require is_just_enough(route, warehouses, items)
  claim items.is_empty() or not result.is_empty()
  claim every carton in result { not carton.is_empty() }
  claim hold_just(result, items)
  claim are_filled_from(result, route, old warehouses, warehouses)

  var cartons = route.map(_ => List<Item>())
  for done, item in items {
    invariant are_filled_from(cartons, route, old warehouses, warehouses)
    invariant hold_just(cartons, items[..done])

    proof enough_is_left(items, done, cartons, route, old warehouses, warehouses)
    units = take_off_shelves(item, route, edit warehouses)
    put_in_cartons(item, units, edit cartons)
  }

  proof no_carton_is_empty(items, cartons, route, old warehouses, warehouses)
  cartons
}

// Takes all that it can of an item from each warehouse in turn, and returns how many each gave.
fn take_off_shelves(item: Item, route: [Size], edit warehouses: [Warehouse]) -> List<Int> {
  proved require is_route(route, warehouses.size)
  proved require item.quantity <= on_hand_along(route, warehouses, item.sku)
  claim result.size == route.size and result.sum() == item.quantity
  claim every count in result { count >= 0 }
  claim are_units_taken(result, item.sku, route, old warehouses, warehouses)

  var units = List<Int>(), wanted: Count = item.quantity
  for done, warehouse in route {
    invariant units.size == done and units.sum() + wanted == item.quantity
    invariant wanted
      == max(0, item.quantity - on_hand_along(route[..done], old warehouses, item.sku))
    invariant are_units_taken(units, item.sku, route[..done], old warehouses, warehouses)

    prove not route[..done].has(warehouse)
    taken = warehouses[warehouse].pick(item.sku, wanted)
    units.push(taken)
    wanted -= taken
  }

  units
}

// Puts so many units of an item in each carton. Its amount is shared among all of them at once, so
// that each is rounded only once.
fn put_in_cartons(item: Item, units: [Int], edit cartons: [Carton]) {
  proved require units.size == cartons.size and units.sum() == item.quantity
  proved require every count in units { count >= 0 }
  claim each_gains(cartons, old cartons, item, units)
  claim gains(cartons, old cartons, item, item.quantity, item.amount.units)

  amounts = money.share(item.amount, units)
  for at, quantity in units {
    invariant gains(
      cartons,
      old cartons,
      item,
      units[..at].sum(),
      amounts[..at].sum(part => part.units),
    )

    prove quantity > 0 or amounts[at].units == 0
    if quantity > 0 {
      cartons[at].push(Item { ..item, quantity, amount: amounts[at] })
    }
  }
}

fn goods_in(items: [Item]) -> Goods {
  proved require not items.is_empty()
  claim result.value.units == cents_in(items)

  Goods {
    value: Cents.units(items.sum(item => item.amount.units)),
    units: items.sum(item => item.quantity),
  }
}
