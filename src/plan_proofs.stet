// Ties the counts that routing works on to an order's rows and the warehouses' shelves.
part of plan

proof fn items_count_as_rows(items: [Item], rows: [Row], columns: Columns, bundles: Bundles) {
  require items.size == rows.size, every i, row in rows { columns.is_item_of(row, items[i]) }
  claim every sku: Text {
    bundles.units_in(items, sku) == units_ordered(rows, columns, bundles, sku)
  }

  claim bundles.size_of_all(items) == size_ordered(rows, columns, bundles)

  if rows.size > 0 {
    items_count_as_rows(items[..items.size - 1], rows[..rows.size - 1], columns, bundles)
  }
}

spec fn offer_their_stock(offers: [Offer], needs: Map<Text, Int>, warehouses: [Warehouse]) -> Bool {
  offers.size == warehouses.size
    and are_offers(offers, needs.values())
    and every at, offer in offers {
      every product, sku in needs.keys() { offer.units[product] == warehouses[at].on_hand(sku) }
    }
}

proof fn fills_if_can_send(
  route: [Size],
  offers: [Offer],
  needs: Map<Text, Int>,
  items: [Item],
  warehouses: [Warehouse],
) {
  require are_needs_of(needs, items), offer_their_stock(offers, needs, warehouses)
  claim fills(offers, route, needs.values()) == can_send(route, warehouses, items)

  prove every product, sku in needs.keys() {
    supply(offers, route, product) == on_hand_along(route, warehouses, sku)
  }
}

spec fn Turn.has_left(self, warehouses: [Warehouse]) -> Bool {
  warehouses.size == @tables.warehouses.size and every at, warehouse in warehouses {
    warehouse.region == @tables.warehouses[at].region
      and every sku: Text { warehouse.on_hand(sku) == @left(at, sku) }
  }
}

// Any route fills the order, and is as far, by the offers just as it is by the items and the
// tables.
proof fn offers_stand_for_turn(
  turn: Turn,
  region: Region,
  offers: [Offer],
  needs: Map<Text, Int>,
  items: [Item],
  warehouses: [Warehouse],
) {
  require turn.has_left(warehouses), are_needs_of(needs, items)
  require offer_their_stock(offers, needs, warehouses)
  require every at, offer in offers { offer.distance == turn.distance(region, at) }
  claim every route: List<Size> {
    if is_route(route, warehouses.size) {
      fills(offers, route, needs.values()) == turn.can_supply(route, items)
        and distance_of(offers, route) == turn.distance_along(region, route)
    }
  } by {
    fills_if_can_send(route, offers, needs, items, warehouses)
  }
}

// A route that could spare a warehouse wouldn't have the fewest.
proof fn fewest_are_just_enough(
  route: [Size],
  offers: [Offer],
  needs: Map<Text, Int>,
  items: [Item],
  warehouses: [Warehouse],
) {
  require are_needs_of(needs, items), offer_their_stock(offers, needs, warehouses)
  require is_route(route, offers.size), fills(offers, route, needs.values())
  require every rival: List<Size> {
    if is_route(rival, offers.size) and fills(offers, rival, needs.values()) {
      route.size <= rival.size
    }
  }

  claim is_just_enough(route, warehouses, items)

  prove every i in 0..route.size { not can_send(route.without(i), warehouses, items) } by {
    fills_if_can_send(route.without(i), offers, needs, items, warehouses)
  }
}
