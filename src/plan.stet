// Decides, for each order in turn, which parcels it goes in or why it has to wait.
part plan_proofs

import ./back_orders {
  Percent, Portion, are_portions_of, cents_sent, has_same_address, has_same_item, portions_add_back,
  take_all_they_can, units_sent,
}
import ./bundles { Bundles, Contents, units_ordered }
import ./columns { Columns }
import ./exports { Export }
import ./items { Item, are_needs_of, cents_in, units_of }
import ./orders { Order, is_heading_of, read_order }
import ./regions { Distances, Region }
import ./routing { Offer, are_offers, distance_of, fills, is_route, supply }
import ./sheet { Row, Sheet }
import ./shipments { Shipment, can_send, is_just_enough, on_hand_along, units_from }
import ./stock { Warehouse }

pub data Tables {
  stock_sheet: Sheet,  // The warehouses were read from this.
  warehouses: List<Warehouse>,
  bundles: Bundles,
  distances: Distances,
}

// How a run treats every order. With `partial`, one that's short ships what it can, if that's worth
// at least so much of its goods. With `shipping_once`, its first parcel has all of its shipping.
pub data Policy { partial: Percent? = none, shipping_once: Bool = false }

pub fn Policy.allows_parts(self) -> Bool { @partial is not none }

// The rows of an order, or of a back order, that go in the waiting file, and why.
pub data Waiting { rows: List<Row>, reason: Text }

// An order that ships only a part leaves a back order.
pub type Outcome = ships(order: Order, shipment: Shipment, back_order: Waiting?) | waits(Waiting)

// What becomes of each order, and the warehouses once those that ship have been picked.
pub data Plan { outcomes: List<Outcome>, left: List<Warehouse> }

spec fn assigned(outcome: Outcome, warehouse: Int, sku: Text) -> Int {
  if outcome is :ships(_, shipment, _) { units_from(shipment.parcels, warehouse, sku) } else { 0 }
}

// How many units an order's rows ask for, of all products together.
spec fn size_ordered(rows: [Row], columns: Columns, bundles: Bundles) -> Int {
  rows.sum(row => columns.quantity_in(row) * bundles.size_of(columns.sku_in(row)))
}

// An order that ships has no mistake in its rows, and goes to the address on the first of them.
// Its parcels, and any rows that are left, add back to the quantities and charges that the rows
// give.
spec fn is_shipment_of(
  order: Order,
  shipment: Shipment,
  left: [Row],
  rows: [Row],
  columns: Columns,
  bundles: Bundles,
) -> Bool {
  columns.are_sound(rows)
    and is_heading_of(rows[0], order, columns)
    and columns.are_charges_of(rows, shipment.order_charges)
    and (if shipment.rest is some(rest) {
      columns.are_charges_of(left, rest)
    } else {
      left.is_empty()
    })
    and every sku: Text {
      shipment.parcels.sum(parcel => units_of(parcel.items, sku))
          + units_ordered(left, columns, bundles, sku)
        == units_ordered(rows, columns, bundles, sku)
    }
}

// A back order has no mistake, so it can be run again. It has the order's id, prices and address.
spec fn is_back_order_of(left: [Row], rows: [Row], columns: Columns) -> Bool {
  rows.size > 0
    and columns.are_sound(left)
    and has_same_address(left[0], rows[0], columns)
    and every row in left {
      any original in rows { has_same_item(row, original, columns) }
    }
}

// An order that waits keeps every row.
spec fn is_outcome_of(outcome: Outcome, rows: [Row], columns: Columns, bundles: Bundles) -> Bool {
  match outcome {
    :ships(order, shipment, none) => is_shipment_of(order, shipment, [], rows, columns, bundles)
    :ships(order, shipment, some(back_order)) => is_back_order_of(back_order.rows, rows, columns)
      and is_shipment_of(order, shipment, back_order.rows, rows, columns, bundles)
    :waits(waiting) => waiting.rows == rows
  }
}

spec fn follows_option(outcome: Outcome, shipping_once: Bool) -> Bool {
  if outcome is :ships(_, shipment, _) { shipment.shipping_once == shipping_once }
}

// One order's rows, what they're judged by, and the outcomes of the orders that were ahead of it.
data Turn {
  rows: [Row],
  columns: read Columns,
  tables: read Tables,
  policy: Policy,
  earlier: ProofOnly<[Outcome]>,
}

spec fn Turn.left(self, at: Size, sku: Text) -> Int {
  warehouse = @tables.warehouses.get(at) else return 0
  warehouse.on_hand(sku) - @earlier.sum(outcome => assigned(outcome, at, sku))
}

spec fn Turn.can_be_filled_by(self, route: [Size]) -> Bool {
  is_route(route, @tables.warehouses.size) and every sku: Text {
    units_ordered(@rows, @columns, @tables.bundles, sku) <= route.sum(at => @left(at, sku))
  }
}

spec fn Turn.is_short(self) -> Bool {
  every route: List<Size> { not @can_be_filled_by(route) }
}

spec fn Turn.can_supply(self, route: [Size], items: [Item]) -> Bool {
  is_route(route, @tables.warehouses.size)
    and every sku: Text { units_of(items, sku) <= route.sum(at => @left(at, sku)) }
}

spec fn Turn.distance(self, region: Region, at: Size) -> Int {
  warehouse = @tables.warehouses.get(at) else return 0
  @tables.distances.between(region, warehouse.region)
}

spec fn Turn.distance_along(self, region: Region, route: [Size]) -> Int {
  route.sum(at => @distance(region, at))
}

// The route can supply what ships, and no other does so in fewer parcels, or in as few and from
// nearer. Its nearest warehouse comes first.
spec fn Turn.has_best_route(self, region: Region, shipment: Shipment) -> Bool {
  items: [Item] = shipment.items_sent
  route = shipment.parcels.map(parcel => parcel.warehouse)
  @can_supply(route, items)
    and (every i in 1..route.size {
      @distance(region, route[i - 1]) <= @distance(region, route[i])
    })
    and every rival: List<Size> {
      if @can_supply(rival, items) {
        route.size < rival.size
          or (route.size == rival.size
            and @distance_along(region, route) <= @distance_along(region, rival))
      }
    }
}

// Each of the order's rows in turn takes all that it can of the stock that's left.
spec fn Turn.is_divided_into(self, portions: [Portion]) -> Bool {
  are_portions_of(portions, @rows, @columns) and any warehouses: List<Warehouse> {
    @has_left(warehouses) and take_all_they_can(portions, @tables.bundles, warehouses)
  }
}

spec fn Turn.may_send(self, portions: [Portion]) -> Bool {
  @policy.partial is some(least)
    and (any portion in portions { portion.sent > 0 })
    and 100 * cents_sent(portions) >= least * @rows.sum(row => @columns.amount_in(row))
}

spec fn Turn.may_send_no_part(self) -> Bool {
  @policy.partial is none
    or any portions: List<Portion> { @is_divided_into(portions) and not @may_send(portions) }
}

// The parcels hold a whole number of each row's units, at its price, so no bundle is incomplete.
spec fn sends(shipment: Shipment, portions: [Portion], bundles: Bundles) -> Bool {
  shipment.parcels.sum(parcel => parcel.charges.subtotal.units) == cents_sent(portions)
    and every sku: Text {
      shipment.parcels.sum(parcel => units_of(parcel.items, sku))
        == units_sent(portions, bundles, sku)
    }
}

// A part ships only if no route can fill the whole order. An order waits only for a mistake in its
// rows, for too many units, or if no route can fill it and its part may not be sent.
spec fn Turn.has_best_outcome(self, outcome: Outcome) -> Bool {
  match outcome {
    :ships(order, shipment, none) => @has_best_route(order.region, shipment)
    :ships(order, shipment, some(_)) => @is_short()
      and @has_best_route(order.region, shipment)
      and any portions: List<Portion> {
        @is_divided_into(portions)
          and @may_send(portions)
          and sends(shipment, portions, @tables.bundles)
      }
    :waits(_) => not @columns.are_sound(@rows)
      or size_ordered(@rows, @columns, @tables.bundles) > Int.max_value()
      or (@is_short() and @may_send_no_part())
  }
}

// Orders get stock in the order of their first rows. What waits reserves nothing.
pub fn split(export: Export, tables: Tables, policy: Policy) -> Plan {
  // No warehouse is assigned more than it has.
  claim every at in 0..tables.warehouses.size {
    every sku: Text {
      result.outcomes.sum(outcome => assigned(outcome, at, sku))
        <= tables.warehouses[at].on_hand(sku)
    }
  }

  // What's left and what's assigned add up to just what each warehouse had.
  claim result.left.size == tables.warehouses.size and every at, left in result.left {
    left.is_same_as(tables.warehouses[at]) and every sku: Text {
      left.on_hand(sku) + result.outcomes.sum(outcome => assigned(outcome, at, sku))
        == tables.warehouses[at].on_hand(sku)
    }
  }

  // Every order has exactly one outcome.
  claim result.outcomes.size == export.rows_by_order.size
  claim every i, rows in export.rows_by_order.values() {
    is_outcome_of(result.outcomes[i], rows, export.columns, tables.bundles)
  }

  // Every shipment has its shipping on the first parcel, or else every one shares it.
  claim every outcome in result.outcomes { follows_option(outcome, policy.shipping_once) }

  // Each order does as well as the stock that's left allows.
  claim every i, rows in export.rows_by_order.values() {
    Turn {
      rows,
      columns: export.columns,
      tables,
      policy,
      earlier: proof_only(result.outcomes[..i]),
    }.has_best_outcome(result.outcomes[i])
  }

  spec groups = export.rows_by_order.values()
  var warehouses = copy tables.warehouses, outcomes = List<Outcome>()
  for _, rows in export.rows_by_order {
    // Every unit is either still on its shelf or assigned to an order so far.
    invariant every at in 0..warehouses.size {
      every sku: Text {
        outcomes.sum(outcome => assigned(outcome, at, sku)) + warehouses[at].on_hand(sku)
          == tables.warehouses[at].on_hand(sku)
      }
    }

    invariant every i, outcome in outcomes {
      Turn {
        rows: groups[i],
        columns: export.columns,
        tables,
        policy,
        earlier: proof_only(outcomes[..i]),
      }.has_best_outcome(outcome)
    }

    turn = Turn { rows, columns: export.columns, tables, policy, earlier: proof_only(outcomes) }
    outcomes.push(turn.decide(edit warehouses))
  }

  Plan { outcomes, left: warehouses }
}

fn Turn.decide(self, edit warehouses: [Warehouse]) -> Outcome {
  proved require @has_left(warehouses)
  claim is_outcome_of(result, @rows, @columns, @tables.bundles)
  claim follows_option(result, @policy.shipping_once)
  claim @has_best_outcome(result)
  claim every at, warehouse in warehouses { warehouse.is_same_as((old warehouses)[at]) }
  claim every at in 0..warehouses.size {
    every sku: Text {
      assigned(result, at, sku) + warehouses[at].on_hand(sku) == (old warehouses)[at].on_hand(sku)
    }
  }

  order = read_order(@rows, @columns) catch mistake { return @wait("{mistake}") }
  proof items_count_as_rows(order.items, @rows, @columns, @tables.bundles)
  whole = @tables.bundles.contents_of(order.items) else return @wait(too_many)
  if @ship(order, whole, held_back: [], edit warehouses) is some(shipment) {
    return :ships(order, shipment, none)
  }

  prove @is_short()
  portions =
    @portions_to_send(order, warehouses) else return @wait(shortage(whole.needs, warehouses))

  proof portions_add_back(portions, @rows, @columns, @tables.bundles)
  part = back_orders.contents_of_piece(back_orders.part_of(portions), @tables.bundles)
  rest = back_orders.contents_of_piece(back_orders.rest_of(portions), @tables.bundles)
  shipment = @ship(order, part, held_back: rest.items, edit warehouses)
    else panic("the part is all in stock")
  reason = "back order, {shortage(rest.needs, warehouses)}"
  charges = shipment.rest else panic("an order that's short holds something back")
  rows = back_orders.rows_left(@rows, portions, charges, @columns)
  :ships(order, shipment, Waiting { rows, reason })
}

fn Turn.wait(self, take reason: Text) -> Outcome { :waits(Waiting { rows: @rows, reason }) }

// Returns how much of each row can ship, or none if the policy doesn't let that part go.
fn Turn.portions_to_send(self, order: Order, warehouses: [Warehouse]) -> List<Portion>? {
  proved require @has_left(warehouses) and @columns.are_charges_of(@rows, order.charges)
  proved require order.items.size == @rows.size
    and every i, row in @rows { @columns.is_item_of(row, order.items[i]) }
  claim match result {
    some(portions) => @is_divided_into(portions) and @may_send(portions)
    none => @may_send_no_part()
  }

  least = try @policy.partial
  portions = back_orders.portions_of(order.items, @tables.bundles, warehouses)
  part = back_orders.part_of(portions)
  if back_orders.is_worth_sending(part, order.charges.subtotal, least) { portions } else { none }
}

// Sends all of an order or a part of it by the best route, or returns none if no route has enough.
fn Turn.ship(
  self,
  order: Order,
  sent: Contents,
  held_back: [Item],
  edit warehouses: [Warehouse],
) -> Shipment? {
  proved require @has_left(warehouses) and not sent.items.is_empty()
  proved require cents_in(sent.items) + cents_in(held_back) == order.charges.subtotal.units
  claim if result is some(shipment) {
    shipment.is_packed_from(sent.items, held_back, order.charges, @policy.shipping_once)
      and shipment.is_taken_from(old warehouses, warehouses)
      and @has_best_route(order.region, shipment)
  } else {
    identical(warehouses, old warehouses)
      and every route: List<Size> { not @can_supply(route, sent.items) }
  }

  offers = offers_for(sent.needs, order.region, @tables.distances, warehouses)
  proof offers_stand_for_turn(self, order.region, offers, sent.needs, sent.items, warehouses)
  route = try routing.choose(offers, sent.needs.values())
  proof fewest_are_just_enough(route, offers, sent.needs, sent.items, warehouses)
  Shipment.pack(sent.items, held_back, order.charges, @policy.shipping_once, route, edit warehouses)
}

const too_many = "the order has too many units to count"

fn offers_for(
  needs: Map<Text, Int>,
  region: Region,
  distances: Distances,
  warehouses: [Warehouse],
) -> List<Offer> {
  claim offer_their_stock(result, needs, warehouses)
  claim every at, offer in result {
    offer.distance == distances.between(region, warehouses[at].region)
  }

  List.filled_by(warehouses.size, at => Offer {
    warehouse: at,
    distance: distances.between(region, warehouses[at].region),
    units: needs.map((sku, _) => warehouses[at].on_hand(sku)),
  })
}

fn shortage(needs: Map<Text, Int>, warehouses: [Warehouse]) -> Text {
  var shortfalls = List<Text>()
  for sku, need in needs {
    left = stock.on_hand_in_all(warehouses, sku)
    if left < need { shortfalls.push("{sku} (needs {need} with {left} left)") }
  }

  "short of {shortfalls.join("; ")}"
}
