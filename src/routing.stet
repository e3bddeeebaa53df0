// Chooses the warehouses for one order: the fewest that can fill it, and of those the nearest.
//
// This is a set cover problem, so the search is exact but can take exponential time. Its bounds
// keep that from showing until an order needs a dozen or so parcels out of many warehouses.
import ./regions { Distance }

// What one warehouse could send. `units` has a count for each product in the order.
pub data Offer { warehouse: Size, distance: Distance, units: List<Int> }

data Route { warehouses: List<Size>, distance: Distance }

// Returns the warehouses to use, nearest first, or none if all of them together have too little.
// `needs` has a positive count for each product.
pub fn choose(offers: [Offer], needs: [Int]) -> List<Size>? {
  nearest_first = useful_offers(offers, needs).sorted_by(offer => offer.distance)
  if not might_fill(nearest_first, needs, nearest_first.size) { return none }

  for parcels in 1..=nearest_first.size {
    var best: Route? = none
    search(nearest_first, needs, parcels, Route { warehouses: [], distance: 0 }, edit best)
    if best is some(route) {
      return nearest_first.map(offer => offer.warehouse).filter(each => route.warehouses.has(each))
    }
  }

  panic("all the warehouses together can fill the order")
}

// Looks for a nearer route than `best` that adds exactly `parcels` of the offers to `so_far`.
// The offers are nearest first, and it's already known that fewer parcels won't do.
fn search(take offers: List<Offer>, needs: [Int], parcels: Int, so_far: Route, edit best: Route?) {
  while offers.size >= parcels {
    least_distance = so_far.distance + offers[..parcels].sum(offer => offer.distance)
    if not is_improvement(least_distance, best) { return }
    if not might_fill(offers, needs, parcels) { return }

    // Try the routes that have this offer now, and those that don't in later rounds.
    offer = offers.remove(next_to_try(offers, needs))
    route = Route {
      warehouses: so_far.warehouses + [offer.warehouse],
      distance: so_far.distance + offer.distance,
    }

    still_needed = List.filled_by(needs.size, product => needs[product] - offer.units[product])
    if still_needed.all(need => need == 0) {
      if is_improvement(route.distance, best) { best = route }
    } else if parcels > 1 {
      search(useful_offers(offers, still_needed), still_needed, parcels - 1, route, edit best)
    }

    offers.retain(other => not offer.is_as_good_as(other))
  }
}

fn is_improvement(distance: Distance, best: Route?) -> Bool {
  if best is some(route) { distance < route.distance } else { true }
}

// Cuts each offer down to what's needed, and drops those that are left with nothing.
fn useful_offers(offers: [Offer], needs: [Int]) -> List<Offer> {
  offers.filter_map(offer => {
    units = List.filled_by(needs.size, product => min(offer.units[product], needs[product]))
    if units.any(count => count > 0) { Offer { ..offer, units } } else { none }
  })
}

// A route that has `other` and lacks this offer would be no worse with the two swapped.
fn Offer.is_as_good_as(self, other: Offer) -> Bool {
  if @distance > other.distance { return false }
  for product, count in @units {
    if count < other.units[product] { return false }
  }

  true
}

// Returns the nearest offer of the product that has the fewest, since every route has one of those.
fn next_to_try(offers: [Offer], needs: [Int]) -> Size {
  products = List.filled_by(needs.size, product => product).filter(product => needs[product] > 0)
  scarcest = products.min_by(product => offers.count(offer => offer.units[product] > 0))
    else panic("something is still needed")
  offers.find_where(offer => offer.units[scarcest] > 0) else panic("what's needed is on offer")
}

// Returns false if even the largest offers have too little, of one product or of all together.
fn might_fill(offers: [Offer], needs: [Int], parcels: Int) -> Bool {
  for product, need in needs {
    if need > 0 and sum_of_largest(offers, parcels, offer => offer.units[product]) < need {
      return false
    }
  }

  sum_of_largest(offers, parcels, offer => total(offer.units)) >= total(needs)
}

fn total(counts: [Int]) -> i128 { counts.sum(count => i128(count)) }

fn sum_of_largest(offers: [Offer], count: Int, measure: fn(Offer) -> i128) -> i128 {
  var sizes = offers.map(measure)
  sizes.retain(size => size > 0)
  if sizes.size > count { sizes.sort() }
  sizes.last_items(count).sum()
}
