// Chooses the warehouses for one order: the fewest that can fill it, and of those the nearest.
//
// This is a set cover problem, so the search is exact but can take exponential time. Its bounds
// keep that from showing until an order needs a dozen or so parcels out of many warehouses.
import ./regions { Distance }

// What one warehouse could send. `units` has a count for each product in the order.
pub data Offer { warehouse: Size, distance: Distance, units: List<Int> }

data Route { warehouses: List<Size>, distance: Distance }

// There's an offer for each warehouse, in order, and it has a count for each product.
pub spec fn are_offers(offers: [Offer], needs: [Int]) -> Bool {
  every at, offer in offers {
    offer.warehouse == at
      and offer.distance >= 0
      and offer.units.size == needs.size
      and every count in offer.units { count >= 0 }
  }
}

// A route names only warehouses that exist, and each at most once.
pub spec fn is_route(route: [Size], warehouse_count: Int) -> Bool {
  (every at in route { at < warehouse_count }) and every at: Size { route.count_of(at) <= 1 }
}

pub spec fn supply(offers: [Offer], route: [Size], product: Int) -> Int {
  route.sum(at => offers.get(at)?.units.get(product) else 0)
}

pub spec fn fills(offers: [Offer], route: [Size], needs: [Int]) -> Bool {
  every product, need in needs { supply(offers, route, product) >= need }
}

// Returns the warehouses to use, nearest first, or none if all of them together have too little.
pub fn choose(offers: [Offer], needs: [Int]) -> List<Size>? {
  proved require are_offers(offers, needs)
  proved require needs.size > 0 and every need in needs { need > 0 }
  claim if result is some(route) { is_route(route, offers.size) and fills(offers, route, needs) }
  claim if result is some(route) {
    every i in 1..route.size { offers[route[i - 1]].distance <= offers[route[i]].distance }
  }

  nearest_first = useful_offers(offers, needs).sorted_by(offer => offer.distance)
  if not might_fill(nearest_first, needs, nearest_first.size) { return none }

  for parcels in 1..=nearest_first.size {
    var best: Route? = none
    start = Route { warehouses: [], distance: 0 }
    search(nearest_first, needs, parcels, start, edit best, proof_only(offers))
    if best is some(route) {
      return route.warehouses.sorted_by(at => (offers[at].distance, at))
    }
  }

  panic("all the warehouses together can fill the order")
}

// Says that `offers` is what's left of `all` after the route `so_far`: some of the other
// warehouses, each once, with no more than it offered.
spec fn are_left_of(offers: [Offer], all: [Offer], so_far: [Size], needs: [Int]) -> Bool {
  (every at in so_far { at < all.size })
    and (every offer in offers { is_part_of(offer, all, needs.size) })
    and every at: Size {
      so_far.count_of(at) + offers.count(offer => offer.warehouse == at) <= 1
    }
}

spec fn is_part_of(offer: Offer, all: [Offer], products: Int) -> Bool {
  all.get(offer.warehouse) is some(whole)
    and offer.distance == whole.distance
    and offer.units.size == products
    and whole.units.size == products
    and every product in 0..products { offer.units[product] <= whole.units[product] }
}

// Says that the route has all that `so_far` has, and what's still needed too.
spec fn completes(route: Route, so_far: Route, needs: [Int], all: [Offer]) -> Bool {
  is_route(route.warehouses, all.size) and every product, need in needs {
    supply(all, route.warehouses, product) >= supply(all, so_far.warehouses, product) + need
  }
}

// Looks for a nearer route than `best` that adds exactly `parcels` of the offers to `so_far`.
// The offers are nearest first, and it's already known that fewer parcels won't do.
fn search(
  take offers: List<Offer>,
  needs: [Int],
  parcels: Int,
  so_far: Route,
  edit best: Route?,
  all: ProofOnly<[Offer]>,
) {
  proved require are_left_of(offers, all, so_far.warehouses, needs)
  claim best == old best or (best is some(found) and completes(found, so_far, needs, all))

  while offers.size >= parcels {
    invariant are_left_of(offers, all, so_far.warehouses, needs)
    invariant best == old best or (best is some(found) and completes(found, so_far, needs, all))

    least_distance = so_far.distance + offers[..parcels].sum(offer => offer.distance)
    if not is_improvement(least_distance, best) { return }
    if not might_fill(offers, needs, parcels) { return }

    // Try the routes that have this offer now, and those that don't in later rounds.
    offer = offers.remove(next_to_try(offers, needs))
    route = Route {
      warehouses: so_far.warehouses + [offer.warehouse],
      distance: so_far.distance + offer.distance,
    }

    still_needed = List.filled_by(needs.size, product => needs[product] - offer.units[product])
    prove is_part_of(offer, all, needs.size)
    prove are_left_of(offers, all, route.warehouses, still_needed)
    prove every product in 0..needs.size {
      supply(all, route.warehouses, product)
        >= supply(all, so_far.warehouses, product) + offer.units[product]
    }

    if still_needed.all(need => need == 0) {
      if is_improvement(route.distance, best) { best = route }
    } else if parcels > 1 {
      search(useful_offers(offers, still_needed), still_needed, parcels - 1, route, edit best, all)
    }

    offers.retain(other => not offer.is_as_good_as(other))
  }
}

fn is_improvement(distance: Distance, best: Route?) -> Bool {
  if best is some(route) { distance < route.distance } else { true }
}

// Cuts each offer down to what's needed, and drops those that are left with nothing.
fn useful_offers(offers: [Offer], needs: [Int]) -> List<Offer> {
  claim every cut in result {
    any offer in offers { is_cut_from(cut, offer, needs) }
  }

  claim every at: Size {
    result.count(offer => offer.warehouse == at) <= offers.count(offer => offer.warehouse == at)
  }

  var useful = List<Offer>()
  for index, offer in offers {
    invariant every cut in useful {
      any each in offers { is_cut_from(cut, each, needs) }
    }

    invariant every at: Size {
      useful.count(each => each.warehouse == at)
        <= offers[..index].count(each => each.warehouse == at)
    }

    units = List.filled_by(needs.size, product => min(offer.units[product], needs[product]))
    if units.any(count => count > 0) { useful.push(Offer { ..offer, units }) }
  }

  useful
}

spec fn is_cut_from(cut: Offer, offer: Offer, needs: [Int]) -> Bool {
  cut.warehouse == offer.warehouse
    and cut.distance == offer.distance
    and cut.units.size == needs.size
    and every product, need in needs {
      cut.units[product] == min(offer.units.get(product) else 0, need)
    }
}

// A route that has `other` and lacks this offer would be no worse with the two swapped.
fn Offer.is_as_good_as(self, other: Offer) -> Bool {
  if @distance > other.distance { return false }
  for product, count in @units {
    if count < other.units[product] { return false }
  }

  true
}

// Returns the nearest offer of the product that has the fewest, since every route has one of those.
fn next_to_try(offers: [Offer], needs: [Int]) -> Size {
  products = List.filled_by(needs.size, product => product).filter(product => needs[product] > 0)
  scarcest = products.min_by(product => offers.count(offer => offer.units[product] > 0))
    else panic("something is still needed")
  offers.find_where(offer => offer.units[scarcest] > 0) else panic("what's needed is on offer")
}

// Returns false if even the largest offers have too little, of one product or of all together.
fn might_fill(offers: [Offer], needs: [Int], parcels: Int) -> Bool {
  for product, need in needs {
    if need > 0 and sum_of_largest(offers, parcels, offer => offer.units[product]) < need {
      return false
    }
  }

  sum_of_largest(offers, parcels, offer => total(offer.units)) >= total(needs)
}

fn total(counts: [Int]) -> i128 { counts.sum(count => i128(count)) }

fn sum_of_largest(offers: [Offer], count: Int, measure: fn(Offer) -> i128) -> i128 {
  var sizes = offers.map(measure)
  sizes.retain(size => size > 0)
  if sizes.size > count { sizes.sort() }
  sizes.last_items(count).sum()
}
