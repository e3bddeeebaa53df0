// Chooses the warehouses for one order: the fewest that can fill it, and of those the nearest.
//
// This is a set cover problem, so the search is exact but can take exponential time. That shows
// when one order needs several parcels out of dozens of warehouses: seven among 100 have taken 25
// seconds.
part routing_proofs

import ./regions { Distance }

// What one warehouse could send. `units` has a count for each product in the order.
pub data Offer { warehouse: Size, distance: Distance, units: List<Int> }

data Route { warehouses: List<Size>, distance: Distance }

// There's an offer for each warehouse, in order, and it has a count for each product.
pub spec fn are_offers(offers: [Offer], needs: [Int]) -> Bool {
  every at, offer in offers { offer.warehouse == at and offer.is_plain(needs.size) }
}

spec fn Offer.is_plain(self, products: Int) -> Bool {
  @distance >= 0 and @units.size == products and every count in @units { count >= 0 }
}

// A route names only warehouses that exist, and each at most once.
pub spec fn is_route(route: [Size], warehouse_count: Int) -> Bool {
  (every at in route { at < warehouse_count }) and every at: Size { route.count_of(at) <= 1 }
}

pub spec fn supply(offers: [Offer], route: [Size], product: Int) -> Int {
  route.sum(at => offers.get(at)?.units.get(product) else 0)
}

pub spec fn distance_of(offers: [Offer], route: [Size]) -> Int {
  route.sum(at => offers.get(at)?.distance else 0)
}

pub spec fn fills(offers: [Offer], route: [Size], needs: [Int]) -> Bool {
  every product, need in needs { supply(offers, route, product) >= need }
}

// Says that `route` has fewer parcels than `rival`, or as many and no more distance.
pub spec fn is_no_worse(offers: [Offer], route: [Size], rival: [Size]) -> Bool {
  route.size < rival.size
    or (route.size == rival.size and distance_of(offers, route) <= distance_of(offers, rival))
}

// Returns the warehouses to use, nearest first, or none if all of them together have too little.
pub fn choose(offers: [Offer], needs: [Int]) -> List<Size>? {
  proved require are_offers(offers, needs)
  proved require needs.size > 0 and every need in needs { need > 0 }
  claim if result is some(route) { is_route(route, offers.size) and fills(offers, route, needs) }
  claim if result is some(route) {
    every i in 1..route.size { offers[route[i - 1]].distance <= offers[route[i]].distance }
  }

  // If any route can fill the order, the chosen one is at least as good.
  claim every rival: List<Size> {
    if is_route(rival, offers.size) and fills(offers, rival, needs) {
      result is some(route) and is_no_worse(offers, route, rival)
    }
  }

  nearest_first = useful_offers(offers, needs).sorted_by(offer => offer.distance)
  proof rivals_are_met(offers, needs, useful_offers(offers, needs), nearest_first)
  if not might_fill(nearest_first, needs, nearest_first.size) { return none }

  proof all_together_meet(nearest_first, needs)
  for parcels in 1..nearest_first.size + 1 {
    // Each earlier round found nothing, so the first route that's found has the fewest parcels.
    invariant are_too_few(parcels - 1, nearest_first, needs)

    var best: Route? = none
    start = Route { warehouses: [], distance: 0 }
    search(nearest_first, needs, parcels, start, edit best, proof_only(offers))
    proof fewest_are_found(nearest_first, needs, parcels, best)
    if best is some(route) {
      return route.warehouses.sorted_by(at => (offers[at].distance, at))
    }
  }

  prove false  // The last round allows every offer, so it finds a route.
  panic("all the warehouses together can fill the order")
}

// Looks for a nearer route than `best` that adds exactly `parcels` of the offers to `so_far`.
// The offers are nearest first, and it's already known that fewer parcels won't do. `all` is what
// `choose` was given.
fn search(
  take offers: List<Offer>,
  needs: [Int],
  parcels: Int,
  so_far: Route,
  edit best: Route?,
  all: ProofOnly<[Offer]>,
) {
  proved require parcels >= 1 and so_far.distance == distance_of(all, so_far.warehouses)
  proved require are_left_of(offers, all, so_far.warehouses, needs) and are_ready(offers, needs)
  claim best == old best or completes(best, so_far, needs, parcels, all)
  claim is_as_near(best, old best)
  claim none_is_nearer(best, so_far.distance, old offers, needs, parcels)

  while offers.size >= parcels {
    invariant are_left_of(offers, all, so_far.warehouses, needs) and are_ready(offers, needs)

    // This is why the search is exact: no round drops an offer that a nearer route can't do
    // without.
    invariant nearer_are_among(offers, best, so_far.distance, old offers, needs, parcels)

    proof nearest_bound_every_goal(offers, parcels)
    least_distance = so_far.distance + offers[..parcels].sum(offer => offer.distance)
    if not is_improvement(least_distance, best) { return }
    if not might_fill(offers, needs, parcels) { return }

    // Try the routes that have this offer now, and those that don't in later rounds.
    spec untried = offers
    spec best_before = best
    next = next_to_try(offers, needs)
    offer = offers.remove(next)
    route = Route {
      warehouses: so_far.warehouses + [offer.warehouse],
      distance: so_far.distance + offer.distance,
    }

    still_needed = List.filled_by(needs.size, product => needs[product] - offer.units[product])
    proof stay_left(untried, next, all, so_far.warehouses, needs)
    if still_needed.all(need => need == 0) {
      if is_improvement(route.distance, best) { best = route }
    } else if parcels > 1 {
      useful = useful_offers(offers, still_needed)
      proof alike_take_as_many(useful, offers, still_needed)
      search(useful, still_needed, parcels - 1, route, edit best, all)
    }

    proof round_loses_nothing(
      old offers,
      untried,
      next,
      best_before,
      best,
      so_far.distance,
      needs,
      still_needed,
      parcels,
    )
    offers.retain(other => not offer.is_as_good_as(other))
    prove offers == not_outdone(untried.without(next), offer)
  }

  proof nearest_bound_every_goal(offers, parcels)
}

fn is_improvement(distance: Distance, best: Route?) -> Bool {
  if best is some(route) { distance < route.distance } else { true }
}

// Cuts each offer down to what's needed, and drops those that are left with nothing.
fn useful_offers(offers: [Offer], needs: [Int]) -> List<Offer> {
  claim every cut in result {
    any offer in offers { is_cut_from(cut, offer, needs) }
  }

  claim every at: Size {
    result.count(offer => offer.warehouse == at) <= offers.count(offer => offer.warehouse == at)
  }

  claim are_alike(result, offers, needs)
  claim if is_nearest_first(offers) { is_nearest_first(result) }

  var useful = List<Offer>()
  for index, offer in offers {
    // Cutting changes nothing about which routes can fill the order.
    invariant are_alike(useful, offers[..index], needs)
    invariant if is_nearest_first(offers) {
      is_nearest_first(useful) and every cut in useful {
        every later in offers[index..] { cut.distance <= later.distance }
      }
    }

    invariant every cut in useful {
      any each in offers { is_cut_from(cut, each, needs) }
    }

    invariant every at: Size {
      useful.count(each => each.warehouse == at)
        <= offers[..index].count(each => each.warehouse == at)
    }

    units = List.filled_by(needs.size, product => min(offer.units[product], needs[product]))
    proof cut_is_alike(useful, offers[..index], offer, Offer { ..offer, units }, needs)
    if units.any(count => count > 0) { useful.push(Offer { ..offer, units }) }
  }

  useful
}

spec fn is_cut_from(cut: Offer, offer: Offer, needs: [Int]) -> Bool {
  cut.warehouse == offer.warehouse
    and cut.distance == offer.distance
    and cut.units.size == needs.size
    and every product, need in needs {
      cut.units[product] == min(offer.units.get(product) else 0, need)
    }
}

// A route that has `other` and lacks this offer would be no worse with the two swapped.
fn Offer.is_as_good_as(self, other: Offer) -> Bool {
  claim if @is_plain(other.units.size) { result == outdoes(self, other) }

  if @distance > other.distance { return false }
  for product, count in @units {
    if count < other.units[product] { return false }
  }

  true
}

// Returns the nearest offer of the product that has the fewest, since every route has one of those.
fn next_to_try(offers: [Offer], needs: [Int]) -> Size {
  claim result < offers.size

  products = List.filled_by(needs.size, product => product).filter(product => needs[product] > 0)
  scarcest = products.min_by(product => offers.count(offer => offer.units[product] > 0))
    else panic("something is still needed")
  offers.find_where(offer => offer.units[scarcest] > 0) else panic("what's needed is on offer")
}

// Returns false if even the largest offers have too little, of one product or of all together.
fn might_fill(offers: [Offer], needs: [Int], parcels: Int) -> Bool {
  proved require parcels >= 0 and every offer in offers { offer.is_plain(needs.size) }
  claim result or are_too_few(parcels, offers, needs)
  claim if result {
    every product, need in needs { need <= on_offer(offers, product) }
  }

  for product, need in needs {
    invariant every done in 0..product { needs[done] <= on_offer(offers, done) }

    if need <= 0 { continue }
    counts = offers.map(offer => i128(offer.units[product]))
    proof product_bounds_every_goal(offers, counts, needs, parcels, product)
    if sum_of_largest(counts, parcels) < need { return false }
  }

  totals = offers.map(offer => total(offer.units))
  proof total_bounds_every_goal(offers, totals, needs, parcels)
  sum_of_largest(totals, parcels) >= total(needs)
}

fn total(counts: [Int]) -> i128 {
  claim result == counts.sum()

  counts.sum(count => i128(count))
}

fn sum_of_largest(take sizes: List<i128>, count: Int) -> i128 {
  proved require count >= 0
  claim most_of(old sizes, count) <= result <= (old sizes).sum(size => max(size, 0))

  sizes.retain(size => size > 0)
  if sizes.size > count { sizes.sort() }
  proof if count > 0 { last_are_most(old sizes, sizes, count) }
  proof last_are_some(old sizes, sizes, max(sizes.size - count, 0))
  sizes.last_items(count).sum()
}
