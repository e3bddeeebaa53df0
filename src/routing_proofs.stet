// Why the search in routing.stet misses no better route. `can_meet` tries every set of offers, and
// each lemma shows that one of the search's shortcuts leaves its answer alone.
part of routing

// What's needed of each product, and the most parcels and distance that may be spent on it.
spec data Goal { needs: List<Int>, parcels: Int, distance: Int }

spec fn Offer.units_of(self, product: Int) -> Int { max(@units.get(product) else 0, 0) }

spec fn Goal.after(self, offer: Offer) -> Goal {
  claim result.needs.size == @needs.size
  claim every product, need in @needs { result.needs[product] == need - offer.units_of(product) }

  Goal {
    needs: range_list(0, @needs.size).map(product => @needs[product] - offer.units_of(product)),
    parcels: @parcels - 1,
    distance: @distance - max(offer.distance, 0),
  }
}

spec fn goal_of(needs: [Int], parcels: Int, distance: Int) -> Goal {
  Goal { needs, parcels, distance }
}

spec fn Goal.with_parcels(self, parcels: Int) -> Goal { Goal { ..self, parcels } }

// Says that some set of the offers meets the goal.
spec fn can_meet(offers: [Offer], goal: Goal) -> Bool {
  claim if result { goal.parcels >= 0 and goal.distance >= 0 }
  claim if result and goal.parcels == 0 {
    every need in goal.needs { need <= 0 }
  }

  last = offers.last()
    else return goal.parcels >= 0 and goal.distance >= 0 and every need in goal.needs { need <= 0 }

  others = offers[..offers.size - 1]
  can_meet(others, goal) or can_meet(others, goal.after(last))
}

spec fn takes_every_parcel(offers: [Offer], goal: Goal) -> Bool {
  can_meet(offers, goal) and not can_meet(offers, goal.with_parcels(goal.parcels - 1))
}

spec fn Goal.is_no_harder_than(self, other: Goal) -> Bool {
  @parcels >= other.parcels
    and @distance >= other.distance
    and @needs.size == other.needs.size
    and every product, need in @needs { need <= max(other.needs[product], 0) }
}

proof fn meets_easier(offers: [Offer], hard: Goal, easy: Goal) {
  require easy.is_no_harder_than(hard)
  claim if can_meet(offers, hard) { can_meet(offers, easy) }

  if offers.last() is some(last) {
    meets_easier(offers[..offers.size - 1], hard, easy)
    meets_easier(offers[..offers.size - 1], hard.after(last), easy.after(last))
  }
}

// No route takes more parcels than there are offers.
proof fn all_are_enough(offers: [Offer], goal: Goal, parcels: Int) {
  require parcels >= offers.size
  claim if can_meet(offers, goal) { can_meet(offers, goal.with_parcels(parcels)) }

  if offers.last() is some(last) {
    all_are_enough(offers[..offers.size - 1], goal, parcels)
    all_are_enough(offers[..offers.size - 1], goal.after(last), parcels - 1)
  }
}

spec fn on_offer(offers: [Offer], product: Int) -> Int {
  offers.sum(offer => offer.units_of(product))
}

proof fn all_together_meet(offers: [Offer], needs: [Int]) {
  require every product, need in needs { need <= on_offer(offers, product) }
  claim can_meet(offers, goal_of(needs, offers.size, offers.sum(offer => max(offer.distance, 0))))

  if offers.last() is some(last) {
    others = offers[..offers.size - 1]
    rest = goal_of(needs, offers.size, offers.sum(offer => max(offer.distance, 0))).after(last)
    all_together_meet(others, rest.needs)
  }
}

proof fn either_first(goal: Goal, a: Offer, b: Offer) {
  claim goal.after(a).after(b) == goal.after(b).after(a)
}

// Any one offer is either used or not.
proof fn used_or_not(offers: [Offer], at: Int, goal: Goal) {
  require 0 <= at < offers.size
  claim can_meet(offers, goal)
    == (can_meet(offers.without(at), goal) or can_meet(offers.without(at), goal.after(offers[at])))

  (others, last) = (offers[..offers.size - 1], offers[offers.size - 1])
  if at < others.size {
    used_or_not(others, at, goal)
    used_or_not(others, at, goal.after(last))
    either_first(goal, last, offers[at])
  }
}

proof fn order_is_ignored(a: [Offer], b: [Offer], goal: Goal) {
  require is_permutation(a, b)
  claim can_meet(a, goal) == can_meet(b, goal)
  decreases a.size

  if a.last() is some(last) {
    if b.find(last) is some(at) {
      used_or_not(b, at, goal)
      order_is_ignored(a[..a.size - 1], b.without(at), goal)
      order_is_ignored(a[..a.size - 1], b.without(at), goal.after(last))
    }
  }
}

// `can_meet` leaves out no route.
proof fn route_meets(offers: [Offer], route: [Size], goal: Goal) {
  require is_route(route, offers.size), every offer in offers { offer.distance >= 0 }
  require fills(offers, route, goal.needs)
  require route.size <= goal.parcels, distance_of(offers, route) <= goal.distance
  claim can_meet(offers, goal)

  if offers.last() is some(last) {
    others = offers[..offers.size - 1]
    if route.find_where(each => each == others.size) is some(at) {
      last_is_unused(offers, route.without(at))

      route_meets(others, route.without(at), goal.after(last))
    } else {
      route_meets(others, route, goal)
    }
  }
}

proof fn last_is_unused(offers: [Offer], route: [Size]) {
  require offers.size > 0, every at in route { at < offers.size - 1 }
  claim distance_of(offers[..offers.size - 1], route) == distance_of(offers, route)
  claim every product: Size {
    supply(offers[..offers.size - 1], route, product) == supply(offers, route, product)
  }
}

// Cutting offers down to what's needed

spec fn Goal.is_within(self, needs: [Int]) -> Bool {
  @needs.size == needs.size and every product, need in @needs { need <= needs[product] }
}

spec fn are_alike(a: [Offer], b: [Offer], needs: [Int]) -> Bool {
  every goal: Goal {
    if goal.is_within(needs) { can_meet(a, goal) == can_meet(b, goal) }
  }
}

proof fn cut_is_alike(a: [Offer], b: [Offer], offer: Offer, cut: Offer, needs: [Int]) {
  require are_alike(a, b, needs), is_cut_from(cut, offer, needs)
  claim are_alike(a + [cut], b + [offer], needs)
  claim if every count in cut.units { count <= 0 } { are_alike(a, b + [offer], needs) }

  prove every goal: Goal {
    if goal.is_within(needs) {
      can_meet(a + [cut], goal) == can_meet(b + [offer], goal)
        and if every count in cut.units { count <= 0 } {
          can_meet(a, goal) == can_meet(b + [offer], goal)
        }
    }
  } by {
    meets_easier(b, goal.after(cut), goal.after(offer))
    meets_easier(b, goal.after(offer), goal.after(cut))
    if every count in cut.units { count <= 0 } { meets_easier(b, goal.after(cut), goal) }
  }
}

// Dropping the offers that are no better than one that was tried

spec fn outdoes(offer: Offer, other: Offer) -> Bool {
  offer.distance <= other.distance
    and every product, count in other.units { count <= offer.units_of(product) }
}

spec fn not_outdone(offers: [Offer], tried: Offer) -> [Offer] {
  offers.filter(other => not outdoes(tried, other))
}

proof fn outdone_are_not_needed(offers: [Offer], tried: Offer, goal: Goal) {
  claim if can_meet(not_outdone(offers, tried), goal) { can_meet(offers, goal) }
  claim if can_meet(offers, goal) {
    can_meet(offers, goal.after(tried)) or can_meet(not_outdone(offers, tried), goal)
  }

  if offers.last() is some(last) {
    others = offers[..offers.size - 1]
    outdone_are_not_needed(others, tried, goal)
    outdone_are_not_needed(others, tried, goal.after(last))
    if outdoes(tried, last) {
      meets_easier(others, goal.after(last), goal.after(tried))
    } else {
      either_first(goal, tried, last)
    }
  }
}

// A route either has this offer, or can do without it and all that it outdoes.
proof fn branches(offers: [Offer], at: Int, goal: Goal) {
  require 0 <= at < offers.size, takes_every_parcel(offers, goal)
  claim takes_every_parcel(offers.without(at), goal.after(offers[at]))
    or takes_every_parcel(not_outdone(offers.without(at), offers[at]), goal)

  fewer = goal.with_parcels(goal.parcels - 1)
  used_or_not(offers, at, goal)
  used_or_not(offers, at, fewer)
  outdone_are_not_needed(offers.without(at), offers[at], goal)
  outdone_are_not_needed(offers.without(at), offers[at], fewer)
}

// The bounds

spec fn is_nearest_first(offers: [Offer]) -> Bool {
  every j in 0..offers.size {
    every i in 0..j { offers[i].distance <= offers[j].distance }
  }
}

// The most that `count` or fewer of the sizes add up to.
spec fn most_of(sizes: [Int], count: Int) -> Int {
  claim result >= 0

  if sizes.size == 0 or count <= 0 { return 0 }
  others = sizes[..sizes.size - 1]
  max(most_of(others, count), most_of(others, count - 1) + sizes[sizes.size - 1])
}

proof fn product_is_reached(offers: [Offer], sizes: [Int], goal: Goal, product: Int) {
  require can_meet(offers, goal), 0 <= product < goal.needs.size
  require sizes.size == offers.size,
    every at, offer in offers { sizes[at] >= offer.units_of(product) }
  claim goal.needs[product] <= most_of(sizes, goal.parcels)

  if offers.last() is some(last) {
    others = offers[..offers.size - 1]
    rest = if can_meet(others, goal) { goal } else { goal.after(last) }
    product_is_reached(others, sizes[..others.size], rest, product)
  }
}

proof fn total_is_reached(offers: [Offer], sizes: [Int], goal: Goal) {
  require can_meet(offers, goal), sizes.size == offers.size
  require every at, offer in offers {
    offer.is_plain(goal.needs.size) and sizes[at] >= offer.units.sum()
  }

  claim goal.needs.sum() <= most_of(sizes, goal.parcels)

  if offers.last() is some(last) {
    others = offers[..offers.size - 1]
    rest = if can_meet(others, goal) { goal } else { goal.after(last) }
    total_is_reached(others, sizes[..others.size], rest)
    sums_subtract(goal.needs, last.units, goal.after(last).needs)
  }
}

proof fn sums_subtract(a: [Int], b: [Int], difference: [Int]) {
  require a.size == b.size == difference.size, every i in 0..a.size { difference[i] == a[i] - b[i] }
  claim difference.sum() == a.sum() - b.sum()

  if a.size > 0 {
    sums_subtract(a[..a.size - 1], b[..a.size - 1], difference[..a.size - 1])
  }
}

spec fn excess(sizes: [Int], level: Int) -> Int { sizes.sum(size => max(size - level, 0)) }

// Each size is at most the level plus its excess over that level.
proof fn most_is_under(sizes: [Int], count: Int, level: Int) {
  require count >= 0, level >= 0
  claim most_of(sizes, count) <= count * level + excess(sizes, level)

  if sizes.size > 0 and count > 0 {
    most_is_under(sizes[..sizes.size - 1], count, level)
    most_is_under(sizes[..sizes.size - 1], count - 1, level)
  }
}

// The largest positive sizes add up to the most. The level is the least of them.
proof fn last_are_most(sizes: [Int], sorted: [Int], count: Int) {
  require is_permutation(sorted, sizes.filter(size => size > 0)), count > 0
  require sorted.size <= count or every j in 0..sorted.size {
    every i in 0..j { sorted[i] <= sorted[j] }
  }

  claim most_of(sizes, count) <= sorted[max(sorted.size - count, 0)..].sum()

  start = max(sorted.size - count, 0)
  level = if start > 0 { sorted[start] } else { 0 }
  most_is_under(sizes, count, level)
  prove excess(sorted[..start], level) == 0
  all_above(sorted[start..], level)
}

proof fn last_are_some(sizes: [Int], sorted: [Int], start: Int) {
  require is_permutation(sorted, sizes.filter(size => size > 0)), 0 <= start <= sorted.size
  claim sorted[start..].sum() <= sizes.sum(size => max(size, 0))

  prove every size in sorted { size > 0 }
}

proof fn all_above(sizes: [Int], level: Int) {
  require every size in sizes { size >= level }
  claim excess(sizes, level) == sizes.sum() - sizes.size * level
}

// What `search` keeps true

// Says that `offers` is what's left of `all` after the route `so_far`: some of the other
// warehouses, each once, with no more than it offered.
spec fn are_left_of(offers: [Offer], all: [Offer], so_far: [Size], needs: [Int]) -> Bool {
  (every at in so_far { at < all.size })
    and (every offer in offers { is_part_of(offer, all, needs.size) })
    and every at: Size {
      so_far.count_of(at) + offers.count(offer => offer.warehouse == at) <= 1
    }
}

spec fn is_part_of(offer: Offer, all: [Offer], products: Int) -> Bool {
  all.get(offer.warehouse) is some(whole)
    and offer.distance == whole.distance
    and offer.is_plain(products)
    and whole.units.size == products
    and every product in 0..products { offer.units[product] <= whole.units[product] }
}

// Says that the route adds what's still needed to `so_far`, in no more than that many parcels.
spec fn completes(best: Route?, so_far: Route, needs: [Int], parcels: Int, all: [Offer]) -> Bool {
  best is some(route)
    and is_route(route.warehouses, all.size)
    and route.warehouses.size <= so_far.warehouses.size + parcels
    and route.distance == distance_of(all, route.warehouses)
    and every product, need in needs {
      supply(all, route.warehouses, product) >= supply(all, so_far.warehouses, product) + need
    }
}

spec fn are_ready(offers: [Offer], needs: [Int]) -> Bool {
  is_nearest_first(offers) and (every need in needs { need >= 0 }) and every offer in offers {
    offer.units.size == needs.size and every product, need in needs { offer.units[product] <= need }
  }
}

spec fn is_within(best: Route?, distance: Int) -> Bool {
  best is some(route) and route.distance <= distance
}

spec fn is_as_near(best: Route?, before: Route?) -> Bool {
  if before is some(route) { is_within(best, route.distance) }
}

spec fn are_too_few(parcels: Int, offers: [Offer], needs: [Int]) -> Bool {
  every goal: Goal {
    if goal.needs == needs and goal.parcels <= parcels { not can_meet(offers, goal) }
  }
}

// No route that adds exactly that many of the offers to the distance `spent` is nearer than `best`.
spec fn none_is_nearer(
  best: Route?,
  spent: Int,
  offers: [Offer],
  needs: [Int],
  parcels: Int,
) -> Bool {
  every goal: Goal {
    if goal.needs == needs and goal.parcels == parcels and takes_every_parcel(offers, goal) {
      is_within(best, spent + goal.distance)
    }
  }
}

// If such a route is nearer, one that's just as near can be made from the offers that are `left`.
spec fn nearer_are_among(
  left: [Offer],
  best: Route?,
  spent: Int,
  offers: [Offer],
  needs: [Int],
  parcels: Int,
) -> Bool {
  every goal: Goal {
    if goal.needs == needs and goal.parcels == parcels and takes_every_parcel(offers, goal) {
      is_within(best, spent + goal.distance) or takes_every_parcel(left, goal)
    }
  }
}

// The steps that `choose`, `search` and `might_fill` cite, which apply the lemmas above to every
// goal

proof fn rivals_are_met(offers: [Offer], needs: [Int], useful: [Offer], sorted: [Offer]) {
  require are_offers(offers, needs),
    are_alike(useful, offers, needs),
    is_permutation(sorted, useful)
  claim every rival: List<Size> {
    if is_route(rival, offers.size) and fills(offers, rival, needs) {
      can_meet(sorted, goal_of(needs, rival.size, distance_of(offers, rival)))
        and can_meet(sorted, goal_of(needs, sorted.size, distance_of(offers, rival)))
    }
  } by {
    goal = goal_of(needs, rival.size, distance_of(offers, rival))
    route_meets(offers, rival, goal)
    order_is_ignored(sorted, useful, goal)
    all_are_enough(sorted, goal, sorted.size)
  }
}

proof fn fewest_are_found(offers: [Offer], needs: [Int], parcels: Int, best: Route?) {
  require are_too_few(parcels - 1, offers, needs)
  require none_is_nearer(best, 0, offers, needs, parcels)
  claim every goal: Goal {
    if goal.needs == needs and goal.parcels == parcels and can_meet(offers, goal) {
      is_within(best, goal.distance)
    }
  }
}

// No route of that many parcels is nearer than that many of the nearest offers.
proof fn nearest_bound_every_goal(offers: [Offer], parcels: Int) {
  require is_nearest_first(offers)
  claim every goal: Goal {
    if goal.parcels == parcels and takes_every_parcel(offers, goal) {
      0 <= parcels <= offers.size
        and offers[..parcels].sum(offer => offer.distance) <= goal.distance
    }
  }
}

proof fn product_bounds_every_goal(
  offers: [Offer],
  sizes: [Int],
  needs: [Int],
  parcels: Int,
  product: Int,
) {
  require 0 <= product < needs.size
  require sizes.size == offers.size,
    every at, offer in offers { sizes[at] >= offer.units_of(product) }
  claim every goal: Goal {
    if goal.needs == needs and goal.parcels <= parcels and can_meet(offers, goal) {
      needs[product] <= most_of(sizes, parcels)
    }
  } by {
    meets_easier(offers, goal, goal.with_parcels(parcels))
    product_is_reached(offers, sizes, goal.with_parcels(parcels), product)
  }
}

proof fn total_bounds_every_goal(offers: [Offer], sizes: [Int], needs: [Int], parcels: Int) {
  require sizes.size == offers.size
  require every at, offer in offers {
    offer.is_plain(needs.size) and sizes[at] >= offer.units.sum()
  }

  claim every goal: Goal {
    if goal.needs == needs and goal.parcels <= parcels and can_meet(offers, goal) {
      needs.sum() <= most_of(sizes, parcels)
    }
  } by {
    meets_easier(offers, goal, goal.with_parcels(parcels))
    total_is_reached(offers, sizes, goal.with_parcels(parcels))
  }
}

proof fn stay_left(offers: [Offer], at: Int, all: [Offer], so_far: [Size], needs: [Int]) {
  require 0 <= at < offers.size, are_left_of(offers, all, so_far, needs)
  claim are_left_of(not_outdone(offers.without(at), offers[at]), all, so_far, needs)
  claim are_left_of(offers.without(at), all, so_far + [offers[at].warehouse], needs)
  claim every product in 0..needs.size {
    supply(all, so_far + [offers[at].warehouse], product)
      >= supply(all, so_far, product) + offers[at].units[product]
  }
}

proof fn alike_take_as_many(useful: [Offer], offers: [Offer], needs: [Int]) {
  require are_alike(useful, offers, needs)
  claim every goal: Goal {
    if goal.needs == needs and takes_every_parcel(offers, goal) { takes_every_parcel(useful, goal) }
  }
}

// Once the routes with one offer have been tried, it can be dropped along with those it outdoes.
proof fn round_loses_nothing(
  first: [Offer],
  untried: [Offer],
  at: Int,
  before: Route?,
  best: Route?,
  spent: Int,
  needs: [Int],
  still_needed: [Int],
  parcels: Int,
) {
  require 0 <= at < untried.size, untried[at].is_plain(needs.size), is_as_near(best, before)
  require still_needed.size == needs.size,
    every product, need in needs { still_needed[product] == need - untried[at].units[product] }
  require nearer_are_among(untried, before, spent, first, needs, parcels)
  require none_is_nearer(
    best,
    spent + untried[at].distance,
    untried.without(at),
    still_needed,
    parcels - 1,
  )
  claim nearer_are_among(
    not_outdone(untried.without(at), untried[at]),
    best,
    spent,
    first,
    needs,
    parcels,
  )

  prove every goal: Goal {
    if goal.needs == needs and goal.parcels == parcels and takes_every_parcel(untried, goal) {
      is_within(best, spent + goal.distance)
        or takes_every_parcel(not_outdone(untried.without(at), untried[at]), goal)
    }
  } by {
    branches(untried, at, goal)
    prove goal.after(untried[at]).needs == still_needed
  }
}
