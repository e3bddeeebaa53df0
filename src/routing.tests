import random

// Numbers the offers from 0. Each is a distance and the units of each product.
fn offers_of(rows: [(Int, List<Int>)]) -> List<Offer> {
  List.filled_by(rows.size, at => Offer { warehouse: at, distance: rows[at].0, units: rows[at].1 })
}

test "one far parcel beats two near ones" {
  expect choose(offers_of([(0, [1, 0]), (0, [0, 1]), (900, [1, 1])]), [1, 1]) == [2]
}

test "of two that could send it all, the nearer does, and then the first listed" {
  expect choose(offers_of([(5, [9]), (3, [2]), (3, [9])]), [2]) == [1]
}

test "the largest offer isn't always part of the best route" {
  offers = offers_of([(0, [1, 1, 0, 1, 1, 0]), (2, [1, 1, 1, 0, 0, 0]), (1, [0, 0, 0, 1, 1, 1])])
  expect choose(offers, [1, 1, 1, 1, 1, 1]) == [2, 1]
}

test "the nearest warehouse isn't always part of the best route" {
  expect choose(offers_of([(0, [1]), (2, [2]), (2, [2]), (9, [3])]), [4]) == [1, 2]
}

test "there's no route when there's too little" {
  expect choose(offers_of([(0, [1, 5]), (1, [1, 5])]), [3, 1]) is none
  expect choose([], [1]) is none
}

test "the largest counts and distances don't overflow" {
  most = Int.max_value()
  offers = offers_of([(most, [most - 1, most]), (most, [most - 1, most])])
  expect choose(offers, [most, most]) == [0, 1]
}

// Returns the parcels and the distance, or none if these offers can't fill the order.
fn cost_of(chosen: [Offer], needs: [Int]) -> (Int, Distance)? {
  for product, need in needs {
    if chosen.sum(offer => offer.units[product]) < need { return none }
  }

  (chosen.size, chosen.sum(offer => offer.distance))
}

test "no set of warehouses is better than the chosen one" (seed: u64) {
  var rng = random.new(seed)
  for _ in 0..10 {
    needs = List.filled_by(1 + rng.below(5), _ => 1 + rng.below(7))
    offers = offers_of(List.filled_by(rng.below(10), _ => {
      (rng.below(6), needs.map(_ => rng.below(2) * rng.below(6)))
    }))

    subsets = List.filled_by(1 << offers.size, bits => {
      offers.filter(offer => (bits >> offer.warehouse) & 1 == 1)
    })

    best = subsets.filter_map(subset => cost_of(subset, needs)).min()
    match choose(offers, needs) {
      some(chosen) => {
        expect best is not none and cost_of(chosen.map(at => offers[at]), needs) == best
        expect chosen.map(at => offers[at].distance).is_sorted()
      }
      none => expect best is none
    }
  }
}
