// A slow, plain model of what a shop's orders come to, and of what should ship from where. It uses
// none of the program's code, so that one slip can't change both.
import ../back_orders { Percent }
import ./shops { Line, Recipe, Sale, Shop, indexes, stocked }

// Rounds every share down, and gives the spare cents to those that lost the most, earliest first.
pub fn fair_shares(cents: Int, weights: [Int]) -> List<Int> {
  if cents == 0 { return weights.map(_ => 0) }
  var shares = weights.map(weight => cents * weight / weights.sum())
  by_loss = indexes(weights.size).sorted_by(at => (-(cents * weights[at] % weights.sum()), at))
  for at in by_loss[..cents - shares.sum()] { shares[at] += 1 }
  shares
}

fn weights_of(recipe: Recipe) -> List<Int> {
  is_priced = recipe.has_prices and recipe.parts.any(part => part.list_price > 0)
  recipe.parts.map(part => part.quantity * if is_priced { part.list_price } else { 1 })
}

pub data Lot { units: Int, cents: Int }

// Returns what one line comes to, for each stocked product.
pub fn lots_of(shop: Shop, line: Line) -> List<Lot> {
  var lots = List.filled(stocked + shop.recipes.size, Lot { units: 0, cents: 0 })
  lots[line.product] = Lot { units: line.quantity, cents: line.quantity * line.cents }
  for index, recipe in reverse shop.recipes {
    whole = lots.pop() else panic("there's a lot for bundle {index}")
    for at, cents in fair_shares(whole.cents, weights_of(recipe)) {
      lots[recipe.parts[at].product].units += whole.units * recipe.parts[at].quantity
      lots[recipe.parts[at].product].cents += cents
    }
  }

  lots
}

pub fn distance_to(shop: Shop, sale: Sale, at: Int) -> Int {
  region = shop.depots[at].region
  if shop.distances.get((sale.region, region)) is some(listed) { return listed }
  if sale.region == region { 0 } else { 1 + (shop.distances.values().max() else 0) }
}

pub fn needs_of(shop: Shop, sale: Sale) -> List<Int> {
  indexes(stocked).map(product => sale.lines.sum(line => lots_of(shop, line)[product].units))
}

// Tries every set of warehouses, and returns the fewest parcels and then the least distance.
pub fn best_cost(shop: Shop, sale: Sale, left: [List<Int>]) -> (Int, Int)? {
  needs = needs_of(shop, sale)
  var costs = List<(Int, Int)>()
  for bits in 0..(1 << left.size) {
    used = indexes(left.size).filter(at => (bits >> at) & 1 == 1)
    if indexes(stocked).all(product => used.sum(at => left[at][product]) >= needs[product]) {
      costs.push((used.size, used.sum(at => distance_to(shop, sale, at))))
    }
  }

  costs.min()
}

// Returns the order with just the units that are in stock, which it takes one at a time.
fn part_in_stock(shop: Shop, sale: Sale, left: [List<Int>]) -> Sale {
  var part = Sale { ..sale, lines: sale.lines.map(line => Line { ..line, quantity: 0 }) }
  for index, line in sale.lines {
    for _ in 0..line.quantity {
      part.lines[index].quantity += 1
      if best_cost(shop, part, left) is none { part.lines[index].quantity -= 1 }
    }
  }

  part
}

// Returns the order with just the units that should ship in this run, if there are any.
pub fn part_to_send(shop: Shop, sale: Sale, left: [List<Int>], partial: Percent?) -> Sale? {
  if sale.flaw is not none or sale.open_lines().is_empty() { return none }
  if best_cost(shop, sale, left) is not none { return sale }
  percent = try partial
  part = part_in_stock(shop, sale, left)
  if part.open_lines().is_empty() or 100 * part.subtotal() < percent * sale.subtotal() {
    return none
  }

  part
}
