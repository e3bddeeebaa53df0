// Checks the rules in NOTES.md against the text of the files, for shops that are made up at random.
// The expected answers are worked out from the made-up values, with none of the program's code.
import random { Rng }
import ./bundles { Bundles }
import ./orders { Export }
import ./plan { Tables }
import ./regions { Distances }
import ./reports
import ./sheet { Sheet }
import ./stock

// Products below this are stocked. The rest are bundles, which hold products with lower numbers.
const stocked = 3
const region_count = 4

data Part { product: Size, quantity: Int, list_price: Int }
data Recipe { parts: List<Part>, has_prices: Bool }
data Line { product: Size, quantity: Int, cents: Int }

// Order n goes to a street of its own, Sn.
data Sale {
  has_address: Bool,
  region: Int,
  lines: List<Line>,
  discount: Int,
  tax: Int,
  shipping: Int,
}

data Depot { region: Int, shelves: List<Int> }

// `distances` is by the order's region and then the warehouse's. An empty table isn't given at all.
data Shop {
  sales: List<Sale>,
  depots: List<Depot>,
  recipes: List<Recipe>,
  distances: Map<(Int, Int), Int>,
}

fn Sale.subtotal(self) -> Int { @lines.sum(line => line.quantity * line.cents) }

fn indexes(count: Int) -> List<Int> { List.filled_by(count, at => at) }

// Rounds every share down, and gives the spare cents to those that lost the most, earliest first.
fn fair_shares(cents: Int, weights: [Int]) -> List<Int> {
  if cents == 0 { return weights.map(_ => 0) }
  var shares = weights.map(weight => cents * weight / weights.sum())
  by_loss = indexes(weights.size).sorted_by(at => (-(cents * weights[at] % weights.sum()), at))
  for at in by_loss[..cents - shares.sum()] { shares[at] += 1 }
  shares
}

fn Recipe.weights(self) -> List<Int> {
  is_priced = @has_prices and @parts.any(part => part.list_price > 0)
  @parts.map(part => part.quantity * if is_priced { part.list_price } else { 1 })
}

data Lot { units: Int, cents: Int }

// Returns what one line comes to, for each stocked product.
fn Shop.lots_of(self, line: Line) -> List<Lot> {
  var lots = List.filled(stocked + @recipes.size, Lot { units: 0, cents: 0 })
  lots[line.product] = Lot { units: line.quantity, cents: line.quantity * line.cents }
  for index, recipe in reverse @recipes {
    whole = lots.pop() else panic("there's a lot for bundle {index}")
    for at, cents in fair_shares(whole.cents, recipe.weights()) {
      lots[recipe.parts[at].product].units += whole.units * recipe.parts[at].quantity
      lots[recipe.parts[at].product].cents += cents
    }
  }

  lots
}

fn Shop.distance(self, sale: Sale, at: Int) -> Int {
  region = @depots[at].region
  if @distances.get((sale.region, region)) is some(listed) { return listed }
  if sale.region == region { 0 } else { 1 + (@distances.values().max() else 0) }
}

fn random_recipe(edit rng: Rng, own_number: Int) -> Recipe {
  var products = indexes(own_number)
  rng.shuffle(edit products)
  parts = products[..1 + rng.below(3)].map(product => Part {
    product,
    quantity: 1 + rng.below(2),
    list_price: rng.below(3) * rng.below(999),
  })

  Recipe { parts, has_prices: rng.below(3) > 0 }
}

fn random_sale(edit rng: Rng, product_count: Int) -> Sale {
  lines = List.filled_by(1 + rng.below(3), _ => Line {
    product: rng.below(product_count),
    quantity: 1 + rng.below(3),
    cents: rng.below(3) * rng.below(999),
  })

  var sale = Sale {
    has_address: rng.below(6) > 0,
    region: rng.below(region_count),
    lines,
    discount: 0,
    tax: rng.below(50),
    shipping: rng.below(9),
  }

  sale.discount = rng.below(sale.subtotal() + sale.tax + sale.shipping + 1)
  sale
}

// The table has no pairs of regions, some of them or all of them.
fn random_distances(edit rng: Rng) -> Map<(Int, Int), Int> {
  var distances = Map<(Int, Int), Int>()
  thirds = rng.below(4)
  for to in 0..region_count {
    for source in 0..region_count {
      if rng.below(3) < thirds { distances[(to, source)] = rng.below(5) }
    }
  }

  distances
}

fn random_shop(edit rng: Rng) -> Shop {
  recipes = List.filled_by(rng.below(5), index => random_recipe(edit rng, stocked + index))
  Shop {
    sales: List.filled_by(rng.below(9), _ => random_sale(edit rng, stocked + recipes.size)),
    depots: List.filled_by(rng.below(7), _ => Depot {
      region: rng.below(region_count),
      shelves: List.filled_by(stocked, _ => rng.below(4) * rng.below(6)),
    }),
    recipes,
    distances: random_distances(edit rng),
  }
}

fn dollars(cents: Int) -> Text { "{cents / 100}.{(cents % 100).zero_pad(2)}" }

// Reads a count, or an amount in cents. No file may have a negative one.
fn number(cell: Str) -> Int {
  Int(cell.replace(".", "").to_u64() else panic("{cell} isn't a number of 0 or more"))
}

fn Sale.row(self, id: Int, index: Int) -> Text {
  line = @lines[index]
  item = "{id},P{line.product},{line.quantity},{dollars(line.cents)}"
  if index > 0 { return "{item},,,,,,," }
  address = if @has_address { "N{id},S{id},C{id},R{@region}" } else { ",,," }
  "{item},{address},{dollars(@discount)},{dollars(@tax)},{dollars(@shipping)}"
}

// Returns the export, stock, distances and bundles. The orders' rows are mixed in with each other.
fn Shop.inputs(self) -> List<Text> {
  var export = "order_id,sku,quantity,unit_price,ship_name,ship_street,ship_city,ship_region,"
    + "discount,tax,shipping\n"
  for index in 0..3 {
    for id, sale in @sales {
      if index < sale.lines.size { export.add("{sale.row(id, index)}\n") }
    }
  }

  // Regions are spelled in another case here.
  var counts = "warehouse,region,sku,quantity\n"
  for at, depot in @depots {
    for product, count in depot.shelves { counts.add("W{at},r{depot.region},P{product},{count}\n") }
  }

  var distances = "ship_region,warehouse_region,distance\n"
  for (to, source), distance in @distances { distances.add("r{to},R{source},{distance}\n") }
  [export, counts, if @distances.is_empty() { "" } else { distances }, @bundle_table()]
}

// The bundles' rows are mixed in with each other, and an outer one may come before or after an
// inner.
fn Shop.bundle_table(self) -> Text {
  if @recipes.is_empty() { return "" }
  var text = "bundle,sku,quantity,list_price\n"
  for position in 0..3 {
    for index in indexes(@recipes.size).sorted_by(index => @recipes[index].parts[0].list_price) {
      part = @recipes[index].parts.get(position) else continue
      price = if @recipes[index].has_prices { dollars(part.list_price) } else { "" }
      text.add("P{stocked + index},P{part.product},{part.quantity},{price}\n")
    }
  }

  text
}

fn run(inputs: [Text]) -> Map<Text, Text> {
  export = Export.of(Sheet.parse(inputs[0]))
  tables = Tables {
    warehouses: stock.read_warehouses(Sheet.parse(inputs[1])),
    distances: if inputs[2] == "" {
      Distances.unknown()
    } else {
      Distances.of(Sheet.parse(inputs[2]))
    },
    bundles: if inputs[3] == "" { Bundles.empty() } else { Bundles.of(Sheet.parse(inputs[3])) },
  }

  files = reports.render(export, tables.warehouses, plan.split(export, tables))
  Map.of(files, file => (file.name, file.text))
}

fn rows_for(id: Int, file: Str) -> List<List<Text>> {
  rows = file.lines().map(line => line.split(',').map(cell => copy cell))
  rows.filter(row => row[0] == "{id}")
}

// Tries every set of warehouses, and returns the fewest parcels and then the least distance.
fn Shop.best_cost(self, sale: Sale, left: [List<Int>]) -> (Int, Int)? {
  needs = indexes(stocked).map(product => sale.lines.sum(line => @lots_of(line)[product].units))
  var costs = List<(Int, Int)>()
  for bits in 0..(1 << left.size) {
    used = indexes(left.size).filter(at => (bits >> at) & 1 == 1)
    if indexes(stocked).all(product => used.sum(at => left[at][product]) >= needs[product]) {
      costs.push((used.size, used.sum(at => @distance(sale, at))))
    }
  }

  costs.min()
}

// Checks one order's rows in every file, and takes what it was assigned out of `left`.
fn check_order(shop: Shop, id: Int, files: Map<Text, Text>, edit left: List<List<Int>>) {
  sale = shop.sales[id]
  best = if sale.has_address { shop.best_cost(sale, left) } else { none }

  var headers = List<List<Text>>(), details = List<List<Text>>(), distance = 0
  for at in 0..left.size {
    own_headers = rows_for(id, files["W{at}-header.csv"])
    own_details = rows_for(id, files["W{at}-detail.csv"])
    expect own_headers.size == if own_details.is_empty() { 0 } else { 1 }
    expect own_headers.sum(row => number(row[7])) == own_details.sum(row => number(row[5]))
    for row in own_details { left[at][number(row[3][1..])] -= number(row[4]) }
    expect left[at].all(count => count >= 0)
    distance += own_headers.size * shop.distance(sale, at)
    headers.append(own_headers)
    details.append(own_details)
  }

  waiting = rows_for(id, files["waiting.csv"]).map(row => row[..11].join(","))
  if best is none {
    expect headers.is_empty()
    expect waiting == List.filled_by(sale.lines.size, index => sale.row(id, index))
  } else {
    expect waiting.is_empty() and best == (headers.size, distance)
    check_headers(sale, id, headers)
    check_details(shop, sale, details)
  }
}

fn check_headers(sale: Sale, id: Int, headers: [List<Text>]) {
  expect headers.map(row => number(row[1])).sorted() == List.filled_by(headers.size, at => at + 1)
  expect [7, 8, 9, 10].map(column => headers.sum(row => number(row[column])))
    == [sale.subtotal(), sale.discount, sale.tax, sale.shipping]
  for row in headers {
    expect row[2..7].join(",") == "{headers.size},N{id},S{id},C{id},R{sale.region}"
    expect number(row[11]) == number(row[7]) - number(row[8]) + number(row[9]) + number(row[10])

    // A share is within a cent of the parcel's exact proportion.
    for (column, whole) in [(9, sale.tax), (10, sale.shipping)] {
      error = number(row[column]) * sale.subtotal() - whole * number(row[7])
      expect sale.subtotal() == 0 or error.abs() < sale.subtotal()
    }
  }
}

fn check_details(shop: Shop, sale: Sale, details: [List<Text>]) {
  expect details.all(row => 1 <= number(row[1]) <= sale.lines.size and number(row[4]) > 0)
  for index, line in sale.lines {
    rows = details.filter(row => number(row[1]) == index + 1)
    expect rows.all(row => row[2] == if line.product < stocked { "" } else { "P{line.product}" })
    expect rows.sum(row => number(row[5])) == line.quantity * line.cents
    for product, lot in shop.lots_of(line) {
      sent = rows.filter(row => row[3] == "P{product}")
      expect sent.sum(row => number(row[4])) == lot.units
      expect sent.sum(row => number(row[5])) == lot.cents
    }
  }
}

test "the files keep every rule" (seed: u64) {
  var rng = random.new(seed)
  for _ in 0..3 {
    shop = random_shop(edit rng)
    files = run(shop.inputs())
    var left = shop.depots.map(depot => depot.shelves)
    for id in 0..shop.sales.size { check_order(shop, id, files, edit left) }
  }
}

table Damage | text: Str {
  removed    | ""
  comma      | ","
  quote      | "\""
  line_break | "\n"
  minus      | "-"
  zero       | "0"
  four       | "4"
  huge       | "9223372036854775807"
  most_money | "92233720368547758"
  accent     | "é"
}

test "damaged input is refused or split, and never crashes" (seed: u64, damages: List<Damage>) {
  var rng = random.new(seed)
  var inputs = random_shop(edit rng).inputs()
  for damage in damages.first_items(3) {
    edit input = inputs[rng.below(inputs.size)]
    if input.is_empty() { continue }
    before = input.first_bytes(rng.below(input.size))
    after = input.last_bytes(input.size - before.size - 1)
    input = "{before}{damage.text}{after}"
  }

  _ = run(inputs) catch _mistake { return }
}
