// Checks the rules in NOTES.md against the text of the files, for shops that are made up at random.
// The expected answers are worked out from the made-up values, with none of the program's code.
import csv
import random { Rng }
import ./back_orders { Percent }
import ./helpers { Inputs, run, usual_columns }
import ./plan { Policy }
import ./sheet { Mistake }

// Products below this are stocked. The rest are bundles, which hold products with lower numbers.
const stocked = 3
const region_count = 4

data Part { product: Size, quantity: Int, list_price: Int }
data Recipe { parts: List<Part>, has_prices: Bool }
data Line { product: Size, quantity: Int, cents: Int }

// A mistake in an order's rows, which makes it wait.
type Flaw = no_address | blank(column: Text) | repeated(column: Text) | wrong_total | overpaid

// Its id is its place in the shop's list, and is in each cell of its address but the region. A line
// that has all shipped stays, with a quantity of 0.
data Sale {
  flaw: Flaw?,
  left_blank: List<Text>,  // These are columns that an order needn't fill in.
  region: Int,
  lines: List<Line>,
  discount: Int,
  tax: Int,
  shipping: Int,
  is_back_order: Bool = false,
}

data Depot { region: Int, shelves: List<Int> }

// `distances` is by the order's region and then the warehouse's. An empty table isn't given at all.
data Shop {
  columns: List<Text>,
  sales: List<Sale>,
  depots: List<Depot>,
  stock_columns: List<Text>,
  stock_rows: List<(Size, Size)>,  // Each is a depot and a product.
  recipes: List<Recipe>,
  distances: Map<(Int, Int), Int>,
}

fn Sale.subtotal(self) -> Int { @lines.sum(line => line.quantity * line.cents) }

fn Sale.total(self) -> Int { @subtotal() - @discount + @tax + @shipping }

// Returns the indexes of the lines that have a row.
fn Sale.open_lines(self) -> List<Int> { indexes(@lines.size).filter(at => @lines[at].quantity > 0) }

const item_columns: List<Text> = ["order_id", "sku", "quantity", "unit_price"]
const required_address: List<Text> = ["ship_name", "ship_street", "ship_city", "ship_region"]
const charge_columns: List<Text> = ["discount", "tax", "shipping"]
const optional_columns: List<Text> = ["total", "ship_flat", "ship_postcode", "note"]
const stock_columns: List<Text> = ["warehouse", " Region", "SKU", "Quantity"]
const other_stock_columns: List<Text> = ["Bin No", "", ""]

fn indexes(count: Int) -> List<Int> { List.filled_by(count, at => at) }

// Rounds every share down, and gives the spare cents to those that lost the most, earliest first.
fn fair_shares(cents: Int, weights: [Int]) -> List<Int> {
  if cents == 0 { return weights.map(_ => 0) }
  var shares = weights.map(weight => cents * weight / weights.sum())
  by_loss = indexes(weights.size).sorted_by(at => (-(cents * weights[at] % weights.sum()), at))
  for at in by_loss[..cents - shares.sum()] { shares[at] += 1 }
  shares
}

fn Recipe.weights(self) -> List<Int> {
  is_priced = @has_prices and @parts.any(part => part.list_price > 0)
  @parts.map(part => part.quantity * if is_priced { part.list_price } else { 1 })
}

data Lot { units: Int, cents: Int }

// Returns what one line comes to, for each stocked product.
fn Shop.lots_of(self, line: Line) -> List<Lot> {
  var lots = List.filled(stocked + @recipes.size, Lot { units: 0, cents: 0 })
  lots[line.product] = Lot { units: line.quantity, cents: line.quantity * line.cents }
  for index, recipe in reverse @recipes {
    whole = lots.pop() else panic("there's a lot for bundle {index}")
    for at, cents in fair_shares(whole.cents, recipe.weights()) {
      lots[recipe.parts[at].product].units += whole.units * recipe.parts[at].quantity
      lots[recipe.parts[at].product].cents += cents
    }
  }

  lots
}

fn Shop.distance(self, sale: Sale, at: Int) -> Int {
  region = @depots[at].region
  if @distances.get((sale.region, region)) is some(listed) { return listed }
  if sale.region == region { 0 } else { 1 + (@distances.values().max() else 0) }
}

fn random_recipe(edit rng: Rng, own_number: Int) -> Recipe {
  var products = indexes(own_number)
  rng.shuffle(edit products)
  parts = products[..1 + rng.below(3)].map(product => Part {
    product,
    quantity: 1 + rng.below(2),
    list_price: rng.below(3) * rng.below(999),
  })

  Recipe { parts, has_prices: rng.below(3) > 0 }
}

fn random_sale(edit rng: Rng, product_count: Int, columns: [Text]) -> Sale {
  lines = List.filled_by(1 + rng.below(3), _ => Line {
    product: rng.below(product_count),
    quantity: 1 + rng.below(3),
    cents: rng.below(3) * rng.below(999),
  })

  var sale = Sale {
    flaw: none,
    left_blank: optional_columns.filter(_ => rng.below(3) == 0),
    region: rng.below(region_count),
    lines,
    discount: 0,
    tax: rng.below(3) * rng.below(50),
    shipping: rng.below(9),
  }

  // Some discounts cover all of the goods, and go on into the tax and shipping.
  fees = sale.tax + sale.shipping
  sale.discount = match rng.below(4) {
    0 => 0
    1 => sale.subtotal() + rng.below(fees + 1)
    else => rng.below(sale.subtotal() + 1)
  }

  headings = columns.filter(column => not item_columns.has(column) and column != "note")
  sale.flaw = match rng.below(20) {
    0 => :no_address
    1 => :blank(required_address[rng.below(required_address.size)])
    2 | 3 if lines.size > 1 => :repeated(headings[rng.below(headings.size)])
    4 if columns.has("total") => :wrong_total
    5 => :overpaid
    else => none
  }

  sale
}

// The table has no pairs of regions, some of them or all of them.
fn random_distances(edit rng: Rng) -> Map<(Int, Int), Int> {
  var distances = Map<(Int, Int), Int>()
  thirds = rng.below(4)
  for to in 0..region_count {
    for source in 0..region_count {
      if rng.below(3) < thirds { distances[(to, source)] = rng.below(5) }
    }
  }

  distances
}

// A depot's rows may be apart, and some list a bundle. The depots are first named in their order.
fn random_stock_rows(edit rng: Rng, depot_count: Int, product_count: Int) -> List<(Size, Size)> {
  var rows = List<(Size, Size)>()
  for at in 0..depot_count {
    for product in 0..product_count {
      if product < stocked or rng.below(3) == 0 { rows.push((at, product)) }
    }
  }

  if rng.below(2) == 0 { rows.sort_by(((_, product)) => product) }
  rows
}

fn random_shop(edit rng: Rng) -> Shop {
  recipes = List.filled_by(rng.below(5), index => random_recipe(edit rng, stocked + index))
  var columns = item_columns + required_address + charge_columns
  columns.append(optional_columns.filter(_ => rng.below(2) == 0))
  rng.shuffle(edit columns)
  sales = List.filled_by(rng.below(9), _ => random_sale(edit rng, stocked + recipes.size, columns))
  depots = List.filled_by(rng.below(7), _ => Depot {
    region: rng.below(region_count),
    shelves: List.filled_by(stocked, _ => rng.below(4) * rng.below(6)),
  })

  var headings = stock_columns + other_stock_columns.filter(_ => rng.below(2) == 0)
  rng.shuffle(edit headings)
  Shop {
    columns,
    sales,
    depots,
    stock_columns: headings,
    stock_rows: random_stock_rows(edit rng, depots.size, stocked + recipes.size),
    recipes,
    distances: random_distances(edit rng),
  }
}

fn dollars(cents: Int) -> Text { "{cents / 100}.{(cents % 100).zero_pad(2)}" }

// Reads a count, or an amount in cents. No file may have a negative one.
fn number(cell: Str) -> Int {
  Int(cell.replace(".", "").to_u64() else panic("{cell} isn't a number of 0 or more"))
}

// Returns what the order's first row has in a column of the address or the totals, but for a flaw.
fn Sale.heading(self, id: Int, column: Str) -> Text {
  if @left_blank.any(each => each == column) { return "" }
  charge = match column {
    "discount" => @discount
    "tax" => @tax
    "shipping" => @shipping
    "total" => return dollars(@total())
    "ship_region" => return "R{@region}"
    else => return "{column} {id}"
  }

  if charge == 0 and id % 2 == 0 and not @is_back_order { "" } else { dollars(charge) }
}

fn Sale.cell(self, id: Int, index: Int, column: Str) -> Text {
  line = @lines[index]
  match column {
    "order_id" => return "{id}"
    "sku" => return "P{line.product}"
    "quantity" => return "{line.quantity}"
    "unit_price" => return dollars(line.cents)
    "note" => return "note {id}.{index}"
    else => {}
  }

  if index > @open_lines()[0] {
    return if index == @lines.size - 1 and @flaw == :repeated(column) { "1" } else { "" }
  }

  match @flaw {
    some(:no_address) if column.starts_with("ship_") => ""
    some(:blank(missing)) if column == missing => ""
    some(:wrong_total) if column == "total" => dollars(@total() + 1)
    some(:overpaid) if column == "discount" => dollars(@discount + @total() + 1)
    some(:overpaid) if column == "total" => ""
    else => @heading(id, column)
  }
}

fn Shop.row(self, id: Int, index: Int) -> List<Text> {
  @columns.map(column => @sales[id].cell(id, index, column))
}

// Returns the rows of the orders that `is_wanted` picks by id, mixed in with each other.
fn Shop.export_rows(self, is_wanted: fn(Int) -> Bool) -> Text {
  var text = ""
  for index in 0..3 {
    for id, sale in @sales {
      if is_wanted(id) and index < sale.lines.size { text.add("{@row(id, index).join(",")}\n") }
    }
  }

  text
}

fn Shop.inputs(self) -> Inputs {
  export = "{@columns.join(",")}\n" + @export_rows(_ => true)
  counts = @stock_table(@depots.map(depot => depot.shelves), count => if count % 2 == 0 {
    "{count}"
  } else {
    " +0{count}"
  })

  Inputs { orders: export, stock: counts, distances: @distance_table(), bundles: @bundle_table() }
}

fn Shop.distance_table(self) -> Text? {
  if @distances.is_empty() { return none }
  var text = "ship_region,warehouse_region,distance\n"
  for (to, source), distance in @distances { text.add("r{to},R{source},{distance}\n") }
  text
}

// Regions are spelled in another case here. A row under a bundle's own code always lists 9.
fn Shop.stock_table(self, shelves: [List<Int>], spell: fn(Int) -> Text) -> Text {
  var text = "{@stock_columns.join(",")}\n"
  for (at, product) in @stock_rows {
    cells = @stock_columns.map(column => match column {
      "warehouse" => if product == 1 { "W{at} " } else { "W{at}" }
      " Region" => "r{@depots[at].region}"
      "SKU" => if at == 1 { " P{product}" } else { "P{product}" }
      "Quantity" => spell(if product < stocked { shelves[at][product] } else { 9 })
      else => "\"=0{at}, {product} \""
    })

    text.add("{cells.join(",")}\n")
  }

  text
}

// The bundles' rows are mixed in with each other, and an outer one may come before or after an
// inner.
fn Shop.bundle_table(self) -> Text? {
  if @recipes.is_empty() { return none }
  var text = "bundle,sku,quantity,list_price\n"
  for position in 0..3 {
    for index in indexes(@recipes.size).sorted_by(index => @recipes[index].parts[0].list_price) {
      part = @recipes[index].parts.get(position) else continue
      price = if @recipes[index].has_prices { dollars(part.list_price) } else { "" }
      text.add("P{stocked + index},P{part.product},{part.quantity},{price}\n")
    }
  }

  text
}

// A row of a file, by column name.
type Record = Map<Text, Text>

fn rows_for(id: Int, file: Str) -> List<Record> {
  lines = csv.rows(file, ',')
  expect lines.all(cells => cells.size == lines[0].size)
  rows = lines[1..].map(cells => Map.of(indexes(cells.size), at => (lines[0][at], cells[at])))
  rows.filter(row => row["order_id"] == "{id}")
}

fn sum_of(rows: [Record], column: Str) -> Int { rows.sum(row => number(row[column])) }

fn Shop.needs_of(self, sale: Sale) -> List<Int> {
  indexes(stocked).map(product => sale.lines.sum(line => @lots_of(line)[product].units))
}

// Tries every set of warehouses, and returns the fewest parcels and then the least distance.
fn Shop.best_cost(self, sale: Sale, left: [List<Int>]) -> (Int, Int)? {
  needs = @needs_of(sale)
  var costs = List<(Int, Int)>()
  for bits in 0..(1 << left.size) {
    used = indexes(left.size).filter(at => (bits >> at) & 1 == 1)
    if indexes(stocked).all(product => used.sum(at => left[at][product]) >= needs[product]) {
      costs.push((used.size, used.sum(at => @distance(sale, at))))
    }
  }

  costs.min()
}

// Returns the order with just the units that are in stock, which it takes one at a time.
fn Shop.part_in_stock(self, sale: Sale, left: [List<Int>]) -> Sale {
  var part = Sale { ..sale, lines: sale.lines.map(line => Line { ..line, quantity: 0 }) }
  for index, line in sale.lines {
    for _ in 0..line.quantity {
      part.lines[index].quantity += 1
      if @best_cost(part, left) is none { part.lines[index].quantity -= 1 }
    }
  }

  part
}

// Returns the order with just the units that should ship in this run, if there are any.
fn Shop.part_to_send(self, sale: Sale, left: [List<Int>], partial: Percent?) -> Sale? {
  if sale.flaw is not none or sale.open_lines().is_empty() { return none }
  if @best_cost(sale, left) is not none { return sale }
  percent = try partial
  part = @part_in_stock(sale, left)
  if part.open_lines().is_empty() or 100 * part.subtotal() < percent * sale.subtotal() {
    return none
  }

  part
}

data Parcel { depot: Size, header: Record, details: List<Record> }

// Returns an order's parcels, in the order of their numbers.
fn parcels_of(shop: Shop, id: Int, files: Map<Text, Text>) -> List<Parcel> {
  parcels = indexes(shop.depots.size).flat_map(depot => {
    details = rows_for(id, files["W{depot}-detail.csv"])
    rows_for(id, files["W{depot}-header.csv"]).map(header => Parcel { depot, header, details })
  })

  parcels.sorted_by(parcel => number(parcel.header["parcel"]))
}

// Checks one order's rows in every file, and takes what it was assigned out of `left`.
// Returns what remains of the order.
fn check_order(
  shop: Shop,
  id: Int,
  files: Map<Text, Text>,
  edit left: List<List<Int>>,
  policy: Policy = Policy {},
) -> Sale {
  sale = shop.sales[id]
  before = copy left
  parcels = parcels_of(shop, id, files)
  check_files_agree(shop, id, files)
  take_from_stock(parcels, edit left)

  waiting = rows_for(id, files["waiting.csv"])
  part = shop.part_to_send(sale, before, policy.partial) else {
    expect parcels.is_empty()
    check_waiting(shop, id, sale, waiting, "", left)
    return sale
  }

  headers = parcels.map(parcel => parcel.header)
  rest = rest_of(sale, part, headers)
  is_whole = rest.open_lines().is_empty()
  expect sum_of(headers, "subtotal") == part.subtotal()
  expect not is_whole or [rest.discount, rest.tax, rest.shipping] == [0, 0, 0]
  expect shop.best_cost(part, before)
    == (parcels.size, parcels.sum(parcel => shop.distance(sale, parcel.depot)))

  to_follow: Text? = if policy.partial is none { none } else if is_whole { "no" } else { "yes" }
  check_headers(shop, id, headers, to_follow, policy.shipping_once)
  check_details(shop, part, parcels.flat_map(parcel => parcel.details))
  held_back = Lot { units: shop.needs_of(rest).sum(), cents: rest.subtotal() }
  check_shares(sale, parcels, held_back, policy.shipping_once)
  check_picking(shop, part, parcels, before)
  check_waiting(shop, id, rest, waiting, "back order, ", left)
  rest
}

// A warehouse has one header row for an order if it has any detail rows, and their amounts match.
fn check_files_agree(shop: Shop, id: Int, files: Map<Text, Text>) {
  for depot in 0..shop.depots.size {
    headers = rows_for(id, files["W{depot}-header.csv"])
    details = rows_for(id, files["W{depot}-detail.csv"])
    expect headers.size == if details.is_empty() { 0 } else { 1 }
    expect sum_of(headers, "subtotal") == sum_of(details, "amount")
  }
}

// No warehouse may be left with less than nothing.
fn take_from_stock(parcels: [Parcel], edit left: List<List<Int>>) {
  for parcel in parcels {
    for row in parcel.details {
      left[parcel.depot][number(row["sku"][1..])] -= number(row["quantity"])
    }
  }

  expect left.all(shelves => shelves.all(count => count >= 0))
}

// Returns what remains of an order once a part of it has shipped under these header rows.
fn rest_of(sale: Sale, part: Sale, headers: [Record]) -> Sale {
  var rest = Sale {
    ..sale,
    discount: sale.discount - sum_of(headers, "discount"),
    tax: sale.tax - sum_of(headers, "tax"),
    shipping: sale.shipping - sum_of(headers, "shipping"),
    is_back_order: true,
  }

  for index, line in part.lines { rest.lines[index].quantity -= line.quantity }
  rest
}

// The waiting file has a row for each of the order's lines that has units left, and no others.
fn check_waiting(shop: Shop, id: Int, sale: Sale, rows: [Record], prefix: Str, left: [List<Int>]) {
  lines = sale.open_lines()
  expect rows.map(row => shop.columns.map(column => row[column]))
    == lines.map(index => shop.columns.map(column => sale.cell(id, index, column)))
  if rows.is_empty() { return }

  expect rows.map(row => copy (row.get("original_line") else ""))
    == lines.map(index => if sale.is_back_order { "{index + 1}" } else { "" })
  expect rows[1..].all(row => row["wait_reason"] == "")
  expect rows[0]["wait_reason"].starts_with(prefix)
  check_reason(shop, sale, rows[0]["wait_reason"].trim_prefix(prefix), left)
}

// A reason names the order's mistake, or else just the products that it's short of.
fn check_reason(shop: Shop, sale: Sale, reason: Str, left: [List<Int>]) {
  if sale.flaw is some(flaw) {
    words = match flaw {
      :no_address => "ship_name is blank"
      :blank(column) => "{column} is blank"
      :repeated(column) => "{column} belongs only on the order's first row"
      :wrong_total => "but the order adds up to {dollars(sale.total())}"
      :overpaid => "the discount is more than the order costs"
    }

    expect reason.starts_with("line ") and reason.ends_with(words)
    return
  }

  var shortfalls = List<Text>()
  for product, need in shop.needs_of(sale) {
    on_hand = left.sum(shelves => shelves[product])
    if on_hand < need {
      shortfalls.push("P{product} (needs {need} with {on_hand} left)")
    }
  }

  expect reason.strip_prefix("short of ") is some(listed)
    and listed.split(';').map(each => copy each.trim()).sorted() == shortfalls
}

fn check_headers(shop: Shop, id: Int, headers: [Record], to_follow: Text?, shipping_once: Bool) {
  sale = shop.sales[id]
  expect headers.map(row => number(row["parcel"])).sorted()
    == indexes(headers.size).map(at => at + 1)

  address = shop.columns.filter(column => column.starts_with("ship_"))
  for row in headers {
    expect row.size == address.size + if to_follow is none { 8 } else { 9 }
    expect number(row["parcels"]) == headers.size and row.get("to_follow") == to_follow
    for column in address { expect row[column] == sale.heading(id, column) }
    expect number(row["total"]) + number(row["discount"])
      == number(row["subtotal"]) + number(row["tax"]) + number(row["shipping"])

    // A share is within a cent of the parcel's exact proportion.
    var shared: List<(Str, Int)> = [("tax", sale.tax)]
    if not shipping_once { shared.push(("shipping", sale.shipping)) }
    if sale.discount <= sale.subtotal() { shared.push(("discount", sale.discount)) }
    for (column, whole) in shared {
      error = number(row[column]) * sale.subtotal() - whole * number(row["subtotal"])
      expect sale.subtotal() == 0 or error.abs() < sale.subtotal()
    }
  }
}

// Checks each parcel's charges to the cent. The parcels are in the order of their numbers, and
// the `rest` of the order comes last.
fn check_shares(sale: Sale, parcels: [Parcel], rest: Lot, shipping_once: Bool) {
  values = parcels.map(parcel => sum_of(parcel.details, "amount")) + [rest.cents]
  units = parcels.map(parcel => sum_of(parcel.details, "quantity")) + [rest.units]
  taxes = fair_shares(sale.tax, if sale.subtotal() > 0 { values } else { units })
  var shipping = fair_shares(sale.shipping, if sale.subtotal() > 0 { values } else { units })
  var discounts = if sale.discount <= sale.subtotal() {
    fair_shares(sale.discount, values)
  } else {
    fees = indexes(values.size).map(at => taxes[at] + shipping[at])
    off_fees = fair_shares(sale.discount - sale.subtotal(), fees)
    indexes(values.size).map(at => values[at] + off_fees[at])
  }

  // Parcel 1 has all of the shipping, and any discount that the others have nothing to take off.
  if shipping_once {
    shipping = [sale.shipping] + values[1..].map(_ => 0)
    for at in 1..values.size { discounts[at] = min(discounts[at], values[at] + taxes[at]) }
    discounts[0] = sale.discount - discounts[1..].sum()
  }

  for at, parcel in parcels {
    expect charge_columns.map(column => number(parcel.header[column]))
      == [discounts[at], taxes[at], shipping[at]]
  }
}

// The nearest warehouse goes first, and each sends all that it can, at its share of the price.
fn check_picking(shop: Shop, sale: Sale, parcels: [Parcel], shelves: [List<Int>]) {
  expect parcels.map(parcel => (shop.distance(sale, parcel.depot), parcel.depot)).is_sorted()
  var left = parcels.map(parcel => shelves[parcel.depot])
  for index, line in sale.lines {
    for product, lot in shop.lots_of(line) {
      var units = List<Int>()
      for edit counts in left {
        taken = min(lot.units - units.sum(), counts[product])
        counts[product] -= taken
        units.push(taken)
      }

      sent = parcels.map(parcel => {
        parcel.details.filter(row => row["line"] == "{index + 1}" and row["sku"] == "P{product}")
      })

      expect sent.map(rows => sum_of(rows, "quantity")) == units
      expect sent.map(rows => sum_of(rows, "amount")) == fair_shares(lot.cents, units)
    }
  }
}

fn check_details(shop: Shop, sale: Sale, details: [Record]) {
  expect details.all(
    row => 1 <= number(row["line"]) <= sale.lines.size and number(row["quantity"]) > 0
  )
  for index, line in sale.lines {
    rows = details.filter(row => number(row["line"]) == index + 1)
    expect rows.all(
      row => row["bundle"] == if line.product < stocked { "" } else { "P{line.product}" }
    )
    expect sum_of(rows, "amount") == line.quantity * line.cents
    for product, lot in shop.lots_of(line) {
      sent = rows.filter(row => row["sku"] == "P{product}")
      expect Lot { units: sum_of(sent, "quantity"), cents: sum_of(sent, "amount") } == lot
    }
  }
}

test "the files keep every rule" (seed: u64) {
  var rng = random.new(seed)
  for _ in 0..3 {
    shop = random_shop(edit rng)
    files = run(shop.inputs()).files
    var left = shop.depots.map(depot => depot.shelves)
    for id in 0..shop.sales.size { _ = check_order(shop, id, files, edit left) }
    expect files.get("stock-left.csv") == shop.stock_table(left, count => "{count}")
  }
}

// The usual shops seldom put one row's product in more than two parcels.
test "the files keep every rule when packs are spread over many parcels" (seed: u64) {
  var rng = random.new(seed)
  var shop = random_shop(edit rng)
  pack = Part { product: 0, quantity: 3 + rng.below(5), list_price: 0 }
  shop.recipes = [Recipe { parts: [pack], has_prices: false }]
  shop.depots = List.filled_by(7, _ => Depot {
    region: rng.below(region_count),
    shelves: [1 + rng.below(4), 0, 0],
  })

  shop.stock_rows = random_stock_rows(edit rng, shop.depots.size, stocked)
  sale = random_sale(edit rng, stocked, shop.columns)
  lines = sale.lines.map(line => Line { ..line, product: stocked })
  shop.sales = [Sale { ..sale, lines, flaw: none }]

  policy = Policy { partial: 0 }
  var left = shop.depots.map(depot => depot.shelves)
  _ = check_order(shop, 0, run(shop.inputs(), policy).files, edit left, policy)
}

fn random_percent(edit rng: Rng) -> Percent? {
  match rng.below(6) {
    0 => none
    1 | 2 => 0
    3 => 100
    else => Percent(rng.below(101))
  }
}

fn random_policy(edit rng: Rng) -> Policy {
  Policy { partial: random_percent(edit rng), shipping_once: rng.below(3) == 0 }
}

// Runs the shop's export, and then each waiting file in turn, with a delivery before each. Gives
// `check` the shop with that run's stock, and the run's policy and files.
fn run_for_days(edit rng: Rng, edit shop: Shop, check: fn(edit Shop, Policy, Map<Text, Text>)) {
  var inputs = shop.inputs()
  for _ in 0..4 {
    policy = random_policy(edit rng)
    files = run(inputs, policy).files
    check(edit shop, policy, files)
    for edit depot in shop.depots {
      for edit count in depot.shelves { count = rng.below(3) * rng.below(3) }
    }

    inputs.orders = files["waiting.csv"]
    inputs.stock = shop.stock_table(shop.depots.map(depot => depot.shelves), count => "{count}")
  }
}

test "the files keep every rule when orders ship in parts, run after run" (seed: u64) {
  var rng = random.new(seed)
  var start = random_shop(edit rng)
  run_for_days(edit rng, edit start, (edit shop, policy, files) => {
    var left = shop.depots.map(depot => depot.shelves)
    shop.sales = indexes(shop.sales.size).map(id => check_order(shop, id, files, edit left, policy))
    expect files.get("stock-left.csv") == shop.stock_table(left, count => "{count}")
  })
}

// Returns one order's rows from every warehouse's header or detail file.
fn Shop.rows_sent(self, id: Int, kind: Str, files: Map<Text, Text>) -> List<Record> {
  indexes(@depots.size).flat_map(at => rows_for(id, files["W{at}-{kind}.csv"]))
}

// This knows nothing of which units should ship, or how the charges should be shared.
test "however many runs an order takes, it adds back, and no bundle is incomplete" (seed: u64) {
  var rng = random.new(seed)
  var start = random_shop(edit rng)
  _ = start.columns.push_unique("note")  // It says which line a waiting row is.
  var headers = start.sales.map(_ => List<Record>())
  var shipped = start.sales.map(sale => sale.lines.map(_ => 0))
  run_for_days(edit rng, edit start, (edit shop, _, files) => {
    for id, sale in shop.sales {
      if sale.flaw is not none { continue }
      details = shop.rows_sent(id, "detail", files)
      waiting = rows_for(id, files["waiting.csv"])
      for index, line in sale.lines {
        own = details.filter(row => row["line"] == "{index + 1}")
        set = shop.lots_of(Line { ..line, quantity: 1 }).map(lot => lot.units)
        sets = sum_of(own, "quantity") / set.sum()
        for product, units in set {
          expect sum_of(own.filter(row => row["sku"] == "P{product}"), "quantity") == sets * units
        }

        shipped[id][index] += sets
        left = waiting.filter(row => row["note"] == "note {id}.{index}")
        expect shipped[id][index] + sum_of(left, "quantity") == line.quantity
      }

      headers[id].append(shop.rows_sent(id, "header", files))
      unpaid = waiting.sum(row => number(row["quantity"]) * number(row["unit_price"]))
      expect sum_of(headers[id], "subtotal") + unpaid == sale.subtotal()
      expect charge_columns.map(column => {
        sum_of(headers[id] + waiting.filter(row => row[column] != ""), column)
      }) == [sale.discount, sale.tax, sale.shipping]
    }
  })
}

fn order_ids_in(file: Str) -> List<Text> {
  lines = csv.rows(file, ',')
  at = lines[0].find("order_id") else panic("the file has no order_id")
  lines[1..].map(cells => cells[at])
}

// Returns what each of an order's parcels, and any back order, would cost with no shipping.
fn Shop.costs_before_shipping(self, id: Int, files: Map<Text, Text>) -> List<(Text, Int)> {
  headers = @rows_sent(id, "header", files)
  var costs = headers.map(row => (row["parcel"], number(row["total"]) - number(row["shipping"])))
  waiting = rows_for(id, files["waiting.csv"])
  if not headers.is_empty() and waiting.first() is some(first) {
    goods = waiting.sum(row => number(row["quantity"]) * number(row["unit_price"]))
    costs.push(("back order", goods + number(first["tax"]) - number(first["discount"])))
  }

  costs
}

// This knows nothing of how the charges are shared. It compares two runs.
test "--shipping-once changes only shipping and total, unless a cost would be negative" (
  seed: u64,
) {
  var rng = random.new(seed)
  shop = random_shop(edit rng)
  partial = random_percent(edit rng)
  usual = run(shop.inputs(), Policy { partial })
  with_option = run(shop.inputs(), Policy { partial, shipping_once: true })
  expect with_option.summary == usual.summary
  (shared, once) = (usual.files, with_option.files)
  expect once.keys() == shared.keys()
  for name, text in shared {
    if not name.ends_with("header.csv") and name != "waiting.csv" {
      expect once[name] == text
      continue
    }

    expect order_ids_in(once[name]) == order_ids_in(text)
    expect once[name].lines()[0] == text.lines()[0]
    for id, sale in shop.sales {
      costs = shop.costs_before_shipping(id, shared)
      is_clash = costs.any(((parcel, cents)) => parcel != "1" and cents < 0)
      var expected = rows_for(id, text)
      rows = rows_for(id, once[name])
      expect rows.size == expected.size
      for at, edit row in expected {
        if costs.is_empty() or at > 0 { continue }
        shipping = if row.get("parcel") is some("1") { sale.shipping } else { 0 }
        discount = number(if is_clash { rows[at]["discount"] } else { row["discount"] })
        if row.get("total") is some(total) and total != "" {
          extra = shipping - number(row["shipping"]) - discount + number(row["discount"])
          row["total"] = dollars(number(total) + extra)
        }

        row["shipping"] = dollars(shipping)
        row["discount"] = dollars(discount)
      }

      expect rows == expected
    }
  }
}

test "two runs, the second with the stock that's left, give the same parcels as one" (seed: u64) {
  var rng = random.new(seed)
  for partial in [none, none, none, some(Percent(0)), random_percent(edit rng)] {
    policy = Policy { partial, shipping_once: rng.below(3) == 0 }
    shop = random_shop(edit rng)
    is_first = shop.sales.map(_ => rng.below(2) == 0)
    names = "{shop.columns.join(",")}\n"
    first_rows = shop.export_rows(id => is_first[id])
    second_rows = shop.export_rows(id => not is_first[id])

    var inputs = shop.inputs()
    inputs.orders = names + first_rows + second_rows
    together = run(inputs, policy).files
    inputs.orders = names + first_rows
    first = run(inputs, policy).files
    inputs.orders = names + second_rows
    inputs.stock = first.get("stock-left.csv") else panic("the first run left no stock table")
    second = run(inputs, policy).files

    expect second.keys() == together.keys()
    expect second["stock-left.csv"] == together["stock-left.csv"]
    for name, text in together {
      if name.starts_with("W") {
        expect text.lines() == first[name].lines() + second[name].lines()[1..]
      }
    }
  }
}

// Writes a row of column names as another export might, in any case and with any padding.
fn respelled(edit rng: Rng, columns: [Text]) -> Text {
  pads: List<Text> = ["", "", " ", "\t\u{a0}", "\u{feff}", " \u{feff} "]
  quote = if rng.below(3) == 0 { "\"" } else { "" }
  cells = columns.map(column => {
    at = rng.below(column.size + 1)
    name = column[..at].upper_ascii() + column[at..]
    "{pads[rng.below(6)]}{quote}{name}{quote}{pads[rng.below(4)]}"
  })

  cells.join(",") + if rng.below(2) == 0 { "\n" } else { "\r\n" }
}

// The second export has the first's columns, the same in another order, or its own.
test "any two exports that are joined are refused where the second starts" (seed: u64) {
  var rng = random.new(seed)
  first = random_shop(edit rng)
  var second = random_shop(edit rng), inputs = first.inputs()
  if rng.below(3) > 0 { second.columns = first.columns }
  if rng.below(2) > 0 { rng.shuffle(edit second.columns) }

  line = inputs.orders.count("\n") + 1
  inputs.orders += respelled(edit rng, second.columns) + second.export_rows(_ => true)
  expect run(inputs) fails Mistake { line, message: "this row repeats the column names" }
}

test "any text in a stock table's other columns is kept" (heading: Text, cell: Text) {
  rows: List<List<Text>> = [
    [each("", "\u{feff}") + heading + "?", "warehouse", "region", "sku", "quantity"],
    [cell, "W", "R", "P", "1"],
  ]

  var writer = csv.Writer.for_programs(',')
  for row in rows { writer.write_row(row) }
  files = run(Inputs { orders: usual_columns, stock: "\u{feff}{writer.take_text()}" }).files
  expect files.get("stock-left.csv") is some(left) and csv.rows(left, ',') == rows
}

test "the random shops reach the cases that the checks are for" {
  var rng = random.new(1), seen = Set<Text>()
  for _ in 0..300 {
    shop = random_shop(edit rng)
    files = run(shop.inputs()).files
    for id, sale in shop.sales {
      if indexes(shop.depots.size).count(at => rows_for(id, files["W{at}-header.csv"]).size > 0)
          < 2 {
        continue
      }

      if sale.subtotal() == 0 and sale.shipping > 0 { seen.add("free goods") }
      if sale.subtotal() < sale.discount and sale.total() > 0 { seen.add("discount off fees") }
      if shop.distances.is_empty() { seen.add("no distances") }
      if shop.columns.has("total") and not sale.left_blank.has("total") { seen.add("total") }
      if shop.columns.has("ship_flat") { seen.add("extra address") }
      for line in sale.lines.filter(line => line.product >= stocked) {
        parts = shop.recipes[line.product - stocked].parts
        if parts.any(part => part.product >= stocked) { seen.add("bundle in a bundle") }
      }
    }
  }

  // Each of these is an order that was divided among parcels.
  expect seen.keys().sorted() == [
    "bundle in a bundle", "discount off fees", "extra address", "free goods", "no distances",
    "total",
  ]
}

test "the random shops reach the kinds of back order that the checks are for" {
  var rng = random.new(1), seen = Set<Text>()
  for _ in 0..100 {
    var start = random_shop(edit rng)
    run_for_days(edit rng, edit start, (edit shop, policy, files) => {
      var left = shop.depots.map(depot => depot.shelves)
      for id in 0..shop.sales.size {
        sale = copy shop.sales[id]
        rest = check_order(shop, id, files, edit left, policy)
        shop.sales[id] = rest
        if rest == sale { continue }
        if rest.open_lines().is_empty() {
          if sale.is_back_order and policy.partial is none {
            seen.add("finished without --partial")
          }

          continue
        }

        if sale.is_back_order { seen.add("divided again") }
        if rest.open_lines()[0] > sale.open_lines()[0] { seen.add("new first row") }
        if shop.rows_sent(id, "header", files).size > 1 { seen.add("several parcels") }
        if sale.subtotal() == 0 and sale.shipping > 0 { seen.add("free goods") }
        if sale.subtotal() < sale.discount and sale.total() > 0 { seen.add("discount off fees") }
        if policy.shipping_once and sale.shipping > 0 {
          seen.add(
            if sale.is_back_order { "shipping once, after sharing" } else { "shipping once" }
          )
          if sale.discount > sale.subtotal() + sale.tax and rest.subtotal() > 0 {
            seen.add("shipping once, with a discount off it")
          }
        }

        for index, line in rest.lines {
          if line.product >= stocked and 0 < line.quantity < sale.lines[index].quantity {
            seen.add("some of a row's sets")
          }
        }
      }
    })
  }

  expect seen.keys().sorted() == [
    "discount off fees",
    "divided again",
    "finished without --partial",
    "free goods",
    "new first row",
    "several parcels",
    "shipping once",
    "shipping once, after sharing",
    "shipping once, with a discount off it",
    "some of a row's sets",
  ]
}

table Damage | text: Str {
  removed    | ""
  comma      | ","
  quote      | "\""
  line_break | "\n"
  minus      | "-"
  zero       | "0"
  four       | "4"
  huge       | "9223372036854775807"
  most_money | "92233720368547758"
  accent     | "é"
}

// Puts the damage in place of one character.
fn Damage.apply(self, edit rng: Rng, edit input: Text) {
  before = input.first_bytes(rng.below(input.size))
  after = input.last_bytes(input.size - before.size - 1)
  input = "{before}{@text}{after}"
}

test "damaged input is refused or split, and never crashes" (seed: u64, damages: List<Damage>) {
  var rng = random.new(seed)
  var inputs = random_shop(edit rng).inputs()
  for damage in damages.first_items(3) {
    match rng.below(4) {
      0 => damage.apply(edit rng, edit inputs.orders)
      1 => damage.apply(edit rng, edit inputs.stock)
      2 => if edit inputs.distances is some(text) { damage.apply(edit rng, edit text) }
      else => if edit inputs.bundles is some(text) { damage.apply(edit rng, edit text) }
    }
  }

  _ = run(inputs) catch _mistake { return }
  _ = run(inputs, Policy { partial: 0 })
  _ = run(inputs, Policy { partial: 0, shipping_once: true })
}
