// Checks the rules in NOTES.md against the text of the files, for shops that are made up at random.
// The expected answers are worked out from the made-up values, with none of the program's code.
import random { Rng }
import ./bundles { Bundles }
import ./orders { Export }
import ./plan { Tables }
import ./regions { Distances }
import ./reports
import ./sheet { Sheet }
import ./stock

// Products 0 to 2 are stocked. Product 3 is a bundle, and 4 is a bundle that holds it.
const contents = [[1, 0, 0], [0, 1, 0], [0, 0, 1], [2, 1, 0], [5, 2, 1]]

const bundle_table =
  "bundle,sku,quantity,list_price\nP4,P3,2,7\nP4,P0,1,1.99\nP4,P2,1,0\n" + "P3,P0,2,\nP3,P1,1,\n"

data Line { product: Size, quantity: Int, cents: Int }

// Order n goes to a street and a region of its own, Sn and Rn.
data Sale { has_address: Bool, lines: List<Line>, discount: Int, tax: Int, shipping: Int }

// `stock` is by warehouse and then product, and `distances` is by order and then warehouse.
data Shop { sales: List<Sale>, stock: List<List<Int>>, distances: List<List<Int>> }

fn Sale.subtotal(self) -> Int { @lines.sum(line => line.quantity * line.cents) }

fn Sale.needs(self, product: Int) -> Int {
  @lines.sum(line => line.quantity * contents[line.product][product])
}

fn random_sale(edit rng: Rng) -> Sale {
  lines = List.filled_by(1 + rng.below(3), _ => {
    Line { product: rng.below(5), quantity: 1 + rng.below(2), cents: rng.below(2) * rng.below(999) }
  })

  var sale = Sale { has_address: rng.below(6) > 0, lines, discount: 0, tax: 0, shipping: 0 }
  (sale.tax, sale.shipping) = (rng.below(50), rng.below(9))
  sale.discount = rng.below(sale.subtotal() + sale.tax + sale.shipping + 1)
  sale
}

fn random_shop(edit rng: Rng) -> Shop {
  (order_count, warehouse_count) = (rng.below(9), rng.below(6))
  Shop {
    sales: List.filled_by(order_count, _ => random_sale(edit rng)),
    stock: List.filled_by(
      warehouse_count,
      _ => List.filled_by(3, _ => rng.below(4) * rng.below(6)),
    ),
    distances: List.filled_by(order_count, _ => List.filled_by(warehouse_count, _ => rng.below(5))),
  }
}

fn dollars(cents: Int) -> Text { "{cents / 100}.{(cents % 100).zero_pad(2)}" }

// Reads a count, or an amount in cents. No file may have a negative one.
fn number(cell: Str) -> Int {
  Int(cell.replace(".", "").to_u64() else panic("{cell} isn't a number of 0 or more"))
}

fn Sale.row(self, id: Int, index: Int) -> Text {
  line = @lines[index]
  item = "{id},P{line.product},{line.quantity},{dollars(line.cents)}"
  if index > 0 { return "{item},,,,,,," }
  address = if @has_address { "N{id},S{id},C{id},R{id}" } else { ",,," }
  "{item},{address},{dollars(@discount)},{dollars(@tax)},{dollars(@shipping)}"
}

// Returns the export, stock, distances and bundles. The orders' rows are mixed in with each other.
fn Shop.inputs(self) -> List<Text> {
  var export = "order_id,sku,quantity,unit_price,ship_name,ship_street,ship_city,ship_region,"
    + "discount,tax,shipping\n"
  for index in 0..3 {
    for id, sale in @sales {
      if index < sale.lines.size { export.add("{sale.row(id, index)}\n") }
    }
  }

  var counts = "warehouse,region,sku,quantity\n"
  var distances = "ship_region,warehouse_region,distance\n"
  for at, shelves in @stock {
    for product, count in shelves { counts.add("W{at},Z{at},P{product},{count}\n") }
    for id, row in @distances { distances.add("R{id},Z{at},{row[at]}\n") }
  }

  [export, counts, distances, bundle_table]
}

fn run(inputs: [Text]) -> Map<Text, Text> {
  export = Export.of(Sheet.parse(inputs[0]))
  tables = Tables {
    warehouses: stock.read_warehouses(Sheet.parse(inputs[1])),
    distances: Distances.of(Sheet.parse(inputs[2])),
    bundles: Bundles.of(Sheet.parse(inputs[3])),
  }

  files = reports.render(export, tables.warehouses, plan.split(export, tables))
  Map.of(files, file => (file.name, file.text))
}

fn rows_for(id: Int, file: Str) -> List<List<Text>> {
  rows = file.lines().map(line => line.split(',').map(cell => copy cell))
  rows.filter(row => row[0] == "{id}")
}

// Tries every set of warehouses, and returns the fewest parcels and then the least distance.
fn best_cost(sale: Sale, left: [List<Int>], distances: [Int]) -> (Int, Int)? {
  var costs = List<(Int, Int)>()
  for bits in 0..(1 << left.size) {
    used = List.filled_by(left.size, at => at).filter(at => (bits >> at) & 1 == 1)
    if [0, 1, 2].all(product => used.sum(at => left[at][product]) >= sale.needs(product)) {
      costs.push((used.size, used.sum(at => distances[at])))
    }
  }

  costs.min()
}

// Checks one order's rows in every file, and takes what it was assigned out of `left`.
fn check_order(shop: Shop, id: Int, files: Map<Text, Text>, edit left: List<List<Int>>) {
  sale = shop.sales[id]
  best = if sale.has_address { best_cost(sale, left, shop.distances[id]) } else { none }

  var headers = List<List<Text>>(), details = List<List<Text>>(), distance = 0
  for at in 0..left.size {
    own_headers = rows_for(id, files["W{at}-header.csv"])
    own_details = rows_for(id, files["W{at}-detail.csv"])
    expect own_headers.size == if own_details.is_empty() { 0 } else { 1 }
    expect own_headers.sum(row => number(row[7])) == own_details.sum(row => number(row[5]))
    for row in own_details { left[at][number(row[3][1..])] -= number(row[4]) }
    expect left[at].all(count => count >= 0)
    distance += own_headers.size * shop.distances[id][at]
    headers.append(own_headers)
    details.append(own_details)
  }

  waiting = rows_for(id, files["waiting.csv"]).map(row => row[..11].join(","))
  if best is none {
    expect headers.is_empty()
    expect waiting == List.filled_by(sale.lines.size, index => sale.row(id, index))
  } else {
    expect waiting.is_empty() and best == (headers.size, distance)
    check_headers(sale, id, headers)
    check_details(sale, details)
  }
}

fn check_headers(sale: Sale, id: Int, headers: [List<Text>]) {
  expect headers.map(row => number(row[1])).sorted() == List.filled_by(headers.size, at => at + 1)
  expect [7, 8, 9, 10].map(column => headers.sum(row => number(row[column])))
    == [sale.subtotal(), sale.discount, sale.tax, sale.shipping]
  for row in headers {
    expect row[2..7].join(",") == "{headers.size},N{id},S{id},C{id},R{id}"
    expect number(row[11]) == number(row[7]) - number(row[8]) + number(row[9]) + number(row[10])

    // A share is within a cent of the parcel's exact proportion.
    for (column, whole) in [(9, sale.tax), (10, sale.shipping)] {
      error = number(row[column]) * sale.subtotal() - whole * number(row[7])
      expect sale.subtotal() == 0 or error.abs() < sale.subtotal()
    }
  }
}

fn check_details(sale: Sale, details: [List<Text>]) {
  expect details.all(row => 1 <= number(row[1]) <= sale.lines.size and number(row[4]) > 0)
  for index, line in sale.lines {
    rows = details.filter(row => number(row[1]) == index + 1)
    expect rows.all(row => row[2] == if line.product < 3 { "" } else { "P{line.product}" })
    expect rows.sum(row => number(row[5])) == line.quantity * line.cents
    for product, units in contents[line.product] {
      sent = rows.filter(row => row[3] == "P{product}").sum(row => number(row[4]))
      expect sent == line.quantity * units
    }
  }
}

test "the files keep every rule" (seed: u64) {
  var rng = random.new(seed)
  shop = random_shop(edit rng)
  files = run(shop.inputs())
  var left = copy shop.stock
  for id in 0..shop.sales.size { check_order(shop, id, files, edit left) }
}

table Damage | text: Str {
  removed    | ""
  comma      | ","
  quote      | "\""
  line_break | "\n"
  minus      | "-"
  zero       | "0"
  four       | "4"
  huge       | "9223372036854775807"
  most_money | "92233720368547758"
  accent     | "é"
}

test "damaged input is refused or split, and never crashes" (seed: u64, damages: List<Damage>) {
  var rng = random.new(seed)
  var inputs = random_shop(edit rng).inputs()
  for damage in damages.first_items(3) {
    edit input = inputs[rng.below(inputs.size)]
    before = input.first_bytes(rng.below(input.size))
    after = input.last_bytes(input.size - before.size - 1)
    input = "{before}{damage.text}{after}"
  }

  _ = run(inputs) catch _mistake { return }
}
