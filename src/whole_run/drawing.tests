// Draws shops, and the options to run them with, at random.
import random { Rng }
import ../back_orders { Percent }
import ../plan { Policy }
import ./shops { Depot, Line, Part, Recipe, Sale, Shop, charge_columns, indexes, stocked }

pub const region_count = 4
const item_columns: List<Text> = ["order_id", "sku", "quantity", "unit_price"]
const required_address: List<Text> = ["ship_name", "ship_street", "ship_city", "ship_region"]
const optional_columns: List<Text> = ["total", "ship_flat", "ship_postcode", "note"]
const needed_stock_columns: List<Text> = ["warehouse", " Region", "SKU", "Quantity"]
const other_stock_columns: List<Text> = ["Bin No", "", ""]

fn random_recipe(edit rng: Rng, own_number: Int) -> Recipe {
  var products = indexes(own_number)
  rng.shuffle(edit products)
  parts = products[..1 + rng.below(3)].map(product => Part {
    product,
    quantity: 1 + rng.below(2),
    list_price: rng.below(3) * rng.below(999),
  })

  Recipe { parts, has_prices: rng.below(3) > 0 }
}

pub fn random_sale(edit rng: Rng, product_count: Int, columns: [Text]) -> Sale {
  lines = List.filled_by(1 + rng.below(3), _ => Line {
    product: rng.below(product_count),
    quantity: 1 + rng.below(3),
    cents: rng.below(3) * rng.below(999),
  })

  var sale = Sale {
    flaw: none,
    left_blank: optional_columns.filter(_ => rng.below(3) == 0),
    region: rng.below(region_count),
    lines,
    discount: 0,
    tax: rng.below(3) * rng.below(50),
    shipping: rng.below(9),
  }

  // Some discounts cover all of the goods, and go on into the tax and shipping.
  fees = sale.tax + sale.shipping
  sale.discount = match rng.below(4) {
    0 => 0
    1 => sale.subtotal() + rng.below(fees + 1)
    else => rng.below(sale.subtotal() + 1)
  }

  headings = columns.filter(column => not item_columns.has(column) and column != "note")
  sale.flaw = match rng.below(20) {
    0 => :no_address
    1 => :blank(required_address[rng.below(required_address.size)])
    2 | 3 if lines.size > 1 => :repeated(headings[rng.below(headings.size)])
    4 if columns.has("total") => :wrong_total
    5 => :overpaid
    else => none
  }

  sale
}

// The table has no pairs of regions, some of them or all of them.
fn random_distances(edit rng: Rng) -> Map<(Int, Int), Int> {
  var distances = Map<(Int, Int), Int>()
  thirds = rng.below(4)
  for to in 0..region_count {
    for source in 0..region_count {
      if rng.below(3) < thirds { distances[(to, source)] = rng.below(5) }
    }
  }

  distances
}

// A depot's rows may be apart, and some list a bundle. The depots are first named in their order.
pub fn random_stock_rows(
  edit rng: Rng,
  depot_count: Int,
  product_count: Int,
) -> List<(Size, Size)> {
  var rows = List<(Size, Size)>()
  for at in 0..depot_count {
    for product in 0..product_count {
      if product < stocked or rng.below(3) == 0 { rows.push((at, product)) }
    }
  }

  if rng.below(2) == 0 { rows.sort_by(((_, product)) => product) }
  rows
}

pub fn random_shop(edit rng: Rng) -> Shop {
  recipes = List.filled_by(rng.below(5), index => random_recipe(edit rng, stocked + index))
  var columns = item_columns + required_address + charge_columns
  columns.append(optional_columns.filter(_ => rng.below(2) == 0))
  rng.shuffle(edit columns)
  sales = List.filled_by(rng.below(9), _ => random_sale(edit rng, stocked + recipes.size, columns))
  depots = List.filled_by(rng.below(7), _ => Depot {
    region: rng.below(region_count),
    shelves: List.filled_by(stocked, _ => rng.below(4) * rng.below(6)),
  })

  var headings = needed_stock_columns + other_stock_columns.filter(_ => rng.below(2) == 0)
  rng.shuffle(edit headings)
  Shop {
    columns,
    sales,
    depots,
    stock_columns: headings,
    stock_rows: random_stock_rows(edit rng, depots.size, stocked + recipes.size),
    recipes,
    distances: random_distances(edit rng),
  }
}

pub fn random_percent(edit rng: Rng) -> Percent? {
  match rng.below(6) {
    0 => none
    1 | 2 => 0
    3 => 100
    else => Percent(rng.below(101))
  }
}

pub fn random_policy(edit rng: Rng) -> Policy {
  Policy { partial: random_percent(edit rng), shipping_once: rng.below(3) == 0 }
}

// Writes a row of column names as another export might, in any case and with any padding.
pub fn respelled(edit rng: Rng, columns: [Text]) -> Text {
  pads: List<Text> = ["", "", " ", "\t\u{a0}", "\u{feff}", " \u{feff} "]
  quote = if rng.below(3) == 0 { "\"" } else { "" }
  cells = columns.map(column => {
    at = rng.below(column.size + 1)
    name = column[..at].upper_ascii() + column[at..]
    "{pads[rng.below(6)]}{quote}{name}{quote}{pads[rng.below(4)]}"
  })

  cells.join(",") + if rng.below(2) == 0 { "\n" } else { "\r\n" }
}
