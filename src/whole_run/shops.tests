// A shop that's made up for a test, and the text of the files that it would give a run.
import ../helpers { Inputs }

// Products below this are stocked. The rest are bundles, which hold products with lower numbers.
pub const stocked = 3

pub data Part { product: Size, quantity: Int, list_price: Int }
pub data Recipe { parts: List<Part>, has_prices: Bool }
pub data Line { product: Size, quantity: Int, cents: Int }

// A mistake in an order's rows, which makes it wait.
pub type Flaw = no_address | blank(column: Text) | repeated(column: Text) | wrong_total | overpaid

// Its id is its place in the shop's list, and is in each cell of its address but the region. A line
// that has all shipped stays, with a quantity of 0.
pub data Sale {
  flaw: Flaw?,
  left_blank: List<Text>,  // These are columns that an order needn't fill in.
  region: Int,
  lines: List<Line>,
  discount: Int,
  tax: Int,
  shipping: Int,
  is_back_order: Bool = false,
}

pub data Depot { region: Int, shelves: List<Int> }

// `distances` is by the order's region and then the warehouse's. An empty table isn't given at all.
pub data Shop {
  columns: List<Text>,
  sales: List<Sale>,
  depots: List<Depot>,
  stock_columns: List<Text>,
  stock_rows: List<(Size, Size)>,  // Each is a depot and a product.
  recipes: List<Recipe>,
  distances: Map<(Int, Int), Int>,
}

pub fn Sale.subtotal(self) -> Int { @lines.sum(line => line.quantity * line.cents) }

pub fn Sale.total(self) -> Int { @subtotal() - @discount + @tax + @shipping }

// Returns the indexes of the lines that have a row.
pub fn Sale.open_lines(self) -> List<Int> {
  indexes(@lines.size).filter(at => @lines[at].quantity > 0)
}

pub const charge_columns: List<Text> = ["discount", "tax", "shipping"]

pub fn indexes(count: Int) -> List<Int> { List.filled_by(count, at => at) }

pub fn dollars(cents: Int) -> Text { "{cents / 100}.{(cents % 100).zero_pad(2)}" }

// Returns what the order's first row has in a column of the address or the totals, but for a flaw.
pub fn Sale.heading(self, id: Int, column: Str) -> Text {
  if @left_blank.any(each => each == column) { return "" }
  charge = match column {
    "discount" => @discount
    "tax" => @tax
    "shipping" => @shipping
    "total" => return dollars(@total())
    "ship_region" => return "R{@region}"
    else => return "{column} {id}"
  }

  if charge == 0 and id % 2 == 0 and not @is_back_order { "" } else { dollars(charge) }
}

pub fn Sale.cell(self, id: Int, index: Int, column: Str) -> Text {
  line = @lines[index]
  match column {
    "order_id" => return "{id}"
    "sku" => return "P{line.product}"
    "quantity" => return "{line.quantity}"
    "unit_price" => return dollars(line.cents)
    "note" => return "note {id}.{index}"
    else => {}
  }

  if index > @open_lines()[0] {
    return if index == @lines.size - 1 and @flaw == :repeated(column) { "1" } else { "" }
  }

  match @flaw {
    some(:no_address) if column.starts_with("ship_") => ""
    some(:blank(missing)) if column == missing => ""
    some(:wrong_total) if column == "total" => dollars(@total() + 1)
    some(:overpaid) if column == "discount" => dollars(@discount + @total() + 1)
    some(:overpaid) if column == "total" => ""
    else => @heading(id, column)
  }
}

fn Shop.row(self, id: Int, index: Int) -> List<Text> {
  @columns.map(column => @sales[id].cell(id, index, column))
}

// Returns the rows of the orders that `is_wanted` picks by id, mixed in with each other.
pub fn Shop.export_rows(self, is_wanted: fn(Int) -> Bool) -> Text {
  var text = ""
  for index in 0..3 {
    for id, sale in @sales {
      if is_wanted(id) and index < sale.lines.size { text.add("{@row(id, index).join(",")}\n") }
    }
  }

  text
}

pub fn Shop.inputs(self) -> Inputs {
  export = "{@columns.join(",")}\n" + @export_rows(_ => true)
  counts = @stock_table(@depots.map(depot => depot.shelves), count => if count % 2 == 0 {
    "{count}"
  } else {
    " +0{count}"
  })

  Inputs { orders: export, stock: counts, distances: @distance_table(), bundles: @bundle_table() }
}

fn Shop.distance_table(self) -> Text? {
  if @distances.is_empty() { return none }
  var text = "ship_region,warehouse_region,distance\n"
  for (to, source), distance in @distances { text.add("r{to},R{source},{distance}\n") }
  text
}

// Regions are spelled in another case here. A row under a bundle's own code always lists 9.
pub fn Shop.stock_table(self, shelves: [List<Int>], spell: fn(Int) -> Text) -> Text {
  var text = "{@stock_columns.join(",")}\n"
  for (at, product) in @stock_rows {
    cells = @stock_columns.map(column => match column {
      "warehouse" => if product == 1 { "W{at} " } else { "W{at}" }
      " Region" => "r{@depots[at].region}"
      "SKU" => if at == 1 { " P{product}" } else { "P{product}" }
      "Quantity" => spell(if product < stocked { shelves[at][product] } else { 9 })
      else => "\"=0{at}, {product} \""
    })

    text.add("{cells.join(",")}\n")
  }

  text
}

// The bundles' rows are mixed in with each other, and an outer one may come before or after an
// inner.
fn Shop.bundle_table(self) -> Text? {
  if @recipes.is_empty() { return none }
  var text = "bundle,sku,quantity,list_price\n"
  for position in 0..3 {
    for index in indexes(@recipes.size).sorted_by(index => @recipes[index].parts[0].list_price) {
      part = @recipes[index].parts.get(position) else continue
      price = if @recipes[index].has_prices { dollars(part.list_price) } else { "" }
      text.add("P{stocked + index},P{part.product},{part.quantity},{price}\n")
    }
  }

  text
}
