// Checks the rules in NOTES.md against the text of the files, for shops that are made up at random.
// whole_run/ has the shops, the drawing of them, the model, and the checks that compare with it.
import csv
import random { Rng }
import ./back_orders { Percent }
import ./helpers { Inputs, run, usual_columns }
import ./plan { Policy }
import ./sheet { Mistake }
import ./whole_run/checks { check_order }
import ./whole_run/drawing {
  random_percent, random_policy, random_sale, random_shop, random_stock_rows, region_count,
  respelled,
}
import ./whole_run/model { lots_of }
import ./whole_run/records { Record, number, order_ids_in, rows_for, rows_sent, sum_of }
import ./whole_run/shops {
  Depot, Line, Part, Recipe, Sale, Shop, charge_columns, dollars, indexes, stocked,
}

test "the files keep every rule" (seed: u64) {
  var rng = random.new(seed)
  for _ in 0..3 {
    shop = random_shop(edit rng)
    files = run(shop.inputs()).files
    var left = shop.depots.map(depot => depot.shelves)
    for id in 0..shop.sales.size { _ = check_order(shop, id, files, edit left) }
    expect files.get("stock-left.csv") == shop.stock_table(left, count => "{count}")
  }
}

// The usual shops seldom put one row's product in more than two parcels.
test "the files keep every rule when packs are spread over many parcels" (seed: u64) {
  var rng = random.new(seed)
  var shop = random_shop(edit rng)
  pack = Part { product: 0, quantity: 3 + rng.below(5), list_price: 0 }
  shop.recipes = [Recipe { parts: [pack], has_prices: false }]
  shop.depots = List.filled_by(7, _ => Depot {
    region: rng.below(region_count),
    shelves: [1 + rng.below(4), 0, 0],
  })

  shop.stock_rows = random_stock_rows(edit rng, shop.depots.size, stocked)
  sale = random_sale(edit rng, stocked, shop.columns)
  lines = sale.lines.map(line => Line { ..line, product: stocked })
  shop.sales = [Sale { ..sale, lines, flaw: none }]

  policy = Policy { partial: 0 }
  var left = shop.depots.map(depot => depot.shelves)
  _ = check_order(shop, 0, run(shop.inputs(), policy).files, edit left, policy)
}

// Runs the shop's export, and then each waiting file in turn, with a delivery before each. Gives
// `check` the shop with that run's stock, and the run's policy and files.
fn run_for_days(edit rng: Rng, edit shop: Shop, check: fn(edit Shop, Policy, Map<Text, Text>)) {
  var inputs = shop.inputs()
  for _ in 0..4 {
    policy = random_policy(edit rng)
    files = run(inputs, policy).files
    check(edit shop, policy, files)
    for edit depot in shop.depots {
      for edit count in depot.shelves { count = rng.below(3) * rng.below(3) }
    }

    inputs.orders = files["waiting.csv"]
    inputs.stock = shop.stock_table(shop.depots.map(depot => depot.shelves), count => "{count}")
  }
}

test "the files keep every rule when orders ship in parts, run after run" (seed: u64) {
  var rng = random.new(seed)
  var start = random_shop(edit rng)
  run_for_days(edit rng, edit start, (edit shop, policy, files) => {
    var left = shop.depots.map(depot => depot.shelves)
    shop.sales = indexes(shop.sales.size).map(id => check_order(shop, id, files, edit left, policy))
    expect files.get("stock-left.csv") == shop.stock_table(left, count => "{count}")
  })
}

// This knows nothing of which units should ship, or how the charges should be shared.
test "however many runs an order takes, it adds back, and no bundle is incomplete" (seed: u64) {
  var rng = random.new(seed)
  var start = random_shop(edit rng)
  _ = start.columns.push_unique("note")  // It says which line a waiting row is.
  var headers = start.sales.map(_ => List<Record>())
  var shipped = start.sales.map(sale => sale.lines.map(_ => 0))
  run_for_days(edit rng, edit start, (edit shop, _, files) => {
    for id, sale in shop.sales {
      if sale.flaw is not none { continue }
      details = rows_sent(shop, id, "detail", files)
      waiting = rows_for(id, files["waiting.csv"])
      for index, line in sale.lines {
        own = details.filter(row => row["line"] == "{index + 1}")
        set = lots_of(shop, Line { ..line, quantity: 1 }).map(lot => lot.units)
        sets = sum_of(own, "quantity") / set.sum()
        for product, units in set {
          expect sum_of(own.filter(row => row["sku"] == "P{product}"), "quantity") == sets * units
        }

        shipped[id][index] += sets
        left = waiting.filter(row => row["note"] == "note {id}.{index}")
        expect shipped[id][index] + sum_of(left, "quantity") == line.quantity
      }

      headers[id].append(rows_sent(shop, id, "header", files))
      unpaid = waiting.sum(row => number(row["quantity"]) * number(row["unit_price"]))
      expect sum_of(headers[id], "subtotal") + unpaid == sale.subtotal()
      expect charge_columns.map(column => {
        sum_of(headers[id] + waiting.filter(row => row[column] != ""), column)
      }) == [sale.discount, sale.tax, sale.shipping]
    }
  })
}

// Returns what each of an order's parcels, and any back order, would cost with no shipping.
fn costs_before_shipping(shop: Shop, id: Int, files: Map<Text, Text>) -> List<(Text, Int)> {
  headers = rows_sent(shop, id, "header", files)
  var costs = headers.map(row => (row["parcel"], number(row["total"]) - number(row["shipping"])))
  waiting = rows_for(id, files["waiting.csv"])
  if not headers.is_empty() and waiting.first() is some(first) {
    goods = waiting.sum(row => number(row["quantity"]) * number(row["unit_price"]))
    costs.push(("back order", goods + number(first["tax"]) - number(first["discount"])))
  }

  costs
}

// This knows nothing of how the charges are shared. It compares two runs.
test "--shipping-once changes only shipping and total, unless a cost would be negative" (
  seed: u64,
) {
  var rng = random.new(seed)
  shop = random_shop(edit rng)
  partial = random_percent(edit rng)
  usual = run(shop.inputs(), Policy { partial })
  with_option = run(shop.inputs(), Policy { partial, shipping_once: true })
  expect with_option.summary == usual.summary
  (shared, once) = (usual.files, with_option.files)
  expect once.keys() == shared.keys()
  for name, text in shared {
    if not name.ends_with("header.csv") and name != "waiting.csv" {
      expect once[name] == text
      continue
    }

    expect order_ids_in(once[name]) == order_ids_in(text)
    expect once[name].lines()[0] == text.lines()[0]
    for id, sale in shop.sales {
      costs = costs_before_shipping(shop, id, shared)
      is_clash = costs.any(((parcel, cents)) => parcel != "1" and cents < 0)
      var expected = rows_for(id, text)
      rows = rows_for(id, once[name])
      expect rows.size == expected.size
      for at, edit row in expected {
        if costs.is_empty() or at > 0 { continue }
        shipping = if row.get("parcel") is some("1") { sale.shipping } else { 0 }
        discount = number(if is_clash { rows[at]["discount"] } else { row["discount"] })
        if row.get("total") is some(total) and total != "" {
          extra = shipping - number(row["shipping"]) - discount + number(row["discount"])
          row["total"] = dollars(number(total) + extra)
        }

        row["shipping"] = dollars(shipping)
        row["discount"] = dollars(discount)
      }

      expect rows == expected
    }
  }
}

test "two runs, the second with the stock that's left, give the same parcels as one" (seed: u64) {
  var rng = random.new(seed)
  for partial in [none, none, none, some(Percent(0)), random_percent(edit rng)] {
    policy = Policy { partial, shipping_once: rng.below(3) == 0 }
    shop = random_shop(edit rng)
    is_first = shop.sales.map(_ => rng.below(2) == 0)
    names = "{shop.columns.join(",")}\n"
    first_rows = shop.export_rows(id => is_first[id])
    second_rows = shop.export_rows(id => not is_first[id])

    var inputs = shop.inputs()
    inputs.orders = names + first_rows + second_rows
    together = run(inputs, policy).files
    inputs.orders = names + first_rows
    first = run(inputs, policy).files
    inputs.orders = names + second_rows
    inputs.stock = first.get("stock-left.csv") else panic("the first run left no stock table")
    second = run(inputs, policy).files

    expect second.keys() == together.keys()
    expect second["stock-left.csv"] == together["stock-left.csv"]
    for name, text in together {
      if name.starts_with("W") {
        expect text.lines() == first[name].lines() + second[name].lines()[1..]
      }
    }
  }
}

// The second export has the first's columns, the same in another order, or its own.
test "any two exports that are joined are refused where the second starts" (seed: u64) {
  var rng = random.new(seed)
  first = random_shop(edit rng)
  var second = random_shop(edit rng), inputs = first.inputs()
  if rng.below(3) > 0 { second.columns = first.columns }
  if rng.below(2) > 0 { rng.shuffle(edit second.columns) }

  line = inputs.orders.count("\n") + 1
  inputs.orders += respelled(edit rng, second.columns) + second.export_rows(_ => true)
  expect run(inputs) fails Mistake { line, message: "this row repeats the column names" }
}

test "any text in a stock table's other columns is kept" (heading: Text, cell: Text) {
  rows: List<List<Text>> = [
    [each("", "\u{feff}") + heading + "?", "warehouse", "region", "sku", "quantity"],
    [cell, "W", "R", "P", "1"],
  ]

  var writer = csv.Writer.for_programs(',')
  for row in rows { writer.write_row(row) }
  files = run(Inputs { orders: usual_columns, stock: "\u{feff}{writer.take_text()}" }).files
  expect files.get("stock-left.csv") is some(left) and csv.rows(left, ',') == rows
}

test "the random shops reach the cases that the checks are for" {
  var rng = random.new(1), seen = Set<Text>()
  for _ in 0..300 {
    shop = random_shop(edit rng)
    files = run(shop.inputs()).files
    for id, sale in shop.sales {
      if indexes(shop.depots.size).count(at => rows_for(id, files["W{at}-header.csv"]).size > 0)
          < 2 {
        continue
      }

      if sale.subtotal() == 0 and sale.shipping > 0 { seen.add("free goods") }
      if sale.subtotal() < sale.discount and sale.total() > 0 { seen.add("discount off fees") }
      if shop.distances.is_empty() { seen.add("no distances") }
      if shop.columns.has("total") and not sale.left_blank.has("total") { seen.add("total") }
      if shop.columns.has("ship_flat") { seen.add("extra address") }
      for line in sale.lines.filter(line => line.product >= stocked) {
        parts = shop.recipes[line.product - stocked].parts
        if parts.any(part => part.product >= stocked) { seen.add("bundle in a bundle") }
      }
    }
  }

  // Each of these is an order that was divided among parcels.
  expect seen.keys().sorted() == [
    "bundle in a bundle", "discount off fees", "extra address", "free goods", "no distances",
    "total",
  ]
}

test "the random shops reach the kinds of back order that the checks are for" {
  var rng = random.new(1), seen = Set<Text>()
  for _ in 0..100 {
    var start = random_shop(edit rng)
    run_for_days(edit rng, edit start, (edit shop, policy, files) => {
      var left = shop.depots.map(depot => depot.shelves)
      for id in 0..shop.sales.size {
        sale = copy shop.sales[id]
        rest = check_order(shop, id, files, edit left, policy)
        shop.sales[id] = rest
        if rest == sale { continue }
        if rest.open_lines().is_empty() {
          if sale.is_back_order and policy.partial is none {
            seen.add("finished without --partial")
          }

          continue
        }

        if sale.is_back_order { seen.add("divided again") }
        if rest.open_lines()[0] > sale.open_lines()[0] { seen.add("new first row") }
        if rows_sent(shop, id, "header", files).size > 1 { seen.add("several parcels") }
        if sale.subtotal() == 0 and sale.shipping > 0 { seen.add("free goods") }
        if sale.subtotal() < sale.discount and sale.total() > 0 { seen.add("discount off fees") }
        if policy.shipping_once and sale.shipping > 0 {
          seen.add(
            if sale.is_back_order { "shipping once, after sharing" } else { "shipping once" }
          )
          if sale.discount > sale.subtotal() + sale.tax and rest.subtotal() > 0 {
            seen.add("shipping once, with a discount off it")
          }
        }

        for index, line in rest.lines {
          if line.product >= stocked and 0 < line.quantity < sale.lines[index].quantity {
            seen.add("some of a row's sets")
          }
        }
      }
    })
  }

  expect seen.keys().sorted() == [
    "discount off fees",
    "divided again",
    "finished without --partial",
    "free goods",
    "new first row",
    "several parcels",
    "shipping once",
    "shipping once, after sharing",
    "shipping once, with a discount off it",
    "some of a row's sets",
  ]
}

table Damage | text: Str {
  removed    | ""
  comma      | ","
  quote      | "\""
  line_break | "\n"
  minus      | "-"
  zero       | "0"
  four       | "4"
  huge       | "9223372036854775807"
  most_money | "92233720368547758"
  accent     | "é"
}

// Puts the damage in place of one character.
fn Damage.apply(self, edit rng: Rng, edit input: Text) {
  before = input.first_bytes(rng.below(input.size))
  after = input.last_bytes(input.size - before.size - 1)
  input = "{before}{@text}{after}"
}

test "damaged input is refused or split, and never crashes" (seed: u64, damages: List<Damage>) {
  var rng = random.new(seed)
  var inputs = random_shop(edit rng).inputs()
  for damage in damages.first_items(3) {
    match rng.below(4) {
      0 => damage.apply(edit rng, edit inputs.orders)
      1 => damage.apply(edit rng, edit inputs.stock)
      2 => if edit inputs.distances is some(text) { damage.apply(edit rng, edit text) }
      else => if edit inputs.bundles is some(text) { damage.apply(edit rng, edit text) }
    }
  }

  _ = run(inputs) catch _mistake { return }
  _ = run(inputs, Policy { partial: 0 })
  _ = run(inputs, Policy { partial: 0, shipping_once: true })
}
