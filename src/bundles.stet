// The bundle table, and breaking a bundle up into the things that warehouses stock.
import graph { Graph }
import ./money
import ./orders { Item, Quantity, cents_in }
import ./sheet { Column, Mistake, Row, Sheet }

// A part's weight sets its share of the bundle's price.
data Part { sku: Text, quantity: Quantity, weight: Int }

// A bundle's rank is higher than that of any bundle inside it.
data Bundle { parts: List<Part>, rank: Int }

pub type Bundles { by_sku: Map<Text, Bundle> = Map() }

pub fn Bundles.empty() -> Bundles { Bundles {} }

pub fn Bundles.of(sheet: Sheet) -> Bundles {
  bundle_column = sheet.column("bundle")
  sku_column = sheet.column("sku")
  quantity_column = sheet.column("quantity")
  price_column = sheet.optional_column("list_price")

  groups = sheet.rows.group_by(row => row.required(bundle_column))
  skus = groups.keys()
  parts = skus.map(sku => read_parts(groups[sku], sku_column, quantity_column, price_column))
  innermost_first = nesting(skus, parts).reverse_toposort() catch cycle {
    sku = skus[cycle.nodes[0]]
    fail groups[sku][0].mistake("{sku} contains itself")
  }

  var by_sku = Map<Text, Bundle>()
  for rank, index in innermost_first { by_sku[skus[index]] = Bundle { parts: parts[index], rank } }
  Bundles { by_sku }
}

// Parts are weighed by their list prices. If there are none, or all are 0, each unit weighs the
// same.
fn read_parts(rows: [Row], sku: Column, quantity: Column, list_price: Column?) -> List<Part> {
  var parts = List<Part>(), seen = Set<Text>()
  for row in rows {
    part = Part {
      sku: row.required(sku),
      quantity: row.whole_number(quantity, least: 1),
      weight: 0,
    }

    if not seen.add(part.sku) { fail row.mistake("{part.sku} is listed twice in one bundle") }
    parts.push(part)
  }

  if list_price is some(column) and rows.any(row => not row.is_blank(column)) {
    for index, row in rows {
      value = money.times(row.amount(column), parts[index].quantity)
        else fail row.mistake("{column.name} is too large for this quantity")
      parts[index].weight = value.units
    }
  }

  if parts.all(part => part.weight == 0) {
    for edit part in parts { part.weight = part.quantity }
  }

  parts
}

// Has an edge from each bundle to each bundle that's one of its parts.
fn nesting(skus: [Text], parts: [List<Part>]) -> Graph {
  var indexes = Map<Text, Int>()
  for index, sku in skus { indexes[sku] = index }
  Graph.of_lists(parts.map(each => each.filter_map(part => indexes.get(part.sku))))
}

// An order for so many bundles that their parts can't be counted.
pub data TooMany { sku: Text }

// Replaces each bundle by its parts, and those that are bundles by theirs.
pub fn Bundles.break_up(self, items: [Item]) -> List<Item> {
  claim if succeeds { cents_in(result) == cents_in(items) }

  var loose = List<Item>()
  for item in items { loose.append(@parts_of(item)) }
  loose
}

// Opening the outermost bundle first opens each just once, however many others it's inside.
fn Bundles.parts_of(self, item: Item) -> List<Item> {
  claim if succeeds { cents_in(result) == item.amount.units }

  var parts: List<Item> = [item]
  while parts.find_max_by(part => @by_sku.get(part.sku)?.rank else -1) is some(outermost) {
    invariant cents_in(parts) == item.amount.units

    bundle = @by_sku.get(parts[outermost].sku) else break
    whole = parts.remove(outermost)
    amounts = money.share(whole.amount, bundle.parts.map(part => part.weight))
    for index, part in bundle.parts {
      invariant cents_in(parts) + amounts[index..].sum(each => each.units) == item.amount.units

      quantity = whole.quantity.checked_mul(part.quantity) else fail TooMany { sku: part.sku }
      add(edit parts, Item { ..whole, sku: part.sku, quantity, amount: amounts[index] })
    }
  }

  parts
}

fn add(edit items: List<Item>, take item: Item) {
  claim if succeeds {
    cents_in(items) == cents_in(old items) + (old item).amount.units
  }

  if items.find_where(each => each.sku == item.sku) is some(index) {
    edit same = items[index]
    same.quantity = same.quantity.checked_add(item.quantity) else fail TooMany { sku: item.sku }
    same.amount += item.amount
  } else {
    items.push(item)
  }
}
