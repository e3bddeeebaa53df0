// The bundle table, and breaking a bundle up into the things that warehouses stock.
import graph { Graph }
import unicode
import ./columns { Columns }
import ./items { Item, Quantity, are_needs_of, cents_in, needs_of, units_of }
import ./money
import ./sheet { Column, Mistake, Row, Sheet, group_rows }

// A part's weight sets its share of the bundle's price.
data Part { sku: Text, quantity: Quantity, weight: Int }

data Bundle { parts: List<Part>, rank: Size } where not parts.is_empty()

// A bundle's rank is higher than that of anything inside it, so none contains itself.
pub type Bundles { by_sku: Map<Text, Bundle> = Map() }
  where every _, bundle in by_sku {
    every part in bundle.parts { rank_in(by_sku, part.sku) < bundle.rank }
  }

fn rank_in(by_sku: Map<Text, Bundle>, sku: Str) -> Int { by_sku.get(sku)?.rank else -1 }

pub spec fn Bundles.is_bundle(self, sku: Str) -> Bool { @by_sku.has(sku) }

// How many units of a product one `sku` comes to, once every bundle in it is opened.
pub spec fn Bundles.units_in_one(self, sku: Str, product: Text) -> Int {
  decreases (rank_in(@by_sku, sku) + 1, 0)

  bundle = @by_sku.get(sku) else return if sku == product { 1 } else { 0 }
  @units_in_parts(bundle.parts, bundle.rank, product)
}

// `rank` is only here to show that the recursion ends.
spec fn Bundles.units_in_parts(self, parts: [Part], rank: Int, product: Text) -> Int {
  require rank >= 0, every part in parts { rank_in(@by_sku, part.sku) < rank }
  decreases (rank, parts.size)

  last = parts.last() else return 0
  @units_in_parts(parts[..parts.size - 1], rank, product)
    + last.quantity * @units_in_one(last.sku, product)
}

pub spec fn Bundles.units_in(self, items: [Item], product: Text) -> Int {
  items.sum(item => item.quantity * @units_in_one(item.sku, product))
}

// How many units of a product an order's rows ask for, with each bundle counted as its parts.
pub spec fn units_ordered(rows: [Row], columns: Columns, bundles: Bundles, sku: Text) -> Int {
  rows.sum(row => columns.quantity_in(row) * bundles.units_in_one(columns.sku_in(row), sku))
}

// How many units one `sku` comes to, of all products together.
pub spec fn Bundles.size_of(self, sku: Str) -> Int {
  claim result >= 1
  decreases (rank_in(@by_sku, sku) + 1, 0)

  bundle = @by_sku.get(sku) else return 1
  @size_of_parts(bundle.parts, bundle.rank)
}

spec fn Bundles.size_of_parts(self, parts: [Part], rank: Int) -> Int {
  require rank >= 0, every part in parts { rank_in(@by_sku, part.sku) < rank }
  claim result >= parts.size
  decreases (rank, parts.size)

  last = parts.last() else return 0
  @size_of_parts(parts[..parts.size - 1], rank) + last.quantity * @size_of(last.sku)
}

pub spec fn Bundles.size_of_all(self, items: [Item]) -> Int {
  items.sum(item => item.quantity * @size_of(item.sku))
}

pub fn Bundles.empty() -> Bundles { Bundles {} }

spec fn are_parts_of(parts: [Part], rows: [Row], sku: Column, quantity: Column) -> Bool {
  parts.size == rows.size and every i, part in parts {
    part.sku == rows[i].text_in(sku) and rows[i].number_in(quantity) == part.quantity
  }
}

pub fn Bundles.of(sheet: Sheet) -> Bundles {
  // A bundle has a part for each of its rows, with that row's product and quantity.
  claim if succeeds {
    every sku, bundle in result.by_sku {
      rows = sheet.rows.filter(row => row.text_in(sheet.named("bundle")) == sku)
      are_parts_of(bundle.parts, rows, sheet.named("sku"), sheet.named("quantity"))
    }
  }

  claim if succeeds {
    every row in sheet.rows { result.is_bundle(row.text_in(sheet.named("bundle"))) }
  }

  // No row is left out of its bundle for being in another case.
  claim if succeeds {
    every sku, _ in result.by_sku {
      every row in sheet.rows {
        code = row.text_in(sheet.named("bundle"))
        if unicode.name_key(code) == unicode.name_key(sku) { code == sku }
      }
    }
  }

  bundle_column = sheet.column("bundle")
  sku_column = sheet.column("sku")
  quantity_column = sheet.column("quantity")
  price_column = sheet.optional_column("list_price")

  groups = group_rows(sheet.rows, bundle_column)
  refuse_second_spelling(sheet.rows, bundle_column)
  skus = groups.keys()
  parts = skus.map(sku => read_parts(groups[sku], sku_column, quantity_column, price_column))

  innermost_first = nesting(skus, parts).reverse_toposort() catch cycle {
    sku = skus[cycle.nodes[0]]
    fail groups[sku][0].mistake("{sku} contains itself")
  }

  var by_sku = Map<Text, Bundle>()
  for rank, index in innermost_first {
    invariant every done in 0..rank { by_sku.has(skus[innermost_first[done]]) }

    by_sku[skus[index]] = Bundle { parts: parts[index], rank }
  }

  prove every i in 0..skus.size { by_sku.has(skus[i]) }
  Bundles { by_sku }
}

// Codes that differ only in case are surely meant as one bundle, and each would lack some parts.
fn refuse_second_spelling(rows: [Row], column: Column) {
  var spellings = Map<Text, Text>()
  for at, row in rows {
    invariant every earlier in rows[..at] {
      spellings.get(unicode.name_key(earlier.text_in(column))) == earlier.text_in(column)
    }

    code = row.cell(column)
    first = spellings.get_or_insert(unicode.name_key(code), code)
    if first != code { fail row.mistake("{code} is also spelled {first}") }
  }
}

// Parts are weighed by their list prices. If there are none, or all are 0, each unit weighs the
// same.
fn read_parts(rows: [Row], sku: Column, quantity: Column, list_price: Column?) -> List<Part> {
  claim if succeeds { are_parts_of(result, rows, sku, quantity) }

  var parts = List<Part>(), seen = Set<Text>()
  for at, row in rows {
    invariant are_parts_of(parts, rows[..at], sku, quantity)

    part = Part {
      sku: row.required(sku),
      quantity: row.whole_number(quantity, least: 1),
      weight: 0,
    }

    if not seen.add(part.sku) { fail row.mistake("{part.sku} is listed twice in one bundle") }
    parts.push(part)
  }

  if list_price is some(column) and rows.any(row => not row.is_blank(column)) {
    for index, row in rows {
      value = money.times(row.amount(column), parts[index].quantity)
        else fail row.mistake("{column.name} is too large for this quantity")
      parts[index].weight = value.units
    }
  }

  if parts.all(part => part.weight == 0) {
    for edit part in parts { part.weight = part.quantity }
  }

  parts
}

// Has an edge from each bundle to each bundle that's one of its parts.
fn nesting(skus: [Text], parts: [List<Part>]) -> Graph {
  claim result.node_count == parts.size

  var indexes = Map<Text, Int>()
  for index, sku in skus { indexes[sku] = index }
  Graph.of_lists(parts.map(each => each.filter_map(part => indexes.get(part.sku))))
}

// An order for so many bundles that their parts can't be counted.
pub data TooMany {}

// Items with their bundles broken up, and how many units of each product they come to.
pub type Contents { pub readonly items: List<Item>, pub readonly needs: Map<Text, Int> }
  claim are_needs_of(@needs, @items)

// Returns none if the items have too many units to count.
pub fn Bundles.contents_of(self, items: [Item]) -> Contents? {
  claim (result is none) == (@size_of_all(items) > Int.max_value())
  claim if result is some(contents) {
    contents.items.is_empty() == items.is_empty()
      and cents_in(contents.items) == cents_in(items)
      and every sku: Text { units_of(contents.items, sku) == @units_in(items, sku) }
  }

  loose = @break_up(items) catch _ { return none }
  needs = try needs_of(loose)
  Contents { items: loose, needs }
}

// Replaces each bundle by its parts, and those that are bundles by theirs.
fn Bundles.break_up(self, items: [Item]) -> List<Item> {
  claim if succeeds {
    cents_in(result) == cents_in(items) and result.size >= items.size
  }

  claim if succeeds {
    every product: Text { units_of(result, product) == @units_in(items, product) }
  }

  // An item that isn't a bundle is left as it is, and can't be the cause of a failure.
  claim if succeeds {
    every item in items { @is_bundle(item.sku) or result.has(item) }
  }

  claim if fails {
    any item in items { @is_bundle(item.sku) }
  }

  claim if succeeds { result.sum(item => item.quantity) == @size_of_all(items) }
  claim if fails { @size_of_all(items) > Int.max_value() }

  var loose = List<Item>()
  for item in items { loose.append(@parts_of(item)) }
  loose
}

// Opening the outermost bundle first opens each just once, however many others it's inside.
fn Bundles.parts_of(self, item: Item) -> List<Item> {
  claim if succeeds {
    cents_in(result) == item.amount.units and not result.is_empty()
  }

  claim if succeeds {
    every product: Text {
      units_of(result, product) == item.quantity * @units_in_one(item.sku, product)
    }
  }

  claim if not @is_bundle(item.sku) { succeeds and result == [item] }

  spec size = item.quantity * @size_of(item.sku)
  claim if succeeds { result.sum(part => part.quantity) == size } else { size > Int.max_value() }

  var parts: List<Item> = [item]
  while parts.find_max_by(part => rank_in(@by_sku, part.sku)) is some(outermost) {
    invariant cents_in(parts) == item.amount.units and not parts.is_empty()
    invariant @is_bundle(item.sku) or parts == [item]
    invariant @size_of_all(parts) == size
    invariant every product: Text {
      @units_in(parts, product) == item.quantity * @units_in_one(item.sku, product)
    }

    bundle = @by_sku.get(parts[outermost].sku) else break
    whole = parts.remove(outermost)
    amounts = money.share(whole.amount, bundle.parts.map(part => part.weight))
    spec others = parts
    for index, part in bundle.parts {
      invariant every product: Text {
        @units_in(parts, product)
          == @units_in(others, product)
            + whole.quantity * @units_in_parts(bundle.parts[..index], bundle.rank, product)
      }

      invariant @size_of_all(parts)
        == @size_of_all(others)
          + whole.quantity * @size_of_parts(bundle.parts[..index], bundle.rank)
      invariant index == 0 or not parts.is_empty()
      invariant cents_in(parts) + amounts[index..].sum(each => each.units) == item.amount.units

      proof first_parts_are_fewer(self, bundle.parts, bundle.rank, index, whole.quantity)
      quantity = whole.quantity.checked_mul(part.quantity) else fail TooMany {}
      add(edit parts, Item { ..whole, sku: part.sku, quantity, amount: amounts[index] })
    }
  }

  prove every part in parts { not @is_bundle(part.sku) }
  parts
}

// The parts up to any one come to no more than all of them, so a count that overflows on the way
// means that the whole has too many units.
proof fn first_parts_are_fewer(bundles: Bundles, parts: [Part], rank: Int, at: Int, copies: Int) {
  require rank >= 0, every part in parts { rank_in(bundles.by_sku, part.sku) < rank }
  require 0 <= at < parts.size, copies >= 1
  claim copies * bundles.size_of_parts(parts[..at], rank)
      + copies * parts[at].quantity * bundles.size_of(parts[at].sku)
    <= copies * bundles.size_of_parts(parts, rank)

  if at < parts.size - 1 {
    first_parts_are_fewer(bundles, parts[..parts.size - 1], rank, at, copies)
  }
}

fn add(edit items: List<Item>, take item: Item) {
  // Merging two items loses no units, whatever bundles they're later opened by.
  claim if succeeds {
    every bundles: Bundles {
      every product: Text {
        bundles.units_in(items, product)
          == bundles.units_in(old items, product)
            + (old item).quantity * bundles.units_in_one((old item).sku, product)
      }
    }
  }

  claim every bundles: Bundles {
    size = bundles.size_of_all(old items) + (old item).quantity * bundles.size_of((old item).sku)
    if succeeds { bundles.size_of_all(items) == size } else { size > Int.max_value() }
  }

  claim if succeeds {
    cents_in(items) == cents_in(old items) + (old item).amount.units
  }

  if items.find_where(each => each.sku == item.sku) is some(index) {
    edit same = items[index]
    same.quantity = same.quantity.checked_add(item.quantity) else fail TooMany {}
    same.amount += item.amount
  } else {
    items.push(item)
  }
}
