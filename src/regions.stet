// How far a warehouse's region is from an order's.
import unicode
import ./sheet { Row, Sheet }

// Regions are typed by people, so their case doesn't matter.
pub type Region = distinct Text

// Turkish pairs İ with i and I with ı, where other languages pair I with i, so all four are one.
pub fn Region.named(name: Str) -> Region {
  key = unicode.name_key(name)
  if key.is_ascii() { return Region(key) }

  // With its accents taken apart, the key of İ is an i and a dot.
  Region(unicode.nfd(key).replace("ı", "i").replace("i\u{307}", "i"))
}

// This is wide enough that a sum of distances can't overflow.
pub type Distance = i128

pub type Distances { listed: Map<(Region, Region), Distance> = Map(), unlisted: Distance = 1 }
  claim @unlisted > 0 and every _, distance in @listed { 0 <= distance < @unlisted }

// With no table, an order's own region is near, and all the others are equally far.
pub fn Distances.unknown() -> Distances { Distances {} }

spec fn pair_in(sheet: Sheet, row: Row) -> (Region, Region) {
  order = Region.named(row.text_in(sheet.named("ship_region")))
  (order, Region.named(row.text_in(sheet.named("warehouse_region"))))
}

pub fn Distances.of(sheet: Sheet) -> Distances {
  // The pairs that are listed are the table's, each with its own row's distance.
  claim if succeeds {
    result.listed.size == sheet.rows.size and every row in sheet.rows {
      row.number_in(sheet.named("distance")) is some(distance)
        and result.listed.get(pair_in(sheet, row)) == distance
    }
  }

  order_column = sheet.column("ship_region")
  warehouse_column = sheet.column("warehouse_region")
  distance_column = sheet.column("distance")

  var distances = Distances {}
  for row in sheet.rows {
    (order, warehouse) = (row.required(order_column), row.required(warehouse_column))
    pair = (Region.named(order), Region.named(warehouse))
    if distances.listed.has(pair) { fail row.mistake("{warehouse} to {order} is listed twice") }

    distance: Distance = row.whole_number(distance_column, least: 0)
    distances.listed[pair] = distance
    distances.unlisted = max(distances.unlisted, distance + 1)
  }

  distances
}

// Two different regions that the table leaves out are farther apart than any that it lists.
pub fn Distances.between(self, order: Region, warehouse: Region) -> Distance {
  claim result >= 0
  claim match @listed.get((order, warehouse)) {
    some(distance) => result == distance
    none if order == warehouse => result == 0
    none => result > 0 and every _, distance in @listed { result > distance }
  }

  @listed.get((order, warehouse)) else if order == warehouse { 0 } else { @unlisted }
}
