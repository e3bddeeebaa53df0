import ./helpers { warehouses_of }
import ./sheet { Mistake }

test "a warehouse's rows needn't be together" {
  warehouses = warehouses_of(["Reno,west,MUG,3", "Newark,east,MUG,0", "Reno,West,TEA,5"])
  expect warehouses.map(each => each.name) == ["Reno", "Newark"]
  expect ["MUG", "TEA", "POT"].map(sku => warehouses[0].on_hand(sku)) == [3, 5, 0]
}

table BadRow | row: Str           | message: Str {
  repeated   | "Reno,west,MUG,4"  | "MUG is listed twice for Reno"
  moved      | "Reno,east,TEA,4"  | "Reno is in two regions"
  respelled  | "RENO,west,TEA,4"  | "RENO is also spelled Reno"
  negative   | "Reno,west,TEA,-1" | "quantity is -1 but has to be a whole number of 0 or more"
  path       | "a/b,west,TEA,4"   | "a/b can't be part of a file's name"
  hidden     | "..,west,TEA,4"    | ".. can't be part of a file's name"
  no_region  | "Ely,,TEA,4"       | "region is blank"
}

test "a table that's unclear about the stock is refused" {
  bad = each(BadRow.all)
  expect warehouses_of(["Reno,west,MUG,3", bad.row]) fails Mistake { line: 3, message: bad.message }
}

test "picking takes what's there, and no more than is wanted" {
  var warehouses = warehouses_of(["Reno,west,MUG,3"])
  expect warehouses[0].pick("MUG", 2) == 2
  expect warehouses[0].pick("TEA", 1) == 0
  expect warehouses[0].pick("MUG", 3) == 1
  expect warehouses[0].on_hand("MUG") == 0
}
