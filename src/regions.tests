import ./sheet { Mistake }

fn distances_of(rows: Str) -> Distances {
  Distances.of(Sheet.parse("ship_region,warehouse_region,distance\n{rows}"))
}

fn Distances.of_names(self, order: Str, warehouse: Str) -> Distance {
  @between(Region.named(order), Region.named(warehouse))
}

test "with no table, only an order's own region is near" {
  expect Distances.unknown().of_names("East", "east") == 0
  expect Distances.unknown().of_names("east", "west") == 1
}

test "a pair that isn't listed is the farthest" {
  distances = distances_of("TX,west,1500\nTX,east,1400\nwest,west,200\n")
  expect distances.of_names("tx", "East") == 1400
  expect distances.of_names("TX", "north") == 1501
  expect distances.of_names("east", "TX") == 1501
  expect distances.of_names("east", "east") == 0
  expect distances.of_names("west", "west") == 200
}

test "a pair has one distance, which isn't negative" {
  expect distances_of("TX,west,1\ntx,WEST,2\n") fails Mistake {
    line: 3,
    message: "WEST to tx is listed twice",
  }

  expect distances_of("TX,west,-1\n") fails Mistake { line: 2, .. }
}
