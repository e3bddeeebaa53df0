import ./helpers { Inputs, mugs_and_tea, stock_table, usual_columns }

// Each order is an id, a region and its items, such as "MUG,2". Returns a line for each order.
fn outcomes_of(stock_rows: [Str], wanted: [(Str, Str, List<Text>)]) -> List<Text> {
  var text = "{usual_columns}\n"
  for (id, region, items) in wanted {
    for index, item in items {
      heading = if index == 0 { "Ann,1 Elm St,Ely,{region}" } else { ",,," }
      text.add("{id},{item},0,{heading},,,\n")
    }
  }

  tables = Inputs { orders: text, stock: stock_table(stock_rows), bundles: mugs_and_tea }.tables()
  split(Export.parse(text), tables, Policy {}).outcomes.map(outcome => match outcome {
    :waits(waiting) => waiting.reason
    :ships(_, shipment, _) => shipment.parcels
      .map(parcel => {
        items = parcel.items.map(item => "{item.quantity} {item.sku}").join(" ")
        "{tables.warehouses[parcel.warehouse].name}: {items}"
      })
      .join(", ")
  })
}

test "orders use the near warehouse until it runs out" {
  expect outcomes_of(
    ["W,west,MUG,2", "E,east,MUG,3"],
    [("1", "east", ["MUG,2"]), ("2", "east", ["MUG,2"]), ("3", "west", ["MUG,1"])],
  ) == ["E: 2 MUG", "W: 2 MUG", "E: 1 MUG"]
}

test "a bundle's parts may come from different warehouses" {
  expect outcomes_of(["W,west,TEA,1", "E,east,MUG,2"], [("1", "east", ["SET,1"])])
    == ["E: 2 MUG, W: 1 TEA"]
}

test "a product counts once, however many rows and bundles want it" {
  expect outcomes_of(["E,east,MUG,3", "E,east,TEA,1"], [("1", "east", ["MUG,1", "SET,1", "MUG,1"])])
    == ["short of MUG (needs 4 with 3 left)"]
}

test "an order that waits reserves nothing" {
  expect outcomes_of(
    ["E,east,MUG,2"],
    [("1", "east", ["MUG,2", "TEA,1", "POT,2"]), ("2", "", ["MUG,2"]), ("3", "east", ["MUG,2"])],
  )
    == [
      "short of TEA (needs 1 with 0 left); POT (needs 2 with 0 left)",
      "line 5: ship_region is blank",
      "E: 2 MUG",
    ]
}

test "stock that's listed under a bundle's own code isn't used" {
  expect outcomes_of(["E,east,SET,5", "E,east,MUG,2"], [("1", "east", ["SET,1"])])
    == ["short of TEA (needs 1 with 0 left)"]
}

test "an order with too many units waits, and the next goes on" {
  most = Int.max_value()
  expect outcomes_of(
    ["E,east,MUG,{most}", "E,east,TEA,{most}"],
    [
      ("1", "east", ["MUG,{most}", "TEA,1"]),
      ("2", "east", ["SET,{most}"]),
      ("3", "east", ["MUG,{most}"]),
    ],
  ) == [too_many, too_many, "E: {most} MUG"]
}
