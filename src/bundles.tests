import ./helpers { item }
import ./money { Money }

fn bundles_of(rows: [Str]) -> Bundles {
  Bundles.of(Sheet.parse("bundle,sku,quantity,list_price\n" + rows.join("\n")))
}

fn Bundles.show(self, sku: Str, quantity: Quantity, amount: Money) -> Text {
  parts = @break_up([item(sku, quantity, amount, line: 7)])
  expect parts.all(part => part.line == 7 and part.ordered_sku == sku)
  parts.map(part => "{part.quantity} {part.sku} {part.amount}").join(", ")
}

test "a bundle's price is shared by the list prices of its parts" {
  bundles = bundles_of(["SET,POT,1,20.00", "SET,MUG,2,5.00", "SET,CARD,1,0"])
  expect bundles.show("SET", 2, 50.00) == "2 POT 33.33, 4 MUG 16.67, 2 CARD 0.00"
  expect bundles.show("MUG", 2, 9.00) == "2 MUG 9.00"
}

test "with no list prices, it's shared by units" {
  price = each("", "0")
  bundles = bundles_of(["SET,POT,1,{price}", "SET,MUG,2,{price}"])
  expect bundles.show("SET", 1, 10.00) == "1 POT 3.33, 2 MUG 6.67"
}

test "a bundle may hold bundles" {
  bundles = bundles_of(["GIFT,SET,2,15", "GIFT,MUG,1,10", "SET,POT,1,", "SET,MUG,2,"])
  expect bundles.show("GIFT", 3, 120.00) == "15 MUG 90.00, 6 POT 30.00"
}

test "bundles that share bundles are opened once each" {
  var rows = List<Text>()
  for depth in 0..60 {
    for (outer, inner) in [("A", "A"), ("A", "B"), ("B", "A"), ("B", "B")] {
      rows.push("{outer}{depth},{inner}{depth + 1},1,")
    }
  }

  bundles = bundles_of(rows.map(row => row[..]))
  expect bundles.show("A0", 1, 1.00) == "{1 << 59} A60 0.50, {1 << 59} B60 0.50"
  expect bundles.show("A0", 16, 1.00) fails TooMany {}
}

test "too many parts to count is a failure, and not a crash" {
  expect bundles_of(["SET,MUG,2,"]).show("SET", Int.max_value(), 0) fails TooMany {}
}

test "the heaviest weights don't overflow" {
  most = "92233720368547758.07"
  bundles = bundles_of(["SET,A,1,{most}", "SET,B,1,{most}", "SET,C,1,{most}"])
  expect bundles.show("SET", 1, 9.00) == "1 A 3.00, 1 B 3.00, 1 C 3.00"
  expect bundles_of(["SET,A,2,{most}"]) fails Mistake { line: 2, .. }
}

test "a table that's unclear about a bundle is refused" {
  expect bundles_of(["A,A,1,"]) fails Mistake { line: 2, message: "A contains itself" }
  expect bundles_of(["A,B,1,", "B,C,1,", "C,B,1,"]) fails Mistake {
    line: 3,
    message: "B contains itself",
  }

  expect bundles_of(["A,B,1,", "A,B,2,"]) fails Mistake {
    line: 3,
    message: "B is listed twice in one bundle",
  }

  expect bundles_of(["A,B,1,5", "A,C,1,"]) fails Mistake { line: 3, message: "list_price is blank" }
  expect bundles_of(["A,B,0,"]) fails Mistake { line: 2, .. }
}

test "a bundle's second spelling is refused on its own line" {
  code = each("thé", "Thé", "THE\u{301}")
  rows: List<Text> = ["THÉ,POT,1,", "BOX,MUG,1,", " THÉ ,TEA,1,", " {code},MUG,2,", "{code},CUP,1,"]
  expect bundles_of(rows.map(row => row[..])) fails Mistake {
    line: 5,
    message: "{code} is also spelled THÉ",
  }
}

test "otherwise, case and accents still matter in codes" {
  bundles = bundles_of(["THE,the,1,", "THE,MUG,1,", "THE,mug,1,", "THÉ,POT,1,"])
  expect bundles.show("THE", 1, 3.00) == "1 the 1.00, 1 MUG 1.00, 1 mug 1.00"
  expect bundles.show("The", 1, 3.00) == "1 The 3.00"
}
