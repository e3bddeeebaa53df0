import ./exports { Export }
import ./helpers { item, warehouses_of }
import ./money { Money }
import ./orders { read_order }
import ./sheet { Sheet }

// Returns how many units of each item can ship, given rows of stock such as "E,east,MUG,2".
fn sent_of(items: [Item], stock_rows: [Str]) -> List<Int> {
  recipes = "bundle,sku,quantity\nSET,MUG,2\nSET,POT,1\nGIFT,SET,1\nGIFT,MUG,1\n"
  portions = portions_of(items, Bundles.of(Sheet.parse(recipes)), warehouses_of(stock_rows))
  portions.map(portion => portion.sent)
}

test "each row takes what all the warehouses have, after the rows above it" {
  items = [item("MUG", 3), item("TEA", 1), item("MUG", 3), item("MUG", 1)]
  expect sent_of(items, ["E,east,MUG,2", "W,west,MUG,3"]) == [3, 0, 2, 0]
}

test "a bundle takes only complete sets, and leaves its odd parts for the rows below" {
  shelves: List<Str> = ["E,east,MUG,5", "W,west,POT,3", "W,west,SET,9"]
  expect sent_of([item("SET", 3), item("MUG", 2), item("POT", 2)], shelves) == [2, 1, 1]
  expect sent_of([item("MUG", 4), item("SET", 3)], shelves) == [4, 0]
}

test "a set counts a product each time that it's inside" {
  expect sent_of([item("GIFT", 3)], ["E,east,MUG,8", "E,east,POT,3"]) == [2]
}

test "the warehouses together may have more than can be counted" {
  most = Int.max_value()
  expect sent_of(
    [item("MUG", most - 1), item("TEA", 1)],
    ["E,east,MUG,{most}", "W,west,MUG,{most}"],
  ) == [most - 1, 0]
}

test "the part has only the rows that ship something, at their own unit prices" {
  expect part_of([
    Portion { item: item("MUG", 3, 0.99), sent: 2 },
    Portion { item: item("TEA", 1, 5.00), sent: 0 },
    Portion { item: item("POT", 1, 7.00), sent: 1 },
  ]) == [item("MUG", 2, 0.66), item("POT", 1, 7.00)]
}

test "a part has to be worth the percentage, with no rounding" {
  expect is_worth_sending([item("MUG", 1, 8.00)], 16.00, 50)
  expect not is_worth_sending([item("MUG", 1, 8.00)], 16.01, 50)

  most: Money = 92233720368547758.07
  expect is_worth_sending([item("MUG", 1, most)], most, 100)
  expect not is_worth_sending([item("MUG", 1, most - 0.01)], most, 100)
}

test "a free part may ship, but an empty one never does" {
  expect is_worth_sending([item("MUG", 1)], 0, 100) and is_worth_sending([item("MUG", 1)], 9.00, 0)
  expect not is_worth_sending([item("MUG", 1)], 9.00, 1)
  expect not is_worth_sending([], each(0.00, 9.00), 0)
}

// Returns the cells of each row that's left of a three-row order. The last is the row's line.
fn left_after(sent: [Count], total: Str, charges: Charges) -> List<Text> {
  export = Export.parse("""
    order_id,sku,quantity,unit_price,ship_name,ship_street,ship_city,ship_region,discount,tax,shipping,total,note
    1,MUG,2,8, Ann ,1 Elm St,Ely,East,,1,2,{total},gift
    1,TEA,1,1.5,,,,,,,,,
    1 ,POT,+03,9,,,,,,,,,blue
    """)

  rows = export.rows_by_order["1"]
  items = read_order(rows, export.columns).items
  portions = List.filled_by(sent.size, at => Portion { item: items[at], sent: sent[at] })
  back_order = rows_left(rows, portions, charges, export.columns)

  read_again = read_order(back_order, export.columns)
  expect read_again.charges == charges
  expect read_again.items.map(each => each.amount) == rest_of(portions).map(each => each.amount)
  back_order.map(row => row.cells.join(","))
}

test "a back order has the rows with units left, and its own charges on the first" {
  charges = Charges { subtotal: 35.00, discount: 0, tax: 0.79, shipping: 1.57 }
  expect left_after([1, 1, 0], "", charges)
    == ["1,MUG,1,8, Ann ,1 Elm St,Ely,East,0.00,0.79,1.57,,gift,1", "1 ,POT,3,9,,,,,,,,,blue,3"]
}

test "a later row that becomes the first gets the address, and a total if the order had one" {
  (total, own_total) = each(("47.5", "9.60"), (" ", ""))
  charges = Charges { subtotal: 9.00, discount: 0, tax: 0.20, shipping: 0.40 }
  expect left_after([2, 1, 2], total, charges)
    == ["1 ,POT,1,9, Ann ,1 Elm St,Ely,East,0.00,0.20,0.40,{own_total},blue,3"]
}
