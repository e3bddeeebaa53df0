import ./exports { Export }
import ./sheet { Mistake }

const header = "order_id,sku,quantity,unit_price,ship_name,ship_street,ship_flat,ship_city,"
  + "ship_region,discount,tax,shipping,total\n"

fn export_of(rows: [Str]) -> Export { Export.parse(header + rows.join("\n")) }

fn order_in(export: Export, id: Str) -> Order {
  read_order(export.rows_by_order[id], export.columns)
}

fn mistake_in(rows: [Str]) -> Text {
  _ = order_in(export_of(rows), "1") catch e { return "{e}" }
  "no mistake"
}

const ann = "1,MUG,2,4.50,Ann,1 Elm St,2B,Boston,east,1.00,0.50,3.00,"

test "an order's rows are gathered from anywhere in the export" {
  export = export_of([ann, "0,TEA,1,1,Bo,2 Oak St,,Reno,west,,,,", "1,TEA,1,6.00,,,,,,,,,"])
  expect export.rows_by_order.keys() == ["1", "0"]
  expect order_in(export, "1") == Order {
    id: "1",
    address: ["Ann", "1 Elm St", "2B", "Boston", "east"],
    region: Region.named("east"),
    items: [
      Item { line: 1, ordered_sku: "MUG", sku: "MUG", quantity: 2, amount: 9.00 },
      Item { line: 2, ordered_sku: "TEA", sku: "TEA", quantity: 1, amount: 6.00 },
    ],
    charges: Charges { subtotal: 15.00, discount: 1.00, tax: 0.50, shipping: 3.00 },
  }
}

test "neither an address nor a part of one is carried down into the next order" {
  export = export_of([ann, "2,TEA,1,1,,,,,,,,,", "3,TEA,1,1,Bo,2 Oak St,,Reno,west,,,,"])
  expect order_in(export, "2") fails Mistake { line: 3, message: "ship_name is blank" }
  expect order_in(export, "3").address == ["Bo", "2 Oak St", "", "Reno", "west"]
  expect order_in(export, "3").charges.total() == 1.00
}

test "a row with no order id refuses the export" {
  expect export_of([ann, ",TEA,1,1,,,,,,,,,"]) fails Mistake {
    line: 3,
    message: "order_id is blank",
  }
}

test "an order that was exported twice isn't doubled" {
  expect mistake_in([ann, ann]) == "line 3: ship_name belongs only on the order's first row"
  expect mistake_in([ann, "1,TEA,1,1,,,,,,,0.50,,"])
    == "line 3: tax belongs only on the order's first row"
}

const column_names: List<Text> = header.trim().split(',').map(name => copy name)

// Returns the row with another value in one of its columns.
fn with_cell(row: Str, column: Str, value: Str) -> Text {
  index = column_names.find_where(name => name == column) else panic("{column} is a column")
  var cells = row.split(',').map(cell => copy cell)
  cells[index] = value
  cells.join(",")
}

test "a row with only some of the column names is read like any other" {
  names = with_cell(
    header.trim(),
    each("order_id", "sku", "quantity", "unit_price"),
    each("7", "order_ids", "my sku"),
  )
  expect export_of([ann, names]).rows_by_order.size == 2
  expect mistake_in([with_cell(ann, "ship_flat", `"order_id,sku,quantity,unit_price"`)])
    == "no mistake"
}

test "an order needs each of its name, street, city and region" {
  column = each("ship_name", "ship_street", "ship_city", "ship_region")
  expect mistake_in([with_cell(ann, column, each("", " "))]) == "line 2: {column} is blank"
}

test "the rest of an order's first row may be blank" {
  column = each("ship_flat", "discount", "tax", "shipping", "total")
  expect mistake_in([with_cell(ann, column, "")]) == "no mistake"
}

const first_row_only: List<Text> = [
  "ship_name", "ship_street", "ship_flat", "ship_city", "ship_region",
  "discount", "tax", "shipping", "total",
]

test "no part of the address or the totals may be on any later row, even as a zero" {
  tea = "1,TEA,1,1,,,,,,,,,"
  column = each(first_row_only)
  later = each(1, 2, 3)
  var rows: List<Text> = [ann, tea, tea, tea]
  rows[later] = with_cell(tea, column, each("0", "0.50"))
  expect mistake_in(rows.map(row => row[..]))
    == "line {later + 2}: {column} belongs only on the order's first row"
}

test "an export needs every column but the total and the extra address" {
  column = each(column_names)
  text = with_cell(header.trim(), column, "other")
  if column is "total" | "ship_flat" {
    expect Export.parse(text) succeeds
  } else {
    expect Export.parse(text) fails Mistake { line: 1, message: "there's no column named {column}" }
  }
}

test "the shop's total has to match" {
  expect mistake_in([ann + "11.50"]) == "no mistake"
  expect mistake_in([ann + "17.50"]) == "line 2: total is 17.50 but the order adds up to 11.50"
  expect mistake_in([ann + "11.49"]) == "line 2: total is 11.49 but the order adds up to 11.50"
  expect mistake_in([ann + "0"]) == "line 2: total is 0 but the order adds up to 11.50"
}

test "a discount may cover the whole order, and no more" {
  expect mistake_in(["1,MUG,1,4,Ann,1 Elm St,,Boston,east,7.00,1,2,0"]) == "no mistake"
  expect mistake_in(["1,MUG,1,4,Ann,1 Elm St,,Boston,east,7.01,1,2,"])
    == "line 2: the discount is more than the order costs"
}

test "a bad item is a mistake on its own line" {
  item = each(",1,1", "TEA,0,1", "TEA,1,", "TEA,1,-1", "TEA,1,0.999")
  expect mistake_in([ann, "1,{item},,,,,,,,,"]).starts_with("line 3: ")
}

test "a charge that can't be read isn't taken for 0" {
  column = each("discount", "tax", "shipping", "total")
  value = each("free", "-1", "0.001")
  expect mistake_in([with_cell(ann, column, value)]).starts_with("line 2: {column} is {value} but")
}

test "amounts that are too large are a mistake, and not a crash" {
  most = "92233720368547758.07"
  expect mistake_in([ann, "1,TEA,{each(1, 2)},{most},,,,,,,,,"]) == "line 3: {too_large}"
  expect mistake_in(["1,MUG,1,4,Ann,1 Elm St,,Boston,east,,{most},,"]) == "line 2: {too_large}"
}

// Reads an order that has a row for each of these cells of original_line.
fn lines_given(cells: [Str]) -> List<Int> {
  var text = "Original_Line,{header}{cells[0]},{ann}\n"
  for cell in cells[1..] { text.add("{cell},1,TEA,1,1,,,,,,,,,\n") }
  order_in(Export.parse(text), "1").items.map(item => item.line)
}

test "a row's line is its original_line, or else its place in the order" {
  expect lines_given(["4", " ", " +07 ", "", "1"]) == [4, 2, 7, 4, 1]
}

test "an original_line that isn't a whole number from 1 is a mistake" {
  cell = each("0", "-1", "1.0", "two", "9223372036854775808")
  expect lines_given(["1", cell]) fails Mistake {
    line: 3,
    message: "original_line is {cell} but has to be a whole number of 1 or more",
  }
}
