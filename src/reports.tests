import ./back_orders { Percent }
import ./helpers { Inputs, mugs_and_tea, run, stock_table, usual_columns }

const usual_stock: Text = stock_table(["E,east,MUG,2", "W,west,TEA,9", "N,north,POT,0"])

fn files_for(orders: Str, listed: Str = usual_stock, partial: Percent? = none) -> Map<Text, Text> {
  run(Inputs { orders, stock: listed, bundles: mugs_and_tea }, Policy { partial }).files
}

test "each warehouse gets a header and a detail file, even if they have no rows" {
  files =
    files_for("{usual_columns}\n7,SET,1,9,\"Lee, Ann\",1 Elm St,Ely,east,1,2,3\n7,TEA,1,3,,,,,,,\n")
  header = "order_id,parcel,parcels,ship_name,ship_street,ship_city,ship_region,"
    + "subtotal,discount,tax,shipping,total\n"
  detail = "order_id,line,bundle,sku,quantity,amount\n"
  expect files.size == 8
  expect files["E-header.csv"]
    == header + "7,1,2,\"Lee, Ann\",1 Elm St,Ely,east,6.00,0.50,1.00,1.50,8.00\n"
  expect files["W-header.csv"]
    == header + "7,2,2,\"Lee, Ann\",1 Elm St,Ely,east,6.00,0.50,1.00,1.50,8.00\n"
  expect files["N-header.csv"] == header
  expect files["E-detail.csv"] == detail + "7,1,SET,MUG,2,6.00\n"
  expect files["W-detail.csv"] == detail + "7,1,SET,TEA,1,3.00\n7,2,,TEA,1,3.00\n"
  expect files["N-detail.csv"] == detail
  expect files["waiting.csv"] == "{usual_columns},wait_reason\n"
}

test "the waiting file keeps every cell as it was, and can be run again" {
  first = "7,POT,1,9.5, Ann ,\"1 Elm St\nRear\",Ely,east,1,2,3,gift"
  second = "7,TEA,1,3,,,,,,,,"
  reason = "short of POT (needs 1 with 0 left)"
  waiting = files_for("{usual_columns},note\n{first}\n{second}\n")["waiting.csv"]
  expect waiting == "{usual_columns},note,wait_reason\n{first},{reason}\n{second},\n"
  expect files_for(waiting)["waiting.csv"] == waiting
}

test "original_line is added just before the reason, wherever that was" {
  files =
    files_for("wait_reason,{usual_columns}\nold,7,MUG,3,1,Ann,1 Elm St,Ely,east,,,\n", partial: 0)
  expect files["waiting.csv"].lines() == [
    "{usual_columns},original_line,wait_reason",
    `7,MUG,1,1,Ann,1 Elm St,Ely,east,0.00,0.00,0.00,1,"back order, short of MUG (needs 1 with 0 left)"`,
  ]
}

test "an export's own original_line stays where it is, and is kept by orders that wait whole" {
  heading = "Ann,1 Elm St,Ely,east"
  whole = " +4,8,POT,1,1,{heading},,,"
  rows = "9,7,POT,1,1,{heading},,,\n,7,MUG,3,1,,,,,,,\n{whole}\n"
  expect files_for("Original_Line,{usual_columns}\n{rows}", partial: 0)["waiting.csv"].lines() == [
    "original_line,{usual_columns},wait_reason",
    "9,7,POT,1,1,{heading},0.00,0.00,0.00,"
      + `"back order, short of POT (needs 1 with 0 left); MUG (needs 1 with 0 left)"`,
    "2,7,MUG,1,1,,,,,,,,",
    "{whole},short of POT (needs 1 with 0 left)",
  ]
}

test "an order with too many units waits whole, though a part of it is in stock" {
  rows = "7,TEA,1,0,Ann,1 Elm St,Ely,east,,,\n7,MUG,{Int.max_value()},0,,,,,,,\n"
  files = files_for("{usual_columns}\n{rows}", partial: 0)
  expect files["waiting.csv"].contains("too many units") and files["stock-left.csv"] == usual_stock
}

test "the stock that's left has no byte-order mark, blank rows or needless quotes" {
  listed = "\u{feff}Warehouse,Region,SKU,Quantity\r\n\r\n,,,\r\n\"E\",east,MUG,9223372036854775807"
  expect files_for(
    "{usual_columns}\n7,MUG,1,9,Ann,1 Elm St,Ely,east,,,\n",
    listed,
  )["stock-left.csv"] == "Warehouse,Region,SKU,Quantity\nE,east,MUG,9223372036854775806\n"
}

test "a long order that's short of everything doesn't swell the waiting file" {
  var export = "{usual_columns}\n7,POT,1,9,Ann,1 Elm St,Ely,east,,,\n"
  for product in 0..300 { export.add("7,P{product},1,9,,,,,,,\n") }
  expect files_for(export)["waiting.csv"].size < 20_000
}

// The cells of an order that may be at fault, and that its reason may quote.
type Fault = sku | quantity | unit_price | discount | tax | shipping

test "the waiting file grows in step with the export" (fault: Fault, rows: u8, width: u8) {
  odd = "x".repeat(1 + Int(width))
  var export = "{usual_columns}\n"
  for row in 0..=Int(rows) {
    cells = Fault.all.map(column => if column == fault { "{odd}{row}" } else { "1" })
    heading = if row == 0 { "Ann,1 Elm St,Ely,east,{cells[3..].join(",")}" } else { ",,,,,," }
    export.add("7,{cells[..3].join(",")},{heading}\n")
  }

  // It has the export's own rows, and may quote each cell once, with a few words about it.
  most = 2 * export.size + 100 * (1 + Int(rows))
  expect export.size < files_for(export)["waiting.csv"].size <= most
}
