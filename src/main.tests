// These tests run the real main on a simulated machine, which starts with the example's files.
import file_details
import io
import server/scenarios {
  CommandResult, check_all_or_nothing, check_concurrent, main_host, read_file, run_command,
  set_disk_fault, start_command, write_file,
}
import ./helpers { stock_columns, stock_table, usual_columns }

const example_orders: [u8] = embed "../example/orders.csv"
const example_stock: [u8] = embed "../example/stock.csv"
const example_bundles: [u8] = embed "../example/bundles.csv"
const example_distances: [u8] = embed "../example/distances.csv"

const command = "orders --stock stock --bundles bundles --distances distances --out out"
const ann = "Ann Lee,1 Elm St,Boston,east"
const anns_mug = "1,MUG,1,8.00,Ann Lee,1 Elm St,Boston,east,,0.50,5.00,13.50"

fn with_tool(scene: fn()) {
  scenarios.run(main, autostart: false, () => {
    write_file("orders", example_orders)
    write_file("stock", example_stock)
    write_file("bundles", example_bundles)
    write_file("distances", example_distances)
    scene()
  })
}

fn rows_of(name: Str, folder: Str = "out") -> List<Text> {
  text = read_file("{folder}/{name}") else panic("{name} wasn't written")
  text.lines()[1..].map(line => copy line)
}

// Writes an export that has these rows, and any more columns after the usual ones.
fn write_export(name: Str, rows: [Str], more_columns: Str = "") {
  write_file(name, "{usual_columns}{more_columns}\n{rows.join("\n")}\n")
}

fn write_stock(rows: [Str]) { write_file("stock", stock_table(rows)) }

// The stock is short of a teapot and three mugs.
fn write_mondays_order_and_stock() {
  write_stock(["newark,east,MUG,5", "newark,east,SENCHA,5", "reno,west,TEAPOT,2"])
  write_export(
    "monday",
    [
      "1,SENCHA,2,6.00,Ann Lee,1 Elm St,Boston,east,10.00,9.55,7.99,170.54",
      "1,TEA-SET,3,45.00,,,,,,,,",
      "1,MUG,2,8.00,,,,,,,,",
    ],
    ",total",
  )
}

fn has_results() -> Bool { read_file("out/waiting.csv") is not none }

fn expect_refusal(args: Str, message: Str) {
  expect run_command(args) == CommandResult { exit_code: 1, stderr: "split-orders: {message}\n" }
  expect not io.exists("out")
}

// Order 1 should go from İzmir, which leaves Ankara's mug for order 2.
fn expect_parcel_from_izmir(place: Str, args: Str) {
  (ali, ece) = ("Ali Can,1 Elm St,{place}", "Ece Kaya,2 Oak St,Çankaya,ANKARA")
  write_export(
    "orders",
    ["1,MUG,1,8.00,{ali},,,,", "2,MUG,1,8.00,{ece},,,,", "2,TEAPOT,1,34.00,,,,,,,,"],
    ",total",
  )
  expect run_command(args)
    == CommandResult { stdout: "2 orders assigned in 2 parcels, 0 waiting\n" }
  expect rows_of("near-header.csv") == ["1,1,1,{ali},8.00,0.00,0.00,0.00,8.00"]
  expect rows_of("far-header.csv") == ["2,1,1,{ece},42.00,0.00,0.00,0.00,42.00"]
}

// What --out may name, besides a new or empty folder of the user's own. If there's no `obstacle`,
// it's just that the name is taken.
table Place     | path: Str | obstacle: Str {
  current       | "."       | "the current folder"
  current_twice | "./."     | "the current folder"
  link_to_empty | "today"   | "a link"
  link_to_full  | "latest"  | "a link"
  dot_in_empty  | "empty/." | "a path that ends in . or .."
  dot_in_link   | "today/." | "a path that ends in . or .."
  parent        | "full/.." | "a path that ends in . or .."
  theirs_empty  | "theirs"  | "another user's folder"
  theirs_full   | "used"    | ""
  full          | "full"    | ""
  file          | "stock"   | ""
  link_to_file  | "counts"  | ""
  broken_link   | "broken"  | ""
}

test "the example" with scenarios {
  with_tool(() => {
    expect run_command(command)
      == CommandResult { stdout: "2 orders assigned in 3 parcels, 2 waiting\n" }
    expect rows_of("newark-header.csv")
      == ["1001,1,2,Ann Lee,1 Elm St,Boston,MA,02108,26.40,2.32,1.51,3.70,29.29"]
    expect rows_of("newark-detail.csv") == ["1001,1,TEA-SET,MUG,2,14.40", "1001,2,,SENCHA,2,12.00"]
    expect rows_of("reno-header.csv") == [
      "1001,2,2,Ann Lee,1 Elm St,Boston,MA,02108,30.60,2.68,1.74,4.29,33.95",
      `1002,1,1,Bo Diaz,"22 Oak Ave, Apt 4",Fresno,CA,93650,16.00,0.00,1.28,4.99,22.27`,
    ]
    expect rows_of("reno-detail.csv") == ["1001,1,TEA-SET,TEAPOT,1,30.60", "1002,1,,MUG,2,16.00"]
    expect rows_of("waiting.csv") == [
      "1003,SENCHA,1,6.00,,,,,,,,,,line 5: ship_name is blank",
      "1004,TEAPOT,1,34.00,Cy Park,3 Pine Rd,Salem,MA,01970,,2.13,7.99,44.12,"
        + "short of TEAPOT (needs 1 with 0 left)",
    ]
  })
}

test "the bundle and distance tables are optional" with scenarios {
  with_tool(() => {
    expect run_command("orders --stock stock -o out").stdout
      == "2 orders assigned in 2 parcels, 2 waiting\n"
    expect rows_of("newark-detail.csv") == ["1002,1,,MUG,2,16.00"]
  })
}

test "each run gives out only the stock that the one before it left" with scenarios {
  with_tool(() => {
    listed = "{stock_columns},bin\nnewark,east,MUG,3,A1\nreno,west,MUG,2,B7\n"
      + "reno,west,TEAPOT,1,B8\nreno,west,TEA-SET,4,B9\n"
    write_file("stock", listed)
    write_file("bundles", "bundle,sku,quantity\nTEA-SET,TEAPOT,1\nTEA-SET,MUG,2\n")
    write_export("monday", [
      "1,TEAPOT,1,34.00,Cy Park,3 Pine Rd,,east,,2.13,7.99",
      "2,TEA-SET,1,45.00,Ann Lee,1 Elm St,Boston,east,5.00,3.25,7.99",
      "3,MUG,1,8.00,Bo Diaz,22 Oak Ave,Albany,east,,0.64,4.99",
    ])
    expect run_command("monday --stock stock --bundles bundles --out mon")
      == CommandResult { stdout: "2 orders assigned in 2 parcels, 1 waiting\n" }
    left = "{stock_columns},bin\nnewark,east,MUG,2,A1\nreno,west,MUG,0,B7\n"
      + "reno,west,TEAPOT,0,B8\nreno,west,TEA-SET,4,B9\n"
    expect read_file("mon/stock-left.csv") == left
    expect read_file("stock") == listed

    // The only teapot has gone to order 2.
    write_export("mended", ["1,TEAPOT,1,34.00,Cy Park,3 Pine Rd,Salem,east,,2.13,7.99"])
    expect run_command("mended --stock mon/stock-left.csv --bundles bundles --out again")
      == CommandResult { stdout: "0 orders assigned in 0 parcels, 1 waiting\n" }
    expect read_file("again/stock-left.csv") == left

    write_export("tuesday", [
      "4,MUG,2,8.00,Di Roy,4 Ash St,Reno,west,,1.28,4.99",
      "5,MUG,1,8.00,Ed Kim,5 Fir St,Troy,east,,0.64,4.99",
    ])
    expect run_command("tuesday --stock again/stock-left.csv --bundles bundles --out tue")
      == CommandResult { stdout: "1 order assigned in 1 parcel, 1 waiting\n" }
  })
}

test "an order takes from each warehouse that sends it, and one that waits takes nothing"
    with scenarios {
  with_tool(() => {
    columns = "quantity,sku,warehouse,region\n"
    tea = "7,\"TEA, GREEN\",reno,west\n"
    write_file("stock", "{columns}2,MUG,reno,west\n3,MUG,stock,east\n{tea}")
    write_export("first", [
      "1,MUG,4,8.00,Ann Lee,1 Elm St,Boston,east,,2.56,7.99",
      `2,"TEA, GREEN",5,6.00,Bo Diaz,22 Oak Ave,Fresno,west,,,4.99`,
      "2,MUG,2,8.00,,,,,,,",
    ])
    expect run_command("first --stock stock --out one")
      == CommandResult { stdout: "1 order assigned in 2 parcels, 1 waiting\n" }
    expect read_file("one/stock-left.csv") == "{columns}1,MUG,reno,west\n0,MUG,stock,east\n{tea}"

    write_export("second", [
      "3,MUG,2,8.00,Cy Park,3 Pine Rd,Salem,east,,,",
      "4,MUG,1,8.00,Di Roy,4 Ash St,Troy,east,,,",
      `4,"TEA, GREEN",7,6.00,,,,,,,`,
    ])
    expect run_command("second --stock one/stock-left.csv --out two")
      == CommandResult { stdout: "1 order assigned in 1 parcel, 1 waiting\n" }
  })
}

test "a filled original_line is the row's line in the detail files" with scenarios {
  with_tool(() => {
    write_stock(["newark,east,MUG,3"])
    rows: List<Str> = [
      "1,MUG,1,8.00,Ann Lee,1 Elm St,Boston,east,,,,,4",
      "2,MUG,1,8.00,Bo Diaz,22 Oak Ave,Albany,east,,,,,0",
      "3,MUG,1,8.00,Cy Park,3 Pine Rd,Salem,east,,,,,",
    ]

    write_export("orders", rows, ",total,original_line")
    expect run_command("orders --stock stock --out out")
      == CommandResult { stdout: "2 orders assigned in 2 parcels, 1 waiting\n" }
    expect rows_of("newark-detail.csv") == ["1,4,,MUG,1,8.00", "3,1,,MUG,1,8.00"]
    expect rows_of("waiting.csv")
      == ["{rows[1]},line 3: original_line is 0 but has to be a whole number of 1 or more"]
  })
}

test "an order ships in three runs, and its parcels keep the shop's lines" with scenarios {
  with_tool(() => {
    write_mondays_order_and_stock()
    expect run_command("monday --stock stock --bundles bundles --partial 50 --out mon")
      == CommandResult {
        stdout: "0 orders assigned whole and 1 in part, in 2 parcels, 0 waiting\n",
      }

    expect read_file("mon/newark-header.csv")
      == "order_id,parcel,parcels,ship_name,ship_street,ship_city,ship_region,"
        + "subtotal,discount,tax,shipping,total,to_follow\n"
        + "1,1,2,{ann},48.80,2.99,2.86,2.39,51.06,yes\n"
    expect rows_of("reno-header.csv", "mon") == ["1,2,2,{ann},61.20,3.76,3.59,3.00,64.03,yes"]
    expect read_file("mon/waiting.csv")
      == "order_id,sku,quantity,unit_price,ship_name,ship_street,ship_city,ship_region,"
        + "discount,tax,shipping,total,original_line,wait_reason\n"
        + "1,TEA-SET,1,45.00,{ann},3.25,3.10,2.60,55.45,2,"
        + "\"back order, short of TEAPOT (needs 1 with 0 left); MUG (needs 3 with 0 left)\"\n"
        + "1,MUG,1,8.00,,,,,,,,,3,\n"

    write_stock(["newark,east,MUG,2", "newark,east,SENCHA,3", "reno,west,TEAPOT,0"])
    expect run_command("mon/waiting.csv --stock stock --bundles bundles --partial 0 --out tue")
      == CommandResult { stdout: "0 orders assigned whole and 1 in part, in 1 parcel, 0 waiting\n" }
    expect rows_of("newark-header.csv", "tue") == ["1,1,1,{ann},8.00,0.49,0.47,0.39,8.37,yes"]
    expect rows_of("newark-detail.csv", "tue") == ["1,3,,MUG,1,8.00"]

    write_stock(["newark,east,MUG,2", "newark,east,SENCHA,3", "reno,west,TEAPOT,1"])
    expect run_command("tue/waiting.csv --stock stock --bundles bundles --out out")
      == CommandResult { stdout: "1 order assigned in 2 parcels, 0 waiting\n" }
    expect rows_of("newark-detail.csv") == ["1,2,TEA-SET,MUG,2,14.40"]
    expect rows_of("reno-detail.csv") == ["1,2,TEA-SET,TEAPOT,1,30.60"]

    // These come to 47.08.
    expect rows_of("newark-header.csv") == ["1,1,2,{ann},14.40,0.88,0.84,0.71,15.07"]
    expect rows_of("reno-header.csv") == ["1,2,2,{ann},30.60,1.88,1.79,1.50,32.01"]
  })
}

test "a part ships in its order's turn, unless it's too small or there's a mistake" with scenarios {
  with_tool(() => {
    write_stock(["newark,east,MUG,2"])
    write_export(
      "orders",
      [
        "1,MUG,1,8.00,Ann Lee,1 Elm St,Boston,east,,,,",
        "1,TEAPOT,1,8.01,,,,,,,,",
        "2,MUG,3,8.00,Bo Diaz,22 Oak Ave,,east,,,,",
        "3,TEAPOT,1,8.00,Cy Park,3 Pine Rd,Salem,east,,0.01,4.99,",
        "3,MUG,1,8.00,,,,,,,,",
        "4,MUG,1,8.00,Di Roy,4 Ash St,Troy,east,,,,",
        "5,MUG,1,8.00,Ed Kim,5 Fir St,Utica,east,,,,",
      ],
      ",total",
    )
    expect run_command("orders --stock stock --partial 50 --out out")
      == CommandResult { stdout: "1 order assigned whole and 1 in part, in 2 parcels, 3 waiting\n" }
    expect rows_of("newark-header.csv") == [
      "3,1,1,Cy Park,3 Pine Rd,Salem,east,8.00,0.00,0.01,2.50,10.51,yes",
      "4,1,1,Di Roy,4 Ash St,Troy,east,8.00,0.00,0.00,0.00,8.00,no",
    ]
    expect rows_of("waiting.csv") == [
      "1,MUG,1,8.00,Ann Lee,1 Elm St,Boston,east,,,,,,short of TEAPOT (needs 1 with 0 left)",
      "1,TEAPOT,1,8.01,,,,,,,,,,",
      "2,MUG,3,8.00,Bo Diaz,22 Oak Ave,,east,,,,,,line 4: ship_city is blank",
      "3,TEAPOT,1,8.00,Cy Park,3 Pine Rd,Salem,east,0.00,0.00,2.49,,1,"
        + `"back order, short of TEAPOT (needs 1 with 0 left)"`,
      "5,MUG,1,8.00,Ed Kim,5 Fir St,Utica,east,,,,,,short of MUG (needs 1 with 0 left)",
    ]
  })
}

test "in waiting.csv, original_line stays where it was and wait_reason moves last" with scenarios {
  with_tool(() => {
    write_stock(["newark,east,MUG,1"])
    write_file(
      "orders",
      "wait_reason,original_line,{usual_columns}\n"
        + "an old reason,4,1,MUG,1,8.00,{ann},,,3.00\n,,1,TEAPOT,1,16.00,,,,,,,\n",
    )
    expect run_command("orders --stock stock --partial 0 --out out")
      == CommandResult { stdout: "0 orders assigned whole and 1 in part, in 1 parcel, 0 waiting\n" }
    expect rows_of("newark-detail.csv") == ["1,4,,MUG,1,8.00"]
    expect rows_of("newark-header.csv") == ["1,1,1,{ann},8.00,0.00,0.00,1.00,9.00,yes"]
    expect read_file("out/waiting.csv")
      == "original_line,{usual_columns},wait_reason\n2,1,TEAPOT,1,16.00,{ann},0.00,0.00,2.00,"
        + "\"back order, short of TEAPOT (needs 1 with 0 left)\"\n"
  })
}

test "with --partial 100, only free goods are left to follow" with scenarios {
  with_tool(() => {
    write_stock(["newark,east,MUG,2", "newark,east,SENCHA,2", "reno,west,TEAPOT,1"])
    write_export(
      "orders",
      [
        "1,SAMPLE,1,0.00,Ann Lee,1 Elm St,Boston,east,12.99,0.64,4.99,0.64",
        "1,MUG,1,8.00,,,,,,,,",
        "2,SENCHA,3,0.00,Bo Diaz,22 Oak Ave,Albany,east,1.00,,1.00,0.00",
        "3,TEA-SET,1,0.00,Cy Park,3 Pine Rd,Salem,east,,,,",
        "4,MUG,2,8.00,Di Roy,4 Ash St,Troy,east,,,,",
      ],
      ",total",
    )
    expect run_command("orders --stock stock --bundles bundles --partial 100 --out out")
      == CommandResult {
        stdout: "0 orders assigned whole and 2 in part, in 2 parcels, 2 waiting\n",
      }

    expect rows_of("waiting.csv")[..2] == [
      "1,SAMPLE,1,0.00,Ann Lee,1 Elm St,Boston,east,0.00,0.00,0.00,0.00,1,"
        + `"back order, short of SAMPLE (needs 1 with 0 left)"`,
      "2,SENCHA,1,0.00,Bo Diaz,22 Oak Ave,Albany,east,0.33,0.00,0.33,0.00,1,"
        + `"back order, short of SENCHA (needs 1 with 0 left)"`,
    ]

    write_stock([
      "newark,east,MUG,4", "newark,east,SENCHA,1", "newark,east,SAMPLE,1", "reno,west,TEAPOT,1",
    ])
    expect run_command("out/waiting.csv --stock stock --bundles bundles --partial 100 --out rest")
      == CommandResult {
        stdout: "4 orders assigned whole and 0 in part, in 5 parcels, 0 waiting\n",
      }
  })
}

test "--partial takes only a whole number from 0 to 100" with scenarios {
  percent = each("101", "-1", "50%", "50.0", "1e1", "0x10", "1_0", "half", "", "5 --partial 5")
  with_tool(() => {
    result = run_command("{command} --partial {percent}")
    expect result.exit_code == 2 and result.stdout == "" and result.stderr.contains("--partial")
    expect not has_results()
  })
}

test "with --shipping-once, no later parcel or run has any of the shipping" with scenarios {
  with_tool(() => {
    write_mondays_order_and_stock()
    tables = "--stock stock --bundles bundles"
    expect run_command("monday {tables} --partial 50 --shipping-once --out mon") == CommandResult {
      stdout: "0 orders assigned whole and 1 in part, in 2 parcels, 0 waiting\n",
    }

    expect rows_of("newark-header.csv", "mon") == ["1,1,2,{ann},48.80,2.99,2.86,7.99,56.66,yes"]
    expect rows_of("reno-header.csv", "mon") == ["1,2,2,{ann},61.20,3.76,3.59,0.00,61.03,yes"]
    expect rows_of("waiting.csv", "mon") == [
      "1,TEA-SET,1,45.00,{ann},3.25,3.10,0.00,52.85,2,"
        + `"back order, short of TEAPOT (needs 1 with 0 left); MUG (needs 3 with 0 left)"`,
      "1,MUG,1,8.00,,,,,,,,,3,",
    ]

    write_stock(["newark,east,MUG,3", "newark,east,SENCHA,3", "reno,west,TEAPOT,1"])
    expect run_command("mon/waiting.csv {tables} --out out")
      == CommandResult { stdout: "1 order assigned in 2 parcels, 0 waiting\n" }
    expect rows_of("newark-header.csv") == ["1,1,2,{ann},22.40,1.37,1.31,0.00,22.34"]
    expect rows_of("reno-header.csv") == ["1,2,2,{ann},30.60,1.88,1.79,0.00,30.51"]
  })
}

test "the nearest parcel has the shipping, and an order that waits keeps its own" with scenarios {
  (option, reno, dallas, newark) = each(
    ("--shipping-once ", "9.00,14.88", "0.00,23.52", "0.00,29.40"),
    ("", "0.90,6.78", "3.60,27.12", "4.50,33.90"),
  )

  with_tool(() => {
    write_stock(["newark,east,TEAPOT,1", "dallas,south,MUG,3", "reno,west,SENCHA,4"])
    write_file(
      "distances",
      "ship_region,warehouse_region,distance\nwest,west,0\nwest,south,2\nwest,east,5\n",
    )
    rows: List<Str> = [
      "7,TEAPOT,1,30.00,Bo Diaz,2 Oak St,Fresno,west,6.00,4.80,9.00,67.80",
      "7,MUG,3,8.00,,,,,,,,",
      "7,SENCHA,1,6.00,,,,,,,,",
      "8,TEAPOT,1,30.00,Cy Wu,3 Ash St,Salem,east,,,4.5,",
    ]

    write_export("orders", rows, ",total")
    expect run_command("{option}orders --stock stock --distances distances --out out")
      == CommandResult { stdout: "1 order assigned in 3 parcels, 1 waiting\n" }

    bo = "Bo Diaz,2 Oak St,Fresno,west"
    expect rows_of("reno-header.csv") == ["7,1,3,{bo},6.00,0.60,0.48,{reno}"]
    expect rows_of("dallas-header.csv") == ["7,2,3,{bo},24.00,2.40,1.92,{dallas}"]
    expect rows_of("newark-header.csv") == ["7,3,3,{bo},30.00,3.00,2.40,{newark}"]
    expect rows_of("waiting.csv") == ["{rows[3]},short of TEAPOT (needs 1 with 0 left)"]
  })
}

test "with --shipping-once, free goods still share their tax by units" with scenarios {
  with_tool(() => {
    write_stock(["newark,east,SENCHA,1", "reno,west,SENCHA,3"])
    di = "Di Roy,4 Fir St,Boston,east"
    write_export("samples", ["9,SENCHA,4,0.00,{di},,1.00,6.00,7.00"], ",total")
    expect run_command("samples --stock stock --out out --shipping-once")
      == CommandResult { stdout: "1 order assigned in 2 parcels, 0 waiting\n" }
    expect rows_of("newark-header.csv") == ["9,1,2,{di},0.00,0.00,0.25,6.00,6.25"]
    expect rows_of("reno-header.csv") == ["9,2,2,{di},0.00,0.00,0.75,0.00,0.75"]
  })
}

test "a back order that still has shipping puts it on its own first parcel" with scenarios {
  with_tool(() => {
    write_stock(["newark,east,MUG,2", "reno,west,TEAPOT,0"])
    write_export(
      "waiting",
      [
        "1,TEA-SET,1,45.00,{ann},3.25,3.10,2.60,55.45,2,"
          + `"back order, short of TEAPOT (needs 1 with 0 left); MUG (needs 3 with 0 left)"`,
        "1,MUG,1,8.00,,,,,,,,,3,",
      ],
      ",total,original_line,wait_reason",
    )
    expect run_command("waiting --stock stock --bundles bundles --partial 0 --shipping-once -o out")
      == CommandResult { stdout: "0 orders assigned whole and 1 in part, in 1 parcel, 0 waiting\n" }
    expect rows_of("newark-header.csv") == ["1,1,1,{ann},8.00,0.49,0.47,2.60,10.58,yes"]
    expect rows_of("waiting.csv") == [
      "1,TEA-SET,1,45.00,{ann},2.76,2.63,0.00,44.87,2,"
        + `"back order, short of TEAPOT (needs 1 with 0 left); MUG (needs 2 with 1 left)"`,
    ]
  })
}

test "a discount that pays for the shipping goes with it, so the back order can be run"
    with scenarios {
  with_tool(() => {
    write_stock(["newark,east,MUG,1", "reno,west,MUG,1"])
    write_export("orders", ["1,MUG,3,8.00,{ann},28.50,1.50,6.00,3.00"], ",total")
    expect run_command("orders --stock stock --partial 0 --shipping-once --out out").exit_code == 0

    // Without the option, each of the three has a discount of 9.50.
    expect rows_of("newark-header.csv") == ["1,1,2,{ann},8.00,11.50,0.50,6.00,3.00,yes"]
    expect rows_of("reno-header.csv") == ["1,2,2,{ann},8.00,8.50,0.50,0.00,0.00,yes"]
    expect run_command("out/waiting.csv --stock stock --out rest")
      == CommandResult { stdout: "1 order assigned in 1 parcel, 0 waiting\n" }
    expect rows_of("newark-header.csv", "rest") == ["1,1,1,{ann},8.00,8.50,0.50,0.00,0.00"]
  })
}

test "a discount that's more than the goods moves from a later parcel and a back order alike"
    with scenarios {
  with_tool(() => {
    write_stock(["newark,east,MUG,1", "reno,west,MUG,1"])
    write_export("orders", ["1,MUG,3,10.00,{ann},33.00,1.50,6.00,4.50"], ",total")
    expect run_command("orders --stock stock --partial 0 --shipping-once --out out")
      == CommandResult {
        stdout: "0 orders assigned whole and 1 in part, in 2 parcels, 0 waiting\n",
      }

    // The back order can't be run into its own folder, and that leaves the files alone.
    again = run_command("out/waiting.csv --stock stock --out out")
    expect again.exit_code == 3 and again.stdout == "" and again.stderr.contains("already exists")
    expect rows_of("newark-header.csv") == ["1,1,2,{ann},10.00,12.00,0.50,6.00,4.50,yes"]
    expect rows_of("reno-header.csv") == ["1,2,2,{ann},10.00,10.50,0.50,0.00,0.00,yes"]
    expect rows_of("waiting.csv") == [
      "1,MUG,1,10.00,{ann},10.50,0.50,0.00,0.00,1,"
        + `"back order, short of MUG (needs 1 with 0 left)"`,
    ]
  })
}

test "--shipping-once takes no value" with scenarios {
  value = each("=true", "=false", "=", " yes")
  with_tool(() => {
    expect run_command("{command} --shipping-once{value}").exit_code == 2 and not has_results()
  })
}

test "a mistake in any input names the file, and nothing is written" with scenarios {
  name = each("orders", "stock", "bundles", "distances")
  with_tool(() => {
    write_file(name, "")
    result = run_command(command)
    expect result.exit_code == 1
    expect result.stderr.starts_with("split-orders: {name}: line 1: there's no column named ")
    expect read_file("out/waiting.csv") is none
  })
}

test "blank rows above the column names are skipped in all four files" with scenarios {
  with_tool(() => {
    blank = ",,,,,,,,,,,"
    set = "1,TEA-SET,1,45.00,Ann Lee,1 Elm St,Boston,east,,,,45.00"
    write_file("orders", "\u{feff}{blank}\n\n{blank}\n{usual_columns},total\n{set}\n")
    write_file("stock", ",,,\n{stock_columns}\nnewark,east,MUG,9\nnewark,east,TEAPOT,9\n")
    write_file("bundles", " , ,\nbundle,sku,quantity\nTEA-SET,TEAPOT,1\nTEA-SET,MUG,2\n")
    write_file("distances", ",,\nship_region,warehouse_region,distance\neast,east,0\n")
    expect run_command(command)
      == CommandResult { stdout: "1 order assigned in 1 parcel, 0 waiting\n" }
    expect read_file("out/stock-left.csv")
      == "{stock_columns}\nnewark,east,MUG,7\nnewark,east,TEAPOT,8\n"
  })
}

test "a missing column is reported on the line that has the column names" with scenarios {
  with_tool(() => {
    names = usual_columns.replace("sku", "item")
    write_file("orders", ",,,,,,,,,,,\n\n{names},total\n{anns_mug}\n")
    expect_refusal("orders --stock stock --out out", "orders: line 3: there's no column named sku")
  })
}

test "two exports that were joined are refused" with scenarios {
  names = "{usual_columns},total"
  (mark, second_names, item) = each(
    ("", names.replace("quantity,unit_price", "unit_price,quantity"), "8,1"),
    ("\u{feff}", names.upper_ascii().replace("SKU", " SKU "), "1,8.00"),
  )

  with_tool(() => {
    write_stock(["newark,east,MUG,9", "newark,east,TEAPOT,9"])
    bos_mug = "2,MUG,{item},Bo Diaz,2 Oak St,Albany,east,,0.50,5.00,13.50"
    write_file("orders", "{mark}{names}\n{anns_mug}\n{mark}{second_names}\n{bos_mug}\n")
    expect_refusal(
      "orders --stock stock --out out",
      "orders: line 3: this row repeats the column names",
    )
  })
}

test "a second export with more columns is refused on its line, counting every line above it"
    with scenarios {
  with_tool(() => {
    write_stock(["newark,east,MUG,6"])
    write_file(
      "orders",
      ",,,,,,,,,,\n\n{usual_columns}\n1,MUG,1,8.00,Ann Lee,\"1 Elm St\nRear\",Boston,east,,,\n"
        + "{usual_columns},total\n2,MUG,1,8.00,Bo Diaz,2 Oak St,Albany,east,,,,8.00\n",
    )
    expect_refusal(
      "orders --stock stock --out out",
      "orders: line 6: this row repeats the column names",
    )
  })
}

test "a back order can be run even if its address and item say the four names between them"
    with scenarios {
  with_tool(() => {
    write_stock(["newark,east,MUG,1"])
    rows: List<Str> = [
      "1,MUG,1,8.00,order_id,sku,quantity,east,,,,", "1,SENCHA,1,6.00,,,,,,,,unit_price",
    ]

    write_export("orders", rows, ",note")
    expect run_command("orders --stock stock --partial 0 --out mon")
      == CommandResult { stdout: "0 orders assigned whole and 1 in part, in 1 parcel, 0 waiting\n" }
    expect run_command("mon/waiting.csv --stock stock --out tue")
      == CommandResult { stdout: "0 orders assigned in 0 parcels, 1 waiting\n" }

    // Two waiting files that were joined are still refused.
    write_file("joined", (read_file("tue/waiting.csv") else panic("it was written")).repeat(2))
    expect_refusal(
      "joined --stock stock -o out",
      "joined: line 3: this row repeats the column names",
    )

    write_stock(["newark,east,SENCHA,1"])
    for day in ["mon", "tue"] {
      expect run_command("{day}/waiting.csv --stock stock --out after-{day}")
        == CommandResult { stdout: "1 order assigned in 1 parcel, 0 waiting\n" }
    }
  })
}

test "a table that spells a bundle in two cases is refused, whatever was ordered" with scenarios {
  sku = each("TEA-SET", "MUG")
  with_tool(() => {
    write_stock(["newark,east,MUG,9", "newark,east,TEAPOT,9"])
    write_file("bundles", "bundle,sku,quantity\nTEA-SET,TEAPOT,1\nTea-Set,MUG,2\n")
    write_export("orders", ["1,{sku},1,45.00,Ann Lee,1 Elm St,Boston,east,,,,45.00"], ",total")
    expect_refusal(
      "orders --stock stock --bundles bundles --out out",
      "bundles: line 3: Tea-Set is also spelled TEA-SET",
    )
  })
}

test "with no list prices, an inner bundle weighs as one unit" with scenarios {
  with_tool(() => {
    write_stock(["newark,east,MUG,6", "newark,east,TEAPOT,1"])
    write_file("bundles", "bundle,sku,quantity\nBOX,SIX-PACK,1\nBOX,TEAPOT,1\nSIX-PACK,MUG,6\n")
    write_export("orders", ["1,BOX,1,70.00,Ann Lee,1 Elm St,Boston,east,,,"])
    expect run_command("orders --stock stock --bundles bundles --out out")
      == CommandResult { stdout: "1 order assigned in 1 parcel, 0 waiting\n" }
    expect rows_of("newark-detail.csv") == ["1,1,BOX,TEAPOT,1,35.00", "1,1,BOX,MUG,6,35.00"]
  })
}

test "a bundle that contains itself is refused, even if nobody ordered it" with scenarios {
  with_tool(() => {
    write_stock(["newark,east,MUG,6"])
    write_file("bundles", "bundle,sku,quantity\nBOX,SIX-PACK,1\nSIX-PACK,MUG,6\nSIX-PACK,BOX,1\n")
    write_export("orders", ["1,MUG,1,8.00,Ann Lee,1 Elm St,Boston,east,,,"])
    expect_refusal(
      "orders --stock stock --bundles bundles --out out",
      "bundles: line 2: BOX contains itself",
    )
  })
}

test "a Turkish region in another case is still the warehouse's own" with scenarios {
  region = each("İZMİR", "izmir")
  with_tool(() => {
    write_stock(["far,Ankara,MUG,1", "far,Ankara,TEAPOT,1", "near,İzmir,MUG,1"])
    expect_parcel_from_izmir("Konak,{region}", "orders --stock stock --out out")
  })
}

test "a Turkish region in another case is the same in the tables too" with scenarios {
  with_tool(() => {
    write_stock([
      "far,Ankara,MUG,1", "far,Ankara,TEAPOT,1", "near,İzmir,MUG,1", "near,İZMİR,SENCHA,1",
    ])
    write_file(
      "distances",
      "ship_region,warehouse_region,distance\nAydın,Ankara,600\nAydın,izmir,110\n",
    )
    expect_parcel_from_izmir("Efeler,AYDIN", "orders --stock stock --distances distances --out out")
    expect rows_of("stock-left.csv")[2..] == ["near,İzmir,MUG,0", "near,İZMİR,SENCHA,1"]
  })
}

test "a row's spare cents go to the parcels that rounding cost the most, and then the earlier"
    with scenarios {
  with_tool(() => {
    write_stock([
      "a,east,MUG,1", "a,east,CUP,1", "b,central,MUG,1", "b,central,CUP,1", "c,west,MUG,1",
      "c,west,CUP,10",
    ])
    write_file("bundles", "bundle,sku,quantity\nTRIO,MUG,3\nDOZEN,CUP,12\n")
    write_file("distances", "ship_region,warehouse_region,distance\neast,central,1\neast,west,2\n")
    bo = "Bo Diaz,2 Oak St,Albany,east"
    write_export("orders", ["1,TRIO,1,10.00,{ann},,,,", "2,DOZEN,1,19.99,{bo},,,,"], ",total")
    expect run_command(command)
      == CommandResult { stdout: "2 orders assigned in 6 parcels, 0 waiting\n" }

    parcels = [("a", "3.34", 1, "1.67"), ("b", "3.33", 1, "1.66"), ("c", "3.33", 10, "16.66")]
    for at, (name, for_mug, cups, for_cups) in parcels {
      expect rows_of("{name}-detail.csv")
        == ["1,1,TRIO,MUG,1,{for_mug}", "2,1,DOZEN,CUP,{cups},{for_cups}"]
      expect rows_of("{name}-header.csv") == [
        "1,{at + 1},3,{ann},{for_mug},0.00,0.00,0.00,{for_mug}",
        "2,{at + 1},3,{bo},{for_cups},0.00,0.00,0.00,{for_cups}",
      ]
    }
  })
}

test "input that can't be read, and a wrong command line, exit with 2" with scenarios {
  with_tool(() => {
    expect run_command("gone --stock stock -o out")
      == CommandResult { exit_code: 2, stderr: "split-orders: gone: no such file or folder\n" }
    expect run_command("orders -o out").exit_code == 2
    expect run_command("{command} --stock stock").exit_code == 2
    write_file("orders", [0xff])
    expect run_command(command).exit_code == 2
  })
}

test "neither an earlier run's files nor an input is overwritten" with scenarios {
  with_tool(() => {
    expect run_command(command).exit_code == 0
    before = rows_of("waiting.csv")
    expect run_command("orders --stock stock -o out") == CommandResult {
      exit_code: 3,
      stderr: "split-orders: out: it already exists, and --out has to be a new or empty folder\n",
    }

    expect rows_of("waiting.csv") == before
    expect run_command("orders --stock stock -o stock").exit_code == 3
    expect read_file("stock")?.bytes == example_stock
  })
}

test "the current folder and a link are refused with what to do instead" with scenarios {
  (name, what) = each((".", "the current folder"), ("today", "a link"))
  slash = each("", "/")
  with_tool(() => {
    io.make_folders("empty")
    file_details.make_symlink("empty", "today")
    expect run_command("orders --stock stock --out {name}{slash}") == CommandResult {
      exit_code: 3,
      stderr: "split-orders: {name}: --out can't be {what}, so name a new folder inside it\n",
    }

    expect read_file("{name}/waiting.csv") is none
  })
}

test "whatever --out names, its refusal says why, and gives advice that works" with scenarios {
  place = each(Place.all)
  out = place.path + each("", "/", "//")
  with_tool(() => {
    for name in ["empty", "theirs"] { io.make_folders("./{name}") }

    // An earlier run's file mustn't be taken for this one's.
    for name in [".", "full", "used"] { write_file("{name}/waiting.csv", "earlier") }
    for name in ["theirs", "used"] { file_details.chown("./{name}", user: 1234, group: none) }
    file_details.make_symlink("empty", "today")
    file_details.make_symlink("full", "latest")
    file_details.make_symlink("stock", "counts")
    file_details.make_symlink("gone", "broken")

    before = main_host().edit_disk(disk => copy disk.files)
    result = run_command("orders --stock stock --out {out}")

    // A path reads /./ as a plain slash, so this names the empty folder itself.
    if out.starts_with("empty/./") {
      expect result.exit_code == 0 and read_file("empty/waiting.csv") is not none
      return
    }

    expect result.exit_code == 3 and main_host().edit_disk(disk => copy disk.files) == before
    if place.obstacle == "" {
      expect result.stderr
        == "split-orders: {out}: it already exists, and --out has to be a new or empty folder\n"
    } else {
      expect result.stderr
        == "split-orders: {place.path}: --out can't be {place.obstacle}, "
          + "so name a new folder inside it\n"
      expect run_command("orders --stock stock --out {place.path}/new").exit_code == 0
    }
  })
}

test "a folder that can't be made is named once" with scenarios {
  with_tool(() => {
    expect run_command("orders --stock stock -o a/b") == CommandResult {
      exit_code: 3,
      stderr: "split-orders: couldn't save the results: a/b: no such file or folder\n",
    }
  })
}

test "a run whose summary can't be printed has still succeeded" with scenarios {
  with_tool(() => {
    tool = start_command(command)
    tool.close_output()
    expect tool.wait_for_exit(10s) == 0
    expect rows_of("waiting.csv").size == 2
    expect tool.stderr().starts_with("split-orders: the results were saved, but ")
  })
}

test "a disk that fails once the files are in place isn't reported as saving nothing"
    with scenarios {
  with_tool(() => {
    // There's a sync for each of the six files and three for folders, before the one that fails.
    set_disk_fault(:error_after(9))
    result = run_command(command)
    expect has_results() and result.exit_code == 4
    expect result.stderr.starts_with("split-orders: the results may have been saved, so look in ")
  })
}

test "whatever fails, the exit code says whether the files were written" with scenarios {
  is_output_lost = each(false, true)
  with_tool(() => simulate(except: [:crash, :power_loss], () => {
    tool = start_command(command)
    if is_output_lost { tool.close_output() }
    code = tool.wait_for_exit(1h)

    // If the disk won't say whether the files are there, neither can the program.
    could_not_look = Fs.stat_path.calls.any(call => call.result is :failed(:other))
    if has_results() {
      expect code is some(0 | 4)
    } else {
      expect code is some(2 | 3) or (code == 4 and could_not_look)
    }
  }))
}

test "whatever fails, there are all of the files or none" with scenarios {
  with_tool(() => check_all_or_nothing(command))
}

test "two runs at once don't mix their files" with scenarios {
  with_tool(() => check_concurrent(command, "orders --stock stock -o out", busy: ["busy"]))
}
