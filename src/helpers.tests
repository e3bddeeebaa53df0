// What the tests of several modules share.
import ./bundles { Bundles }
import ./exports { Export }
import ./items { Item, Line, Quantity }
import ./money { Money }
import ./plan { Policy, Tables }
import ./regions { Distances }
import ./reports
import ./sheet { Sheet }
import ./stock { Warehouse }

// These are the columns that an export has to have.
pub const usual_columns = "order_id,sku,quantity,unit_price,ship_name,ship_street,ship_city,"
  + "ship_region,discount,tax,shipping"

pub const stock_columns = "warehouse,region,sku,quantity"

// Each row is like "newark,east,MUG,2".
pub fn stock_table(rows: [Str]) -> Text { "{stock_columns}\n{rows.join("\n")}\n" }

pub fn warehouses_of(rows: [Str]) -> List<Warehouse> {
  stock.read_warehouses(Sheet.parse(stock_table(rows)))
}

// This bundle table has one bundle, SET.
pub const mugs_and_tea = "bundle,sku,quantity\nSET,MUG,2\nSET,TEA,1\n"

pub fn item(sku: Str, quantity: Quantity, amount: Money = 0, line: Line = 1) -> Item {
  Item { line, ordered_sku: sku, sku, quantity, amount }
}

// The text of each file that a run is given.
pub data Inputs { orders: Text, stock: Text, distances: Text? = none, bundles: Text? = none }

pub fn Inputs.tables(self) -> Tables {
  stock_sheet = Sheet.parse(@stock)
  Tables {
    stock_sheet,
    warehouses: stock.read_warehouses(stock_sheet),
    distances: match @distances {
      some(text) => Distances.of(Sheet.parse(text))
      none => Distances.unknown()
    },
    bundles: match @bundles {
      some(text) => Bundles.of(Sheet.parse(text))
      none => Bundles.empty()
    },
  }
}

// What a run writes and prints. `files` has the text of each by its name.
pub data Output { files: Map<Text, Text>, summary: Text }

pub fn run(inputs: Inputs, policy: Policy = Policy {}) -> Output {
  export = Export.parse(inputs.orders)
  tables = inputs.tables()
  planned = plan.split(export, tables, policy)
  Output {
    files: Map.of(reports.render(export, tables, policy, planned), file => (file.name, file.text)),
    summary: reports.summary(policy, planned),
  }
}
