// Reads back the text of the files that a run wrote.
import csv
import ./shops { Shop, indexes }

// Reads a count, or an amount in cents. No file may have a negative one.
pub fn number(cell: Str) -> Int {
  Int(cell.replace(".", "").to_u64() else panic("{cell} isn't a number of 0 or more"))
}

// A row of a file, by column name.
pub type Record = Map<Text, Text>

pub fn rows_for(id: Int, file: Str) -> List<Record> {
  lines = csv.rows(file, ',')
  expect lines.all(cells => cells.size == lines[0].size)
  rows = lines[1..].map(cells => Map.of(indexes(cells.size), at => (lines[0][at], cells[at])))
  rows.filter(row => row["order_id"] == "{id}")
}

pub fn sum_of(rows: [Record], column: Str) -> Int { rows.sum(row => number(row[column])) }

pub data Parcel { depot: Size, header: Record, details: List<Record> }

// Returns an order's parcels, in the order of their numbers.
pub fn parcels_of(shop: Shop, id: Int, files: Map<Text, Text>) -> List<Parcel> {
  parcels = indexes(shop.depots.size).flat_map(depot => {
    details = rows_for(id, files["W{depot}-detail.csv"])
    rows_for(id, files["W{depot}-header.csv"]).map(header => Parcel { depot, header, details })
  })

  parcels.sorted_by(parcel => number(parcel.header["parcel"]))
}

// Returns one order's rows from every warehouse's header or detail file.
pub fn rows_sent(shop: Shop, id: Int, kind: Str, files: Map<Text, Text>) -> List<Record> {
  indexes(shop.depots.size).flat_map(at => rows_for(id, files["W{at}-{kind}.csv"]))
}

pub fn order_ids_in(file: Str) -> List<Text> {
  lines = csv.rows(file, ',')
  at = lines[0].find("order_id") else panic("the file has no order_id")
  lines[1..].map(cells => cells[at])
}
