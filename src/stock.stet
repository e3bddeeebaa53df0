// The warehouses, what each one has, and taking items off their shelves.
import unicode
import ./regions { Region }
import ./sheet { Row, Sheet }

pub type Count = Int where it >= 0

pub type Warehouse {
  pub readonly name: Text,
  pub readonly region: Region,
  shelves: Map<Text, Count> = Map(),
}

pub fn Warehouse.on_hand(self, sku: Str) -> Count { @shelves.get(sku) else 0 }

pub spec fn units_on_hand(warehouses: [Warehouse], sku: Text) -> Int {
  warehouses.sum(warehouse => warehouse.on_hand(sku))
}

pub fn on_hand_in_all(warehouses: [Warehouse], sku: Str) -> i128 {
  claim result == units_on_hand(warehouses, sku)

  warehouses.sum(warehouse => i128(warehouse.on_hand(sku)))
}

// It's the same warehouse, whatever it has on its shelves.
pub spec fn Warehouse.is_same_as(self, other: Warehouse) -> Bool {
  @name == other.name and @region == other.region
}

// How many units of a product these rows of the stock table give one warehouse.
spec fn units_listed(sheet: Sheet, rows: [Row], name: Text, sku: Text) -> Int {
  rows.sum(row => {
    is_match =
      row.text_in(sheet.named("warehouse")) == name and row.text_in(sheet.named("sku")) == sku
    if is_match { row.number_in(sheet.named("quantity")) else 0 } else { 0 }
  })
}

spec fn is_named_by(warehouse: Warehouse, sheet: Sheet, row: Row) -> Bool {
  warehouse.name == row.text_in(sheet.named("warehouse"))
    and warehouse.region == Region.named(row.text_in(sheet.named("region")))
}

// Returns the warehouses in the order that the table first names them.
pub fn read_warehouses(sheet: Sheet) -> List<Warehouse> {
  // A warehouse has just what the table lists for it, and no two warehouses count the same rows.
  claim if succeeds {
    every warehouse in result {
      every sku: Text {
        warehouse.on_hand(sku) == units_listed(sheet, sheet.rows, warehouse.name, sku)
      }
    }
  }

  claim if succeeds {
    every j in 0..result.size {
      every i in 0..j { result[i].name != result[j].name }
    }
  }

  // None is left out, and each is in the region that its rows give.
  claim if succeeds {
    every row in sheet.rows {
      any warehouse in result { is_named_by(warehouse, sheet, row) }
    }
  }

  name_column = sheet.column("warehouse")
  region_column = sheet.column("region")
  sku_column = sheet.column("sku")
  quantity_column = sheet.column("quantity")

  // Some disks take East and east for one file name, so they can't be two warehouses.
  var by_key = Map<Text, Warehouse>()
  for at, row in sheet.rows {
    invariant every key, each in by_key { key == unicode.name_key(each.name) }
    invariant every earlier in sheet.rows[..at] {
      any _, each in by_key { is_named_by(each, sheet, earlier) }
    }

    invariant every _, each in by_key {
      every product: Text {
        each.on_hand(product) == units_listed(sheet, sheet.rows[..at], each.name, product)
      }
    }

    name = row.required(name_column)
    region = Region.named(row.required(region_column))
    sku = row.required(sku_column)
    if not can_name_a_file(name) { fail row.mistake("{name} can't be part of a file's name") }

    // A warehouse that's new here has had no rows yet.
    prove if not by_key.has(unicode.name_key(name)) {
      every product: Text { units_listed(sheet, sheet.rows[..at], name, product) == 0 }
    } by {
      prove every earlier in sheet.rows[..at] { earlier.text_in(name_column) != name }
    }

    edit warehouse = by_key.get_or_insert(unicode.name_key(name), Warehouse { name, region })
    if warehouse.name != name { fail row.mistake("{name} is also spelled {warehouse.name}") }
    if warehouse.region != region { fail row.mistake("{name} is in two regions") }
    if warehouse.shelves.has(sku) { fail row.mistake("{sku} is listed twice for {name}") }
    warehouse.shelves[sku] = row.whole_number(quantity_column, least: 0)
  }

  by_key.values()
}

fn can_name_a_file(name: Str) -> Bool {
  not name.starts_with(".")
    and not name.char_list().any(c => c is '/' | '\\' or c.is_unsafe_to_print())
}

// Returns what the warehouses now have for each row of the table that they were read from.
pub fn counts_by_row(sheet: Sheet, warehouses: [Warehouse]) -> List<Count> {
  // Each row gets the count of its own product, at the warehouse that it names.
  claim result.size == sheet.rows.size and every i, row in sheet.rows {
    any warehouse in warehouses {
      warehouse.name == row.text_in(sheet.named("warehouse"))
        and result[i] == warehouse.on_hand(row.text_in(sheet.named("sku")))
    }
  }

  name_column = sheet.known_column("warehouse")
  sku_column = sheet.known_column("sku")
  positions = Map.of_pairs(List.filled_by(warehouses.size, at => (warehouses[at].name, at)))
  sheet.rows.map(row => {
    at = positions.get(row.cell(name_column)) else panic("every row's warehouse was read")
    warehouses[at].on_hand(row.cell(sku_column))
  })
}

// Takes as many of the units that are wanted as this warehouse has, and returns how many.
pub fn Warehouse.pick(edit self, sku: Text, wanted: Count) -> Count {
  claim result <= wanted
  claim every each: Text {
    @on_hand(each) + (if each == sku { result } else { 0 }) == (old self).on_hand(each)
  }

  // It sends all that it can.
  claim @on_hand(sku) == 0 or result == wanted

  edit on_hand = @shelves.get(sku) else return 0
  taken = min(on_hand, wanted)
  on_hand -= taken
  taken
}
