// Checks one order's rows in a run's files against the model.
import ../plan { Policy }
import ./model { Lot, best_cost, distance_to, fair_shares, lots_of, needs_of, part_to_send }
import ./records { Parcel, Record, number, parcels_of, rows_for, sum_of }
import ./shops { Sale, Shop, charge_columns, dollars, indexes, stocked }

// Checks one order's rows in every file, and takes what it was assigned out of `left`.
// Returns what remains of the order.
pub fn check_order(
  shop: Shop,
  id: Int,
  files: Map<Text, Text>,
  edit left: List<List<Int>>,
  policy: Policy = Policy {},
) -> Sale {
  sale = shop.sales[id]
  before = copy left
  parcels = parcels_of(shop, id, files)
  check_files_agree(shop, id, files)
  take_from_stock(parcels, edit left)

  waiting = rows_for(id, files["waiting.csv"])
  part = part_to_send(shop, sale, before, policy.partial) else {
    expect parcels.is_empty()
    check_waiting(shop, id, sale, waiting, "", left)
    return sale
  }

  headers = parcels.map(parcel => parcel.header)
  rest = rest_of(sale, part, headers)
  is_whole = rest.open_lines().is_empty()
  expect sum_of(headers, "subtotal") == part.subtotal()
  expect not is_whole or [rest.discount, rest.tax, rest.shipping] == [0, 0, 0]
  expect best_cost(shop, part, before)
    == (parcels.size, parcels.sum(parcel => distance_to(shop, sale, parcel.depot)))

  to_follow: Text? = if policy.partial is none { none } else if is_whole { "no" } else { "yes" }
  check_headers(shop, id, headers, to_follow, policy.shipping_once)
  check_details(shop, part, parcels.flat_map(parcel => parcel.details))
  held_back = Lot { units: needs_of(shop, rest).sum(), cents: rest.subtotal() }
  check_shares(sale, parcels, held_back, policy.shipping_once)
  check_picking(shop, part, parcels, before)
  check_waiting(shop, id, rest, waiting, "back order, ", left)
  rest
}

// A warehouse has one header row for an order if it has any detail rows, and their amounts match.
fn check_files_agree(shop: Shop, id: Int, files: Map<Text, Text>) {
  for depot in 0..shop.depots.size {
    headers = rows_for(id, files["W{depot}-header.csv"])
    details = rows_for(id, files["W{depot}-detail.csv"])
    expect headers.size == if details.is_empty() { 0 } else { 1 }
    expect sum_of(headers, "subtotal") == sum_of(details, "amount")
  }
}

// No warehouse may be left with less than nothing.
fn take_from_stock(parcels: [Parcel], edit left: List<List<Int>>) {
  for parcel in parcels {
    for row in parcel.details {
      left[parcel.depot][number(row["sku"][1..])] -= number(row["quantity"])
    }
  }

  expect left.all(shelves => shelves.all(count => count >= 0))
}

// Returns what remains of an order once a part of it has shipped under these header rows.
fn rest_of(sale: Sale, part: Sale, headers: [Record]) -> Sale {
  var rest = Sale {
    ..sale,
    discount: sale.discount - sum_of(headers, "discount"),
    tax: sale.tax - sum_of(headers, "tax"),
    shipping: sale.shipping - sum_of(headers, "shipping"),
    is_back_order: true,
  }

  for index, line in part.lines { rest.lines[index].quantity -= line.quantity }
  rest
}

// The waiting file has a row for each of the order's lines that has units left, and no others.
fn check_waiting(shop: Shop, id: Int, sale: Sale, rows: [Record], prefix: Str, left: [List<Int>]) {
  lines = sale.open_lines()
  expect rows.map(row => shop.columns.map(column => row[column]))
    == lines.map(index => shop.columns.map(column => sale.cell(id, index, column)))
  if rows.is_empty() { return }

  expect rows.map(row => copy (row.get("original_line") else ""))
    == lines.map(index => if sale.is_back_order { "{index + 1}" } else { "" })
  expect rows[1..].all(row => row["wait_reason"] == "")
  expect rows[0]["wait_reason"].starts_with(prefix)
  check_reason(shop, sale, rows[0]["wait_reason"].trim_prefix(prefix), left)
}

// A reason names the order's mistake, or else just the products that it's short of.
fn check_reason(shop: Shop, sale: Sale, reason: Str, left: [List<Int>]) {
  if sale.flaw is some(flaw) {
    words = match flaw {
      :no_address => "ship_name is blank"
      :blank(column) => "{column} is blank"
      :repeated(column) => "{column} belongs only on the order's first row"
      :wrong_total => "but the order adds up to {dollars(sale.total())}"
      :overpaid => "the discount is more than the order costs"
    }

    expect reason.starts_with("line ") and reason.ends_with(words)
    return
  }

  var shortfalls = List<Text>()
  for product, need in needs_of(shop, sale) {
    on_hand = left.sum(shelves => shelves[product])
    if on_hand < need {
      shortfalls.push("P{product} (needs {need} with {on_hand} left)")
    }
  }

  expect reason.strip_prefix("short of ") is some(listed)
    and listed.split(';').map(each => copy each.trim()).sorted() == shortfalls
}

fn check_headers(shop: Shop, id: Int, headers: [Record], to_follow: Text?, shipping_once: Bool) {
  sale = shop.sales[id]
  expect headers.map(row => number(row["parcel"])).sorted()
    == indexes(headers.size).map(at => at + 1)

  address = shop.columns.filter(column => column.starts_with("ship_"))
  for row in headers {
    expect row.size == address.size + if to_follow is none { 8 } else { 9 }
    expect number(row["parcels"]) == headers.size and row.get("to_follow") == to_follow
    for column in address { expect row[column] == sale.heading(id, column) }
    expect number(row["total"]) + number(row["discount"])
      == number(row["subtotal"]) + number(row["tax"]) + number(row["shipping"])

    // A share is within a cent of the parcel's exact proportion.
    var shared: List<(Str, Int)> = [("tax", sale.tax)]
    if not shipping_once { shared.push(("shipping", sale.shipping)) }
    if sale.discount <= sale.subtotal() { shared.push(("discount", sale.discount)) }
    for (column, whole) in shared {
      error = number(row[column]) * sale.subtotal() - whole * number(row["subtotal"])
      expect sale.subtotal() == 0 or error.abs() < sale.subtotal()
    }
  }
}

// Checks each parcel's charges to the cent. The parcels are in the order of their numbers, and
// the `rest` of the order comes last.
fn check_shares(sale: Sale, parcels: [Parcel], rest: Lot, shipping_once: Bool) {
  values = parcels.map(parcel => sum_of(parcel.details, "amount")) + [rest.cents]
  units = parcels.map(parcel => sum_of(parcel.details, "quantity")) + [rest.units]
  taxes = fair_shares(sale.tax, if sale.subtotal() > 0 { values } else { units })
  var shipping = fair_shares(sale.shipping, if sale.subtotal() > 0 { values } else { units })
  var discounts = if sale.discount <= sale.subtotal() {
    fair_shares(sale.discount, values)
  } else {
    fees = indexes(values.size).map(at => taxes[at] + shipping[at])
    off_fees = fair_shares(sale.discount - sale.subtotal(), fees)
    indexes(values.size).map(at => values[at] + off_fees[at])
  }

  // Parcel 1 has all of the shipping, and any discount that the others have nothing to take off.
  if shipping_once {
    shipping = [sale.shipping] + values[1..].map(_ => 0)
    for at in 1..values.size { discounts[at] = min(discounts[at], values[at] + taxes[at]) }
    discounts[0] = sale.discount - discounts[1..].sum()
  }

  for at, parcel in parcels {
    expect charge_columns.map(column => number(parcel.header[column]))
      == [discounts[at], taxes[at], shipping[at]]
  }
}

// The nearest warehouse goes first, and each sends all that it can, at its share of the price.
fn check_picking(shop: Shop, sale: Sale, parcels: [Parcel], shelves: [List<Int>]) {
  expect parcels.map(parcel => (distance_to(shop, sale, parcel.depot), parcel.depot)).is_sorted()
  var left = parcels.map(parcel => shelves[parcel.depot])
  for index, line in sale.lines {
    for product, lot in lots_of(shop, line) {
      var units = List<Int>()
      for edit counts in left {
        taken = min(lot.units - units.sum(), counts[product])
        counts[product] -= taken
        units.push(taken)
      }

      sent = parcels.map(parcel => {
        parcel.details.filter(row => row["line"] == "{index + 1}" and row["sku"] == "P{product}")
      })

      expect sent.map(rows => sum_of(rows, "quantity")) == units
      expect sent.map(rows => sum_of(rows, "amount")) == fair_shares(lot.cents, units)
    }
  }
}

fn check_details(shop: Shop, sale: Sale, details: [Record]) {
  expect details.all(
    row => 1 <= number(row["line"]) <= sale.lines.size and number(row["quantity"]) > 0
  )
  for index, line in sale.lines {
    rows = details.filter(row => number(row["line"]) == index + 1)
    expect rows.all(
      row => row["bundle"] == if line.product < stocked { "" } else { "P{line.product}" }
    )
    expect sum_of(rows, "amount") == line.quantity * line.cents
    for product, lot in lots_of(shop, line) {
      sent = rows.filter(row => row["sku"] == "P{product}")
      expect Lot { units: sum_of(sent, "quantity"), cents: sum_of(sent, "amount") } == lot
    }
  }
}
