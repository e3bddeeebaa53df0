test "an amount is read exactly or not at all" {
  expect read("12.5") == 12.50
  expect read(each("", "-0.01", "1.005", "$5", "1,000.00", "92233720368547758.08")) is none
}

test "a product that's too large is refused" {
  expect times(19.99, 3) == 59.97
  expect times(0.02, Int.max_value()) is none
}

test "a spare cent goes to the share that lost the most, and then to the first" {
  expect share(1.00, [1, 1, 1]) == [0.34, 0.33, 0.33]
  expect share(1.00, [1, 0, 2]) == [0.33, 0.00, 0.67]
  expect share(0.00, [0, 0]) == [0.00, 0.00]
}

test "charges follow the value of the goods" {
  order = Charges { subtotal: 40.00, discount: 4.00, tax: 2.99, shipping: 5.00 }
  expect order.share_among([Goods { value: 30.00, units: 1 }, Goods { value: 10.00, units: 9 }])
    == [
      Charges { subtotal: 30.00, discount: 3.00, tax: 2.24, shipping: 3.75 },
      Charges { subtotal: 10.00, discount: 1.00, tax: 0.75, shipping: 1.25 },
    ]
}

test "free goods share their shipping by units" {
  order = Charges { subtotal: 0, discount: 0, tax: 0, shipping: 8.00 }
  parts = order.share_among([Goods { value: 0, units: 1 }, Goods { value: 0, units: 3 }])
  expect parts.map(part => part.shipping) == [2.00, 6.00]
}

test "a discount of everything leaves every parcel at zero" {
  order = Charges { subtotal: 2.00, discount: 2.02, tax: 0.01, shipping: 0.01 }
  half = Goods { value: 1.00, units: 1 }
  expect order.share_among([half, half]).map(part => part.total()) == [0.00, 0.00]
}

test "a discount comes off all of the goods before any of the tax and shipping" {
  order = Charges { subtotal: 2.00, discount: 2.01, tax: 0.01, shipping: 0.01 }
  half = Goods { value: 1.00, units: 1 }
  expect order.share_among([half, half]).map(part => part.discount) == [1.01, 1.00]
}

// Shares an order's charges among parcels of these values, and then moves its shipping.
fn with_shipping_once(order: Charges, values: [Money]) -> List<Charges> {
  var shares = order.share_among(values.map(value => Goods { value, units: 1 }))
  put_shipping_on_first(edit shares)
  shares
}

test "all of the shipping moves to the first share, even if its goods are free" {
  order = Charges { subtotal: 40.00, discount: 4.00, tax: 2.99, shipping: 5.00 }
  expect with_shipping_once(order, [40.00]) == [order]
  expect with_shipping_once(order, [0.00, 30.00, 10.00]) == [
    Charges { subtotal: 0.00, discount: 0.00, tax: 0.00, shipping: 5.00 },
    Charges { subtotal: 30.00, discount: 3.00, tax: 2.24, shipping: 0.00 },
    Charges { subtotal: 10.00, discount: 1.00, tax: 0.75, shipping: 0.00 },
  ]
}

test "a discount moves with the shipping only as far as a share would cost less than nothing" {
  (discount, first, second): (Money, Money, Money) =
    each((17.98, 8.99, 8.99), (18.00, 9.00, 9.00), (18.02, 9.02, 9.00), (23.00, 14.00, 9.00))

  order = Charges { subtotal: 16.00, discount, tax: 2.00, shipping: 5.00 }
  expect with_shipping_once(order, [8.00, 8.00]) == [
    Charges { subtotal: 8.00, discount: first, tax: 1.00, shipping: 5.00 },
    Charges { subtotal: 8.00, discount: second, tax: 1.00, shipping: 0.00 },
  ]
}

test "the most shipping that can be held moves, with a discount of all of it" {
  most: Money = 92233720368547758.07
  order = Charges { subtotal: 0, discount: most, tax: 0, shipping: most }
  nothing = Charges { subtotal: 0, discount: 0, tax: 0, shipping: 0 }
  expect with_shipping_once(order, [0, 0, 0]) == [order, nothing, nothing]
}
