test "an amount is read exactly or not at all" {
  expect read("12.5") == 12.50
  expect read(each("", "-0.01", "1.005", "$5", "1,000.00", "92233720368547758.08")) is none
}

test "a product that's too large is refused" {
  expect times(19.99, 3) == 59.97
  expect times(0.02, Int.max_value()) is none
}

test "a spare cent goes to the share that lost the most, and then to the first" {
  expect share(1.00, [1, 1, 1]) == [0.34, 0.33, 0.33]
  expect share(1.00, [1, 0, 2]) == [0.33, 0.00, 0.67]
  expect share(0.00, [0, 0]) == [0.00, 0.00]
}

test "charges follow the value of the goods" {
  order = Charges { subtotal: 40.00, discount: 4.00, tax: 2.99, shipping: 5.00 }
  expect order.share_among([Goods { value: 30.00, units: 1 }, Goods { value: 10.00, units: 9 }])
    == [
      Charges { subtotal: 30.00, discount: 3.00, tax: 2.24, shipping: 3.75 },
      Charges { subtotal: 10.00, discount: 1.00, tax: 0.75, shipping: 1.25 },
    ]
}

test "free goods share their shipping by units" {
  order = Charges { subtotal: 0, discount: 0, tax: 0, shipping: 8.00 }
  parts = order.share_among([Goods { value: 0, units: 1 }, Goods { value: 0, units: 3 }])
  expect parts.map(part => part.shipping) == [2.00, 6.00]
}

test "a discount of everything leaves every parcel at zero" {
  order = Charges { subtotal: 2.00, discount: 2.02, tax: 0.01, shipping: 0.01 }
  half = Goods { value: 1.00, units: 1 }
  expect order.share_among([half, half]).map(part => part.total()) == [0.00, 0.00]
}

test "a discount comes off all of the goods before any of the tax and shipping" {
  order = Charges { subtotal: 2.00, discount: 2.01, tax: 0.01, shipping: 0.01 }
  half = Goods { value: 1.00, units: 1 }
  expect order.share_among([half, half]).map(part => part.discount) == [1.01, 1.00]
}
