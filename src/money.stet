// Amounts of money, and how an order's charges are shared among its parcels.

pub type Cents = Decimal(2)
pub type Money = Cents where it >= 0

// Returns none for an amount that's negative, too large or finer than a cent.
pub fn read(text: Str) -> Money? { Money.of(try Cents.read(text)) }

// Returns none if the product is too large to hold.
pub fn times(price: Money, count: Int) -> Money? {
  Money.of(Cents.units(try price.units.checked_mul(count)))
}

// Says that `part` is less than a cent away from amount * weight / whole. It says nothing if
// `whole` is 0, since there's no proportion then.
pub spec fn is_in_proportion(part: Int, amount: Int, weight: Int, whole: Int) -> Bool {
  whole == 0 or -whole < part * whole - amount * weight < whole
}

// Divides an amount in proportion to the weights. Cents that are left over go to the shares that
// rounding cost the most, and to the earlier of two that it cost the same.
pub fn share(amount: Money, weights: [Int]) -> List<Money> {
  require weights.all(weight => weight >= 0)
  require amount == 0 or weights.any(weight => weight > 0)
  claim result.size == weights.size
  claim result.sum(part => part.units) == amount.units
  claim every i in 0..weights.size {
    is_in_proportion(result[i].units, amount.units, weights[i], weights.sum())
  }

  // Sharing no more than the weights add up to gives nobody more than their weight.
  claim if amount.units <= weights.sum() {
    every i in 0..weights.size { result[i].units <= weights[i] }
  }

  if amount == 0 { return List.filled(weights.size, amount) }
  parts = Cents.units(amount.units).split_by_weights(weights) else panic("a weight is positive")
  parts.map(part => Money(part))
}

// What an order, or one parcel of it, costs.
pub data Charges { subtotal: Money, discount: Money, tax: Money, shipping: Money }

// Says that the customer pays zero or more, and that the sum before the discount can be held.
pub fn Charges.is_payable(self) -> Bool {
  gross = i128(@subtotal.units) + @tax.units + @shipping.units
  @discount.units <= gross <= Int.max_value()
}

pub spec fn costs_zero_or_more(charges: Charges) -> Bool {
  charges.discount.units <= charges.subtotal.units + charges.tax.units + charges.shipping.units
}

pub fn Charges.total(self) -> Cents { @subtotal + @tax + @shipping - @discount }

// A parcel's tax, shipping and discount follow the value of its goods. A discount that's more than
// the goods cost covers each parcel's goods, and the rest of it follows the tax and shipping.
pub spec fn Charges.is_fair_part_of(self, order: Charges) -> Bool {
  (value, whole) = (@subtotal.units, order.subtotal.units)
  is_in_proportion(@tax.units, order.tax.units, value, whole)
    and is_in_proportion(@shipping.units, order.shipping.units, value, whole)
    and if order.discount <= order.subtotal {
      is_in_proportion(@discount.units, order.discount.units, value, whole)
    } else {
      is_in_proportion(
        @discount.units - value,
        order.discount.units - whole,
        @tax.units + @shipping.units,
        order.tax.units + order.shipping.units,
      )
    }
}

// The goods in one parcel.
pub data Goods { value: Money, units: Int } where units > 0

// Shares an order's charges among its parcels by the value of their goods, or by their units if the
// goods are all free.
pub fn Charges.share_among(self, parcels: [Goods]) -> List<Charges> {
  require @is_payable() and not parcels.is_empty()
  proved require parcels.sum(goods => goods.value.units) == @subtotal.units
  claim result.size == parcels.size
  claim every i in 0..parcels.size { result[i].subtotal == parcels[i].value }
  claim result.sum(part => part.subtotal.units) == @subtotal.units
  claim result.sum(part => part.discount.units) == @discount.units
  claim result.sum(part => part.tax.units) == @tax.units
  claim result.sum(part => part.shipping.units) == @shipping.units
  claim every part in result { part.is_fair_part_of(self) }

  // Rounding never leaves a parcel that costs less than nothing.
  claim every part in result {
    part.discount.units <= part.subtotal.units + part.tax.units + part.shipping.units
  }

  values = parcels.map(goods => goods.value.units)
  weights = parcels.map(goods => if @subtotal > 0 { goods.value.units } else { goods.units })
  taxes = share(@tax, weights)
  shipping = share(@shipping, weights)

  // A discount comes off the goods first. The rest, as with free shipping, comes off the fees.
  on_goods = min(@discount, @subtotal)
  fees = List.filled_by(parcels.size, i => taxes[i].units + shipping[i].units)
  off_goods = share(on_goods, values)
  off_fees = share(@discount - on_goods, fees)

  prove values.sum() == @subtotal.units
  prove fees.sum() == @tax.units + @shipping.units
  prove if @subtotal > 0 { weights.sum() == @subtotal.units }
  prove every i in 0..parcels.size {
    is_in_proportion(taxes[i].units, @tax.units, values[i], @subtotal.units)
  }

  prove every i in 0..parcels.size {
    is_in_proportion(shipping[i].units, @shipping.units, values[i], @subtotal.units)
  }

  prove if @discount > @subtotal {
    every i in 0..parcels.size { off_goods[i].units == values[i] }
  }

  List.filled_by(parcels.size, i => Charges {
    subtotal: parcels[i].value,
    discount: off_goods[i] + off_fees[i],
    tax: taxes[i],
    shipping: shipping[i],
  })
}

// The discount that a share has beyond the cost of its goods and tax.
spec fn Charges.excess_discount(self) -> Int {
  max(0, @discount.units - @subtotal.units - @tax.units)
}

// Each of `moved` has its share's goods, tax and discount, but that the first has all of the
// shipping, and the others' excess discount.
pub spec fn has_shipping_on_first(moved: [Charges], shares: [Charges]) -> Bool {
  moved.size == shares.size > 0
    and (every i, share in shares {
      moved[i].subtotal == share.subtotal and moved[i].tax == share.tax
    })
    and moved[0].shipping.units == shares.sum(share => share.shipping.units)
    and moved[0].discount.units
      == shares[0].discount.units + shares[1..].sum(share => share.excess_discount())
    and every i in 1..shares.size {
      moved[i].shipping == 0
        and moved[i].discount.units == shares[i].discount.units - shares[i].excess_discount()
    }
}

// Moves all of an order's shipping to the first of its shares. Another share may then have more
// discount than goods and tax. That much was paying for its shipping, so it moves too.
pub fn put_shipping_on_first(edit shares: [Charges]) {
  proved require not shares.is_empty()
  proved require every share in shares { costs_zero_or_more(share) }
  claim has_shipping_on_first(shares, old shares)
  claim shares.sum(share => share.subtotal.units) == (old shares).sum(share => share.subtotal.units)
  claim shares.sum(share => share.discount.units) == (old shares).sum(share => share.discount.units)
  claim shares.sum(share => share.tax.units) == (old shares).sum(share => share.tax.units)
  claim shares.sum(share => share.shipping.units) == (old shares).sum(share => share.shipping.units)

  // Losing its shipping never leaves a share that costs less than nothing.
  claim every share in shares { costs_zero_or_more(share) }

  for at in 1..shares.size {
    invariant every i in at..shares.size { shares[i] == (old shares)[i] }

    later = copy shares[at]
    kept = min(later.discount, later.subtotal + later.tax)
    shares[0].shipping += later.shipping
    shares[0].discount += later.discount - kept
    shares[at] = Charges { ..later, discount: kept, shipping: 0 }
  }
}
