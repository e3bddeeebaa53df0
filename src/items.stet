// One product of an order, and counting the units and cents in a list of them.
import ./money { Money }

pub type Line = Int where it >= 1
pub type Quantity = Int where it >= 1

pub data Item {
  line: Line,  // Its place in the shop's order. A bundle's parts all have the bundle's.
  ordered_sku: Text,
  sku: Text,  // This differs from ordered_sku for a part of a bundle.
  quantity: Quantity,
  amount: Money,  // This is for the whole quantity, before any discount.
}

pub spec fn cents_in(items: [Item]) -> Int { items.sum(item => item.amount.units) }

pub spec fn units_of(items: [Item], sku: Text) -> Int {
  items.sum(item => if item.sku == sku { item.quantity } else { 0 })
}

pub spec fn are_needs_of(needs: Map<Text, Int>, items: [Item]) -> Bool {
  (every sku: Text { (needs.get(sku) else 0) == units_of(items, sku) })
    and (every _, need in needs { need > 0 })
    and (needs.size == 0) == (items.size == 0)
}

// Returns the units of each product, or none if there are too many in all to count.
pub fn needs_of(items: [Item]) -> Map<Text, Int>? {
  claim if result is some(needs) { are_needs_of(needs, items) }
  claim (result is none) == (items.sum(item => item.quantity) > Int.max_value())

  var needs = Map<Text, Int>(), total = 0
  for at, item in items {
    invariant are_needs_of(needs, items[..at]) and total == items[..at].sum(each => each.quantity)

    total = try total.checked_add(item.quantity)
    needs.get_or_insert(item.sku, 0) += item.quantity
  }

  needs
}
