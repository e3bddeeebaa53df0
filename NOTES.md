# Notes

## Open questions about the spec
- **What makes a region nearer?** The spec gives only stock and bundle tables, and neither has distances. With just those, the order's own region is near and all others are equally far. An optional table of distances says more.
- **May part of an order ship while the rest waits?** The spec speaks of "orders that must wait", so no: an order ships whole or waits whole.
- **Who gets scarce stock?** The order that starts first in the export. An order that waits reserves nothing, so later, smaller orders can pass it, run after run.
- **What are discount, tax and shipping shared by?** By the value of each parcel's goods. The export has no tax rates or weights to go by.

## Rules that must always hold
1. An order's parcels add back to exactly what was ordered, with each bundle counted as its parts.
2. An order's parcels add back to its price, discount, tax and shipping, to the cent, and no parcel costs less than nothing.
3. No warehouse is assigned more than it has.
4. An address is never carried down from one order into the next.
5. Every order either ships whole or is in the waiting file whole. None is lost, and none is in both.
6. An order goes in as few parcels as the stock allows, and then from the nearest warehouses.
7. A run writes all of its files or none, and never overwrites an earlier run's.
