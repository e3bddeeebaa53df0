# Notes

## Open questions about the spec
- **May one order hold up the whole run?** Today it can, since the search for the fewest parcels is exact and has no limit. With 40 or more warehouses, one bulk order can take minutes or longer. A limit would have to make that order wait, or ship it by a route that may not be the best.
- **Should a run write out the stock that's left?** It doesn't. So running waiting.csv, or the next export, against the same stock table assigns the same units again.
- **Should `total` be required?** It's optional, but it's the only check that finds an order with a row missing, as when an export is cut short or a row's id is mistyped. Without it, the rest of that order ships.
- **Will people open the files in a spreadsheet?** They're written for programs, so a customer's name that starts with `=` is unaltered, even in waiting.csv, and a spreadsheet may run it. Escaping it would change what's printed on labels.
- **What makes a region nearer?** The spec gives only stock and bundle tables, and neither has distances. With just those, the order's own region is near and all others are equally far. An optional table of distances says more.
- **May part of an order ship while the rest waits?** The spec speaks of "orders that must wait", so no: an order ships whole or waits whole.
- **Who gets scarce stock?** The order that starts first in the export. An order that waits reserves nothing, so later, smaller orders can pass it, run after run.
- **What are discount, tax and shipping shared by?** By the value of each parcel's goods. The export has no tax rates or weights to go by.

## Rules that must always hold
1. An order's parcels add back to exactly what was ordered, with each bundle counted as its parts.
2. An order's parcels add back to its price, discount, tax and shipping, to the cent, and no parcel costs less than nothing.
3. No warehouse is assigned more than it has.
4. An address is never carried down from one order into the next.
5. Every order either ships whole or is in the waiting file whole. None is lost, and none is in both.
6. An order goes in as few parcels as the stock allows, and then from the nearest warehouses.
7. A run writes all of its files or none, and never overwrites an earlier run's.
8. A run that has written its files never reports that it hasn't.

## Other rules
- Nearest means the least sum of the parcels' distances. Of two warehouses that are equally near and could each send the whole order, the first in the stock table does. Other ties are settled the same way in every run.
- A pair of regions that the distance table leaves out is 1 farther than its largest distance, unless they're the same region, which is 0.
- The nearest chosen warehouse sends all that it can, and is parcel 1. One row's quantity, or one bundle's parts, may be divided among parcels.
- A spare cent goes to the share that rounding cost the most, and then to the earlier parcel or part.
- If all of an order's goods are free, tax and shipping are shared by units.
- A discount comes off the goods first, and the rest off tax and shipping. If it's more than all three, the order waits.
- An order's rows needn't be next to each other.
- An order waits if its name, street, city or region is blank, or if a later row has any address or totals, as when it was exported twice.
- An order waits if its `total` is filled in and doesn't match, or if its cents or units don't fit in 63 bits.
- A row with no `order_id` refuses the whole export, since any order might be missing that item. So does broken CSV. Empty lines and full rows of blank cells are skipped. A blank row with the wrong number of cells, even a line of spaces, is broken CSV, since the file may have been cut short.
- Any mistake in a table refuses the run: a repeated row, a negative count, a warehouse with two regions or two spellings, a bundle that contains itself, or one with list prices for only some parts.
- A warehouse's name can't start with a dot, or have a slash, a backslash or a control character, since it names files.
- A product that's in no table is out of stock. Stock that's listed under a bundle's own code isn't used.
- Spaces around a cell are ignored. Case matters in order ids and product codes, but not in regions or column names.
- Columns that the program doesn't know are kept in waiting.csv, and left out of the warehouses' files.
- Every warehouse in the stock table gets both files, even with no parcels.
- A run that's killed may leave a private folder, `.partial-tree-of-NAME`, beside `--out`. The next run with that `--out` removes it.
- If the summary can't be printed, the run says so on standard error, and still exits with 0.
- A line number in `wait_reason` refers to the export that was read.
