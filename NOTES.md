# Notes

There's no open question about the spec.

## Rules that must always hold
1. Every order ships whole, is in the waiting file whole, or, only with `--partial`, ships a part and has the rest there as a back order. However many runs it takes, its parcels and what still waits add back to exactly what was ordered, with each bundle counted as its parts.
2. They add back to its price, discount, tax and shipping, to the cent, whichever of those runs have `--shipping-once`. No parcel or back order costs less than nothing.
3. No warehouse is assigned more than it has. For every warehouse and product, what's left and what's assigned add up to exactly what the stock table listed.
4. An address is never carried down from one order into the next.
5. An order, or the part of it that ships, goes in as few parcels as the stock allows, and then from the nearest warehouses.
6. However many parcels a row's product goes in, each amount is less than a cent from its exact share, and they add back.
7. No run ships an incomplete bundle, or uses a table that spells one bundle in two cases.
8. A back order can be run again unedited, with or without `--partial`, as an order in its own right.
9. With `--shipping-once`, the charges are shared as usual, and then all of the shipping moves to parcel 1, even if its goods are free. If a later parcel or a back order then has more discount than goods and tax, just that excess moves to parcel 1 too. Nothing else changes but the totals.
10. No order ships from an export that repeats its column names. A row repeats them if its cells say all four of `order_id`, `sku`, `quantity` and `unit_price`, in any order or case, with any spaces or byte-order mark around them. That's the reason given even if its line is also broken CSV. But a row with both a number in `original_line` and a `wait_reason` isn't taken for the names, since a back order's first row has cells from two rows, and could say all four between them. Two waiting files that were joined are still refused.
11. Two exports with no order id in common, run one after the other with the stock that's left and the same options, give the same parcels as one export that has the first's rows and then the second's.
12. A run writes all of its files or none, never overwrites an earlier run's, and never reports that it hasn't written them when it has.

## Other rules
### Reading
- Spaces around a cell are ignored. Case matters in order ids, but not in column names.
- An order's rows needn't be next to each other.
- An order waits if its name, street, city or region is blank, if a later row has any address or totals, or if its cents or units don't fit in 63 bits.
- A row with no `order_id` refuses the whole export, since any order might be missing that item. Broken CSV refuses any file. That includes a blank row with the wrong number of cells, even a line of spaces, since the file may have been cut short.
- A line number in a message or a `wait_reason` refers to the file that was read, and counts the blank rows that were skipped.
- Any mistake in a table refuses the run: a repeated row, a negative count, a warehouse with two regions or two spellings, a bundle that contains itself, or one with two spellings or with list prices for only some parts. Two spellings are names that differ only in case, or in whether an accent was typed as a character of its own.
- `I`, `i`, `İ` and `ı` are one letter only in regions, and not in warehouses' names or bundles' codes. A distance table that lists one pair under two such spellings, as `Aydın` and `AYDIN`, has a repeated row.
- A warehouse's name can't start with a dot, or have a slash, a backslash or a control character, since it names files.

### Stock and routes
- Scarce stock goes to the order that starts first in the export. An earlier order's part comes before a later whole order. What waits reserves nothing, so later, smaller orders can pass it, run after run.
- A product that's in no table is out of stock. Stock that's listed under a bundle's own code isn't used.
- Nearest means the least sum of the parcels' distances. Of two warehouses that are equally near and could each send the whole order, the first in the stock table does. Other ties are settled the same way in every run.
- A pair of regions that the distance table leaves out is 1 farther than its largest distance, unless they're the same region, which is 0.
- Parcel 1's warehouse sends all that it can, and then each later one does. So one row's quantity, or one bundle's parts, may be in several parcels.

### Money
- What a row pays for a product is shared among all of its parcels at once, by units. With `--partial`, that's what it pays for the units that ship in this run.
- A spare cent goes to the share that rounding cost the most, and then to the earlier parcel or part. A back order counts as the last parcel.
- If all of an order's goods are free, tax and shipping are shared by units, with each bundle counted as its parts.
- An order waits if its discount is more than its goods, tax and shipping together.

### Back orders
- A part's rows take all that they can in turn, even if another choice would be worth more. If all of the order's goods are free, any part that isn't empty ships.
- A back order that's run again is measured against its own goods, and not the first order's. If it waits whole, its reason no longer starts with `back order, `.
- A back order's quantities and totals are written plainly, so `+07` becomes `7`. Its address is as it was written.
- A row with a blank `original_line` has its place in the order as its `line`, even if another row gives the same number. Lines needn't be different or in order.

### Writing
- Every run writes stock-left.csv and both files for every warehouse in the stock table, even if no order ships.
- Columns that the program doesn't know are kept in waiting.csv and stock-left.csv, and left out of the warehouses' files.
- stock-left.csv keeps every row of the stock table, even one that's at 0 or under a bundle's own code, but not the blank rows that are skipped. Its column names and cells keep their case and spaces, but every quantity is a plain whole number.
- Every file has LF line ends, no byte-order mark, and quotes only where they're needed. No cell is escaped for a spreadsheet, even one that looks like a formula, since that would change what's printed on labels.
- If `--out` is `.`, a link to any folder, a path that ends in `.` or `..`, or another user's empty folder, the refusal says which, and to name a new folder inside it. It gives the name without any slashes at its end. A link to a file or to nothing is refused as already existing.
- The current folder is only refused when it's spelled with dots. By another name, such as its full path, it's like any other folder.
- A run that's killed may leave a private folder, `.partial-tree-of-NAME`, beside `--out`. The next run with that `--out` removes it.
- If the summary can't be printed, the run says so on standard error, and still exits with 0.
