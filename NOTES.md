# Notes

## Open question
**May a back order be run, if its first row happens to say all four column names?** That row has the address from one of the shop's rows and the other cells from another. So an address of `order_id`, `sku` and `quantity`, with a note of `unit_price` on a later row, is accepted, and then comes together in waiting.csv. Refusing that file would break rule 12. For now, a row that has both a number in `original_line` and a `wait_reason` is never taken for the column names. Two waiting files that were joined are still refused.

## Rules that must always hold
1. However many runs an order takes, its parcels and what still waits add back to exactly what was ordered, with each bundle counted as its parts.
2. They add back to its price, discount, tax and shipping, to the cent, and no parcel or back order costs less than nothing.
3. No warehouse is assigned more than it has.
4. An address is never carried down from one order into the next.
5. Every order ships whole, is in the waiting file whole, or, only with `--partial`, ships a part and has the rest there as a back order. No unit is lost, and none is in both.
6. An order, or the part of it that ships, goes in as few parcels as the stock allows, and then from the nearest warehouses.
7. A run writes all of its files or none, and never overwrites an earlier run's.
8. A run that has written its files never reports that it hasn't.
9. For every warehouse and product, what's left and what's assigned add up to exactly what the stock table listed.
10. Two exports with no order id in common, run one after the other with the stock that's left and the same options, give the same parcels as one export that has the first's rows and then the second's.
11. No run ships an incomplete bundle.
12. A back order can be run again unedited, with or without `--partial`, as an order in its own right.
13. Without `--partial` or an `original_line` column, no file or summary shows any trace of back orders.
14. However many parcels and runs an order takes, its shipping is charged exactly once in all, whichever of those runs have `--shipping-once`.
15. No order ships from an export that repeats its column names, or with a table that spells one bundle in two cases.
16. However many parcels a row's product goes in, each amount is less than a cent from its exact share, and they add back.
17. With `--shipping-once`, shipping shows only on parcel 1. If a later parcel or a back order then has more discount than goods and tax, just that excess moves to parcel 1 too.

## Other rules
- The search for the fewest parcels is exact and has no limit, so one bulk order may hold up the whole run.
- Scarce stock goes to the order that starts first in the export. An earlier order's part comes before a later whole order. What waits reserves nothing, so later, smaller orders can pass it, run after run.
- With `--partial`, each row of an order that's short takes all the units that it can, after the rows above it, even if another choice would be worth more. That part ships if it isn't empty and is worth at least PERCENT of the order's goods, before discount. So if all the goods are free, any part ships.
- A back order that's run again is measured against its own goods, and not the first order's. If it waits whole, its reason no longer starts with `back order, `.
- Only the address and the totals move to a back order's first row. Any other cell of a row that shipped in full, such as a note on the order's first row, isn't in waiting.csv.
- A back order's quantities and totals are written plainly, so `+07` becomes `7`. Its address is as it was written.
- A row with a blank `original_line` has its place in the order as its `line`, even if another row gives the same number. Lines needn't be different or in order.
- Discount, tax and shipping are shared by the value of each parcel's goods. A back order counts as one more parcel, the last.
- With `--shipping-once`, the charges are shared in that way first, and then all of the shipping moves to parcel 1, even if its goods are free. Only `shipping` and `total` change, but for the discounts in rule 17.
- `--shipping-once` leaves the cells of an order that waits whole as they were written. A back order that still has shipping, from a run without the option, has it put on its own parcel 1.
- With no distance table, the order's own region is near, and all others are equally far.
- Nearest means the least sum of the parcels' distances. Of two warehouses that are equally near and could each send the whole order, the first in the stock table does. Other ties are settled the same way in every run.
- A pair of regions that the distance table leaves out is 1 farther than its largest distance, unless they're the same region, which is 0.
- The nearest chosen warehouse sends all that it can, and is parcel 1. One row's quantity, or one bundle's parts, may be divided among parcels. What a row pays for a product is then shared among all of them at once, by units. With `--partial`, that's what it pays for the units that ship in this run.
- A spare cent goes to the share that rounding cost the most, and then to the earlier parcel or part.
- If all of an order's goods are free, tax and shipping are shared by units, with each bundle counted as its parts.
- A discount comes off the goods first, and the rest off tax and shipping. If it's more than all three, the order waits.
- An order's rows needn't be next to each other.
- An order waits if its name, street, city or region is blank, or if a later row has any address or totals, as when it was exported twice.
- `total` is optional. An order waits if it's filled in and doesn't match, or if the order's cents or units don't fit in 63 bits.
- A row with no `order_id` refuses the whole export, since any order might be missing that item. So does broken CSV. In all four files, empty lines and full rows of blank cells are skipped, even above the column names, and line numbers count them. A blank row with the wrong number of cells, even a line of spaces, is broken CSV, since the file may have been cut short.
- A row repeats the column names if its cells say all four of `order_id`, `sku`, `quantity` and `unit_price`, in any order or case, with any spaces or byte-order mark around them. That's the reason given even if its line is also broken CSV, as when the second export has more columns.
- Any mistake in a table refuses the run: a repeated row, a negative count, a warehouse with two regions or two spellings, a bundle that contains itself, one with two spellings in the `bundle` column, or one with list prices for only some parts. Two spellings are names that differ only in case, or in whether an accent was typed as a character of its own.
- A warehouse's name can't start with a dot, or have a slash, a backslash or a control character, since it names files.
- A product that's in no table is out of stock. Stock that's listed under a bundle's own code isn't used.
- Spaces around a cell are ignored. Case matters in order ids and product codes, but not in regions or column names.
- `I`, `i`, `İ` and `ı` are one letter only in regions, and not in warehouses' names or bundles' codes. A distance table that lists one pair under two such spellings, as `Aydın` and `AYDIN`, has a repeated row.
- Columns that the program doesn't know are kept in waiting.csv and stock-left.csv, and left out of the warehouses' files.
- No cell is escaped for a spreadsheet, even one that looks like a formula, since that would change what's printed on labels.
- Every run writes stock-left.csv, even if no order ships. It keeps every row of the stock table, even one that's at 0 or under a bundle's own code, but not the blank rows that are skipped.
- stock-left.csv keeps the table's column names and cells as they were written, with their case and spaces. Every quantity is a plain whole number, so `+07` becomes `7`. Like the other files, it has LF line ends, no byte-order mark, and quotes only where they're needed.
- Every warehouse in the stock table gets both files, even with no parcels.
- If `--out` is `.`, a link to any folder, a path that ends in `.` or `..`, or another user's empty folder, the refusal says which, and to name a new folder inside it. It gives the name without any slashes at its end. A link to a file or to nothing is refused as already existing.
- The current folder is only refused when it's spelled with dots. By another name, such as its full path, it's like any other folder.
- A run that's killed may leave a private folder, `.partial-tree-of-NAME`, beside `--out`. The next run with that `--out` removes it.
- If the summary can't be printed, the run says so on standard error, and still exits with 0.
- A line number in `wait_reason` refers to the export that was read.
