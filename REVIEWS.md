# Reviews

## 2027-01-08, of 7e141e5
There are two small bugs, both against NOTES.md. I found no lost unit or cent, no overdrawn stock, no
wrong address and no panic.

In the cases below, the export's columns are

    order_id,sku,quantity,unit_price,ship_name,ship_street,ship_city,ship_region,discount,tax,shipping,total

### Bugs
**1. When a bundle's part goes in three or more parcels, the wrong one can get the spare cent.**

    orders.csv    1,TRIO,1,10.00,Ann,1 Elm,Boston,east,,,,
    bundles.csv   TRIO,MUG,3
    stock.csv     a,east,MUG,1
                  b,west,MUG,1
                  c,west,MUG,1

- The right answer is 3.34, 3.33 and 3.33 for parcels 1 to 3. NOTES.md says "A spare cent goes to
  the share that rounding cost the most, and then to the earlier parcel or part."
- The program gave 3.33, 3.34 and 3.33, in both `amount` and `subtotal`.

It isn't only ties. A pack of 12 mugs at 19.99, from three warehouses in one region that have 1, 1
and 10, has exact shares of 1.6658, 1.6658 and 16.6583. Rounding down costs the last the most, so the
answer is 1.67, 1.66 and 16.66. The program gave 1.67, 1.67 and 16.65. Both orders still add back.

**2. A full row of blank cells above the column names refuses the export.** A spreadsheet whose
first row is empty is saved that way. Give it `,,,,,,,,,,,`, then the column names, and then
`1,MUG,1,8,Ann,1 Elm,Boston,east,,,,`, with a mug in stock.

- The right answer is that the order ships. NOTES.md says "Empty lines and full rows of blank cells
  are skipped." An empty line in that place is skipped, and so is that row further down.
- The program exited with 1, saying `line 1: there's no column named order_id`, and wrote nothing.

### For the owner to decide
I saw each of these. They follow from what README.md or NOTES.md says, but could hurt a user.

1. **Should an order with a row missing or doubled be able to ship?** With `total` blank, a mug's
   order whose teapot row had the id `l` for `1` shipped the mug with all of the tax and shipping. A
   repeated item row shipped twice. Even an export with totals isn't quite safe: cut off just after
   the comma before `total`, it shipped the first of two rows, for 16.00 of 50.00, with no warning.
2. **Should a last line with no line end be trusted?** A stock table that was cut from `MUG,120` to
   `MUG,12` was accepted, and stock-left.csv hands the smaller count on to every later run.
3. **Should a region that's in no table get a warning?** With distances listed for `MA`, a Boston
   order that said `Mass.` went from Reno and not Newark, since Reno was first in the stock table.
4. **Should a back order remember what was in its bundles?** It's opened by the later run's table.
   After TEA-SET went from 2 mugs to 1, a back-ordered set shipped with 1, at the full price. With
   `--bundles` forgotten and stock listed under TEA-SET, it shipped as a product of that name.
5. **May one bulk order hold up the whole run?** It can take fewer than the "ten or more parcels"
   that README.md warns of. With each warehouse holding 1 to 10 of every product at random, and an
   order for 40 of each, 50 products among 50 warehouses took 27 seconds to find 8 parcels. I
   stopped 30 products among 100 warehouses after 5 minutes. Up to 30 warehouses, no such order that
   I tried took a second.
6. **May a free sample carry all of the shipping?** With `--partial 0 --shipping-once`, a free sample
   shipped alone for 7.99, while the 34.00 teapot that was bought stayed on back order.
7. **May `--shipping-once` move a discount?** NOTES.md's open question behaves as it says: the two
   mugs get discounts of 13.00 and 8.00, though the ticket has only `shipping` and `total` change.
8. **Is an inner bundle one unit, when there are no list prices?** A 70.00 box of a six-pack of mugs
   and a teapot is 35.00 for the mugs and 35.00 for the teapot. Listed flat, it'd be 60.00 and 10.00.
9. **Should cells that look like formulas be escaped?** A customer named `=1+1` reaches the
   warehouse's header file unaltered. README.md only warns of that for waiting.csv.

### What else I tried
- 1,500 random shops, each through five runs with `--partial` and `--shipping-once` mixed, against a
  separate model with a brute-force route. They had nested bundles, free goods, discounts at each
  limit, shuffled columns, and quotes and line breaks in cells. Every line's units and cents added
  back, and addresses, routes, `to_follow` and the stock left were right. So were ties among 80
  warehouses.
- Odd amounts and quantities, 63-bit limits, a byte-order mark, CRLF, Latin-1, blank and repeated
  column names, odd warehouse names, an order exported twice, two exports joined, and an order cut
  off at every byte.
- Pipes and links as input, many kinds of `--out`, four runs at once into one folder, four signals
  during and after the save, a limit on file size, and a full or closed standard output. Each left
  all of the files or none.
- A million rows with both options (2 seconds), one order of 200,000 rows, bundles 100,000 deep and
  500 wide, and 2,000 small orders among 1,000 warehouses (each under a second).

## 2027-01-08, a second look, of 457a7b1
The code is as it was for the review above, so its two bugs and nine questions stand. I found one
more small bug. The export's columns are the same as above.

### Bug
**A Turkish region in another case isn't recognized, so the order goes from the wrong warehouse.**

    orders.csv    1,MUG,1,8.00,Ali,1 Elm,Konak,İZMİR,,,,
    stock.csv     far,Ankara,MUG,5
                  near,İzmir,MUG,5

- The right answer is a parcel from `near`, which is what `İzmir` gets. NOTES.md says that case
  doesn't matter in regions, and `İZMİR` is `İzmir` in capitals.
- The program sent it from `far`, with no warning. It did the same for `izmir`.

A distance table doesn't help. With `Aydın,Ankara,600` and `Aydın,İzmir,110`, an order to `AYDIN`
went from Ankara. And a stock table that gives one warehouse as both `İzmir` and `İZMİR` is refused
with `near is in two regions`. `QUÉBEC` does match `Québec`.

### For the owner to decide
I saw each of these. They break no rule, but could hurt a user.

1. **Should bundle codes that differ only in case be refused, as warehouses' names are?** With the
   rows `TEA-SET,TEAPOT,1` and `Tea-Set,MUG,2`, a TEA-SET shipped as a teapot with no mugs, at the
   full 45.00 and with no warning. `total` doesn't catch it.
2. **Should a column that's nearly a known one get a warning?** `Ship Postcode`, `ship-country` and
   `shipping_address2` were left out of the header file, so the parcel had no postcode, country or
   flat number. With `order_total` for `total`, 8.00 of a 50.00 order shipped as all of it. With
   `list price` for `list_price`, a 45.00 set's teapot was 15.00, where the list prices give 30.60.
3. **Should a second row of column names refuse the export?** I joined two exports, of which the
   second had `shipping` before `tax`. Its order shipped with the two amounts swapped, and `total`
   still matched. The only sign was a waiting order called `order_id`.
4. **Should an amount with three decimals be accepted?** Where a point marks thousands, `12.990`
   with `3.500` of shipping and a total of `16.490` ships as 12.99, 3.50 and 16.49.
5. **Should "spaces around a cell are ignored" cover a quoted cell?** `Ann, "1 Elm, 4",Boston`, as
   someone might mend it in a text editor, refuses the whole export as broken CSV. So does a space
   after the closing quote. The message does give the line.

### What else I tried
- 2,000 random shops, each through three runs, against a separate model in exact arithmetic. It
  checked each parcel's spare cents of discount, tax and shipping, each part's share of a bundle's
  price, every cell of waiting.csv with its reason, and the summary. All matched. It took the routes
  as given, had no nested bundles, and left out the spare cent of the first bug in the review above.
- About 1,450 runs of the built program, each with a file system call made to fail, once or from
  then on, or with a kill at that call. Each left all of the files or none, and no exit code from 0
  to 4 was untrue. Running it again never overwrote anything, and cleared the private folder. The
  only panic was the runtime's, at startup, when `fcntl` was made to fail on the standard streams.
- Standard output and standard error both full, closed or broken, and very few open files allowed.
- `--out` under a setgid folder, a default ACL or a strict umask, with a name of 255 bytes or one
  that isn't UTF-8, and with a file, a link or someone's own folder in the private folder's place.
- Bare CRs, NULs, stray quotes, UTF-16, semicolons, odd spellings of `--partial`, and the inputs
  and outputs given in each other's places. One quibble: a missing column is always said to be on
  line 1, even when empty lines come before the column names.
- Speed: one product among 300 warehouses (0.1 seconds), an order in 5,000 parcels (2 seconds), and
  1,000 orders for a kit of 2,000 parts (2 seconds). A day of 5,000 orders of up to 12 rows, with a
  distance table, took 2 seconds among 200 thinly stocked shops, and 23 seconds among 1,000.
