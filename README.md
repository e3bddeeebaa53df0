# split-orders

split-orders is a command for an online shop that ships from several warehouses. It reads the shop's
export, which has one row for each item that was ordered, and decides which warehouse sends what.
It writes two files for each warehouse, and one of the orders that have to wait.

An order goes in as few parcels as the stock allows, and then from the nearest warehouses. A bundle,
such as a tea set, is broken up into its parts. The order's discount, tax and shipping are shared
among its parcels by the value of their goods, and add back to the cent.

## Splitting a day's orders
Run the examples in this file in order, from the top of the project. They write their results in
tmp/, so remove those folders before you run them again. First build the program, as tmp/main.

    $ stet build

An export has the address and the totals only on each order's first row. The stock table says what
each warehouse has, and the bundle table says that a TEA-SET is a teapot and two mugs.

    $ head -4 example/orders.csv
    order_id,sku,quantity,unit_price,ship_name,ship_street,ship_city,ship_region,ship_postcode,discount,tax,shipping,total
    1001,TEA-SET,1,45.00,Ann Lee,1 Elm St,Boston,MA,02108,5.00,3.25,7.99,63.24
    1001,SENCHA,2,6.00,,,,,,,,,
    1002,MUG,2,8.00,Bo Diaz,"22 Oak Ave, Apt 4",Fresno,CA,93650,,1.28,4.99,22.27
    $ cat example/stock.csv
    warehouse,region,sku,quantity
    newark,east,MUG,10
    newark,east,SENCHA,20
    reno,west,MUG,3
    reno,west,TEAPOT,1
    $ cat example/bundles.csv
    bundle,sku,quantity,list_price
    TEA-SET,TEAPOT,1,34.00
    TEA-SET,MUG,2,8.00

Give the program those files and a folder for its results. `--bundles` is optional, and so is
`--distances`, which says how far each warehouse's region is from each customer's.

    $ tmp/main example/orders.csv --stock example/stock.csv --bundles example/bundles.csv \
        --distances example/distances.csv --out tmp/today
    2 orders assigned in 3 parcels, 2 waiting

Only Reno has a teapot and only Newark has sencha, so order 1001 goes in two parcels. A warehouse's
header file has a row for each of its parcels, and its detail file says what goes in them.

    $ cat tmp/today/reno-header.csv
    order_id,parcel,parcels,ship_name,ship_street,ship_city,ship_region,ship_postcode,subtotal,discount,tax,shipping,total
    1001,2,2,Ann Lee,1 Elm St,Boston,MA,02108,30.60,2.68,1.74,4.29,33.95
    1002,1,1,Bo Diaz,"22 Oak Ave, Apt 4",Fresno,CA,93650,16.00,0.00,1.28,4.99,22.27
    $ cat tmp/today/reno-detail.csv
    order_id,line,bundle,sku,quantity,amount
    1001,1,TEA-SET,TEAPOT,1,30.60
    1002,1,,MUG,2,16.00

The export's other two orders wait, since one has no address and the other wants a teapot too.

    $ cat tmp/today/waiting.csv
    order_id,sku,quantity,unit_price,ship_name,ship_street,ship_city,ship_region,ship_postcode,discount,tax,shipping,total,wait_reason
    1003,SENCHA,1,6.00,,,,,,,,,,line 5: ship_name is blank
    1004,TEAPOT,1,34.00,Cy Park,3 Pine Rd,Salem,MA,01970,,2.13,7.99,44.12,short of TEAPOT (needs 1 with 0 left)

`--out` has to be a new or empty folder, inside one that exists. An empty one is replaced whole, so
it has to be yours, can't be a link or `.`, and loses its group and ACL. Set those on the folder
above it.

## Input
Each file is CSV in UTF-8, with a row of column names in any order. example/ has one of each.
Empty lines and full rows of blank cells are skipped, even above the names.

| File | Columns | Optional columns |
|-|-|-|
| Orders, on every row | `order_id`, `sku`, `quantity`, `unit_price` | `original_line`, a whole number from 1. If it's filled in, it's the row's `line` in the detail files |
| Orders, on an order's first row only | `ship_name`, `ship_street`, `ship_city`, `ship_region`, `discount`, `tax`, `shipping` | `total`, which is checked. Any other `ship_…` column, which is part of the address |
| Stock | `warehouse`, `region`, `sku`, `quantity` | |
| Bundles, a row for each part | `bundle`, `sku`, `quantity` | `list_price`, of one unit of the part |
| Distances | `ship_region`, `warehouse_region`, `distance`, a whole number | |

Amounts look like `12.50` and are never negative. A blank discount, tax or shipping is 0, and an
order's total is its items, less the discount, plus tax and shipping. A bundle may hold bundles. Its
price is shared by its parts' list prices, or by their units if it has none. Without a distance
table, a warehouse whose `region` is the order's `ship_region` is near, and the rest are equally far.

Include `total` if the shop can export it. It's the only check that finds an order with a row
missing, as when an export is cut short or a row's id is mistyped. Without it, the rest of that
order ships.

Run two exports one after the other, and don't join them. An export is refused if a later row repeats
the column names, by having all of `order_id`, `sku`, `quantity` and `unit_price` among its cells.
A bundle table is refused if two codes in its `bundle` column differ only in case, such as `TEA-SET`
and `Tea-Set`. Otherwise, case matters in codes.

## Output
| File | Rows | Columns |
|-|-|-|
| WAREHOUSE-header.csv | one for each parcel | `order_id`, `parcel` of `parcels`, the address, `subtotal`, `discount`, `tax`, `shipping`, `total`. With `--partial`, `to_follow`, which is `yes` if the order leaves a back order |
| WAREHOUSE-detail.csv | one for each item in a parcel | `order_id`, `line` in the order, the `bundle` that it came from, `sku`, `quantity`, `amount` |
| waiting.csv | every row of each order that waits, and of each back order | the export's own, and `wait_reason`, on the order's first row. With `--partial`, `original_line` comes before that, unless the export has it |
| stock-left.csv | the stock table's own, in the same order | the stock table's own, with `quantity` less all that this run assigned |

An order waits if there's too little stock, or a mistake in its rows such as a missing address.
waiting.csv can be mended and run again as an export.

The exit code is 0 if the files were written, even if orders wait. It's 1 for a mistake that spoils
a whole input file, 2 for a wrong command line or a file that can't be read, and 3 if the results
couldn't be saved. After those, nothing was written. It's 4 if the disk failed and the files may be
there, though a power cut could still lose them. Look in the folder before you run it again, or the
orders could ship twice.

## One run after another
The stock table is never changed. Each run writes what's left of it to stock-left.csv, so give that
to the next run, whether its export is a new one or a mended waiting.csv. Here, example/mended.csv
is a copy of the waiting file above, with an address filled in for order 1003.

    $ tmp/main example/mended.csv --stock tmp/today/stock-left.csv --bundles example/bundles.csv \
        --distances example/distances.csv --out tmp/mended
    1 order assigned in 1 parcel, 1 waiting
    $ tmp/main example/tomorrow.csv --stock tmp/mended/stock-left.csv --bundles example/bundles.csv \
        --distances example/distances.csv --out tmp/tomorrow
    1 order assigned in 1 parcel, 0 waiting

Always use the latest stock-left.csv, with any deliveries added. Two runs that are given the same
stock table give out the same units.

**Take care if you mend waiting.csv in a spreadsheet.** Its cells are just as the customers wrote
them, and a spreadsheet may run one that starts with `=`, `+`, `-` or `@` as a formula. It may also
drop a postcode's leading zeros. Import every column as text, or use a text editor.

## Shipping what's in stock
Orders ship whole or wait whole, unless you add `--partial PERCENT`, a whole number from 0 to 100.
Then each row of an order that's short takes as many units as the warehouses have, after the rows
above it, and a bundle takes only complete sets. That part ships if it isn't empty, and is worth at
least PERCENT of the order's goods, before discount. The rest goes into waiting.csv as a back order,
and shares the discount, tax and shipping as if it were one more parcel. Without the option, no file
or summary gains a column or a count for back orders.

On Monday, Newark has 5 mugs and 5 of sencha, and Reno has 2 teapots. That's too little for Ann.

    $ cat example/back-order/monday.csv
    order_id,sku,quantity,unit_price,ship_name,ship_street,ship_city,ship_region,discount,tax,shipping,total
    1,SENCHA,2,6.00,Ann Lee,1 Elm St,Boston,east,10.00,9.55,7.99,170.54
    1,TEA-SET,3,45.00,,,,,,,,
    1,MUG,2,8.00,,,,,,,,
    $ tmp/main example/back-order/monday.csv --stock example/back-order/monday-stock.csv \
        --bundles example/bundles.csv --partial 50 --out tmp/mon
    0 orders assigned whole and 1 in part, in 2 parcels, 0 waiting

There, "waiting" counts the orders that shipped nothing. The sencha, two sets and one mug ship,
which is 110.00 of 163.00. The two header rows end in `yes`, since more is to follow.

    $ grep -h '^1,' tmp/mon/*-header.csv
    1,1,2,Ann Lee,1 Elm St,Boston,east,48.80,2.99,2.86,2.39,51.06,yes
    1,2,2,Ann Lee,1 Elm St,Boston,east,61.20,3.76,3.59,3.00,64.03,yes

The waiting file has the rest, with its own charges. Its `original_line` says that these were lines
2 and 3.

    $ cat tmp/mon/waiting.csv
    order_id,sku,quantity,unit_price,ship_name,ship_street,ship_city,ship_region,discount,tax,shipping,total,original_line,wait_reason
    1,TEA-SET,1,45.00,Ann Lee,1 Elm St,Boston,east,3.25,3.10,2.60,55.45,2,"back order, short of TEAPOT (needs 1 with 0 left); MUG (needs 3 with 0 left)"
    1,MUG,1,8.00,,,,,,,,,3,

On Friday, 3 mugs reach Newark and a teapot reaches Reno. friday-stock.csv is a copy of Monday's
stock-left.csv with those added. Run the back order as it is, with or without `--partial`. The
parcels are numbered afresh, but the detail files still call the set line 2 and the mug line 3.

    $ tmp/main tmp/mon/waiting.csv --stock example/back-order/friday-stock.csv \
        --bundles example/bundles.csv --partial 50 --out tmp/fri
    1 order assigned whole and 0 in part, in 2 parcels, 0 waiting
    $ grep -h '^1,' tmp/fri/*-header.csv
    1,1,2,Ann Lee,1 Elm St,Boston,east,22.40,1.37,1.31,1.10,23.44,no
    1,2,2,Ann Lee,1 Elm St,Boston,east,30.60,1.88,1.79,1.50,32.01,no

The four parcels come to the order's 170.54. Had Friday's stock been short too, the back order could
have been divided again. Always go on from waiting.csv, since the shop's export still has the units
that have shipped.

A back order keeps the address, but not the other cells of a row that has shipped in full. So an
e-mail or a note isn't kept once its row has shipped in full, unless its column is named `ship_…`,
such as `ship_email`. That makes it part of the address, so it belongs on the order's first row
only, and is in the header files too.

## Charging shipping once
Shipping is shared among an order's parcels, unless you add `--shipping-once`, with or without
`--partial`. Then all of it goes on parcel 1, and the other parcels and any back order get `0.00`.
Only `shipping` and `total` change. Here are Monday's header rows and back order with the option.

    $ tmp/main example/back-order/monday.csv --stock example/back-order/monday-stock.csv \
        --bundles example/bundles.csv --partial 50 --shipping-once --out tmp/once
    0 orders assigned whole and 1 in part, in 2 parcels, 0 waiting
    $ grep -h '^1,' tmp/once/*-header.csv tmp/once/waiting.csv
    1,1,2,Ann Lee,1 Elm St,Boston,east,48.80,2.99,2.86,7.99,56.66,yes
    1,2,2,Ann Lee,1 Elm St,Boston,east,61.20,3.76,3.59,0.00,61.03,yes
    1,TEA-SET,1,45.00,Ann Lee,1 Elm St,Boston,east,3.25,3.10,0.00,52.85,2,"back order, short of TEAPOT (needs 1 with 0 left); MUG (needs 3 with 0 left)"
    1,MUG,1,8.00,,,,,,,,,3,

So Friday's parcels have no shipping, whether or not that run has the option. An order that waits
whole keeps its cells as they were written. A back order that still has shipping, from a run without
the option, is treated like any other order.

**There's one exception, for a discount that's more than the order's goods cost.** A later parcel or
a back order may then have more discount than goods and tax, and would cost less than nothing
without its shipping. Just that excess moves to parcel 1, with the shipping that it paid for, and
the later one's total is `0.00`.

## Limits
- A misspelled optional column, such as `Ship Postcode` or `order_total`, is ignored with no
  warning. That postcode never reaches the header files, and that total isn't checked.
- A region that no table knows is equally far from every warehouse, with no warning. Two spellings
  are the same region if they differ only in case, in the spaces around them, or in whether an
  accent was typed as a character of its own. `I`, `i`, `İ` and `ı` count as one letter, and `ß` as
  `ss`. So `İZMİR` is `izmir` and `QUÉBEC` is `Québec`, but `Quebec` isn't, and `Mass.` isn't `MA`.
- A point is always the decimal mark, so `12.990` is 12.99.
- A last line with no line end is trusted. If a stock table is cut short from `MUG,120` to `MUG,12`,
  it's accepted, and stock-left.csv hands the smaller count on to every later run.
- With no list prices, an inner bundle weighs as one unit. So a 70.00 box of a six-pack of mugs and
  a teapot is 35.00 for the mugs and 35.00 for the teapot. Listed flat, it would be 60.00 and 10.00.

The export and the stock table are held in memory. A million rows of orders take about 3 seconds and
1 GB, and a million rows of stock add about 1.5 seconds and 400 MB. Dividing a third of those orders
with `--partial` takes a fifth longer.

The search for the fewest parcels is exact, so it slows down sharply for an order that needs many
parcels out of dozens of warehouses, and nothing is written until that order is done. It can be slow
below ten parcels: seven among 100 warehouses have taken 25 seconds. An order that takes half of all
the stock of ten products needs 0.1 seconds among 30 warehouses, 20 seconds among 40, and over two
minutes among 50. With `--partial`, the part of a bulk order that's short gets the same search.

## What's proved
The program is written in Stet, whose compiler proves the statements below for every input.

The proofs cover one run, from the cells of its input files to the plan that it makes in memory.
Reading and writing the files is only tested, and that includes waiting.csv and stock-left.csv. So
what's proved carries over to the next run only if you give it those two files and the same bundles.

Orders
- An order is made from all the rows with its id and no others. Its address, and the region that
  it's routed by, come from the first of those.
- Each order ships whole, ships a part, or waits and keeps all of its rows.
- An order with a mistake in its rows ships nothing, such as one with a blank city, or with totals
  on a later row. A missing or repeated item row only counts as a mistake if `total` shows it.
- An order with no mistake waits whole only if the stock that's left can't fill it and, with
  `--partial`, its part is empty or worth too little. The one exception is an order for more units
  than fit in 63 bits.

Quantities and stock
- An order's parcels and any back order add back to the quantity of each product that was ordered,
  with each bundle counted as its parts. No parcel is empty.
- A bundle table that's accepted has no two codes in its `bundle` column that differ only in case.
- No warehouse is assigned more of a product than the stock table lists, over all of the run's
  orders together.
- For every row of the stock table, what's left and what's assigned add up to exactly what it lists.

Money
- An order's parcels and any back order add back to its subtotal, discount, tax and shipping. None
  of them costs less than nothing.
- Each of them gets its share of the discount, tax and shipping to within a cent, going by its
  subtotal, unless all of the order's goods are free.
- A parcel's subtotal is the sum of its items' amounts. However many parcels a row's product goes
  in, each amount is less than a cent from its share by units, and they add back. If two rows have
  the same `line` and product, the proof doesn't tell them apart.
- If a discount is more than the goods cost, it covers all of the goods. The rest of it is shared,
  to within a cent, by how much tax and shipping each one has.
- `--shipping-once` starts from such shares. Then parcel 1 has all of the shipping, and the other
  parcels and any back order have none. No goods or tax move. A discount moves only as far as it
  must to keep a later parcel or a back order from costing less than nothing.

Routes
- With the stock that earlier orders have left, no other choice of warehouses could send the same
  goods in fewer parcels, or in as few over less total distance.
- No two of an order's parcels come from the same warehouse, and parcel 1 comes from the nearest of
  those that are chosen.

Parts and back orders
- A part ships only with `--partial`, only if the stock that's left can't fill the whole order, and
  only if it's worth the percentage.
- A part has just the products and the value that you get if each row in turn takes as many whole
  units as the stock allows. So no bundle is incomplete, though it may be in several parcels.
- A back order has no mistake, and has the order's id, unit prices and address. So it can be run
  again as an order in its own right, and its shares are then of its own charges.

It isn't proved that a run always finishes, or never crashes. The claims are in the modules, and the
longer proofs are beside them, in the files whose names end in `_proofs.stet`. `stet prove` checks
them.

## What's checked as it runs
The proof of quantities relies on no bundle containing itself, and on each being opened before those
inside it. That's checked once, as the table is read.

## What's only tested
`stet test --scripts` runs the tests, and the examples in this file. Most of these jobs are also
checked in the text of the output files, for random shops, against a plain model in
src/whole_run/model.tests.
- Cutting the CSV files into cells, which files are refused, such as an export that repeats its
  column names, and writing the plan into the output files.
- That the command passes each of its files to the plan as the right table, and its options too.
- That a run with `--shipping-once` has the same routes, spare cents, columns, summary and stock
  left as one without it.
- That two exports, run one after the other with the stock that's left, give the same parcels as one
  export that has the rows of both.
- Which spellings count as the same region, or as one bundle's code in two cases.
- That orders take their turns in the order of their first rows.
- Just how much farther a pair of regions is when the distance table leaves it out, and which of two
  equally good routes wins.
- Which parcel gets a spare cent, and how charges are shared when all the goods are free.
- What each row pays for each product, before that's shared among parcels, and so how a bundle's
  price is shared among its parts. Only their sum over the whole order is proved.
- Which row of a back order has which of the units that are left, the order of those rows, their
  other cells, and whether the first has a `total`.
- Each row's `line`, `bundle` and `original_line`, `to_follow` and the summary.
- The reason that's given for an order that waits, for a back order, or for a folder that's refused.
- That a run leaves all of its files or none, even after a crash or beside another run, and that
  its exit code says which.
