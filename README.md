# split-orders

Rebuilds orders from a shop's export, which has one row for each item, and divides them among
regional warehouses. It breaks up bundles, prefers fewer parcels and then nearer warehouses, and
shares discount, tax and shipping to the cent.

    stet build
    tmp/main example/orders.csv --stock example/stock.csv --bundles example/bundles.csv \
      --distances example/distances.csv --out tmp/today

That prints `2 orders assigned in 3 parcels, 2 waiting`. `--bundles` and `--distances` are optional.
`--out` has to be a new or empty folder, inside one that exists.

## Input
Each file is CSV in UTF-8, with a row of column names in any order. example/ has one of each.

| File | Columns | Optional columns |
|-|-|-|
| Orders, on every row | `order_id`, `sku`, `quantity`, `unit_price` | |
| Orders, on an order's first row only | `ship_name`, `ship_street`, `ship_city`, `ship_region`, `discount`, `tax`, `shipping` | `total`, which is checked. Any other `ship_…` column, which is part of the address |
| Stock | `warehouse`, `region`, `sku`, `quantity` | |
| Bundles, a row for each part | `bundle`, `sku`, `quantity` | `list_price`, of one unit of the part |
| Distances | `ship_region`, `warehouse_region`, `distance`, a whole number | |

Amounts look like `12.50` and are never negative. A blank discount, tax or shipping is 0, and an
order's total is its items, less the discount, plus tax and shipping. A bundle may hold bundles. Its
price is shared by its parts' list prices, or by their units if it has none. Without a distance
table, a warehouse whose `region` is the order's `ship_region` is near, and the rest are equally far.

## Output
| File | Rows | Columns |
|-|-|-|
| WAREHOUSE-header.csv | one for each parcel | `order_id`, `parcel` of `parcels`, the address, `subtotal`, `discount`, `tax`, `shipping`, `total` |
| WAREHOUSE-detail.csv | one for each item in a parcel | `order_id`, `line` in the order, the `bundle` that it came from, `sku`, `quantity`, `amount` |
| waiting.csv | every row of each order that waits | the export's own, and `wait_reason` |

An order waits if there's too little stock, or a mistake in its rows such as a missing address.
waiting.csv can be mended and run again as an export. The stock table is never changed, so give each
run one that's up to date.

The exit code is 0 if the files were written, even if orders wait. It's 1 for a mistake that spoils
a whole input file, 2 for a wrong command line or a file that can't be read, and 3 if the results
couldn't be saved.

The whole export is held in memory. A million rows take about 3 seconds and 1 GB. The search for the
fewest parcels is exact, so it slows down sharply for an order that needs ten or more parcels out of
dozens of warehouses. A 200-line order among 50 takes about 3 seconds.

## What's proved
These hold of the plan that's made from the rows and tables, for every input:
- No warehouse is assigned more of a product than it has, over all the orders together.
- An order's parcels add back to its subtotal, discount, tax and shipping, and no parcel costs less
  than nothing. Breaking up bundles doesn't change an order's subtotal.
- An order's parcels add back to its quantity of each product, once its bundles are broken up. That
  the chosen warehouses left nothing unpicked is checked for each order as the program runs.
- An order is made from all the rows with its id and no others, and its address comes from the first
  of those.
- Each order either ships or waits, and one that waits keeps all of its rows.

## What's only tested
- Reading the CSV files and their numbers, and writing the plan into the output files.
- How many of each part a bundle comes to, and that shares are in proportion.
- That the parcels are the fewest and then the nearest, and that an order waits only when it must.
  Both are compared with trying every set of warehouses.
- That a run leaves all of its files or none, even after a crash or beside another run.
