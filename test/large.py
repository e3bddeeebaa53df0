#!/usr/bin/env python3
"""Runs the built program on a large export, and adds up the files that it writes."""
import csv
import os
import random
import subprocess
from collections import Counter
from decimal import Decimal

ORDERS, PRODUCTS, WAREHOUSES = 100_000, 2_000, 12
CHARGES = ["discount", "tax", "shipping"]
rng = random.Random(1)


def write(name, header, rows):
    with open(name, "w", newline="") as file:
        csv.writer(file).writerows([header.split(","), *rows])


def read(name):
    with open(f"out/{name}", newline="") as file:
        yield from csv.DictReader(file)


stock = {
    (f"W{warehouse}", f"P{product}"): rng.randrange(100)
    for warehouse in range(WAREHOUSES)
    for product in range(PRODUCTS)
    if rng.random() < 0.5
}

rows, wanted, charges = [], Counter(), {}
for order in map(str, range(ORDERS)):
    charges[order] = [Decimal(rng.randrange(999)) / 100 for _ in CHARGES]
    heading = [f"Name {order}", f"{order} Elm St, Rear", "Ely", f"W{rng.randrange(WAREHOUSES)}"]
    heading += charges[order]

    # The first orders are long, and need most of the warehouses.
    for line in range(200 if int(order) < 20 else rng.randint(1, 5)):
        sku, quantity = f"P{rng.randrange(PRODUCTS)}", rng.randint(1, 3)
        wanted[order, sku] += quantity
        rows.append([order, sku, quantity, "9.99", *(heading if line == 0 else [""] * 7)])

write("stock.csv", "warehouse,region,sku,quantity", [(w, w, s, n) for (w, s), n in stock.items()])
write(
    "orders.csv",
    "order_id,sku,quantity,unit_price,ship_name,ship_street,ship_city,ship_region,"
    "discount,tax,shipping",
    rows,
)
command = [os.environ["PROGRAM"], "orders.csv", "--stock", "stock.csv", "--out", "out"]
subprocess.run(command, check=True, timeout=120)

found, shipped, waiting = Counter(), set(), set()
for warehouse in (f"W{number}" for number in range(WAREHOUSES)):
    for row in read(f"{warehouse}-header.csv"):
        order = row["order_id"]
        shipped.add(order)
        assert row["ship_street"] == f"{order} Elm St, Rear", row
        charges[order] = [left - Decimal(row[name]) for left, name in zip(charges[order], CHARGES)]
    for row in read(f"{warehouse}-detail.csv"):
        found[row["order_id"], row["sku"]] += int(row["quantity"])
        stock[warehouse, row["sku"]] -= int(row["quantity"])
for row in read("waiting.csv"):
    waiting.add(row["order_id"])
    found[row["order_id"], row["sku"]] += int(row["quantity"])

assert shipped and waiting and not shipped & waiting, "an order ships or waits, and some do each"
assert found == wanted, "the quantities add back"
assert all(charges[order] == [0, 0, 0] for order in shipped), "the charges add back"
assert min(stock.values()) >= 0, "no warehouse is assigned more than it has"
left = [((row["warehouse"], row["sku"]), int(row["quantity"])) for row in read("stock-left.csv")]
assert left == list(stock.items()), "what's left and what's assigned add up to what was listed"
