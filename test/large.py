#!/usr/bin/env python3
"""Runs the built program on a large export and again on what waits, and adds up the files that it writes."""
import csv
import os
import random
import subprocess
from collections import Counter
from decimal import Decimal

ORDERS, PRODUCTS, WAREHOUSES = 100_000, 2_000, 12
CHARGES = ["discount", "tax", "shipping"]
rng = random.Random(1)


def write(name, header, rows):
    with open(name, "w", newline="") as file:
        csv.writer(file).writerows([header.split(","), *rows])


def read(name):
    with open(name, newline="") as file:
        yield from csv.DictReader(file)


def write_stock(name):
    write(name, "warehouse,region,sku,quantity", [(w, w, s, n) for (w, s), n in stock.items()])


def charges_in(row):
    return [Decimal(row[name]) for name in CHARGES]


stock = {
    (f"W{warehouse}", f"P{product}"): rng.randrange(100)
    for warehouse in range(WAREHOUSES)
    for product in range(PRODUCTS)
    if rng.random() < 0.5
}

rows, wanted, charges = [], Counter(), {}
for order in map(str, range(ORDERS)):
    charges[order] = [Decimal(rng.randrange(999)) / 100 for _ in CHARGES]
    heading = [f"Name {order}", f"{order} Elm St, Rear", "Ely", f"W{rng.randrange(WAREHOUSES)}"]
    heading += charges[order]

    # The first orders are long, and need most of the warehouses.
    for line in range(200 if int(order) < 20 else rng.randint(1, 5)):
        sku, quantity = f"P{rng.randrange(PRODUCTS)}", rng.randint(1, 3)
        wanted[order, sku] += quantity
        rows.append([order, sku, quantity, "9.99", *(heading if line == 0 else [""] * 7)])

write_stock("stock.csv")
write(
    "orders.csv",
    "order_id,sku,quantity,unit_price,ship_name,ship_street,ship_city,ship_region,"
    "discount,tax,shipping",
    rows,
)
found = Counter()


def run(export, listed, out, *options):
    """Checks that this run and those before it add back to the first export."""
    command = [os.environ["PROGRAM"], export, "--stock", listed, "--out", out, *options]
    subprocess.run(command, check=True, timeout=120)

    shipped, waiting, to_follow, owed = set(), {}, set(), Counter()
    for warehouse in (f"W{number}" for number in range(WAREHOUSES)):
        for row in read(f"{out}/{warehouse}-header.csv"):
            order = row["order_id"]
            shipped.add(order)
            if row.get("to_follow") == "yes":
                to_follow.add(order)
            assert row["ship_street"] == f"{order} Elm St, Rear", row
            if "--shipping-once" in options:
                due = charges[order][2] if row["parcel"] == "1" else 0
                assert Decimal(row["shipping"]) == due, "parcel 1 has all of the shipping"
            charges[order] = [left - paid for left, paid in zip(charges[order], charges_in(row))]
        for row in read(f"{out}/{warehouse}-detail.csv"):
            found[row["order_id"], row["sku"]] += int(row["quantity"])
            stock[warehouse, row["sku"]] -= int(row["quantity"])
    for row in read(f"{out}/waiting.csv"):
        if row["order_id"] not in waiting:
            waiting[row["order_id"]] = charges_in(row)
        owed[row["order_id"], row["sku"]] += int(row["quantity"])

    assert shipped and waiting, "some orders ship, and some wait"
    assert shipped & waiting.keys() == to_follow, "an order does both only if more is to follow"
    assert bool(to_follow) == ("--partial" in options), "parts ship only with --partial"
    assert found + owed == wanted, "the quantities add back"
    assert all(charges[o] == waiting.get(o, [0, 0, 0]) for o in charges), "the charges add back"
    assert min(stock.values()) >= 0, "no warehouse is assigned more than it has"
    left = [((r["warehouse"], r["sku"]), int(r["quantity"])) for r in read(f"{out}/stock-left.csv")]
    assert left == list(stock.items()), "what's left and what's assigned add up to what was listed"


run("orders.csv", "stock.csv", "whole")
run("whole/waiting.csv", "whole/stock-left.csv", "parts", "--partial", "30")

stock = {place: count + 5 for place, count in stock.items()}
write_stock("delivered.csv")
run("parts/waiting.csv", "delivered.csv", "later")

stock = {place: count + 5 for place, count in stock.items()}
write_stock("restocked.csv")
run("later/waiting.csv", "restocked.csv", "once", "--shipping-once", "--partial", "0")
