#!/usr/bin/env python3
"""Runs a busy fortnight through the built program, and checks every refund."""
import json
import os
import subprocess
import tempfile

LINES, PRODUCTS, DAYS = 100_000, 10_000, 10


def day(number):
    return f"2027-01-{number + 1:02}T00:00:00Z"


def order_id(line):
    # Half of the lines are on one huge order, and the rest have an order each.
    return "huge" if line % 2 else str(line)


orders = {}
for line in range(LINES):
    empty = dict(id=order_id(line), buyer=dict(region="north"), placed_at=day(0), lines=[])
    orders.setdefault(order_id(line), empty)["lines"].append(
        dict(id=str(line), product=str(line % PRODUCTS), category="food",
             pack_size=6, packs=2, price_cents=1000))

# Every product gets 10 cents cheaper each day.
offers = [
    dict(id=f"{product}/{today}", product=str(product), seller="us", pack_size=6,
         price_cents=1000 - 10 * today, delivery="as_ordered", starts_at=day(today),
         ends_at=day(today + 1), stock=[dict(at=day(0), packs=100)])
    for product in range(PRODUCTS) for today in range(1, DAYS + 1)]
claims = [
    dict(order=order_id(line), line=str(line), at=day(today))
    for today in (3, DAYS) for line in range(LINES)]

batch = dict(policy=dict(window_days=14), orders=list(orders.values()), offers=offers, claims=claims)
with tempfile.NamedTemporaryFile("w") as file:
    file.write(json.dumps(batch))
    file.flush()
    with subprocess.Popen([os.environ["PROGRAM"], file.name], stdout=subprocess.PIPE) as program:
        refunds = [json.loads(answer)["decision"]["refund_cents"] for answer in program.stdout]
assert program.returncode == 0
assert refunds == [60] * LINES + [140] * LINES
