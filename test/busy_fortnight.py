#!/usr/bin/env python3
"""Runs a busy fortnight through the built program, and checks every refund."""
import json

from batches import answers_to, batch_of, claim_on, day, line_of, offer_of, order_of

LINES, PRODUCTS, DAYS = 100_000, 10_000, 10


def order_id(line):
    # Half of the lines are on one huge order, and the rest have an order each.
    return "huge" if line % 2 else str(line)


lines_by_order = {}
for line in range(LINES):
    lines_by_order.setdefault(order_id(line), []).append(
        line_of(str(line), product=str(line % PRODUCTS), pack_size=6, packs=2))
orders = [order_of(lines, id=id) for id, lines in lines_by_order.items()]

# Every product gets 10 cents cheaper each day.
offers = [
    offer_of(id=f"{product}/{today}", product=str(product), seller="us", pack_size=6,
             price_cents=1000 - 10 * today, delivery="as_ordered", starts_at=day(today),
             ends_at=day(today + 1), packs_in_stock=100)
    for product in range(PRODUCTS) for today in range(1, DAYS + 1)]
claims = [claim_on(str(line), order=order_id(line), at=day(today))
          for today in (3, DAYS) for line in range(LINES)]

answers = answers_to(batch_of(orders, offers, claims)).splitlines()
refunds = [json.loads(answer)["decision"]["refund_cents"] for answer in answers]
assert refunds == [60] * LINES + [140] * LINES
