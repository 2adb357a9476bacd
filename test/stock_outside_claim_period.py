#!/usr/bin/env python3
"""Checks that stock levels from before a purchase or after a claim don't slow the claim down."""
from batches import answers_to, batch_of, claim_on, line_of, minute, offer_of, order_of

CLAIMS, LEVELS = 300_000, 300_000


def offer_with_levels(id, price_cents, packs, minutes):
    return offer_of(id=id, pack_size=6, price_cents=price_cents, starts_at=minute(-LEVELS),
                    stock=[dict(at=minute(number), packs=packs) for number in minutes])


# This takes about a second, and minutes if each claim reads every level.
answers = answers_to(batch_of(
    orders=[order_of([line_of(pack_size=6, packs=2)])],
    offers=[offer_with_levels("earlier", 800, 2, range(-LEVELS, 0)),
            offer_with_levels("later", 700, 1, range(LEVELS))],
    claims=[claim_on(at=minute(5))] * CLAIMS))
assert answers.count(b'"refund_cents":400,') == 1
assert answers.count(b'"refund_cents":0,') == CLAIMS - 1
assert answers.count(b'"reasons":["out_of_stock"]') == CLAIMS
