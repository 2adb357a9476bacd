#!/usr/bin/env python3
"""Checks that the size of a buyer doesn't slow down an order of many lines."""
from batches import DAY, Run, check_speed, minute

LINES = 20_000
GROUPS = [f"group-{number}" for number in range(100_000, 101_000)]

lines = [dict(id=str(line), product="tea", category="food", pack_size=1, packs=4, price_cents=1000)
         for line in range(LINES)]
claims = [dict(order="A", line=line["id"], at=minute(5 * DAY)) for line in lines]


def run_for(buyer, **entries):
    return Run(dict(
        policy=dict(window_days=14),
        orders=[dict(id="A", buyer=buyer, placed_at=minute(0), lines=lines)],
        offers=[dict(id="sale", product="tea", seller="rival", pack_size=1, price_cents=800,
                     delivery="free", starts_at=minute(DAY),
                     stock=[dict(at=minute(0), packs=4 * LINES)])],
        **entries))


small = dict(region="north", groups=GROUPS[:1])
run = run_for(dict(small, groups=GROUPS), claims=claims)
check_speed("many groups", run, run_for(small, claims=claims))
assert run.answers.count(b'"refund_cents":800,') == LINES

# Nothing that can happen to a line copies any part of its buyer, or keeps a copy.
everything = dict(
    refunds=[dict(order="A", line=line["id"], cents=100, **extra)
             for line in lines for extra in ({}, dict(packs=1))],
    claims=[dict(claim, **extra) for claim in claims for extra in ({}, dict(return_packs=1), {})])
usual = run_for(small, **everything)
for field, value in dict(region="north" * 10_000, groups=GROUPS).items():
    run = run_for({**small, field: value}, **everything)
    check_speed(f"every kind of entry, with long {field}", run, usual)
    assert run.answers == usual.answers
