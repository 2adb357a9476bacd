#!/usr/bin/env python3
"""Checks that the size of a buyer doesn't slow down an order of many lines."""
from batches import Run, check_speed, long_order_batch, with_buyers

LINES = 20_000
GROUPS = [f"group-{number}" for number in range(100_000, 101_000)]

batch = with_buyers(long_order_batch(LINES), groups=GROUPS[:1])
run = Run(with_buyers(batch, groups=GROUPS))
check_speed("many groups", run, Run(batch))
assert run.answers.count(b'"refund_cents":800,') == LINES

# Nothing that can happen to a line copies any part of its buyer, or keeps a copy.
everything = dict(
    batch,
    refunds=[dict(order="A", line=claim["line"], cents=100, **extra)
             for claim in batch["claims"] for extra in ({}, dict(packs=1))],
    claims=[dict(claim, **extra)
            for claim in batch["claims"] for extra in ({}, dict(return_packs=1), {})])
usual = Run(everything)
for field, value in dict(region="north" * 10_000, groups=GROUPS).items():
    run = Run(with_buyers(everything, **{field: value}))
    check_speed(f"every kind of entry, with long {field}", run, usual)
    assert run.answers == usual.answers
