#!/usr/bin/env python3
"""Checks that a long list of exclusions takes at most twice as long as none."""
from batches import CLAIMS, Run, check_speed, large_batch, with_offers

batch = with_offers(large_batch(products=10_000), labels=["label-500000"])
nothing_excluded = Run(batch)

for field, kind, count in [("excluded_sellers", "seller", 20_000),
                           ("excluded_labels", "label", 20_000),
                           ("excluded_categories", "category", 20_000),
                           ("excluded_products", "product", 100_000)]:
    names = [f"{kind}-{100_000 + number}" for number in range(count)]
    run = Run(dict(batch, policy={**batch["policy"], field: names}))
    check_speed(field, run, nothing_excluded)
    assert run.answers.count(b'"refund_cents":436,') == CLAIMS
