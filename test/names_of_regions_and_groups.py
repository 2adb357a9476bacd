#!/usr/bin/env python3
"""Checks that 30,000 regions or groups on each offer take at most twice as long as none."""
import random

from batches import CLAIMS, Run, check_speed, large_batch, with_offers

codes = [str(code) for code in range(10_000, 40_000)]
draw = random.Random(1)
batch = large_batch()
unrestricted = Run(batch)

for field, buyer_in in [("regions", lambda code: dict(region=code)),
                        ("groups", lambda code: dict(region="north", groups=[code]))]:
    for order in batch["orders"]:
        order["buyer"] = buyer_in(draw.choice(codes))
    run = Run(with_offers(batch, **{field: codes}))
    check_speed(field, run, unrestricted)
    assert run.answers.count(b'"refund_cents":436,') == CLAIMS
