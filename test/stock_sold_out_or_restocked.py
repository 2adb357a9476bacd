#!/usr/bin/env python3
"""Checks that stock that's read every minute takes at most twice as long as a single level."""
from batches import CLAIMS, DAY, Run, check_speed, large_batch, minute, with_offers

batch = large_batch()


def with_feed(packs_at, minutes=14 * DAY):
    stock = [dict(at=minute(number), packs=packs_at(number)) for number in range(minutes)]
    return Run(with_offers(batch, stock=stock))


sold_out = with_feed(lambda _: 0, minutes=1)
for what, packs_at in [("sold out", lambda _: 0), ("never enough", lambda number: number % 4)]:
    run = with_feed(packs_at)
    check_speed(what, run, sold_out)
    assert run.answers.count(b'"refund_cents":0,') == CLAIMS
    assert run.answers.count(b'"reasons":["out_of_stock"]') == 10 * CLAIMS

run = with_feed(lambda number: number % 4 if number < 12 * DAY else 9)
check_speed("restocked", run, Run(batch))
assert run.answers.count(b'"refund_cents":436,') == CLAIMS
assert run.answers.count(f'"available_at":"{minute(12 * DAY)}"'.encode()) == CLAIMS
