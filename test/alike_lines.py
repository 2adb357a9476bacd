#!/usr/bin/env python3
"""Checks that neither a claim nor a return reads the lines that are alike to its own."""
import json

from batches import answers_to, long_order_batch, with_offers

LINES = 100_000

# Each run takes under a second, and far longer if each entry reads or updates all the other lines.
TIMEOUT = 10

bulk = with_offers(long_order_batch(LINES, packs=1), min_packs=LINES)
assert answers_to(bulk, TIMEOUT).count(b'"refund_cents":200,') == LINES

batch = long_order_batch(LINES, packs=2)
batch["claims"] = [entry for claim in batch["claims"]
                   for entry in (dict(claim, return_packs=1), claim)]
answers = [json.loads(answer) for answer in answers_to(batch, TIMEOUT).splitlines()]
assert [answer["returned"]["refund_cents"] for answer in answers[0::2]] == [1000] * LINES
assert [answer["decision"]["refund_cents"] for answer in answers[1::2]] == [200] * LINES
assert answers[-1]["decision"]["best"]["packs"] == LINES
