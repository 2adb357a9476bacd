#!/usr/bin/env python3
"""Checks that neither a return nor a claim after one reads the lines that are alike to its own."""
import json
import os
import subprocess

LINES = 100_000


def day(number):
    return f"2027-01-{number + 1:02}T00:00:00Z"


lines = [dict(id=str(line), product="tea", category="food", pack_size=1, packs=2, price_cents=1000)
         for line in range(LINES)]
batch = dict(
    policy=dict(window_days=14),
    orders=[dict(id="A", buyer=dict(region="north"), placed_at=day(0), lines=lines)],
    offers=[dict(id="sale", product="tea", seller="rival", pack_size=1, price_cents=800,
                 delivery="free", starts_at=day(1), stock=[dict(at=day(0), packs=2 * LINES)])],
    claims=[dict(order="A", line=line["id"], at=day(5), **extra)
            for line in lines for extra in (dict(return_packs=1), {})])

# This takes under a second, and far longer if each entry reads or updates all the other lines.
output = subprocess.run([os.environ["PROGRAM"]], input=json.dumps(batch).encode(),
                        stdout=subprocess.PIPE, check=True, timeout=10).stdout
answers = [json.loads(answer) for answer in output.splitlines()]
assert [answer["returned"]["refund_cents"] for answer in answers[0::2]] == [1000] * LINES
assert [answer["decision"]["refund_cents"] for answer in answers[1::2]] == [200] * LINES
assert answers[-1]["decision"]["best"]["packs"] == LINES
