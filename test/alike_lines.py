#!/usr/bin/env python3
"""Checks that a claim isn't slowed down by the number of lines that are alike to its own."""
import json
import os
import subprocess

LINES = 100_000


def day(number):
    return f"2027-01-{number + 1:02}T00:00:00Z"


lines = [dict(id=str(line), product="tea", category="food", pack_size=1, packs=1, price_cents=1000)
         for line in range(LINES)]
batch = dict(
    policy=dict(window_days=14),
    orders=[dict(id="A", buyer=dict(region="north"), placed_at=day(0), lines=lines)],
    offers=[dict(id="bulk", product="tea", seller="rival", pack_size=1, price_cents=800,
                 min_packs=LINES, delivery="free", starts_at=day(1),
                 stock=[dict(at=day(0), packs=LINES)])],
    claims=[dict(order="A", line=line["id"], at=day(5)) for line in lines])

# This takes under a second, and far longer if each line or claim reads all the other lines.
answers = subprocess.run([os.environ["PROGRAM"]], input=json.dumps(batch).encode(),
                         stdout=subprocess.PIPE, check=True, timeout=10).stdout
assert answers.count(b'"refund_cents":200,') == LINES
