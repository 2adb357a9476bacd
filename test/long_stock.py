#!/usr/bin/env python3
"""Checks that stock levels from before a purchase or after a claim don't slow the claim down."""
import json
import os
import subprocess
from datetime import datetime, timedelta

CLAIMS, LEVELS = 300_000, 300_000


def minute(number):
    return (datetime(2027, 1, 1) + timedelta(minutes=number)).isoformat() + "Z"


def offer(id, price_cents, packs, minutes):
    return dict(id=id, product="tea", seller="rival", pack_size=6, price_cents=price_cents,
                delivery="free", starts_at=minute(-LEVELS),
                stock=[dict(at=minute(number), packs=packs) for number in minutes])


line = dict(id="1", product="tea", category="food", pack_size=6, packs=2, price_cents=1000)
batch = dict(
    policy=dict(window_days=14),
    orders=[dict(id="A", buyer=dict(region="north"), placed_at=minute(0), lines=[line])],
    offers=[offer("earlier", 800, 2, range(-LEVELS, 0)), offer("later", 700, 1, range(LEVELS))],
    claims=[dict(order="A", line="1", at=minute(5))] * CLAIMS)

# This takes about a second, and minutes if each claim reads every level.
answers = subprocess.run([os.environ["PROGRAM"]], input=json.dumps(batch).encode(),
                         stdout=subprocess.PIPE, check=True, timeout=30).stdout
assert answers.count(b'"refund_cents":400,') == 1
assert answers.count(b'"refund_cents":0,') == CLAIMS - 1
assert answers.count(b'"reasons":["out_of_stock"]') == CLAIMS
