"""Builds large batches for the scripts beside it, and times the built program on them."""
import json
import os
import resource
import subprocess
import tempfile
from datetime import datetime, timedelta

DAY = 24 * 60  # In minutes.
CLAIMS = 200_000


def minute(number):
    return (datetime(2027, 1, 1) + timedelta(minutes=number)).isoformat() + ".000Z"


def large_batch(products=1, claims=CLAIMS):
    """Orders of 4 packs at 1000, each with a claim on day 13 that ten offers compete to pay 436."""
    start, claimed_at = minute(0), minute(13 * DAY)
    return dict(
        policy=dict(window_days=14),
        orders=[dict(id=str(order), buyer=dict(region="north"), placed_at=start,
                     lines=[dict(id="1", product=f"product-{500_000 + order % products}",
                                 category="category-500000", pack_size=1, packs=4,
                                 price_cents=1000)])
                for order in range(claims)],
        offers=[dict(id=f"{product}/{seller}", product=f"product-{500_000 + product}",
                     seller=f"seller-{500_000 + seller}", pack_size=1, price_cents=891 + seller,
                     delivery="free", starts_at=start, stock=[dict(at=start, packs=9)])
                for product in range(products) for seller in range(10)],
        claims=[dict(order=str(order), line="1", at=claimed_at) for order in range(claims)])


def with_offers(batch, **fields):
    return dict(batch, offers=[dict(offer, **fields) for offer in batch["offers"]])


def children_seconds():
    usage = resource.getrusage(resource.RUSAGE_CHILDREN)
    return usage.ru_utime + usage.ru_stime


class Run:
    """One batch, in a file. After `seconds()`, `answers` has what the program printed."""

    def __init__(self, batch):
        self.file = tempfile.NamedTemporaryFile("w")
        self.file.write(json.dumps(batch))
        self.file.flush()

    def seconds(self):
        before = children_seconds()
        self.answers = subprocess.run([os.environ["PROGRAM"], self.file.name],
                                      stdout=subprocess.PIPE, check=True, timeout=30).stdout
        return children_seconds() - before


def check_speed(what, long, short, times=2):
    """Checks that the long run takes at most that many times the short one's processor time."""
    # Other work on the machine can slow either run, so a miss is tried again.
    for _ in range(5):
        ratio = long.seconds() / short.seconds()
        if ratio <= times:
            print(f"{what}: {ratio:.1f} times as long")
            return
    raise AssertionError(f"{what}: took {ratio:.1f} times as long, and may take {times}")
