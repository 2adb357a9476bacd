"""Builds large batches for the scripts beside it, and runs and times the built program on them."""
import json
import os
import resource
import subprocess
import sys
import tempfile
from datetime import datetime, timedelta
from functools import cache

DAY = 24 * 60  # In minutes.
CLAIMS = 200_000


def minute(number):
    return (datetime(2027, 1, 1) + timedelta(minutes=number)).isoformat() + ".000Z"


@cache
def day(number):
    return minute(number * DAY)


# Each of these builds an ordinary part of a batch, and takes any field that should differ.

def line_of(id="1", **fields):
    return dict(id=id, product="tea", category="food", pack_size=1, packs=4,
                price_cents=1000) | fields


def order_of(lines, **fields):
    return dict(id="A", buyer=dict(region="north"), placed_at=day(0), lines=lines) | fields


def offer_of(packs_in_stock=9, **fields):
    return dict(id="sale", product="tea", seller="rival", pack_size=1, price_cents=800,
                delivery="free", starts_at=day(1),
                stock=[dict(at=day(0), packs=packs_in_stock)]) | fields


def claim_on(line="1", **fields):
    return dict(order="A", line=line, at=day(5)) | fields


def batch_of(orders, offers, claims, refunds=()):
    return dict(policy=dict(window_days=14), orders=orders, offers=offers, refunds=refunds,
                claims=claims)


def large_batch(products=1, claims=CLAIMS):
    """Orders of 4 packs at 1000, each with a claim on day 13 that ten offers compete to pay 436."""
    names = [f"product-{500_000 + product}" for product in range(products)]
    return batch_of(
        orders=[order_of([line_of(product=names[order % products], category="category-500000")],
                         id=str(order))
                for order in range(claims)],
        offers=[offer_of(id=f"{product}/{seller}", product=name, seller=f"seller-{500_000 + seller}",
                         price_cents=891 + seller, starts_at=day(0))
                for product, name in enumerate(names) for seller in range(10)],
        claims=[claim_on(order=str(order), at=day(13)) for order in range(claims)])


def long_order_batch(lines, packs=4):
    """One order of alike lines at 1000 a pack, with an offer of 800 and a claim on each line."""
    ids = [str(line) for line in range(lines)]
    return batch_of(orders=[order_of([line_of(id, packs=packs) for id in ids])],
                    offers=[offer_of(packs_in_stock=packs * lines)],
                    claims=[claim_on(id) for id in ids])


def with_offers(batch, **fields):
    return dict(batch, offers=[dict(offer, **fields) for offer in batch["offers"]])


def with_buyers(batch, **fields):
    return dict(batch, orders=[dict(order, buyer=order["buyer"] | fields)
                               for order in batch["orders"]])


def run_program(*arguments, input=None, timeout=30):
    return subprocess.run([os.environ["PROGRAM"], *arguments], input=input,
                          stdout=subprocess.PIPE, check=True, timeout=timeout).stdout


def answers_to(batch, timeout=30):
    """Pipes the batch to the program, which has that many seconds, and returns what it printed."""
    return run_program(input=json.dumps(batch).encode(), timeout=timeout)


def children_seconds():
    usage = resource.getrusage(resource.RUSAGE_CHILDREN)
    return usage.ru_utime + usage.ru_stime


class Run:
    """One batch, in a file. After `seconds()`, `answers` has what the program printed."""

    def __init__(self, batch):
        self.file = tempfile.NamedTemporaryFile("w")
        self.file.write(json.dumps(batch))
        self.file.flush()

    def seconds(self):
        before = children_seconds()
        self.answers = run_program(self.file.name)
        return children_seconds() - before

    def megabytes(self):
        """The most memory that the program held at once, on Linux."""
        # A child's peak starts at its parent's, so a small new process has to start the program.
        measure = ("import resource, subprocess, sys;"
                   "subprocess.run(sys.argv[1:], stdout=subprocess.DEVNULL, check=True);"
                   "print(resource.getrusage(resource.RUSAGE_CHILDREN).ru_maxrss)")
        command = [sys.executable, "-c", measure, os.environ["PROGRAM"], self.file.name]
        return int(subprocess.check_output(command, timeout=30)) // 1024


def check_speed(what, long, short, times=2):
    """Checks that the long run takes at most that many times the short one's processor time."""
    # Other work on the machine can slow either run, so a miss is tried again.
    for _ in range(5):
        ratio = long.seconds() / short.seconds()
        if ratio <= times:
            print(f"{what}: {ratio:.1f} times as long")
            return
    raise AssertionError(f"{what}: took {ratio:.1f} times as long, and may take {times}")
