#!/usr/bin/env python3
"""Lengthens each list of names in the input in turn, which mustn't change or slow the answers."""
import random

from batches import Run, check_speed, large_batch, with_offers

NAMES, CLAIMS, LINES = 5_000, 100_000, 10_000
draw = random.Random(1)

# The orders are few and long, so that reading their buyers isn't most of the work.
batch = with_offers(large_batch(claims=CLAIMS // LINES),
                    regions=["south", "north"], groups=["staff", "gold"], labels=["new"])
for order in batch["orders"]:
    order["buyer"]["groups"] = ["gold"]
    order["lines"] = [dict(order["lines"][0], id=str(line)) for line in range(LINES)]
batch["claims"] = [dict(claim, line=str(line)) for claim in batch["claims"] for line in range(LINES)]
for offer in batch["offers"]:
    offer["stock"] = [dict(offer["stock"][0], packs=4 * LINES)]

# Every list rules something out.
batch["policy"].update(excluded_products=["product-500001"], excluded_categories=["gift cards"],
                       excluded_sellers=["seller-500000"], excluded_labels=["end-of-line clearance"])
batch["orders"][0]["lines"][0]["product"] = "product-500001"
batch["orders"][0]["lines"][1]["category"] = "gift cards"
batch["offers"][1]["labels"] = ["new", "end-of-line clearance"]
batch["offers"][2]["regions"] = ["North"]
batch["offers"][3]["groups"] = ["staff"]


def name_lists(value, path=""):
    """Returns a path, such as ".offers.regions", and the list itself, for each list of names."""
    if isinstance(value, dict):
        return [found for key in value for found in name_lists(value[key], f"{path}.{key}")]
    if not isinstance(value, list):
        return []
    if isinstance(value[0], str):
        return [(path, value)]
    return [found for item in value for found in name_lists(item, path)]


short = Run(batch)
lists = name_lists(batch)
for path in dict(lists):
    originals = [(names, names[:]) for each_path, names in lists if each_path == path]
    for names, original in originals:
        # These match nothing, but are as long as a real name or longer, and some are repeated.
        names += [f"{draw.randrange(NAMES):04}".rjust(len(original[-1]) + extra, "#")
                  for extra in draw.choices([0, 0, 20], k=NAMES)]
        draw.shuffle(names)
    run = Run(batch)
    check_speed(path, run, short)
    assert run.answers == short.answers
    for names, original in originals:
        names[:] = original
