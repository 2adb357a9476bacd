#!/usr/bin/env python3
"""Checks that no shape of stock feed makes a claim read its levels, whenever it was bought."""
import json
import random

from batches import DAY, Run, check_speed, large_batch, minute, with_offers

MINUTES, MOST = 14 * DAY, 100_000
draw = random.Random(1)

# Each of these defeats some shortcut, such as merging equal levels or going to the next higher one.
shapes = {
    "rising": lambda number: number * MOST // MINUTES,
    "falling": lambda number: MOST - number * MOST // MINUTES,
    "noisy, with rare spikes": lambda _: draw.randrange(MOST if draw.random() < 0.001 else 100),
    "enough only at each end": lambda number: number % 7 if 0 < number < MINUTES - 1 else MOST,
}

batch = large_batch(claims=100_000)
wants = [(draw.randrange(13 * DAY), draw.randint(1, MOST)) for _ in batch["orders"]]
for order, (placed, packs) in zip(batch["orders"], wants):
    order["placed_at"] = minute(placed)
    order["lines"][0]["packs"] = packs
one_level = Run(with_offers(batch, stock=[dict(at=minute(0), packs=MOST // 2)]))

for what, packs_at in shapes.items():
    levels = [packs_at(number) for number in range(MINUTES)]
    stock = [dict(at=minute(number), packs=packs) for number, packs in enumerate(levels)]
    run = Run(with_offers(batch, stock=stock))

    # Searches that all start in different places wait for memory, but reading is far slower still.
    check_speed(what, run, one_level, times=3)

    for answer, (placed, packs) in zip(run.answers.split(b"\n", 500), wants[:500]):
        enough = (number for number in range(placed, 13 * DAY + 1) if levels[number] >= packs)
        available_at = json.loads(answer)["decision"].get("best", {}).get("available_at")
        assert available_at == next(map(minute, enough), None)
