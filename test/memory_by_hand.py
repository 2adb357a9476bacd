"""Measures the memory that README.md quotes. Run it by hand, with the built program in PROGRAM.

It has no #! line, so that the gate doesn't run it: the figures depend on the machine.
"""
from batches import Run, large_batch, long_order_batch, with_buyers, with_offers

batch = long_order_batch(20_000)
groups = [f"group-{number}" for number in range(100_000, 101_000)]
one_group = Run(with_buyers(batch, groups=groups[:1])).megabytes()
many_groups = Run(with_buyers(batch, groups=groups)).megabytes()
print(f"an order of 20,000 lines: {one_group} MB with one group, and {many_groups} MB with 1,000")
assert many_groups <= 1.25 * one_group

batch = large_batch(products=10_000)
for count in 8, 33:
    regions = ["north"] + [str(10_000 + number) for number in range(1, count)]
    megabytes = Run(with_offers(batch, regions=regions)).megabytes()
    print(f"{count} regions on each of 100,000 offers: {megabytes} MB")
