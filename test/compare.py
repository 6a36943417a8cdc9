"""Checks a restored table by exact arithmetic: python3 compare.py ORIGINAL RESTORED TOLERANCE THRESHOLD"""
import csv
import sys
from decimal import Decimal

original, restored = (csv.reader(open(path)) for path in sys.argv[1:3])
tolerance, threshold = map(Decimal, sys.argv[3:5])
assert next(original) == next(restored), "the headings differ"
for before, after in zip(original, restored, strict=True):
    assert before[0] == after[0], f"the time {before[0]} became {after[0]}"
    for was, now in zip(before[1:], after[1:], strict=True):
        if was == now:
            continue
        assert was and now, f"at {before[0]}, '{was}' became '{now}'"
        was, now = Decimal(was), Decimal(now)
        assert abs(now - was) <= tolerance, f"at {before[0]}, {was} became {now}"
        assert now.compare(threshold) == was.compare(threshold), f"at {before[0]}, {was} crossed to {now}"
