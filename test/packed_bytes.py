#!/usr/bin/env python3
"""Without --places, `pack` saves the very bytes that it did before it had that option."""
import hashlib
import re

from helpers import ARCHIVES, output


def restored(name):
    return output("unpack", ARCHIVES / name).decode()


def digest(table, tolerance, threshold):
    limits = "--tolerance", tolerance, "--threshold", threshold
    archive = output("pack", "-", "-o", "/dev/stdout", *limits, given=table.encode())
    return hashlib.sha256(archive).hexdigest()[:16]


finer_than_a_tick = re.sub(r"(,-?\d+\.\d+)(?=[,\n])", r"\g<1>000000003", restored("month.reef"))
for table, tolerance, threshold, expected in [
    (restored("month.reef"), "0.02", "29", "3eebc188501e0537"),
    (restored("lossless.reef"), "0", "29", "0cc98872ec13628e"),
    (restored("rough.reef"), "0.25", "26.0005", "52a8df8c635a3837"),
    (restored("fine.reef"), "0.000002", "26", "52728761cddb6ae8"),
    (restored("whole.reef"), "1", "25.5", "be645adf957ae6b0"),
    (finer_than_a_tick, "0.004", "29", "7746b2766eed243a"),
    ("t,1\n", "0", "29", "27bd9570e48ccc3d"),
]:
    found = digest(table, tolerance, threshold)
    assert found == expected, f"the archive that was {expected} is now {found}"
