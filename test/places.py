#!/usr/bin/env python3
"""Packs odd tables with --places. Each keeps every rule, or is refused because no table could."""
import math
import random
import re
from collections import Counter
from decimal import Decimal
from fractions import Fraction
from pathlib import Path

from helpers import run

MILLIONTH = Decimal("0.000001")


def side(value, threshold):
    return (value > threshold) - (value < threshold)


def least_tolerance(cells, threshold, places):
    """Tries the numbers around each cell. Returns None if some cell has none on its side."""
    furthest = 0
    for value in map(Fraction, cells):
        around = [Fraction(math.floor(value * 10**places) + step, 10**places) for step in range(-2, 4)]
        moves = [abs(near - value) for near in around if side(near, threshold) == side(value, threshold)]
        if not moves:
            return None
        furthest = max(furthest, min(moves))
    return math.ceil(furthest * 10**6) * MILLIONTH


def odd_cell(rng, threshold, places, written):
    """It's at or beside the threshold, zero, an end of the range, or a half of the last place."""
    middle = rng.choice([threshold, threshold, round(threshold, places), 0, -50, 150, 27])
    value = middle + Decimal(rng.choice([0, 0, rng.randint(-9, 9)])).scaleb(-places) / 2
    value += Decimal(rng.choice([0, rng.randint(-99, 99)])).scaleb(-rng.randint(0, written))
    return f"{min(max(value, Decimal(-50)), Decimal(150)):.{rng.choice([written, rng.randint(0, written)])}f}"


def check_odd_table(rng):
    places, written = rng.randrange(8), rng.choice([1, 2, 4, 7, 8, 12])
    threshold = Decimal(rng.choice(["29", "29.47", "0", "-1.800001", "-49.5", "149.995"]))
    cell = lambda: "" if rng.random() < 0.1 else odd_cell(rng, threshold, places, written)
    rows = [[f"{moment}.125", cell(), cell()] for moment in range(rng.choice([0, 1, 2, 5, 40]))]
    table = "".join(",".join(row) + "\n" for row in [["t", "2.75m", "10.125m"]] + rows)
    cells = [cell for row in rows for cell in row[1:] if cell]

    least = least_tolerance(cells, Fraction(threshold), places)
    spare = rng.choice([-MILLIONTH, 0, 0, Decimal(rng.randint(1, 30)).scaleb(-min(places + 1, 6)), 150])
    tolerance = min(max((least or MILLIONTH * 0) + spare, 0), 150)
    case = table, places, tolerance, threshold

    def pack(name, *options):
        Path(name).unlink(missing_ok=True)
        limits = f"--tolerance={Decimal(tolerance):f}", f"--threshold={threshold}"
        outcome = run("pack", "-", "-o", name, *limits, *options, text=table)
        return outcome.returncode, outcome.stderr, Path(name).read_bytes() if Path(name).exists() else None

    code, message, saved = pack("odd.reef", "--places", places)
    if places == 7 or all(len(cell.partition(".")[2]) <= places for cell in cells):
        assert (code, message, saved) == pack("plain.reef"), case
        return "unchanged"
    if least is None:
        assert (code, saved) == (1, None) and "equal to the threshold" in message, case
        return "on the threshold"
    if tolerance < least:
        assert (code, saved) == (1, None) and f"tolerance of {least.normalize():f} " in message, case
        return "too far"

    assert (code, message) == (0, ""), case
    assert f"tolerance  {Decimal(tolerance).normalize():f}\n" in run("info", "odd.reef").stdout, case
    heading, *restored = run("unpack", "odd.reef").stdout.splitlines()
    assert heading == "t,2.75m,10.125m", case
    for row, line in zip(rows, restored, strict=True):
        time, *readings = line.split(",")
        assert time == row[0], case
        for was, now in zip(row[1:], readings, strict=True):
            if was == now == "":
                continue
            assert re.fullmatch(r"-?\d+" + (rf"\.\d{{{places}}}" if places else ""), now), case
            assert now.startswith("-") == (Decimal(now) < 0), case
            assert abs(Decimal(now) - Decimal(was)) <= tolerance, case
            assert side(Decimal(now), threshold) == side(Decimal(was), threshold), case
    return "rounded"


outcomes = Counter(check_odd_table(random.Random(seed)) for seed in range(1000))
assert len(outcomes) == 4 and min(outcomes.values()) >= 10, outcomes
