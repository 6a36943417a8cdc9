"""Prints a made-up mooring as CSV: python3 mooring.py MOMENTS [SENSORS [SECONDS_APART]]

The water isn't made the way the coder models it. Its waves are sine modes over the whole water
column, and it has daily heating, mixing, overturns, noise, calibration errors and failed sensors.
"""
import math
import random
import sys
from datetime import datetime, timedelta

BOTTOM = 42.0
TAU = 2 * math.pi


def resting(depth, days):
    """The temperature with no waves: a thermocline that sinks and rises, and two weaker steps."""
    middle = 19 + 3 * math.sin(TAU * days / 9)
    sun = 0.35 * math.sin(TAU * (days - 0.4)) * math.exp(-max(depth, 0) / 4)
    return (26.6 + 0.5 * math.sin(TAU * days / 23) + sun - 0.02 * depth
            - 2.4 * math.tanh((depth - middle) / 5)
            - 0.5 * math.tanh((depth - 9) / 1.5) - 0.4 * math.tanh((depth - 30) / 2))


def rows(moments, depths, seconds_apart):
    rng = random.Random(1)
    waves = [[(rng.uniform(0.5, 1) * size, TAU / (60 * rng.uniform(9, 90)), rng.uniform(0, TAU))
              for _ in range(8)] for size in (0.45, 0.15, 0.04)]
    shapes = [[math.sin(mode * math.pi * depth / BOTTOM) for mode in (1, 2, 3)] for depth in depths]
    errors = [rng.gauss(0, 0.005) for _ in depths]
    patches = []
    for moment in range(moments):
        seconds = moment * seconds_apart
        lifts = [sum(a * math.sin(w * seconds + p) for a, w, p in mode) for mode in waves]

        # Each tide brings a train of sharp waves.
        tide = seconds % 44712
        lifts[0] += 2.5 * math.sin(TAU * tide / 44712)
        lifts[0] -= sum(6 * 0.75**n / math.cosh((tide - 20000 - 1300 * n) / 200)**2 for n in range(6))

        patches = [patch for patch in patches if seconds < patch[0] + patch[1]]
        if rng.random() < seconds_apart / 5400:
            patches.append((seconds, rng.uniform(600, 2400), rng.uniform(8, 32), rng.uniform(1, 3),
                            rng.choice((1, 1.8))))  # 1 mixes the patch, and 1.8 turns it over.

        cells = []
        for at, depth in enumerate(depths):
            source = depth + sum(lift * shape for lift, shape in zip(lifts, shapes[at]))
            for start, life, middle, half, strength in patches:
                if abs(source - middle) < half:
                    stir = math.sin(math.pi * (seconds - start) / life)
                    source += stir * (strength * (middle - source) + rng.gauss(0, 0.1))
            has_failed = (at == 7 and moment > moments * 0.7) or (at == 20 and 0.2 < moment / moments < 0.3)
            reading = resting(source, seconds / 86400) + errors[at] + rng.gauss(0, 0.002)
            cells.append("" if has_failed else f"{reading:.3f}")
        yield seconds, cells


def main(moments, sensors=36, seconds_apart=60):
    depths = [round(2 + 35 * at / max(sensors - 1, 1), 2) for at in range(sensors)]
    print("time," + ",".join(f"{depth:g}" for depth in depths))
    for seconds, cells in rows(moments, depths, seconds_apart):
        time = datetime(2026, 2, 1) + timedelta(seconds=seconds)
        print(f"{time.isoformat()}Z," + ",".join(cells))


main(*map(int, sys.argv[1:]))
