"""Prints a made-up table that's as awkward as a table may be: python3 rough.py MOMENTS PLACES

Its clock jitters and runs backward, its depths are out of order and repeat, its sensors fail and
recover, and its readings spike to both ends of their range. Its thermocline moves every few hours,
and at times leaves the string. Many readings are at or beside 26 degrees.
"""
import math
import random
import sys
from datetime import datetime, timedelta

DEPTHS = [14, 2, 30, 8, 8, 21.5, 5, 26, 11, 17]


def main(moments, places):
    rng = random.Random(2)
    time = datetime(1969, 12, 31, 20)
    failed = set()
    print("local time,0m" + "".join(f",{depth}m" for depth in DEPTHS))
    for moment in range(moments):
        time += timedelta(seconds=rng.choice([30] * 20 + [0, -90, 29.5, 30.000001, 86400 * 400]))
        if rng.random() < 0.03:
            failed ^= {rng.choice(list(failed) * 5 + list(range(len(DEPTHS))))}
        middle = (10, 22, 15)[moment // 512 % 3]
        lift = 3 * math.sin(moment / 5) + 45 * math.sin(moment / 9) * (300 < moment % 512 < 360)
        noise = 10 ** -(1 + moment // 40 % 5)
        cells = []
        for at, depth in enumerate(DEPTHS):
            reading = 26 - 3 * math.tanh((depth + lift - middle) / 4) + rng.gauss(0, noise)
            if rng.random() < 0.002:
                reading = rng.choice([-50, 150])
            if abs(reading - 26) < 0.2:
                reading = 26 + rng.choice([-1, 0, 1]) / 10**places
            cells.append("" if at in failed or 100 <= moment < 104 else f"{reading:.{places}f}")
        print(f"{time.isoformat(' ')}-03:30,," + ",".join(cells))


main(*map(int, sys.argv[1:]))
