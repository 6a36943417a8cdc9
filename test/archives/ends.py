"""Prints a string whose top sensor stops early, and whose two lowest start late, beyond its profile."""
import math

# Each depth, and the moments at which its sensor works.
SENSORS = [(0, range(300)), *((depth, range(1600)) for depth in range(6, 30, 2))]
SENSORS += [(31, range(1500, 1600)), (90, range(1530, 1600))]

print("seconds," + ",".join(str(depth) for depth, _ in SENSORS))
for moment in range(1600):
    lift, tilt = 2 * math.sin(moment / 3), 0.1 * math.sin(moment / 7)
    width = 3 if moment < 512 else 9
    water = lambda depth: 26 - 3 * math.tanh((depth * (1 + tilt) + lift - 18) / width)
    cells = (f"{water(depth):.3f}" if moment in working else "" for depth, working in SENSORS)
    print(f"{moment * 60}," + ",".join(cells))
