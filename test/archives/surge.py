"""Prints water that surges past the ends of any profile, and to both ends of the range of readings."""
import math

DEPTHS = range(0, 16, 2)

print("seconds," + ",".join(map(str, DEPTHS)))
for moment in range(700):
    size = 40 if moment % 350 > 290 else 8
    lift = size * math.sin(moment / 3) * math.cos(moment / 11)
    readings = (50 - 105 * math.sin(max(-1.5, min(1.5, (depth + lift - 7) / 12))) for depth in DEPTHS)
    print(f"{moment / 4:g}," + ",".join(f"{max(-50, min(150, reading)):.1f}" for reading in readings))
