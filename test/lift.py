#!/usr/bin/env python3
"""Adds a far sensor to README.md's two weeks, and reads the lift back from the chart."""
import re
import subprocess
import sys
from pathlib import Path

from helpers import output

FIRST_WEEK, SECOND_WEEK = ("--to", "2026-02-08T00:00Z"), ("--from", "2026-02-08T00:00Z")

mooring = [sys.executable, Path(__file__).parent / "mooring.py", "20160"]
heading, *rows = subprocess.check_output(mooring, text=True).splitlines()


def pack(lines):
    limits = "--tolerance", "0.02", "--threshold", "29"
    table = "".join(f"{line}\n" for line in lines)
    return output("pack", "-", "-o", "/dev/stdout", *limits, given=table.encode())


def with_sensor(depth, reading, working, heading=heading):
    cells = (reading if at in working else "" for at in range(len(rows)))
    return pack([f"{heading},{depth}", *(f"{row},{cell}" for row, cell in zip(rows, cells))])


def chart(archive, *options):
    return output("chart", "-", *options, given=archive).decode()


def lift(svg):
    """The least and most meters that the line reaches, or None if there's no line."""
    line, axis = svg.split("fill='#1d5c96'")[1].split("\n", 1)
    ys = [float(y) for bar in re.findall(r"([\d.]+)h1V([\d.]+)", line) for y in bar]
    ticks = [tuple(map(float, tick)) for tick in re.findall(r"([\d.]+)h-5'/>\n.*?>(.*?)<", axis)]
    (low_y, low), (high_y, high) = ticks[0], ticks[-1]
    meters = [low + (y - low_y) * (high - low) / (high_y - low_y) for y in ys]
    return (min(meters), max(meters)) if meters else None


def expect_near(found, expected, margin):
    assert found and all(abs(a - b) <= margin for a, b in zip(found, expected)), (found, expected)


example = pack([heading, *rows])
assert len(example) <= 49_990 * 1.01
expect_near(lift(chart(example)), (-5, 3.5), 0.15)

# The sensor is below the string, or above it once that hangs 100 m lower.
lowered = "time," + ",".join(str(int(depth) + 100) for depth in heading.split(",")[1:])
for depth, reading, names in (100, "12.000", heading), (39, "31.000", lowered):
    for working, week in (
        (range(1440), SECOND_WEEK),
        (range(1), SECOND_WEEK),
        (range(18720, 20160), FIRST_WEEK),
        (range(20159, 20160), FIRST_WEEK),
    ):
        archive = with_sensor(depth, reading, working, names)
        expect_near(lift(chart(archive, *week)), lift(chart(example, *week)), 1)
        assert len(archive) < 60_000, (depth, working, len(archive))

for depth in 150, 200, 300, 500:
    svg = chart(with_sensor(depth, "12.000", range(len(rows))))
    assert lift(svg) is None and "No lift is drawn" in svg, (depth, lift(svg))
assert "No lift is drawn" not in chart(example)
