#!/usr/bin/env python3
"""Compares `heat` with a slow model in exact fractions, on odd tables and on the saved archives."""
import csv
import math
import random
import statistics
from datetime import datetime, timedelta, timezone
from decimal import Decimal
from fractions import Fraction

from helpers import run, saved_archives

DAY = 86400
EPOCH = datetime(1970, 1, 1, tzinfo=timezone.utc)
MICROSECOND = timedelta(microseconds=1)


def instant(text):
    """Returns a time's seconds, and how far its zone is ahead, or None if it's a plain number."""
    if ":" not in text:
        return Fraction(text), None
    time = datetime.fromisoformat(text.replace("Z", "+00:00"))
    time = time if time.tzinfo else time.replace(tzinfo=timezone.utc)
    return Fraction((time - EPOCH) // MICROSECOND, 10**6), int(time.utcoffset().total_seconds())


def covers(times, cells, options):
    """Yields the start, the end and the reading of each piece of a sensor's covered time."""
    readings = {}
    for time, cell in zip(times, cells):
        if cell:
            readings.setdefault(time, []).append(Fraction(cell))
    starts = sorted(readings)
    gaps = [later - earlier for earlier, later in zip(starts, starts[1:])]
    usual = Fraction(options.get("interval") or statistics.median_low(gaps or [0]))
    for time, gap in zip(starts, gaps + [math.inf]):
        start, end = time, time + (gap if gap <= usual * 3 / 2 else usual)
        if "from" in options:
            start = max(start, instant(options["from"])[0])
        if "to" in options:
            end = min(end, instant(options["to"])[0])
        if start < end:
            yield start, end, max(readings[time])


def figures(pieces, tolerance, threshold, base):
    hot = [(start, end, reading) for start, end, reading in pieces if reading > threshold]
    starts, ends = {piece[0] for piece in hot}, {piece[1] for piece in hot}
    spells = [end - start for start, end in zip(sorted(starts - ends), sorted(ends - starts))]
    heat = lambda moved: sum((end - start) * (moved(reading) - base) for start, end, reading in hot)
    hours = lambda seconds: Fraction(seconds, 3600)
    return {
        "hours": hours(sum(end - start for start, end, _ in pieces)),
        "hot_hours": hours(sum(spells)),
        "spells": len(spells),
        "longest_hours": hours(max(spells, default=0)),
        "degree_hours": hours(heat(lambda reading: reading)),
        "least": hours(heat(lambda reading: max(reading - tolerance, threshold))),
        "most": hours(heat(lambda reading: reading + tolerance)),
    }


def model(table, tolerance, threshold, options, is_daily):
    """Returns the report's rows, with exact figures."""
    heading, *rows = csv.reader(table.splitlines())
    times, zone = [instant(row[0])[0] for row in rows], instant(rows[0][0])[1]
    limits = Fraction(tolerance), Fraction(threshold), Fraction(options.get("base", threshold))
    sensors = []
    for column in sorted(range(1, len(heading)), key=lambda at: float(heading[at].strip("m"))):
        days = {}
        for start, end, reading in covers(times, [row[column] for row in rows], options):
            while start < end:
                day = (start + (zone or 0)) // DAY if is_daily else 0
                cut = min(end, (day + 1) * DAY - (zone or 0)) if is_daily else end
                days.setdefault(day, []).append((start, cut, reading))
                start = cut
        sensors.append((heading[column], {day: figures(days[day], *limits) for day in days}))

    report = []
    for day in sorted({day for _, days in sensors for day in days}):
        for name, days in sensors:
            row = {"sensor": name, **days.get(day, figures([], *limits))}
            if is_daily:
                date = day if zone is None else (EPOCH + timedelta(days=day)).date()
                recent = sum(days[past]["degree_hours"] for past in days if day - 83 <= past <= day)
                row = {"day": date, **row, "degree_weeks": Fraction(recent, 168)}
            report.append(row)
    return report


def written(row):
    cells = {}
    for title, value in row.items():
        if title not in ("day", "sensor", "hours") and row["hours"] == 0:
            value = ""
        elif title not in ("day", "sensor", "spells"):
            nearest = lambda units: math.floor(units + Fraction(1, 2))
            units = {"least": math.floor, "most": math.ceil}.get(title, nearest)(value * 10**4)
            value = f"{units // 10**4}.{units % 10**4:04}"
        cells[title] = str(value)
    return cells


def check(archive, tolerance, threshold, options, is_daily, original=None):
    flags = [f"--{name}={value}" for name, value in options.items()] + ["--daily"] * is_daily
    outcome = run("heat", archive, *flags)
    restored = run("unpack", archive).stdout
    rows = [written(row) for row in model(restored, tolerance, threshold, options, is_daily)]
    expected = "".join(",".join(cells) + "\n" for cells in rows[:1] + [row.values() for row in rows])
    case = original or archive, tolerance, threshold, flags
    assert (outcome.returncode, outcome.stdout) == (0 if rows else 1, expected), (case, outcome, expected)
    if original is None:
        return

    # What must hold of the table as it was before it was packed.
    for row, exact in zip(rows, model(original, tolerance, threshold, options, is_daily), strict=True):
        for title in "hours", "hot_hours", "spells", "longest_hours":
            assert row[title] == written(exact)[title], case
        if exact["hours"]:
            assert Fraction(row["least"]) <= exact["degree_hours"] <= Fraction(row["most"]), case


def check_odd_table(rng):
    """Its rows are shuffled, share times and have gaps near 1.5 steps, and its water is near the threshold."""
    zone = rng.choice([None, "", "Z", "+10:00", "-03:30"])
    step = rng.choice([2, 360_000, 600 * 10**6, 6 * 3600 * 10**6, 20 * DAY * 10**6])

    def time_text(micros):
        if zone is None:
            return f"{Decimal(micros).scaleb(-6):f}"
        return (datetime(1970, 1, 1) + micros * MICROSECOND).isoformat() + zone

    times = [rng.choice([0, 20_000 * DAY * 10**6]) - step * rng.randrange(8)]
    for _ in range(rng.randrange(30)):
        odd_gaps = [0, step // 2, step * 3 // 2, step * 3 // 2 + 1, step * 4, 83 * DAY * 10**6]
        times.append(times[-1] + rng.choice(odd_gaps + [step] * 7))
    if rng.random() < 0.5:
        rng.shuffle(times)

    threshold, places = Decimal(rng.choice(["29", "29.47", "-1.800001"])), rng.choice([1, 2, 6, 9])
    tolerance = rng.choice(["0.000001", "0.04", "0.3", "150"] + ["0"] * (places < 8))
    names = rng.choices(["2m", "2", "10m", "9.5"], k=rng.randint(1, 4))
    outages = [rng.choice([0, 0, 0.2, 0.9]) for _ in names]
    table = ",".join(["time"] + names) + "\n"
    for time in times:
        water = lambda: f"{round(threshold, places) + Decimal(rng.randint(-4, 9)).scaleb(-places):f}"
        cells = ["" if rng.random() < outage else water() for outage in outages]
        table += ",".join([time_text(time)] + cells) + "\n"

    cuts = sorted(rng.choice(times) + rng.choice([0, step // 3, step]) for _ in range(2))
    options = {
        "from": time_text(cuts[0]),
        "to": time_text(cuts[1]),
        "interval": f"{Decimal(rng.choice([step // 2, step, step * 3])).scaleb(-6):f}",
        "base": rng.choice([threshold - 1, -50]),
    }
    options = {name: value for name, value in options.items() if rng.random() < 0.3}
    limits = f"--tolerance={tolerance}", f"--threshold={threshold}"
    run("pack", "-", "-o", "odd.reef", "--force", *limits, text=table).check_returncode()
    for is_daily in False, True:
        check("odd.reef", tolerance, threshold, options, is_daily, table)

    # A whole last place is enough to round with, unless a reading equals a finer threshold.
    fewer = max(places - 1 - rng.randrange(3), 0)
    if Decimal(tolerance) >= Decimal(1).scaleb(-fewer) and round(threshold, fewer) == threshold:
        run("pack", "-", "-o", "odd.reef", "--force", "--places", min(fewer, 7), *limits, text=table).check_returncode()
        check("odd.reef", tolerance, threshold, options, False, table)


for seed in range(250):
    check_odd_table(random.Random(seed))

for saved in saved_archives():
    for is_daily in False, True:
        check(saved.path, saved.tolerance, saved.threshold, {}, is_daily)
