#!/usr/bin/env python3
"""Unpacks the saved archives with the built program, whose optimized floats have to agree too."""
import os
import subprocess
import zlib
from pathlib import Path

folder = Path(__file__).parent / "archives"
listed = [line.split() for line in (folder / "restored.txt").read_text().splitlines() if line[0] != "#"]
assert sorted(row[0] for row in listed) == sorted(path.name for path in folder.glob("*.reef"))
for name, checksum, *_ in listed:
    table = subprocess.check_output([os.environ["PROGRAM"], "unpack", folder / name])
    assert zlib.crc32(table) == int(checksum, 16), f"{name} restores another table"
