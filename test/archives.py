#!/usr/bin/env python3
"""Unpacks the saved archives with the built program, whose optimized floats have to agree too."""
import zlib

from helpers import ARCHIVES, output, saved_archives

listed = saved_archives()
assert sorted(saved.path for saved in listed) == sorted(ARCHIVES.glob("*.reef"))
for saved in listed:
    assert zlib.crc32(output("unpack", saved.path)) == saved.checksum, f"{saved.path.name} restores another table"
