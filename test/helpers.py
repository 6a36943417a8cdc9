"""What the scripts share: running the built program, and the list of saved archives."""
import os
import subprocess
from collections import namedtuple
from pathlib import Path

ARCHIVES = Path(__file__).parent / "archives"

Saved = namedtuple("Saved", "path checksum tolerance threshold")


def run(*arguments, text=None):
    command = [os.environ["PROGRAM"], *map(str, arguments)]
    return subprocess.run(command, input=text, capture_output=True, text=True)


def output(*arguments, given=None):
    """Returns the very bytes that the program prints, which has to succeed."""
    return subprocess.check_output([os.environ["PROGRAM"], *arguments], input=given)


def saved_archives():
    """Returns each archive that restored.txt lists."""
    lines = (ARCHIVES / "restored.txt").read_text().splitlines()
    rows = (line.split() for line in lines if line[0] != "#")
    return [Saved(ARCHIVES / name, int(checksum, 16), tolerance, threshold)
            for name, checksum, *_, tolerance, threshold in rows]
