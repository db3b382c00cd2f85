#!/usr/bin/env python3
"""Searches and sweeps a file that's too big for 32-bit offsets."""
import os
from pathlib import Path

from harness import run, watch_once

watch_once()

# Each text straddles a power of two, so one is cut by a read of any usual size.
offsets = [0] + [(1 << power) - 3 for power in range(5, 33)] + [(1 << 32) + 99]
with open("huge", "wb") as file:
    for offset in offsets:
        file.seek(offset)
        file.write(b"no carrier")

Path("texts").write_text("no carrier\n")
found = run("search", "texts", "huge", code=1).splitlines()[1:]
swept = run("report", "seen", "texts", "--data", "huge", "--sweep", code=1).splitlines()
os.remove("huge")
assert swept[swept.index('DAMAGED: "huge"') + 1 : -1] == found, swept
assert found == [f'  byte {offset}: "no carrier"' for offset in offsets], found
