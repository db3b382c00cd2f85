#!/usr/bin/env python3
"""Sweeps 300,000 files. Most are empty, so that the test needs little room on the disk."""
import os
import shutil
from pathlib import Path

from harness import append_to, run, silence, watch_once

silence(1, 2)
Path("texts").write_text("no carrier\n")
watch_once()

for folder in range(30):
    os.makedirs(f"messages/{folder}")
names = [f"messages/{number % 30}/{number}.msg" for number in range(300_000)]
for name in names:
    os.close(append_to(name))
damaged = sorted(names[::499])
for name in damaged:
    Path(name).write_text("Hi!\nno carrier\n")

sweep = ["report", "seen", "texts", "--data", "messages", "--sweep"]
report = run(*sweep, code=1).splitlines()
Path("nightly.txt").write_text("stale")
run(*sweep, "--output", "nightly.txt", code=1)
shutil.rmtree("messages")
assert Path("nightly.txt").read_text().splitlines() == report
assert report[1:-1:2] == [f'DAMAGED: "{name}"' for name in damaged], report
assert report[2:-1:2] == ['  byte 4: "no carrier"'] * len(damaged), report
assert report[-1] == f"Swept 300,000 files: {len(damaged)} damaged, 0 with old damage", report[-1]
