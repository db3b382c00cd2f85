#!/usr/bin/env python3
"""Tries a descriptor that changes while it's being read, and a file too big for 32-bit offsets."""
import os
import subprocess
from pathlib import Path

from harness import HERE, PROGRAM, append_to, run, stays


def a_file_is_never_given_the_path_of_another():
    first, second = append_to("first"), append_to("second")
    path_of = {os.stat(name).st_ino: f"{HERE}/{name}" for name in ["first", "second"]}
    slot = os.dup(first)
    options = ["--pid", str(os.getpid()), "--every", "1us", "--samples", "500"]
    with subprocess.Popen([PROGRAM, "watch", "seen", *options]) as watcher:
        while watcher.poll() is None:
            os.dup2(second, slot)
            os.dup2(first, slot)

    assert watcher.returncode == 0 and stays("seen", slot)
    for stay in stays("seen", slot):
        assert stay["paths"] == [path_of[stay["occupant"]["file"]["inode"]]], stay
    run("history", "seen")


def offsets_are_exact_in_a_huge_file():
    # Each text straddles a power of two, so one is cut by a read of any usual size.
    offsets = [0] + [(1 << power) - 3 for power in range(5, 33)] + [(1 << 32) + 99]
    with open("huge", "wb") as file:
        for offset in offsets:
            file.seek(offset)
            file.write(b"no carrier")

    Path("texts").write_text("no carrier\n")
    found = run("search", "texts", "huge", code=1).splitlines()[1:]
    swept = run("report", "seen", "texts", "--data", "huge", "--sweep", code=1).splitlines()
    os.remove("huge")
    assert swept[swept.index('DAMAGED: "huge"') + 1 : -1] == found, swept
    assert found == [f'  byte {offset}: "no carrier"' for offset in offsets], found


a_file_is_never_given_the_path_of_another()
offsets_are_exact_in_a_huge_file()
