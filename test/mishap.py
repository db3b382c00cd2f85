#!/usr/bin/env python3
"""Rotates a real log, loses descriptor 2 to a message file, and checks the whole report."""
import os
import time
from pathlib import Path

from harness import HERE, ME, append_to, run, stays, wait_until, watching


def reopen_descriptor_two(path):
    seen = len(stays("seen", 2))
    os.close(2)
    assert append_to(path) == 2
    wait_until(lambda: len(stays("seen", 2)) > seen)


def rename_occupant(old, new):
    os.rename(old, new)
    wait_until(lambda: f"{HERE}/{new}" in stays("seen", 2)[-1]["paths"])


def board_files():
    return {path: (path.read_bytes(), path.stat().st_ctime_ns) for path in Path("bbs").iterdir()}


os.mkdir("bbs")
os.symlink("bbs", "linked")
Path("bbs/1.msg").write_bytes(b"\xc9\xcd\xbb Welcome\0\r\n")
Path("bbs/2.msg").write_bytes(b"I keep getting 'modem: no carrier'. Help?")
Path("texts").write_text("modem: no carrier\n")
os.close(2)
append_to("bbs/error.log")

with watching("seen", "--pid", ME) as watcher:
    rename_occupant("bbs/error.log", "bbs/error.log.1")
    reopen_descriptor_two("bbs/error.log")

    # On ext4, this new log usually gets the inode of the one that's removed. Only their times of
    # birth tell them apart, so the kernel's clock has to tick in between.
    time.sleep(0.02)
    os.remove("bbs/error.log")
    reopen_descriptor_two("bbs/error.log")

    append_to("bbs/2.msg")
    reopen_descriptor_two("bbs/1.msg")
    os.write(2, b"modem: no carrier\n")
    rename_occupant("bbs/1.msg", "bbs/1.old")
    Path("bbs/1.msg").write_bytes(b"A later message that quotes modem: no carrier")

    # The finding has to survive the watch's sudden death.
    watcher.kill()

*_, old, new = stays("seen", 2)
assert old["last"]["number"] < old["ending"]["noticed"]["number"] <= new["first"]["number"]

before = board_files()
report = run("report", "seen", "texts", "--data", "linked", "--log", "bbs/error.log", code=1)
program = Path("/proc/self/comm").read_text().strip()
assert [line.split(" at 2")[0] for line in report.splitlines()] == [
    f'DANGEROUS: a data file took descriptor 2 of "{program}" (pid {ME})',
    f'  old: file "{HERE}/bbs/error.log", last in sample {old["last"]["number"]}',
    f'  new: file "{HERE}/bbs/1.msg", later "{HERE}/bbs/1.old", '
    f'first in sample {new["first"]["number"]}',
    "Not seen: the watch is still running, or was cut short",
    f'In "{HERE}/bbs/1.old"',
    '  byte 14: "modem: no carrier"',
    "1 dangerous change, 0 suspects, 2 rotations, " + report.split("rotations, ")[1].strip(),
], report
assert board_files() == before
