#!/usr/bin/env python3
"""Checks that a watch and a look through the data leave the board's leases alone."""
import fcntl
import itertools
import os
import signal
import subprocess
from pathlib import Path

from harness import HERE, run, stays

LEASES = [(os.O_RDONLY, fcntl.F_RDLCK), (os.O_RDONLY, fcntl.F_WRLCK), (os.O_RDWR, fcntl.F_WRLCK)]


def on_broken_lease(*_):
    raise AssertionError("the board was sent SIGIO")


def watch_leased_file(name, access, lease, is_locked):
    """The lease is held through two descriptors, and through a child's descriptor 2."""
    path = f"{HERE}/messages/{name}"
    Path(path).write_text("Welcome!\nmodem: no carrier\n")
    held = os.open(path, access)
    copy = os.dup(held)
    if is_locked:
        fcntl.flock(held, fcntl.LOCK_SH)
    fcntl.fcntl(held, fcntl.F_SETLEASE, lease)
    with subprocess.Popen(["cat"], stdin=subprocess.PIPE, stderr=held):
        run("watch", name, "--pid", str(os.getpid()), "--samples", "2", "--every", "1ms")

    assert fcntl.fcntl(held, fcntl.F_GETLEASE) == lease
    for descriptor in [held, copy]:
        assert [stay["paths"] for stay in stays(name, descriptor)] == [[path]]
        os.close(descriptor)

    report = run("report", name, "texts", "--data", "messages", code=1)
    assert report.splitlines()[3:-1] == [f'In "{path}"', '  byte 9: "modem: no carrier"'], report


def look_through_leased_data():
    """The file is sampled before it's leased, so it has a time of birth to compare."""
    held = os.open("draft", os.O_RDWR | os.O_CREAT, 0o644)
    run("watch", "before", "--pid", str(os.getpid()), "--samples", "1")
    os.rename("draft", "messages/draft")
    fcntl.fcntl(held, fcntl.F_SETLEASE, fcntl.F_WRLCK)
    run("history", "before", "--data", "messages")
    report = run("report", "before", "--data", "messages", "--slot", str(held), code=3)
    assert f'Not seen: "{HERE}/messages/draft" couldn\'t be examined' in report, report
    assert fcntl.fcntl(held, fcntl.F_GETLEASE) == fcntl.F_WRLCK


signal.signal(signal.SIGIO, on_broken_lease)
os.mkdir("messages")
Path("texts").write_text("modem: no carrier\n")
for number, ((access, lease), is_locked) in enumerate(itertools.product(LEASES, [False, True])):
    watch_leased_file(str(number), access, lease, is_locked)
look_through_leased_data()
